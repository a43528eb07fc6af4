// What planning a zone gives, for either kind of key: a plan, or the reason that there's none.
import ./key { Key }
import ./key_times { Time, Times }

// `key` is as it was read, and `times` are those that it's to have.
pub data Change { key: Key, times: Times }

// Each one names a key.
pub type Notice =
  | needs_spare(Text, Time?)  // It has no time if that's after the year 9999.
  | overdue(Text)
  | retirement_withdrawn(Text)
  | retired_early(Text)
  | will_retire_early(Text)
  | awaits_ds(Text)

// The changes have to be saved in this order, which is safe wherever it's cut short.
pub data Plan { changes: List<Change> = [], notices: List<Notice> = [] }

pub type Unworkable =
  | no_signer
  | no_key_signer
  | mixed_zones(Text, Text)
  | ttl_above_policy(Text, u32)

// A time that the rollover needs is after `last_key_time`.
pub data TooLate {}
