// The keys, policies and helpers that the unit tests share.
import ./key { Key }
import ./key_times { KeyTime, Time, Times, has_passed }
import ./policy { KskPolicy, Policy }

// Ipub is 110, and Iret is 150.
pub const sample = Policy {
  method: :pre_publication,
  lifetime: 1000,
  propagation_delay: 10,
  max_ttl: 100,
  signing_delay: 40,
}

// Ids is 90, so the lead is 200.
pub const sample_ksk = KskPolicy { lifetime: 1000, parent_delay: 20, ds_ttl: 70 }

pub fn times(
  publish: Time?,
  activate: Time?,
  inactive: Time? = none,
  delete: Time? = none,
) -> Times {
  Times { publish, activate, inactive, delete }
}

pub fn zsk(name: Str, times: Times = Times {}) -> Key {
  Key {
    name,
    zone: "example.com.",
    flags: 256,
    algorithm: 13,
    tag: 0,
    ttl: none,
    created: 0,
    times,
  }
}

pub fn ksk(name: Str, times: Times = Times {}, ds: KeyTime? = none) -> Key {
  Key { ..zsk(name, times), flags: 257, ds_publish: ds }
}

// The rest are for the two models of resolvers.

pub type Few = Int where 0 <= it <= 7

pub fn is_between(start: Time?, at: Int, end: Time?) -> Bool {
  start is some(first) and first <= at and (end is none or (end is some(last) and at < last))
}

// The operator sets a key to retire and be removed, `delay` after the soonest that it could.
pub fn retire_by_hand(edit key: Times, delay: Few, now: Time) {
  if key.activate is some(start) and not has_passed(key.inactive, now) {
    key.inactive = max(start, now + 1) + delay
    key.delete = key.inactive
  }
}
