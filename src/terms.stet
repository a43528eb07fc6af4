// The terms that the claims on both kinds of key share. No code that runs uses them, so a slip in
// the code can't change what's claimed of it.
import ./key { Key }
import ./key_times { Time, Times, has_passed, or_never }
import ./plans { Change }
import ./policy { Policy }
import ./weekend { is_allowed, is_by }

// The flags of the two kinds of key.
pub const zsk_flags: u16 = 256
pub const ksk_flags: u16 = 257

// These work from the policy's fields, so that they share no arithmetic with the code.
pub spec fn ipub(policy: Policy) -> Int { policy.propagation_delay + policy.max_ttl }
pub spec fn iret(policy: Policy) -> Int { policy.signing_delay + ipub(policy) }

pub spec fn signs_at(key: Times, at: Int) -> Bool {
  key.activate is some(start) and start <= at and (if key.inactive is some(end) { at < end })
}

pub spec fn signs_now_or_later(key: Key, now: Time) -> Bool {
  key.times.activate is not none and not has_passed(key.times.inactive, now)
}

// An algorithm's keys of one kind.
pub spec fn keys_for(flags: u16, algorithm: u8, keys: [Key]) -> [Key] {
  keys.filter(key => key.flags == flags and key.algorithm == algorithm)
}

// One of those keys is signing.
pub spec fn is_in_use(flags: u16, algorithm: u8, keys: [Key], now: Time) -> Bool {
  any key in keys {
    key.flags == flags and key.algorithm == algorithm and signs_at(key.times, now)
  }
}

// A time stays as it was, or else goes from one time in the future to a later one.
pub spec fn is_kept_or_postponed(was: Time?, at: Time?, now: Time) -> Bool {
  at == was or (or_never(at) > now and (was is none or now < or_never(was) < or_never(at)))
}

pub spec fn respects_history(was: Times, times: Times, now: Time) -> Bool {
  is_kept_or_postponed(was.publish, times.publish, now)
    and is_kept_or_postponed(was.activate, times.activate, now)
    and is_kept_or_postponed(was.inactive, times.inactive, now)
    and is_kept_or_postponed(was.delete, times.delete, now)
}

pub spec fn is_kept_or_allowed(was: Time?, at: Time?, policy: Policy) -> Bool {
  if at is some(set) { at == was or is_allowed(set, policy) }
}

// With `weekdays_only`, none of the four times is set on a Saturday or Sunday.
pub spec fn avoids_weekends(was: Times, times: Times, policy: Policy) -> Bool {
  is_kept_or_allowed(was.publish, times.publish, policy)
    and is_kept_or_allowed(was.activate, times.activate, policy)
    and is_kept_or_allowed(was.inactive, times.inactive, policy)
    and is_kept_or_allowed(was.delete, times.delete, policy)
}

// A time stays as it was, or else is no later than `needed`, or than the next second. A weekend
// may put it off to Monday.
pub spec fn is_no_later(was: Time?, at: Time?, needed: Int, policy: Policy, now: Time) -> Bool {
  at == was or (at is some(set) and is_by(set, max(needed, now + 1), policy))
}

// The change is to one of the keys, and keeps its times in order, its past as it was and its
// weekends free.
pub spec fn is_fair(change: Change, keys: [Key], policy: Policy, now: Time) -> Bool {
  keys.has(change.key)
    and change.times.is_in_order()
    and respects_history(change.key.times, change.times, now)
    and avoids_weekends(change.key.times, change.times, policy)
}

// Changes are saved in order, each to the files that have its key's name.
pub spec fn saved_times(key: Key, changes: [Change]) -> Times {
  if changes.last_where(change => change.key.name == key.name) is some(last) {
    last.times
  } else {
    key.times
  }
}

// Each of these keys as it was, beside the times that it has once the changes are saved.
pub spec fn once_saved(keys: [Key], changes: [Change]) -> [Change] {
  keys.map(key => Change { key, times: saved_times(key, changes) })
}

// The successor is another key that hasn't retired, and none starts between the two. A spare
// counts as starting last. `kin` is what `once_saved` gives for their kind and algorithm.
pub spec fn is_next(key: Key, successor: Key, kin: [Change], now: Time) -> Bool {
  start = or_never(key.times.activate)
  next_start = or_never(successor.times.activate)
  successor.name != key.name
    and not has_passed(successor.times.inactive, now)
    and start <= next_start
    and (every other in kin {
      not (signs_now_or_later(other.key, now)
        and start < or_never(other.key.times.activate) < next_start)
    })
}

// Adding one algorithm's changes to those of the others gives each key the same times as before.
pub proof fn algorithms_are_apart(
  keys: [Key],
  flags: u16,
  algorithm: u8,
  earlier: [Change],
  added: [Change],
) {
  require keys.all_distinct(key => key.name)
  require every change in earlier { keys.has(change.key) and change.key.algorithm != algorithm }
  require every change in added { keys.has(change.key) and change.key.algorithm == algorithm }
  claim every other: u8 {
    kin = keys_for(flags, other, keys)
    identical(
      once_saved(kin, earlier + added),
      once_saved(kin, if other == algorithm { added } else { earlier }),
    )
  } by {
    kin = keys_for(flags, other, keys)
    prove every key in kin {
      every change in earlier + added {
        change.key.name != key.name or change.key.algorithm == other
      }
    }
  }
}
