// The terms of the claims on `key_signing.plan`. They describe the keys as they are once a plan is
// saved, and know nothing of how it was made. A term with the same name as one in
// zone_signing/outcome.stet is a different rule, which does the same job for this kind of key.
import ../key { Key }
import ../key_times { Time, has_passed, or_never }
import ../plans { Change }
import ../policy { KskPolicy, Policy }
import ../terms {
  ipub, iret, is_next, is_no_later, ksk_flags, saved_times, signs_at, signs_now_or_later,
}

// It's signing, it has been for long enough that every cache has it, and it isn't confirmed.
pub spec fn may_be_offered(key: Key, policy: Policy, now: Time) -> Bool {
  key.flags == ksk_flags
    and signs_at(key.times, now)
    and or_never(key.times.publish) + ipub(policy) <= now
    and or_never(key.times.activate) + ipub(policy) <= now
    and not has_passed(key.ds_publish, now)
}

// Once the changes are saved it has no retire time, and no later key that could replace it is
// confirmed.
pub spec fn is_staying(key: Key, keys: [Key], changes: [Change], now: Time) -> Bool {
  saved_times(key, changes).inactive is none and every later in keys {
    if later.flags == ksk_flags
        and later.algorithm == key.algorithm
        and signs_now_or_later(later, now)
        and or_never(later.times.activate) >= or_never(key.times.activate) {
      not has_passed(later.ds_publish, now)
    }
  }
}

// Of two key-signing keys in a line, `later` is confirmed, hasn't retired, and comes after `key`.
// The parent's DS is swapped for each in turn, so an earlier key's is gone even if it was
// confirmed.
pub spec fn supersedes(later: Key, key: Key, now: Time) -> Bool {
  later.ds_publish is some(seen)
    and seen <= now
    and not has_passed(later.times.inactive, now)
    and if later.times.activate != key.times.activate {
      or_never(later.times.activate) > or_never(key.times.activate)
    } else if key.ds_publish != seen {
      not seen < or_never(key.ds_publish) <= now
    } else {
      has_passed(key.times.inactive, now) or key.name < later.name
    }
}

pub spec fn is_replaced_by(key: Key, later: Key, now: Time) -> Bool {
  later.flags == key.flags
    and later.algorithm == key.algorithm
    and later.times.activate is not none
    and supersedes(later, key, now)
}

// The parent may serve its DS, since it hasn't retired, and nothing in its line has replaced it.
pub spec fn is_current(key: Key, keys: [Key], now: Time) -> Bool {
  not has_passed(key.times.inactive, now)
    and not any later in keys { is_replaced_by(key, later, now) }
}

// When a key can stand alone, since every cache has its DS and its signatures.
pub spec fn established(key: Change, policy: Policy, ksk: KskPolicy) -> Int {
  max(
    or_never(key.key.ds_publish) + ksk.parent_delay + ksk.ds_ttl,
    or_never(key.times.activate) + iret(policy),
  )
}

// Neither of the key's last two times comes before its successor is confirmed and established,
// unless it has passed. Nor is either set or moved any later than that needs.
pub spec fn hands_over(
  key: Change,
  successor: Change,
  policy: Policy,
  ksk: KskPolicy,
  now: Time,
) -> Bool {
  earliest = established(successor, policy, ksk)
  has_passed(successor.key.ds_publish, now)
    and successor.times.activate is not none
    and key.times.inactive is some(retired)
    and key.times.delete is some(removed)
    and (retired <= now or retired >= earliest)
    and removed >= earliest
    and is_no_later(key.key.times.inactive, key.times.inactive, earliest, policy, now)
    and is_no_later(key.key.times.delete, key.times.delete, max(earliest, retired), policy, now)
}

// In the rest, `kin` is what `once_saved` gives for one algorithm's key-signing keys.

pub spec fn keeps_rules(kin: [Change], policy: Policy, ksk: KskPolicy, now: Time) -> Bool {
  all_hand_over(kin, policy, ksk, now)
    and none_is_left_out(kin, now)
    and is_never_stranded(kin, policy, ksk, now)
}

pub spec fn is_set_to_go(key: Change, now: Time) -> Bool {
  (key.times.inactive is some(retired) and retired > now)
    or (key.times.delete is some(removed) and removed > now)
}

pub spec fn all_hand_over(kin: [Change], policy: Policy, ksk: KskPolicy, now: Time) -> Bool {
  every key in kin {
    if is_set_to_go(key, now) {
      any successor in kin {
        is_next(key.key, successor.key, kin, now) and hands_over(key, successor, policy, ksk, now)
      }
    }
  }
}

// If another key is set to start after this one, it only goes without its last times for a
// successor that isn't confirmed.
pub spec fn none_is_left_out(kin: [Change], now: Time) -> Bool {
  every key in kin {
    if key.key.times.activate is some(start)
        and key.times.delete is none
        and (any later in kin {
          signs_now_or_later(later.key, now) and or_never(later.key.times.activate) > start
        }) {
      any successor in kin {
        is_next(key.key, successor.key, kin, now) and not has_passed(successor.key.ds_publish, now)
      }
    }
  }
}

pub spec fn is_trusted_at(
  key: Change,
  moment: Int,
  policy: Policy,
  ksk: KskPolicy,
  now: Time,
) -> Bool {
  signs_at(key.times, moment)
    and has_passed(key.key.ds_publish, now)
    and established(key, policy, ksk) <= moment
}

// The harm: that a key stops signing, and at some moment after that, no later key signs that
// every resolver can reach from the parent.
pub spec fn is_never_stranded(kin: [Change], policy: Policy, ksk: KskPolicy, now: Time) -> Bool {
  every key in kin {
    every moment: Int {
      if key.times.inactive is some(end) and now < end <= moment {
        any other in kin {
          supersedes(other.key, key.key, now) and is_trusted_at(other, moment, policy, ksk, now)
        }
      }
    }
  }
}
