// The terms of the claims on `zone_signing.plan`. They describe the keys as they are once a plan is
// saved, and know nothing of how it was made.
import ../key { Key }
import ../key_times { Time, Times, has_passed, or_never }
import ../plans { Change }
import ../policy { Policy }
import ../terms { iret, is_next, is_no_later, signs_at, signs_now_or_later, zsk_flags }
import ../weekend { early }
import ./succession { horizon }
import ./timeline_terms {
  is_prompt, is_removed_safely, is_set_by, retires_safely, starts_safely, timely_publish, wait_for,
}

// With `ksk`, a zone may do without zone-signing keys.
pub spec fn has_needed_signer(keys: [Key], policy: Policy, now: Time) -> Bool {
  (any key in keys { key.flags == zsk_flags and signs_at(key.times, now) })
    or (policy.ksk is not none
      and every key in keys { key.flags != zsk_flags or has_passed(key.times.delete, now) })
}

// Neither the present nor any key's times are near `last_key_time`, in 2106.
pub spec fn has_time(keys: [Key], policy: Policy, now: Time) -> Bool {
  latest = horizon(policy, keys.size)
  now <= latest and every key in keys { is_set_by(key.times, latest) }
}

// It has retired, and isn't yet removed.
pub spec fn awaits_removal(key: Key, now: Time) -> Bool {
  has_passed(key.times.inactive, now) and not has_passed(key.times.delete, now)
}

// In the rest, `kin` is what `once_saved` gives for one algorithm's zone-signing keys.

pub spec fn keeps_rules(kin: [Change], policy: Policy, now: Time) -> Bool {
  all_hand_over(kin, policy, now)
    and all_start_safely(kin, policy, now)
    and all_retired_wait(kin, policy, now)
    and none_is_left_out(kin, now)
    and is_always_signed(kin, now)
    and rolls_on_time(kin, policy, now)
}

pub spec fn hands_over(key: Change, successor: Change, policy: Policy, now: Time) -> Bool {
  retires_safely(key.times, successor.times, policy)
    and is_removed_safely(key.times, successor.times, policy)
    and is_prompt(key.key.times, key.times, successor.key.times, successor.times, policy, now)
}

// Each key that's set to retire hands over to the next, after all its waits and no later.
pub spec fn all_hand_over(kin: [Change], policy: Policy, now: Time) -> Bool {
  every key in kin {
    if key.times.inactive is some(end) and end > now {
      any successor in kin {
        is_next(key.key, successor.key, kin, now) and hands_over(key, successor, policy, now)
      }
    }
  }
}

// Each key that's yet to start waits until it safely can. Its publish and activate times are only
// set or moved for a hand-over.
pub spec fn all_start_safely(kin: [Change], policy: Policy, now: Time) -> Bool {
  every key in kin {
    was = key.key.times
    (if key.times.activate is some(start) and start > now { starts_safely(key.times, policy, now) })
      and (if key.times.publish != was.publish or key.times.activate != was.activate {
        any previous in kin {
          is_next(previous.key, key.key, kin, now) and hands_over(previous, key, policy, now)
        }
      })
  }
}

// With double signatures, a later key starts to replace this one's signatures while it's still
// signing. Those of a key that's been removed are no use.
pub spec fn signs_beside(other: Times, key: Times, policy: Policy, now: Time) -> Bool {
  policy.method is :double_signature
    and not has_passed(other.delete, now)
    and (or_never(other.activate) > or_never(key.activate)
      or (other.activate == key.activate and or_never(other.inactive) > or_never(key.inactive)))
}

// A retired key's signatures have been giving way to others at every moment since `start`.
pub spec fn is_replaced_since(
  key: Times,
  start: Int,
  keys: [Key],
  policy: Policy,
  now: Time,
) -> Bool {
  every moment: Int {
    if start <= moment < now {
      any other in keys {
        signs_at(other.times, moment)
          and (moment >= or_never(key.inactive) or signs_beside(other.times, key, policy, now))
      }
    }
  }
}

// A key that had retired stays until that's gone on for Iret. A Delete time that has that wait is
// kept, and any other is put no later than it needs.
pub spec fn has_its_wait(key: Change, keys: [Key], policy: Policy, now: Time) -> Bool {
  was = key.key.times
  key.times.delete is some(removed)
    and is_replaced_since(was, removed - iret(policy), keys, policy, now)
    and (every start: Int {
      if is_replaced_since(was, start, keys, policy, now) {
        is_no_later(was.delete, key.times.delete, start + iret(policy), policy, now)
          and if was.delete is some(set) and set >= start + iret(policy) { removed == set }
      }
    })
}

pub spec fn all_retired_wait(kin: [Change], policy: Policy, now: Time) -> Bool {
  every key in kin {
    if awaits_removal(key.key, now) { has_its_wait(key, kin.map(other => other.key), policy, now) }
  }
}

// A key only goes without a retire time if it's the newest, and either hasn't started or has no
// spare.
pub spec fn none_is_left_out(kin: [Change], now: Time) -> Bool {
  every key in kin {
    if signs_now_or_later(key.key, now) and key.times.inactive is none {
      every other in kin {
        if other.key.times.activate is some(start) {
          has_passed(other.key.times.inactive, now) or start <= or_never(key.key.times.activate)
        } else {
          not has_passed(key.key.times.activate, now) and key.key.times.inactive is none
        }
      }
    }
  }
}

// The first harm: that at some moment from now on, nothing signs the zone.
pub spec fn is_always_signed(kin: [Change], now: Time) -> Bool {
  every moment: Int {
    if moment >= now {
      any key in kin { signs_at(key.times, moment) }
    }
  }
}

// The second harm: that a key signs for longer than its operator meant. If it's the only one with a
// schedule and there's a spare with no times, it retires as its lifetime ends, or if it's too late
// for that, as soon as a spare that's published in the next second can take over. Another spare's
// publish time can shorten that wait, and never lengthens it. With `weekdays_only`, it retires as
// its lifetime ends or on the Friday before, while there's time to publish a spare for that.
pub spec fn rolls_on_time(kin: [Change], policy: Policy, now: Time) -> Bool {
  wait = wait_for(policy)
  every key in kin {
    was = key.key.times
    due = or_never(was.activate) + policy.lifetime
    if signs_at(was, now)
        and was.inactive is none
        and (any spare in kin { spare.key.times.publish is none })
        and (every other in kin {
          other.key.name == key.key.name or not signs_now_or_later(other.key, now)
        }) {
      key.times.inactive is some(end)
        and early(due, policy) <= end
        and (if now < timely_publish(due, policy) { end == early(due, policy) })
        and if not policy.weekdays_only {
          end <= max(due, now + 1 + wait)
            and (end == max(due, now + 1 + wait)
              or (any standby in kin {
                standby.key.times.activate is none and standby.key.times.publish is not none
              }))
        }
    }
  }
}
