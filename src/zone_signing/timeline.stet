// The two rollover timelines for zone-signing keys in RFC 7583, sections 3.2.1 and 3.2.2.
import ../key_times { Time, Times, has_passed, last_key_time, or_never }
import ../policy { Policy }
import ../scheduling { aim_for, retirement_due, settle }
import ../terms { avoids_weekends, iret, is_no_later, respects_history }
import ../weekend { delay }
import ./timeline_terms { is_prompt, is_removed_safely, is_set_by, retires_safely, starts_safely }

// Sets the times at which `successor` takes over from `key`. Neither may have retired yet.
pub fn hand_over(edit key: Times, edit successor: Times, policy: Policy, now: Time) {
  require key.activate is not none and or_never(key.publish) <= or_never(key.activate)
  require or_never(successor.publish) <= or_never(successor.activate)
  require not has_passed(key.inactive, now) and not has_passed(key.delete, now)
  claim if succeeds { retires_safely(key, successor, policy) }
  claim if succeeds { is_removed_safely(key, successor, policy) }
  claim if succeeds { starts_safely(successor, policy, now) }
  claim if succeeds { respects_history(old key, key, now) }
  claim if succeeds { respects_history(old successor, successor, now) }
  claim if succeeds { avoids_weekends(old key, key, policy) }
  claim if succeeds { avoids_weekends(old successor, successor, policy) }
  claim if succeeds { key.is_in_order() }
  claim if succeeds { or_never(successor.publish) <= or_never(successor.activate) }
  claim if succeeds {
    is_prompt(old key, key, old successor, successor, policy, now)
  }

  claim {
    latest = last_key_time - policy.lifetime - 2 * iret(policy) - 4 * delay(policy) - 1
    if now <= latest and is_set_by(old key, latest) and is_set_by(old successor, latest) {
      succeeds
    }
  }

  claim key.publish == old key.publish and key.activate == old key.activate
  claim successor.inactive == old successor.inactive and successor.delete == old successor.delete

  started = or_never(key.activate)

  // A successor that already has its times has settled when the rollover is, so nothing is due.
  is_spare = successor.activate is none

  publish = successor.publish else aim_for(successor_due(key, policy, now), policy, now)
  ready = publish + policy.publication_interval()
  may_sign = if policy.method is :pre_publication { ready } else { publish }

  // The successor starts after the key did, so that the next run finds them in the same order.
  may_start = max(may_sign, started + 1)
  start_due: Int? = if is_spare {
    due_before(key, overlap(policy), max(may_start, now + 1), policy)
  } else {
    none
  }

  activate = settle(successor.activate, may_start, policy, now, start_due)

  may_retire = max(max(ready, activate + overlap(policy)), started)
  end_due: Int? = if is_spare { retirement_due(key, policy.lifetime) } else { none }
  inactive = settle(key.inactive, may_retire, policy, now, end_due)
  dead = inactive + policy.retire_interval() - overlap(policy)

  key.delete = settle(key.delete, dead, policy, now)
  key.inactive = inactive
  successor.publish = publish
  successor.activate = activate
}

// When a successor has to be published, if this key is to retire on time. It may be at a weekend.
pub fn successor_due(key: Times, policy: Policy, now: Time) -> Int {
  due_before(key, lead_time(policy), now + 1, policy)
}

// The latest publish time that serves as well as the one that a spare with no times would get. With
// pre-publication, a spare only has to be in every cache on time, so it can use the weekend.
pub fn standby_deadline(key: Times, policy: Policy, now: Time) -> Int {
  due = successor_due(key, policy, now)
  published = weekend.avoid(due, now + 1, policy)
  if policy.method is :pre_publication { max(published, due) } else { published }
}

// Keeps a key that has already retired in the zone until its signatures have left every cache.
// `replaced` is when they began to be replaced.
pub fn wait_to_remove(key: Times, replaced: Time, policy: Policy, now: Time) -> Times {
  require key.is_in_order() and has_passed(key.inactive, now) and not has_passed(key.delete, now)
  claim if succeeds { result.is_in_order() and respects_history(key, result, now) }
  claim if succeeds { avoids_weekends(key, result, policy) }
  claim if succeeds {
    wait = policy.signing_delay + policy.propagation_delay + policy.max_ttl
    result.delete is some(removed)
      and removed >= replaced + wait
      and if key.delete is some(set) and set >= replaced + wait { removed == set }
  }

  // It stays no longer than that, and only the year 2106 can stop it from getting its wait.
  claim if succeeds {
    is_no_later(key.delete, result.delete, replaced + iret(policy), policy, now)
  }

  claim if max(now, replaced) + iret(policy) + delay(policy) < last_key_time { succeeds }

  Times { ..key, delete: settle(key.delete, replaced + policy.retire_interval(), policy, now) }
}

// How long before a key retires its successor has to be published.
fn lead_time(policy: Policy) -> Int {
  match policy.method {
    :pre_publication => policy.publication_interval()
    :double_signature => policy.retire_interval()
  }
}

// How long both keys sign.
fn overlap(policy: Policy) -> Int {
  match policy.method {
    :pre_publication => 0
    :double_signature => policy.retire_interval()
  }
}

// When an event is due, if it has to be `gap` before this key hands over. A hand-over that's due at
// a weekend is aimed at the Friday before, unless the event would then come before `earliest`.
fn due_before(key: Times, gap: Int, earliest: Int, policy: Policy) -> Int {
  end = retirement_due(key, policy.lifetime)

  // With double signatures, nothing else happens as a key retires, and a time that's set stays.
  if policy.method is :double_signature and key.inactive is not none { return end - gap }

  sooner = weekend.back_to_friday(end, policy) - gap
  if weekend.back_to_friday(sooner, policy) >= earliest { sooner } else { end - gap }
}
