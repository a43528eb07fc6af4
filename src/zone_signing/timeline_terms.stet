// The terms of the claims on one hand-over, in timeline.stet. They share no arithmetic with it.
import ../key_times { Time, Times, or_never }
import ../policy { Policy }
import ../terms { ipub, iret, is_no_later }
import ../weekend { early }

// The old key retires only once its successor is signing, and is in every cache.
pub spec fn retires_safely(key: Times, successor: Times, policy: Policy) -> Bool {
  key.inactive is some(retired)
    and successor.publish is some(published)
    and successor.activate is some(activated)
    and retired >= published + policy.propagation_delay + policy.max_ttl
    and retired >= activated
}

// The old key is removed only once every cached record has its successor's signature. With double
// signatures that's counted from when the successor starts, and otherwise from the retirement.
pub spec fn is_removed_safely(key: Times, successor: Times, policy: Policy) -> Bool {
  key.delete is some(removed)
    and (if policy.method is :double_signature { successor.activate } else { key.inactive })
      is some(replaced)
    and removed >= replaced + policy.signing_delay + policy.propagation_delay + policy.max_ttl
}

// With pre-publication, a successor isn't set to start signing until every cache has it.
pub spec fn starts_safely(successor: Times, policy: Policy, now: Time) -> Bool {
  successor.publish is some(published)
    and successor.activate is some(activated)
    and if policy.method is :pre_publication and activated > now {
      activated >= published + policy.propagation_delay + policy.max_ttl
    }
}

// From a successor's publication until the old key can retire.
pub spec fn wait_for(policy: Policy) -> Int {
  if policy.method is :pre_publication { ipub(policy) } else { iret(policy) }
}

// When a spare is published, for a key to retire at `end`, or on the Friday before.
pub spec fn timely_publish(end: Int, policy: Policy) -> Int {
  early(early(end, policy) - wait_for(policy), policy)
}

// A spare with this publish time, or with none, doesn't hold that up.
pub spec fn is_in_time(publish: Time?, end: Int, policy: Policy) -> Bool {
  if publish is some(published) {
    published <= timely_publish(end, policy)
      or (policy.method is :pre_publication and published + ipub(policy) <= early(end, policy))
  }
}

// A hand-over isn't put off. One to a spare aims for the end of the key's lifetime, or for the
// operator's retire time. Beyond that, no time is set or moved later than the waits need.
pub spec fn is_prompt(
  was: Times,
  key: Times,
  successor_was: Times,
  successor: Times,
  policy: Policy,
  now: Time,
) -> Bool {
  started = or_never(key.activate)
  published = or_never(successor.publish)
  activated = or_never(successor.activate)
  retired = or_never(key.inactive)

  // RFC 7583's gaps: from publication to signing, and from there to the old key's retirement.
  warm_up = if policy.method is :pre_publication { ipub(policy) } else { 0 }
  both_sign = if policy.method is :pre_publication { 0 } else { iret(policy) }
  may_start = max(published + warm_up, started + 1)
  may_retire = max(activated + both_sign, max(published + ipub(policy), started))

  is_no_later(was.delete, key.delete, retired + iret(policy) - both_sign, policy, now)
    and if successor_was.activate is not none {
      successor.publish == successor_was.publish
        and is_no_later(successor_was.activate, successor.activate, may_start, policy, now)
        and is_no_later(was.inactive, key.inactive, may_retire, policy, now)
    } else {
      end = if was.inactive is some(set) { set } else { started + policy.lifetime }
      published_by = end - both_sign - warm_up
      starts_by = max(may_start, end - both_sign)

      // A successor that starts early, on a Friday, doesn't shorten the key's life.
      retires_by = if policy.weekdays_only { max(may_retire, end) } else { may_retire }
      is_timely = was.inactive is none
        and started <= now < timely_publish(end, policy)
        and is_in_time(successor_was.publish, end, policy)

      retired >= early(end, policy)
        and (if is_timely { retired == early(end, policy) })
        and is_no_later(successor_was.publish, successor.publish, published_by, policy, now)
        and is_no_later(successor_was.activate, successor.activate, starts_by, policy, now)
        and is_no_later(was.inactive, key.inactive, retires_by, policy, now)
    }
}

// No time that a rollover counts from is after `latest`.
pub spec fn is_set_by(times: Times, latest: Int) -> Bool {
  (if times.publish is some(at) { at <= latest })
    and (if times.activate is some(at) { at <= latest })
    and (if times.inactive is some(at) { at <= latest })
}
