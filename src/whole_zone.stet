// The checks on all of a zone's keys, of every kind, which come before either kind is planned.
import ./key { Key }
import ./key_times { Time, has_passed }
import ./plans { Unworkable }
import ./policy { Policy }

pub fn check_keys(keys: [Key], policy: Policy, now: Time) {
  claim succeeds == fit_together(keys, policy, now)
  claim never panics

  for key in keys {
    if not key.zone.equals_no_case_ascii(keys[0].zone) {
      fail Unworkable.mixed_zones(keys[0].zone, key.zone)
    }

    if key.ttl is some(ttl) and ttl > policy.max_ttl and not has_passed(key.times.delete, now) {
      fail Unworkable.ttl_above_policy(key.name, ttl)
    }
  }
}

// The keys are all for one zone, and none that's still to be served has a TTL above the policy's.
pub spec fn fit_together(keys: [Key], policy: Policy, now: Time) -> Bool {
  every key in keys {
    key.zone.equals_no_case_ascii(keys[0].zone)
      and (if key.ttl is some(ttl) { ttl <= policy.max_ttl or has_passed(key.times.delete, now) })
  }
}
