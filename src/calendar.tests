// Dates and policies for the tests of `weekdays_only`.
import time
import ./key { Key }
import ./key_signing
import ./key_times { Time, Times }
import ./plans { Change, Plan }
import ./policy { KskPolicy, Method, Policy }
import ./weekend { day }
import ./zone_signing

pub const hour = 3600

// An hour of a day in January 2027, whose weekends begin on the 2nd, 9th, 16th, 23rd and 30th.
pub fn jan(date: Int, hours: Int = 12) -> Time { 1_798_761_600 + ((date - 1) * 24 + hours) * hour }

expect key_times.format(jan(9, 10)) == "2027-01-09T10:00:00Z"

pub fn is_weekend(at: Int) -> Bool { time.date(Moment.from_seconds(at)).weekday() > 5 }

// Ipub is 26 hours, and so is Iret. A key that began at 0 is due to retire at `end`.
pub fn weekdays(end: Time, method: Method = :pre_publication) -> Policy {
  Policy {
    method,
    lifetime: end,
    propagation_delay: 2 * hour,
    max_ttl: 24 * hour,
    signing_delay: 0,
    weekdays_only: true,
  }
}

fn converted(times: Times, convert: fn(Time) -> Time) -> Times {
  Times {
    publish: times.publish.map(at => convert(at)),
    activate: times.activate.map(at => convert(at)),
    inactive: times.inactive.map(at => convert(at)),
    delete: times.delete.map(at => convert(at)),
  }
}

fn listed(times: Times) -> [Time?; 4] {
  [times.publish, times.activate, times.inactive, times.delete]
}

pub fn sets_weekend(change: Change) -> Bool {
  was = listed(change.key.times)
  for event, at in listed(change.times) {
    if at != was[event] and at is some(set) and is_weekend(set) { return true }
  }

  false
}

// The models of caches only run for a few seconds. So that they meet weekends, this takes each of
// their seconds as a day. It plans in the day's last second, and rounds the new times up.
pub fn plan_in_days(keys: [Key], policy: Policy, ksk: KskPolicy?, today: Time) -> Plan {
  real_keys = keys.map(key => Key {
    ..key,
    times: converted(key.times, at => at * day),
    ds_publish: key.ds_publish.map(at => at * day),
  })

  real_policy = Policy {
    ..policy,
    lifetime: policy.lifetime * day,
    propagation_delay: policy.propagation_delay * day,
    max_ttl: policy.max_ttl * day,
    signing_delay: policy.signing_delay * day,
  }

  now = (today + 1) * day - 1
  planned = if ksk is some(rules) {
    real_rules = KskPolicy {
      lifetime: rules.lifetime * day,
      parent_delay: rules.parent_delay * day,
      ds_ttl: rules.ds_ttl * day,
    }

    key_signing.plan(real_keys, real_policy, real_rules, now)
  } else {
    zone_signing.plan(real_keys, real_policy, now)
  }

  expect not planned.changes.any(sets_weekend)
  changes = planned.changes.map(change => Change {
    key: keys[real_keys.find(change.key) else panic("a change is to one of the keys")],
    times: converted(change.times, at => at.ceil_div(day)),
  })

  Plan { changes, notices: planned.notices }
}
