// What's done for a zone while any of its keys is refused. That key may be the one that's signing,
// or its successor, so the others' times can't be planned, and are only kept from leaving a gap.
import ./key { Key }
import ./key_signing/outcome { supersedes }
import ./key_times { Time, Times, or_never }
import ./plans { Change, Notice, Plan }
import ./terms { ksk_flags, saved_times, signs_at, zsk_flags }

spec fn is_rolled(key: Key, rolls_key_signing: Bool) -> Bool {
  key.flags == zsk_flags or (key.flags == ksk_flags and rolls_key_signing)
}

// Whether `other` is the same kind of key as `key`, for the same zone and algorithm.
spec fn is_alike(other: Key, key: Key) -> Bool {
  other.flags == key.flags
    and other.algorithm == key.algorithm
    and other.zone.equals_no_case_ascii(key.zone)
}

spec fn can_stand_in(other: Key, key: Key, now: Time) -> Bool {
  is_alike(other, key) and (key.flags == zsk_flags or supersedes(other, key, now))
}

spec fn would_leave_unsigned(key: Key, keys: [Key], rolls_key_signing: Bool, now: Time) -> Bool {
  is_rolled(key, rolls_key_signing)
    and (any other in keys {
      other.flags == key.flags and other.algorithm == key.algorithm and signs_at(other.times, now)
    })
    and key.times.inactive is some(end)
    and end > now
    and not any other in keys { can_stand_in(other, key, now) and signs_at(other.times, end) }
}

// A key loses its Inactive and Delete times just if its retirement would leave the zone unsigned.
spec fn are_withdrawals(
  changes: [Change],
  keys: [Key],
  rolls_key_signing: Bool,
  now: Time,
) -> Bool {
  (every change in changes {
    was = change.key.times
    keys.has(change.key)
      and would_leave_unsigned(change.key, keys, rolls_key_signing, now)
      and change.times == Times { publish: was.publish, activate: was.activate }
  })
    and (every key in keys {
      if would_leave_unsigned(key, keys, rolls_key_signing, now) {
        any change in changes { change.key == key }
      }
    })
}

spec fn is_covered(key: Key, keys: [Key], changes: [Change], moment: Int, now: Time) -> Bool {
  any other in keys {
    (other == key or can_stand_in(other, key, now))
      and signs_at(saved_times(other, changes), moment)
  }
}

// The harm: that a key which signs now stops, and at some moment none signs in its place.
spec fn stays_signed(keys: [Key], changes: [Change], rolls_key_signing: Bool, now: Time) -> Bool {
  every key in keys {
    every moment: Int {
      if is_rolled(key, rolls_key_signing) and signs_at(key.times, now) and moment >= now {
        is_covered(key, keys, changes, moment, now)
      }
    }
  }
}

// `keys` are those that weren't refused. The changes are safe to save in any order.
pub fn plan(keys: [Key], rolls_key_signing: Bool, now: Time) -> Plan {
  proved require every key in keys { key.times.is_in_order() }
  proved require keys.all_distinct(key => key.name)
  claim are_withdrawals(result.changes, keys, rolls_key_signing, now)
  claim stays_signed(keys, result.changes, rolls_key_signing, now) by {
    leaves_no_gap(keys, result.changes, rolls_key_signing, now)
  }

  claim never panics

  signers = keys.filter(key => key.is_rolled(rolls_key_signing))
  lines = Set.of(
    signers.filter(key => key.times.stage(now) is :signing).map(key => (key.flags, key.algorithm))
  )
  retiring =
    signers.filter(key => lines.has((key.flags, key.algorithm)) and leaves_gap(key, signers, now))
  prove every key in retiring { would_leave_unsigned(key, keys, rolls_key_signing, now) }

  Plan {
    changes: retiring.map(key => Change {
      key,
      times: Times { ..key.times, inactive: none, delete: none },
    }),
    notices: retiring.map(key => Notice.retirement_withdrawn(key.name)),
  }
}

fn leaves_gap(key: Key, signers: [Key], now: Time) -> Bool {
  end = key.times.inactive else return false
  end > now and not signers.any(other => {
    other.times.stage(end) is :signing
      and other.flags == key.flags
      and other.algorithm == key.algorithm
      and (key.is_zone_signing() or other.replaces(key, now))
      and other.zone.equals_no_case_ascii(key.zone)
  })
}

// Of the keys that have started by some moment, the one that's set to sign longest has none to take
// over from it. So either it's still signing then, or its retirement is withdrawn.
proof fn leaves_no_gap(keys: [Key], changes: [Change], rolls_key_signing: Bool, now: Time) {
  require keys.all_distinct(key => key.name), are_withdrawals(changes, keys, rolls_key_signing, now)
  claim stays_signed(keys, changes, rolls_key_signing, now)

  prove every key in keys {
    every moment: Int {
      if is_rolled(key, rolls_key_signing) and signs_at(key.times, now) and moment >= now {
        is_covered(key, keys, changes, moment, now)
      }
    }
  } by {
    started = keys.filter(
      other => (other == key or can_stand_in(other, key, now))
        and other.times.activate is some(start)
        and start <= moment
    )
    prove started.has(key)
    if started.max_by(other => or_never(other.times.inactive)) is some(last) {
      prove keys.has(last) and is_alike(last, key)
      prove every change in changes {
        if change.key.name == last.name { change.key == last }
      }

      prove if last.times.inactive is some(end) and end <= moment {
        would_leave_unsigned(last, keys, rolls_key_signing, now)
      }
    }
  }
}
