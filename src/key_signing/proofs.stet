// How the claims on `plan` follow from the order of a line.
part of key_signing

spec fn can_plan(keys: [Key], now: Time) -> Bool {
  keys.all_distinct(key => key.name)
    and (every key in keys { key.flags == ksk_flags and key.times.is_in_order() })
    and (any key in keys { signs_at(key.times, now) })
}

spec fn are_offers_safe(notices: [Notice], keys: [Key], policy: Policy, now: Time) -> Bool {
  every notice in notices {
    if notice is :awaits_ds(name) {
      any key in keys { key.name == name and may_be_offered(key, policy, now) }
    }
  }
}

spec fn do_offers_stay(notices: [Notice], keys: [Key], changes: [Change], now: Time) -> Bool {
  every key in keys {
    if notices.has(:awaits_ds(key.name)) { is_staying(key, keys, changes, now) }
  }
}

// Of keys that start together, those that are confirmed come last.
spec fn are_confirmed_last(line: [Key], now: Time) -> Bool {
  every j in 0..line.size {
    every i in 0..j {
      if line[i].times.activate == line[j].times.activate and has_passed(line[i].ds_publish, now) {
        has_passed(line[j].ds_publish, now)
      }
    }
  }
}

// The line has each key that has a start and isn't removed, once and in order, and then any spare.
spec fn is_line_of(keys: [Key], line: [Key], now: Time) -> Bool {
  line.all_distinct(key => key.name)
    and (every key in line { keys.has(key) and not has_passed(key.times.delete, now) })
    and (every key in keys {
      if key.times.activate is not none and not has_passed(key.times.delete, now) { line.has(key) }
    })
    and (every j in 0..line.size {
      every i in 0..j {
        or_never(line[i].times.activate) <= or_never(line[j].times.activate)
      }
    })
    and are_superseded_in_turn(line, now)
}

spec fn are_superseded_in_turn(line: [Key], now: Time) -> Bool {
  every j in 0..line.size {
    every i in 0..j {
      if has_passed(line[j].ds_publish, now) and not has_passed(line[j].times.inactive, now) {
        supersedes(line[j], line[i], now)
      }
    }
  }
}

// It hasn't retired, and from its place in the line on, every key that's confirmed has.
spec fn is_candidate(key: Key, line: [Key], now: Time) -> Bool {
  not has_passed(key.times.inactive, now) and any at in 0..line.size {
    line[at] == key and every later in at..line.size {
      has_passed(line[later].times.inactive, now) or not has_passed(line[later].ds_publish, now)
    }
  }
}

spec fn has_keys_of(changes: [Change], line: [Key]) -> Bool {
  changes.size == line.size and every at in 0..line.size { changes[at].key == line[at] }
}

// Each key has its publish and activate times, in the order that they start, and the others are as
// they were.
spec fn have_starts(line: [Change], policy: Policy, now: Time) -> Bool {
  (every key in line {
    key.times.is_in_order()
      and respects_history(key.key.times, key.times, now)
      and avoids_weekends(key.key.times, key.times, policy)
      and key.times.activate is not none
      and not has_passed(key.times.delete, now)
      and key.times.inactive == key.key.times.inactive
      and key.times.delete == key.key.times.delete
  })
    and (every j in 0..line.size {
      every i in 0..j {
        or_never(line[i].times.activate) <= or_never(line[j].times.activate)
      }
    })
}

// No key between these two in the line is yet to retire, and the second is.
spec fn comes_next(line: [Change], at: Int, next: Int, now: Time) -> Bool {
  0 <= at < next < line.size
    and not has_passed(line[next].key.times.inactive, now)
    and (every between in at + 1..next { has_passed(line[between].key.times.inactive, now) })
}

// The key hands over to the next, or else is kept on because there's none that's confirmed.
spec fn is_settled(
  key: Change,
  line: [Change],
  at: Int,
  policy: Policy,
  ksk: KskPolicy,
  now: Time,
) -> Bool {
  is_kept_on = key.times.delete is none and not is_set_to_go(key, now)
  (any next in 0..line.size {
    comes_next(line, at, next, now)
      and (hands_over(key, line[next], policy, ksk, now)
        or (is_kept_on and not has_passed(line[next].key.ds_publish, now)))
  })
    or (is_kept_on
      and (every later in 0..line.size {
        later <= at or has_passed(line[later].key.times.inactive, now)
      }))
}

spec fn has_same_start(key: Change, was: Change, policy: Policy, now: Time) -> Bool {
  key.key == was.key
    and key.times.publish == was.times.publish
    and key.times.activate == was.times.activate
    and key.times.is_in_order()
    and respects_history(key.key.times, key.times, now)
    and avoids_weekends(key.key.times, key.times, policy)
}

spec fn is_scheduled(
  line: [Change],
  changes: [Change],
  policy: Policy,
  ksk: KskPolicy,
  now: Time,
) -> Bool {
  changes.size == line.size
    and (every at in 0..line.size { has_same_start(changes[at], line[at], policy, now) })
    and (every at in 0..line.size { is_settled(changes[at], line, at, policy, ksk, now) })
}

// No two keys share a name, so each ends up with the times that were worked out for it.
proof fn changes_are_saved(keys: [Key], scheduled: [Change], changes: [Change]) {
  require keys.all_distinct(key => key.name), scheduled.all_distinct(change => change.key.name)
  require every change in scheduled { keys.has(change.key) }
  require every change in changes { scheduled.has(change) }
  require every change in scheduled { change.times == change.key.times or changes.has(change) }
  claim every change in scheduled { once_saved(keys, changes).has(change) }
  claim every key in once_saved(keys, changes) {
    keys.has(key.key)
      and (scheduled.has(key)
        or (key.times == key.key.times and not any own in scheduled { own.key == key.key }))
  }
}

// A candidate has no confirmed successor, so it's kept on.
proof fn candidate_stays(
  key: Key,
  keys: [Key],
  line: [Key],
  starts: [Change],
  scheduled: [Change],
  changes: [Change],
  policy: Policy,
  ksk: KskPolicy,
  now: Time,
) {
  require can_plan(keys, now), is_line_of(keys, line, now), are_confirmed_last(line, now)
  require is_candidate(key, line, now), key.times.activate is not none
  require has_keys_of(starts, line), is_scheduled(starts, scheduled, policy, ksk, now)
  require every change in scheduled { once_saved(keys, changes).has(change) }
  claim is_staying(key, keys, changes, now)

  at = line.find(key) else return
  prove scheduled[at].times.inactive is none
}

// No two keys share a name, so an offer is only for the key that was ready.
proof fn offers_are_for(
  ready: [Key],
  keys: [Key],
  notices: [Notice],
  changes: [Change],
  policy: Policy,
  now: Time,
) {
  require keys.all_distinct(key => key.name)
  require every key in ready { keys.has(key) and may_be_offered(key, policy, now) }
  require every key in ready { is_staying(key, keys, changes, now) }
  require every notice in notices {
    if notice is :awaits_ds(name) {
      any key in ready { key.name == name }
    }
  }

  claim are_offers_safe(notices, keys, policy, now)
  claim do_offers_stay(notices, keys, changes, now)
}

// Of the keys that are established by some moment, the last in the line has none to take over from
// it.
proof fn none_is_stranded(
  line: [Change],
  scheduled: [Change],
  policy: Policy,
  ksk: KskPolicy,
  now: Time,
) {
  require is_scheduled(line, scheduled, policy, ksk, now)
  require are_superseded_in_turn(line.map(change => change.key), now)
  claim is_never_stranded(scheduled, policy, ksk, now)

  prove every key in scheduled {
    every moment: Int {
      if key.times.inactive is some(end) and now < end <= moment {
        any other in scheduled {
          supersedes(other.key, key.key, now) and is_trusted_at(other, moment, policy, ksk, now)
        }
      }
    }
  } by {
    found = line.find_last_where(other => {
      not has_passed(other.key.times.inactive, now)
        and other.times.activate is not none
        and has_passed(other.key.ds_publish, now)
        and established(other, policy, ksk) <= moment
    })

    prove found is some(at) and is_trusted_at(scheduled[at], moment, policy, ksk, now)
  }
}

proof fn rules_are_kept(
  keys: [Key],
  line: [Change],
  scheduled: [Change],
  kin: [Change],
  policy: Policy,
  ksk: KskPolicy,
  now: Time,
) {
  require can_plan(keys, now), is_line_of(keys, line.map(change => change.key), now)
  require is_scheduled(line, scheduled, policy, ksk, now)
  require every change in scheduled { kin.has(change) }
  require every key in kin {
    keys.has(key.key)
      and (scheduled.has(key)
        or (key.times == key.key.times and not any own in scheduled { own.key == key.key }))
  }

  claim keeps_rules(kin, policy, ksk, now)

  prove every key in kin {
    scheduled.has(key)
      or (key.times == key.key.times
        and (key.times.activate is none or has_passed(key.times.delete, now)))
  }

  prove every at in 0..line.size {
    every next in 0..line.size {
      if comes_next(line, at, next, now) {
        is_next(scheduled[at].key, scheduled[next].key, kin, now)
      }
    }
  }

  prove all_hand_over(kin, policy, ksk, now)
  prove none_is_left_out(kin, now)

  none_is_stranded(line, scheduled, policy, ksk, now)
  prove is_never_stranded(kin, policy, ksk, now)
}
