// How the claims on `plan` follow from those on a line of times.
part of zone_signing

spec fn can_plan(keys: [Key], now: Time) -> Bool {
  keys.all_distinct(key => key.name)
    and (every key in keys { key.times.is_in_order() })
    and (any key in keys { signs_at(key.times, now) })
}

spec fn is_a_line(line: [Key], now: Time) -> Bool {
  line.size > 0
    and has_passed(line[0].times.activate, now)
    and (every key in line {
      key.times.is_in_order() and not has_passed(key.times.inactive, now)
    })
    and (every at in 0..line.size - 1 { line[at].times.activate is not none })
}

// The line has each key that signs or is set to, once and in order, and a spare if it needs one.
spec fn is_line_of(keys: [Key], line: [Key], now: Time) -> Bool {
  line.size > 0
    and line.all_distinct(key => key.name)
    and (every key in line { keys.has(key) })
    and (every key in keys {
      if signs_now_or_later(key, now) { line.has(key) }
    })
    and (every j in 0..line.size {
      every i in 0..j {
        or_never(line[i].times.activate) <= or_never(line[j].times.activate)
      }
    })
    and (if needs_successor(line[line.size - 1].times, now) {
      every key in keys { key.times.activate is not none }
    })
}

// If a spare has no times, the line's second key isn't one whose publish time would hold up the
// first's retirement.
spec fn has_timely_spare(keys: [Key], line: [Key], policy: Policy, now: Time) -> Bool {
  if line.size > 1
      and line[0].times.inactive is none
      and line[1].times.activate is none
      and line[1].times.publish is some(published)
      and (any key in keys { key.times.publish is none }) {
    due = or_never(line[0].times.activate) + policy.lifetime
    (if now < timely_publish(due, policy) { is_in_time(published, due, policy) })
      and if not policy.weekdays_only { published <= max(due - wait_for(policy), now + 1) }
  }
}

// Each key in the line has its own change, and hands over to the one after it.
spec fn is_scheduled(line: [Key], changes: [Change], policy: Policy, now: Time) -> Bool {
  line.size > 0
    and changes.size == line.size
    and (every at in 0..line.size {
      changes[at].key == line[at]
        and changes[at].times.is_in_order()
        and respects_history(line[at].times, changes[at].times, now)
        and avoids_weekends(line[at].times, changes[at].times, policy)
    })
    and (every at in 1..line.size {
      hands_over(changes[at - 1], changes[at], policy, now)
        and starts_safely(changes[at].times, policy, now)
    })
    and changes[line.size - 1].times.inactive is none
    and is_always_signed(changes, now)
}

spec fn are_by_start(keys: [Times]) -> Bool {
  every j in 0..keys.size {
    every i in 0..j { or_never(keys[i].activate) <= or_never(keys[j].activate) }
  }
}

spec fn is_signed_between(keys: [Times], start: Int, end: Int) -> Bool {
  every moment: Int {
    if start <= moment < end {
      any key in keys { signs_at(key, moment) }
    }
  }
}

spec fn is_start_of_signing(keys: [Times], start: Int, end: Int) -> Bool {
  start <= end
    and is_signed_between(keys, start, end)
    and not any key in keys { signs_at(key, start - 1) }
}

spec fn is_overlapped_at(key: Times, at: Int, history: [Times], policy: Policy, now: Time) -> Bool {
  any other in history {
    signs_at(other, at) and signs_beside(other, key, policy, now)
  }
}

spec fn is_start_of_overlap(
  key: Times,
  start: Int,
  history: [Times],
  policy: Policy,
  now: Time,
) -> Bool {
  start <= or_never(key.inactive)
    and not is_overlapped_at(key, start - 1, history, policy, now)
    and every moment: Int {
      if start <= moment < or_never(key.inactive) {
        is_overlapped_at(key, moment, history, policy, now)
      }
    }
}

// Nothing was replacing the key's signatures in the second before the later of these two times.
proof fn wait_starts_at(
  key: Times,
  replaced: Int,
  resumed: Int,
  keys: [Key],
  history: [Times],
  policy: Policy,
  now: Time,
) {
  require every other in keys { history.has(other.times) }
  require every times in history {
    any other in keys { other.times == times }
  }

  require has_passed(key.inactive, now), is_start_of_signing(history, resumed, now)
  require is_start_of_overlap(key, replaced, history, policy, now)
  claim every start: Int {
    is_replaced_since(key, start, keys, policy, now) == (start >= max(replaced, resumed))
  }
}

spec fn is_kept_waiting(change: Change, keys: [Key], policy: Policy, now: Time) -> Bool {
  change.times.is_in_order()
    and respects_history(change.key.times, change.times, now)
    and avoids_weekends(change.key.times, change.times, policy)
    and has_its_wait(change, keys, policy, now)
}

spec fn are_kept_waiting(
  retired: [Key],
  changes: [Change],
  keys: [Key],
  policy: Policy,
  now: Time,
) -> Bool {
  changes.size == retired.size and every at in 0..retired.size {
    changes[at].key == retired[at] and is_kept_waiting(changes[at], keys, policy, now)
  }
}

// A key is in the line, or has retired and waits, or is left as it was.
spec fn is_accounted_for(
  key: Change,
  keys: [Key],
  hand_overs: [Change],
  policy: Policy,
  now: Time,
) -> Bool {
  if awaits_removal(key.key, now) {
    is_kept_waiting(key, keys, policy, now)
  } else {
    hand_overs.has(key) or (not signs_now_or_later(key.key, now) and key.times == key.key.times)
  }
}

proof fn same_name_is_same_key(keys: [Key], a: Key, b: Key) {
  require keys.all_distinct(key => key.name), keys.has(a), keys.has(b)
  claim if a.name == b.name { a == b }
}

// No two keys share a name, so each ends up with the times that were worked out for it, in whatever
// order the changes are saved.
proof fn changes_are_saved(
  keys: [Key],
  line: [Key],
  hand_overs: [Change],
  retired: [Key],
  removals: [Change],
  changes: [Change],
  policy: Policy,
  now: Time,
) {
  require can_plan(keys, now), is_a_line(line, now), is_line_of(keys, line, now)
  require is_scheduled(line, hand_overs, policy, now)
  require retired.all_distinct(key => key.name)
  require every key in retired { keys.has(key) and awaits_removal(key, now) }
  require every key in keys {
    if awaits_removal(key, now) { retired.has(key) }
  }

  require are_kept_waiting(retired, removals, keys, policy, now)
  require every change in changes { removals.has(change) or hand_overs.has(change) }
  require every change in removals { change.times == change.key.times or changes.has(change) }
  require every change in hand_overs { change.times == change.key.times or changes.has(change) }
  claim every change in changes { is_fair(change, keys, policy, now) }
  claim every change in hand_overs { once_saved(keys, changes).has(change) }
  claim every key in once_saved(keys, changes) {
    is_accounted_for(key, keys, hand_overs, policy, now)
  }

  prove every change in changes { is_fair(change, keys, policy, now) }
  prove every own in hand_overs { saved_times(own.key, changes) == own.times } by {
    prove every change in changes {
      if change.key.name == own.key.name { change.times == own.times }
    } by {
      same_name_is_same_key(keys, change.key, own.key)
    }
  }

  prove every own in removals { saved_times(own.key, changes) == own.times } by {
    prove every change in changes {
      if change.key.name == own.key.name { change.times == own.times }
    }
  }

  prove every key in keys {
    if not line.has(key) and not retired.has(key) { saved_times(key, changes) == key.times }
  } by {
    prove every change in changes { change.key.name != key.name }
  }

  prove every key in keys {
    is_accounted_for(
      Change { key, times: saved_times(key, changes) },
      keys,
      hand_overs,
      policy,
      now,
    )
  }
}

// A key's successor is the next in the line, and the keys outside the line don't get in the way.
proof fn rules_are_kept(
  keys: [Key],
  line: [Key],
  hand_overs: [Change],
  kin: [Change],
  policy: Policy,
  now: Time,
) {
  require is_a_line(line, now),
    is_line_of(keys, line, now),
    has_timely_spare(keys, line, policy, now),
    is_scheduled(line, hand_overs, policy, now)
  require every key in kin {
    keys.has(key.key)
      and key.key.times.is_in_order()
      and is_accounted_for(key, keys, hand_overs, policy, now)
  }

  require every change in hand_overs { kin.has(change) }
  require identical(kin.map(key => key.key), keys)
  claim keeps_rules(kin, policy, now)

  prove every at in 1..line.size { is_next(line[at - 1], line[at], kin, now) }
  prove all_hand_over(kin, policy, now)
  prove all_start_safely(kin, policy, now)
  prove all_retired_wait(kin, policy, now)
  prove none_is_left_out(kin, now)

  prompt_is_on_time(keys, line, hand_overs, kin, policy, now)
}

// A key that's alone in having a schedule is the first in the line, and the second is its spare.
proof fn prompt_is_on_time(
  keys: [Key],
  line: [Key],
  hand_overs: [Change],
  kin: [Change],
  policy: Policy,
  now: Time,
) {
  require is_a_line(line, now), is_line_of(keys, line, now)
  require has_timely_spare(keys, line, policy, now), is_scheduled(line, hand_overs, policy, now)
  require every key in kin {
    keys.has(key.key)
      and key.key.times.is_in_order()
      and is_accounted_for(key, keys, hand_overs, policy, now)
  }

  require every change in hand_overs { kin.has(change) }
  claim rolls_on_time(kin, policy, now)

  prove if line.size > 1 {
    kin.has(hand_overs[1]) and hands_over(hand_overs[0], hand_overs[1], policy, now)
  }
}
