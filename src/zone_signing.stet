// Decides what to change in one zone's zone-signing keys, and in what order.
part zone_signing/proofs

import ./key { Key }
import ./key_times { Time, Times, has_passed, last_key_time, or_never }
import ./plans { Change, Notice, Plan, Unworkable }
import ./policy { Policy }
import ./scheduling { best_spare, hasty_hand_overs, needs_successor, retired_early, shortage }
import ./terms {
  algorithms_are_apart, avoids_weekends, iret, is_fair, is_in_use, is_next, keys_for, once_saved,
  respects_history, saved_times, signs_at, signs_now_or_later, zsk_flags,
}
import ./weekend { delay }
import ./zone_signing/outcome {
  all_hand_over, all_retired_wait, all_start_safely, awaits_removal, hands_over, has_its_wait,
  has_needed_signer, has_time, is_always_signed, is_replaced_since, keeps_rules, none_is_left_out,
  rolls_on_time, signs_beside,
}
import ./zone_signing/succession
import ./zone_signing/timeline
import ./zone_signing/timeline_terms { is_in_time, starts_safely, timely_publish, wait_for }

pub fn plan(keys: [Key], policy: Policy, now: Time) -> Plan {
  require keys.all(key => key.times.is_in_order())
  proved require every key in keys { key.times.is_in_order() }
  proved require keys.all_distinct(key => key.name)

  // Only a zone-signing key of an algorithm that's in use is changed. Its times stay in order, none
  // that has passed is changed, none is brought forward, and each new one is in the future, and on
  // a day that the policy allows.
  claim if succeeds {
    every change in result.changes {
      is_fair(change, keys, policy, now)
        and change.key.flags == zsk_flags
        and is_in_use(zsk_flags, change.key.algorithm, keys, now)
    }
  }

  // Once the changes are saved, the keys of each algorithm that's in use keep the rules in
  // zone_signing/outcome.stet. The order of the changes, the choice among spares that are in time,
  // and the notices are only tested.
  claim if succeeds {
    every algorithm: u8 {
      if is_in_use(zsk_flags, algorithm, keys, now) {
        keeps_rules(once_saved(keys_for(zsk_flags, algorithm, keys), result.changes), policy, now)
      }
    }
  }

  // It fails if the zone needs a signer and has none, and otherwise only near the year 2106.
  claim if succeeds { has_needed_signer(keys, policy, now) }
  claim if has_needed_signer(keys, policy, now) and has_time(keys, policy, now) { succeeds }
  claim never panics

  signing = keys.filter(key => key.is_zone_signing() and key.times.stage(now) is :signing)
  if signing.is_empty() and needs_signer(keys, policy, now) { fail Unworkable.no_signer }

  // Every algorithm has to sign the whole zone, so a key can only hand over to one of its own kind.
  var planned = Plan {}
  algorithms = Set.of(signing.map(key => key.algorithm))
  for algorithm in algorithms {
    invariant every change in planned.changes {
      is_fair(change, keys, policy, now)
        and change.key.flags == zsk_flags
        and is_in_use(zsk_flags, change.key.algorithm, keys, now)
        and not _rest.has(change.key.algorithm)
    }

    invariant every done: u8 {
      if is_in_use(zsk_flags, done, keys, now) and not _rest.has(done) {
        keeps_rules(once_saved(keys_for(zsk_flags, done, keys), planned.changes), policy, now)
      }
    }

    kin = keys.filter(key => key.is_zone_signing() and key.algorithm == algorithm)
    prove identical(kin, keys_for(zsk_flags, algorithm, keys))
    prove if has_time(keys, policy, now) { has_time(kin, policy, now) }
    line = plan_line(kin, policy, now)
    proof algorithms_are_apart(keys, zsk_flags, algorithm, planned.changes, line.changes)
    planned.changes.append(line.changes)
    planned.notices.append(line.notices)
  }

  // The other algorithms are left alone, but a hand-over that comes too soon is still reported.
  idle = keys.filter(key => key.is_zone_signing() and not algorithms.has(key.algorithm))
  planned.notices.append(hasty_hand_overs(idle, policy, now))
  planned
}

// Where key-signing keys are rolled, one may sign the whole zone.
fn needs_signer(keys: [Key], policy: Policy, now: Time) -> Bool {
  policy.ksk is none
    or keys.any(key => key.is_zone_signing() and not has_passed(key.times.delete, now))
}

// Plans for the keys of one algorithm.
fn plan_line(keys: [Key], policy: Policy, now: Time) -> Plan {
  proved require can_plan(keys, now)
  claim if succeeds {
    every change in result.changes { is_fair(change, keys, policy, now) }
  }

  claim if succeeds { keeps_rules(once_saved(keys, result.changes), policy, now) }
  claim if has_time(keys, policy, now) { succeeds }

  line = line_of(keys, policy, now)
  hand_overs = schedule_line(line, policy, now)

  retired = keys.filter(key => key.times.stage(now) is :retired)
  removals = schedule_removals(retired, keys, policy, now)
  spec waits = removals

  changes =
    (removals + in_saving_order(hand_overs)).filter(change => change.times != change.key.times)
  proof changes_are_saved(keys, line, hand_overs, retired, waits, changes, policy, now)
  proof rules_are_kept(keys, line, hand_overs, once_saved(keys, changes), policy, now)

  var notices = retired
    .filter(key => retired_early(key.times, keys, policy))
    .map(key => Notice.retired_early(key.name))
  last = line[line.size - 1]
  due = timeline.successor_due(last.times, policy, now)
  if shortage(last, due, policy, now) is some(notice) { notices.push(notice) }

  Plan { changes, notices }
}

fn schedule_line(line: [Key], policy: Policy, now: Time) -> List<Change> {
  proved require is_a_line(line, now)
  claim if succeeds { is_scheduled(line, result, policy, now) }
  claim if has_time(line, policy, now) { succeeds }

  scheduled = succession.schedule(line.map(key => key.times), policy, now)
  var changes = List<Change>()
  for at, key in line {
    invariant changes.size == at
    invariant every i in 0..at {
      changes[i].key == line[i] and changes[i].times == scheduled[i]
    }

    changes.push(Change { key, times: scheduled[at] })
  }

  changes
}

// `retired` are those of `keys` that have retired and aren't yet removed.
fn schedule_removals(retired: [Key], keys: [Key], policy: Policy, now: Time) -> List<Change> {
  proved require every key in retired { key.times.is_in_order() and awaits_removal(key, now) }
  claim if succeeds { are_kept_waiting(retired, result, keys, policy, now) }
  claim if now + iret(policy) + delay(policy) < last_key_time { succeeds }

  // No signature is replaced while nothing signs, so a break starts every wait again.
  history = keys.map(key => key.times).sorted_by(times => or_never(times.activate))
  resumed = signed_since(history, now)
  var changes = List<Change>()
  for at, key in retired {
    invariant are_kept_waiting(retired[..at], changes, keys, policy, now)

    replaced = replaced_from(key.times, history, policy, now)
    proof wait_starts_at(key.times, replaced, resumed, keys, history, policy, now)
    times = timeline.wait_to_remove(key.times, max(replaced, resumed), policy, now)
    changes.push(Change { key, times })
  }

  changes
}

// When a retired key's signatures began to be replaced. With double signatures, that's from when
// later keys signed beside it. One that's been removed has left the records to this key again.
fn replaced_from(key: Times, history: [Times], policy: Policy, now: Time) -> Time {
  proved require are_by_start(history) and key.inactive is not none
  claim is_start_of_overlap(key, result, history, policy, now)

  retired = key.inactive else panic("the key has retired")
  if policy.method is :pre_publication { return retired }

  later = history.filter(other => {
    not has_passed(other.delete, now)
      and (or_never(other.activate), or_never(other.inactive)) > (or_never(key.activate), retired)
  })

  signed_since(later, retired)
}

// The earliest time from which one of these keys was always signing, until `end`. They're in the
// order that they start.
fn signed_since(keys: [Times], end: Time) -> Time {
  proved require are_by_start(keys)
  claim is_start_of_signing(keys, result, end)

  var since = end
  for key in reverse keys {
    if key.activate is some(start) and start < since <= or_never(key.inactive) { since = start }
  }

  since
}

// The keys that sign or are set to, in the order that they start, and then a spare if one is
// needed.
fn line_of(keys: [Key], policy: Policy, now: Time) -> List<Key> {
  proved require can_plan(keys, now)
  claim is_a_line(result, now)
  claim is_line_of(keys, result, now) and result.size <= keys.size
  claim has_timely_spare(keys, result, policy, now)

  var line = keys
    .filter(key => key.times.activate is not none and not has_passed(key.times.inactive, now))
    .sorted_by(key => (or_never(key.times.activate), or_never(key.times.inactive), key.name[..]))

  last = line[line.size - 1].times
  deadline = timeline.standby_deadline(last, policy, now)
  if needs_successor(last, now) and best_spare(keys, deadline) is some(spare) { line.push(spare) }

  line
}

// Each key has its own files, so a crash can come between any two changes to a line.
// - A new successor goes first, since the others count on its being published.
// - Keys that were already set to retire go next, oldest first, so that each one's retirement is
//   postponed before its successor's start is.
// - The rest go last, so that none gets a retire time while its successor's is still too early.
fn in_saving_order(line: [Change]) -> List<Change> {
  claim every change in result { line.has(change) }
  claim every change in line { result.has(change) }

  new = line.filter(change => change.key.times.activate is none)
  retiring = line.filter(change => change.key.times.inactive is not none)
  rest = line.filter(change => {
    change.key.times.activate is not none and change.key.times.inactive is none
  })

  new + retiring + rest
}
