// Rolls a zone's key-signing keys over by the double-KSK method of RFC 7583, section 3.3.1.
part key_signing/proofs

import ./key { Key }
import ./key_signing/outcome {
  all_hand_over, established, hands_over, is_current, is_never_stranded, is_replaced_by,
  is_set_to_go, is_staying, is_trusted_at, keeps_rules, may_be_offered, none_is_left_out,
  supersedes,
}
import ./key_times { KeyTime, Time, Times, has_passed, or_never }
import ./plans { Change, Notice, Plan, TooLate, Unworkable }
import ./policy { KskPolicy, Policy }
import ./scheduling {
  aim_for, best_spare, hasty_hand_overs, needs_successor, retired_early, retirement_due, settle,
  shortage,
}
import ./terms {
  algorithms_are_apart, avoids_weekends, is_fair, is_in_use, is_next, keys_for, ksk_flags,
  once_saved, respects_history, signs_at,
}
import ./weekend

pub fn plan(keys: [Key], policy: Policy, ksk: KskPolicy, now: Time) -> Plan {
  proved require every key in keys { key.times.is_in_order() }
  proved require keys.all_distinct(key => key.name)

  // Only a key-signing key of an algorithm that's in use is changed. Its times stay in order, none
  // that has passed is changed, none is brought forward, and each new one is in the future, and on
  // a day that the policy allows.
  claim if succeeds {
    every change in result.changes {
      is_fair(change, keys, policy, now)
        and change.key.flags == ksk_flags
        and is_in_use(ksk_flags, change.key.algorithm, keys, now)
    }
  }

  // Once the changes are saved, the keys of each algorithm that's in use keep the rules in
  // key_signing/outcome.stet.
  claim if succeeds {
    every algorithm: u8 {
      if is_in_use(ksk_flags, algorithm, keys, now) {
        keeps_rules(
          once_saved(keys_for(ksk_flags, algorithm, keys), result.changes),
          policy,
          ksk,
          now,
        )
      }
    }
  }

  // No DS is offered until its key is in every cache.
  claim if succeeds { are_offers_safe(result.notices, keys, policy, now) }

  // Nor is one offered for a key that's set to retire.
  claim if succeeds { do_offers_stay(result.notices, keys, result.changes, now) }
  claim if succeeds {
    any key in keys { key.flags == ksk_flags and signs_at(key.times, now) }
  }

  claim never panics

  signing = keys.filter(key => key.is_key_signing() and key.times.stage(now) is :signing)
  if signing.is_empty() { fail Unworkable.no_key_signer }

  var planned = Plan {}
  algorithms = Set.of(signing.map(key => key.algorithm))
  for algorithm in algorithms {
    invariant are_offers_safe(planned.notices, keys, policy, now)
    invariant do_offers_stay(planned.notices, keys, planned.changes, now)
    invariant every key in keys {
      if planned.notices.has(:awaits_ds(key.name)) { not _rest.has(key.algorithm) }
    }

    invariant every change in planned.changes {
      is_fair(change, keys, policy, now)
        and change.key.flags == ksk_flags
        and is_in_use(ksk_flags, change.key.algorithm, keys, now)
        and not _rest.has(change.key.algorithm)
    }

    invariant every done: u8 {
      if is_in_use(ksk_flags, done, keys, now) and not _rest.has(done) {
        keeps_rules(once_saved(keys_for(ksk_flags, done, keys), planned.changes), policy, ksk, now)
      }
    }

    kin = keys.filter(key => key.is_key_signing() and key.algorithm == algorithm)
    prove identical(kin, keys_for(ksk_flags, algorithm, keys))
    line = plan_line(kin, policy, ksk, now)
    proof algorithms_are_apart(keys, ksk_flags, algorithm, planned.changes, line.changes)
    planned.changes.append(line.changes)
    planned.notices.append(line.notices)
  }

  idle = keys.filter(key => key.is_key_signing() and not algorithms.has(key.algorithm))
  planned.notices.append(hasty_hand_overs(idle, policy, now))
  planned
}

// Plans for the keys of one algorithm.
fn plan_line(keys: [Key], policy: Policy, ksk: KskPolicy, now: Time) -> Plan {
  proved require can_plan(keys, now)
  claim if succeeds {
    every change in result.changes { is_fair(change, keys, policy, now) }
  }

  claim if succeeds {
    keeps_rules(once_saved(keys, result.changes), policy, ksk, now)
  }

  claim if succeeds { are_offers_safe(result.notices, keys, policy, now) }
  claim if succeeds { do_offers_stay(result.notices, keys, result.changes, now) }

  line = line_of(keys, now)
  unconfirmed = line[1..].filter(key => not key.has_retired(now) and not key.is_confirmed(now))
  last = line.last_where(key => not key.has_retired(now)) else panic("one key is signing")
  due = retirement_due(last.times, ksk.lifetime) - ksk.lead(policy)
  needs_spare = unconfirmed.is_empty() and needs_successor(last.times, now)
  spare = if needs_spare { best_spare(keys, weekend.avoid(due, now + 1, policy)) } else { none }

  starts = start_line(keys, line, spare, due, policy, now)
  scheduled = hand_overs(starts, policy, ksk, now)

  // The newest is saved first, since each key counts on the times of those after it.
  changes = scheduled.reversed().filter(change => change.times != change.key.times)
  proof changes_are_saved(keys, scheduled, changes)
  proof rules_are_kept(keys, starts, scheduled, once_saved(keys, changes), policy, ksk, now)

  early = line.filter(key => key.has_retired(now) and retired_early(key.times, keys, policy))
  withdrawn = changes.filter(is_withdrawal)
  ready = candidates(line, now).filter(key => is_ready(key, policy, now))
  prove every key in ready { keys.has(key) and may_be_offered(key, policy, now) }
  prove every key in ready { is_staying(key, keys, changes, now) } by {
    prove unconfirmed.has(key)
    candidate_stays(key, keys, line, starts, scheduled, changes, policy, ksk, now)
  }

  var notices = early.map(key => Notice.retired_early(key.name))
    + withdrawn.map(change => Notice.retirement_withdrawn(change.key.name))
    + ready.map(key => Notice.awaits_ds(key.name))

  // A withdrawal has its notice already.
  if needs_spare and spare is none and last.times.inactive is none {
    if shortage(last, due, policy, now) is some(notice) { notices.push(notice) }
  }

  proof offers_are_for(ready, keys, notices, changes, policy, now)
  Plan { changes, notices }
}

// The keys that have started or are set to, and aren't yet removed, in the order that they start.
fn line_of(keys: [Key], now: Time) -> List<Key> {
  proved require can_plan(keys, now)
  claim is_line_of(keys, result, now) and every key in result { key.times.activate is not none }
  claim are_confirmed_last(result, now)

  keys
    .filter(key => key.times.activate is not none and not has_passed(key.times.delete, now))
    .sorted_by(key => key.place_in_line(now))
}

// The successors that the parent may yet be given. Those before a confirmed one are on their way
// out, so swapping in their DS would take the zone down.
fn candidates(line: [Key], now: Time) -> List<Key> {
  claim every key in result { line[1..].has(key) and is_candidate(key, line, now) }

  trusted = line.find_last_where(key => not key.has_retired(now) and key.is_confirmed(now))

  // The first key in a line succeeds none, even if no key is confirmed.
  first = if trusted is some(at) { at + 1 } else { 1 }
  line[first..].filter(key => not key.has_retired(now))
}

fn is_ready(successor: Key, policy: Policy, now: Time) -> Bool {
  or_never(successor.times.activate) + policy.publication_interval() <= now
}

fn is_withdrawal(change: Change) -> Bool {
  (change.key.times.inactive is not none and change.times.inactive is none)
    or (change.key.times.delete is not none and change.times.delete is none)
}

// Each key in the line with the times that it has, and then the spare, which starts signing as it's
// published. That's after the others start, so that the next run finds them in the same order.
fn start_line(
  keys: [Key],
  line: [Key],
  spare: Key?,
  due: Int,
  policy: Policy,
  now: Time,
) -> List<Change> {
  proved require can_plan(keys, now) and is_line_of(keys, line, now) and line.size > 0
  proved require every key in line { key.times.activate is not none }
  proved require if spare is some(key) { keys.has(key) and key.times.activate is none }
  claim if succeeds {
    have_starts(result, policy, now) and is_line_of(keys, result.map(change => change.key), now)
  }

  claim if succeeds and spare is none { has_keys_of(result, line) }

  var starts = line.map(key => Change { key, times: key.times })
  if spare is some(key) {
    publish = key.times.publish else aim_for(due, policy, now)
    after_others = or_never(line[line.size - 1].times.activate) + 1
    activate = settle(none, max(publish, after_others), policy, now, due)
    starts.push(Change { key, times: Times { publish, activate } })
  }

  prove every at in 0..line.size { starts.map(change => change.key)[at] == line[at] }
  starts
}

// Gives each key its Inactive and Delete times, if its successor is confirmed.
fn hand_overs(line: [Change], policy: Policy, ksk: KskPolicy, now: Time) -> List<Change> {
  proved require have_starts(line, policy, now)
  claim if succeeds { is_scheduled(line, result, policy, ksk, now) }

  var changes = List<Change>()
  for at, Change { key, times } in line {
    invariant changes.size == at
    invariant every i in 0..at { has_same_start(changes[i], line[i], policy, now) }
    invariant every i in 0..at { is_settled(changes[i], line, i, policy, ksk, now) }

    successor = line[at + 1..].first_where(later => not later.key.has_retired(now))
    settled = if successor is some(next) and next.key.is_confirmed(now) {
      retire(times, next, policy, ksk, now)
    } else {
      Times {
        ..times,
        inactive: if key.has_retired(now) { times.inactive } else { none },
        delete: none,
      }
    }

    changes.push(Change { key, times: settled })
  }

  changes
}

// The key may have signed the whole zone, so it waits for its successor's signatures as well as for
// its DS.
fn retire(key: Times, successor: Change, policy: Policy, ksk: KskPolicy, now: Time) -> Times {
  replaced = max(
    or_never(successor.key.ds_publish) + ksk.ds_interval(),
    or_never(successor.times.activate) + policy.retire_interval(),
  )

  inactive = settle(key.inactive, replaced, policy, now)
  Times { ..key, inactive, delete: settle(key.delete, max(inactive, replaced), policy, now) }
}

// Each one names the key that `ds-seen` was given.
pub type Unconfirmed =
  | not_ready(Text)
  | retired(Text)
  | replaced(Text, successor: Text)
  | no_ksk(Text)
  | key_refused(Text)

// The last key in its line that has replaced this one, which is the one whose DS the parent needs.
fn last_replacement(key: Key, keys: [Key], now: Time) -> Key? {
  claim (result is none) == not any later in keys { is_replaced_by(key, later, now) }
  claim if result is some(last) {
    keys.has(last) and is_replaced_by(key, last, now) and is_current(last, keys, now)
  }

  keys
    .filter(later => later.flags == key.flags and later.algorithm == key.algorithm)
    .filter(later => later.times.activate is not none and later.replaces(key, now))
    .max_by(later => later.place_in_line(now))
}

// Records that the parent serves a key's DS, and returns the change that saves that, unless it was
// confirmed already. `notices` are from the plan for these keys, and say which are ready.
pub fn confirm(edit keys: List<Key>, name: Str, notices: [Notice], now: Time) -> List<Change> {
  // Only a key of that name that's offered and unconfirmed is changed, and only its DSPublish time.
  claim keys.size == (old keys).size
  claim every i in 0..keys.size {
    was = (old keys)[i]
    keys[i] == was
      or (succeeds
        and was.name == name
        and notices.has(:awaits_ds(name))
        and not has_passed(was.ds_publish, now)
        and keys[i].ds_publish == now
        and keys[i] == Key { ..was, ds_publish: keys[i].ds_publish }
        and result == [Change { key: keys[i], times: was.times }])
  }

  claim if succeeds { result.is_empty() == (keys == old keys) }
  claim if succeeds {
    any key in keys { key.name == name and has_passed(key.ds_publish, now) }
  }

  // Even a key that was confirmed before is only accepted while the parent may serve its DS.
  claim if succeeds {
    any key in old keys { key.name == name and is_current(key, old keys, now) }
  }

  at = keys.find_where(key => key.name == name) else fail Unconfirmed.not_ready(name)
  if last_replacement(keys[at], keys, now) is some(last) {
    fail Unconfirmed.replaced(name, last.name)
  }

  is_confirmed = keys[at].is_confirmed(now)
  if not is_confirmed and not notices.has(:awaits_ds(name)) { fail Unconfirmed.not_ready(name) }
  if keys[at].has_retired(now) { fail Unconfirmed.retired(name) }
  if is_confirmed { return [] }

  keys[at].ds_publish = KeyTime.of(now) else fail TooLate {}
  [Change { key: keys[at], times: keys[at].times }]
}
