// Rolls a zone's key-signing keys over by the double-KSK method of RFC 7583, section 3.3.1.
import ./key { Key }
import ./policy { KskPolicy, Policy }
import ./rollover { Change, Notice, Plan, Unworkable, best_spare, needs_successor, shortage }
import ./timeline { TooLate, settle }
import ./timing { KeyTime, Time, Times, has_passed, or_never }

pub fn plan(keys: [Key], policy: Policy, ksk: KskPolicy, now: Time) -> Plan {
  signing = keys.filter(key => key.is_key_signing() and key.times.stage(now) is :signing)
  if signing.is_empty() { fail Unworkable.no_key_signer }

  var planned = Plan {}
  algorithms = Set.of(signing.map(key => key.algorithm))
  for algorithm in algorithms {
    kin = keys.filter(key => key.is_key_signing() and key.algorithm == algorithm)
    line = plan_line(kin, policy, ksk, now)
    planned.changes.append(line.changes)
    planned.notices.append(line.notices)
  }

  idle = keys.filter(key => key.is_key_signing() and not algorithms.has(key.algorithm))
  planned.notices.append(rollover.hasty_hand_overs(idle, policy, now))
  planned
}

// Plans for the keys of one algorithm.
fn plan_line(keys: [Key], policy: Policy, ksk: KskPolicy, now: Time) -> Plan {
  line = line_of(keys, now)
  unconfirmed = line[1..].filter(key => not has_retired(key, now) and not key.is_confirmed(now))
  last = line.last_where(key => not has_retired(key, now)) else panic("one key is signing")
  due = timeline.retirement_due(last.times, ksk.lifetime) - ksk.lead(policy)

  needs_spare = unconfirmed.is_empty() and needs_successor(last.times, now)
  spare = if needs_spare and best_spare(keys, due, now) is some(best) {
    Change { key: best, times: start(best.times, last.times, due, now) }
  } else {
    none
  }

  changes =
    hand_overs(line, spare, policy, ksk, now).filter(change => change.times != change.key.times)

  var notices = line
    .filter(key => has_retired(key, now) and rollover.retired_early(key.times, keys, policy))
    .map(key => Notice.retired_early(key.name))
  notices += changes.filter(is_withdrawal)
    .map(change => Notice.retirement_withdrawn(change.key.name))
  notices += unconfirmed
    .filter(key => is_ready(key, policy, now))
    .map(key => Notice.awaits_ds(key.name))
  if needs_spare and spare is none and last.times.inactive is none {
    if shortage(last, due, now) is some(notice) { notices.push(notice) }
  }

  Plan { changes, notices }
}

// The keys that have started or are set to, and aren't yet removed, in the order that they start.
// Of those that start together, the parent may only serve the DS that it was given last, so that
// key mustn't be the one to retire.
fn line_of(keys: [Key], now: Time) -> List<Key> {
  keys
    .filter(key => key.times.activate is not none and not has_passed(key.times.delete, now))
    .sorted_by(key => {
      confirmed = if key.is_confirmed(now) { or_never(key.ds_publish) } else { -1 }
      (or_never(key.times.activate), confirmed, or_never(key.times.inactive), key.name[..])
    })
}

fn has_retired(key: Key, now: Time) -> Bool { has_passed(key.times.inactive, now) }

fn is_ready(successor: Key, policy: Policy, now: Time) -> Bool {
  or_never(successor.times.activate) + policy.publication_interval() <= now
}

fn is_withdrawal(change: Change) -> Bool {
  (change.key.times.inactive is not none and change.times.inactive is none)
    or (change.key.times.delete is not none and change.times.delete is none)
}

// A spare starts signing as it's published. That's after `last` starts, so that the next run finds
// them in the same order.
fn start(spare: Times, last: Times, due: Int, now: Time) -> Times {
  publish = spare.publish else settle(none, due, now)
  activate = settle(none, max(max(publish, due), or_never(last.activate) + 1), now)
  Times { publish, activate }
}

// Gives the spare and each key in the line its times. The newest comes first, which is the order to
// save them in, since each key counts on the times of those after it.
fn hand_overs(
  line: [Key],
  spare: Change?,
  policy: Policy,
  ksk: KskPolicy,
  now: Time,
) -> List<Change> {
  var changes = List<Change>(), successor = spare
  if spare is some(change) { changes.push(change) }
  for key in reverse line {
    times = if successor is some(next) and next.key.is_confirmed(now) {
      retire(key.times, next, policy, ksk, now)
    } else {
      Times {
        ..key.times,
        inactive: if has_retired(key, now) { key.times.inactive } else { none },
        delete: none,
      }
    }

    changes.push(Change { key, times })
    if not has_retired(key, now) { successor = Change { key, times } }
  }

  changes
}

// The key may have signed the whole zone, so it waits for its successor's signatures as well as for
// its DS.
fn retire(key: Times, successor: Change, policy: Policy, ksk: KskPolicy, now: Time) -> Times {
  replaced = max(
    or_never(successor.key.ds_publish) + ksk.ds_interval(),
    or_never(successor.times.activate) + policy.retire_interval(),
  )

  inactive = settle(key.inactive, replaced, now)
  Times { ..key, inactive, delete: settle(key.delete, max(inactive, replaced), now) }
}

// Each one names the key that `ds-seen` was given.
pub type Unconfirmed = not_ready(Text) | no_ksk(Text) | key_refused(Text)

// Records that the parent serves a key's DS, and returns the change that saves that, unless it was
// confirmed already. `notices` are from the plan for these keys, and say which are ready.
pub fn confirm(edit keys: List<Key>, name: Str, notices: [Notice], now: Time) -> List<Change> {
  at = keys.find_where(key => key.name == name) else fail Unconfirmed.not_ready(name)
  if keys[at].is_confirmed(now) { return [] }
  if not notices.has(:awaits_ds(name)) { fail Unconfirmed.not_ready(name) }

  keys[at].ds_publish = KeyTime.of(now) else fail TooLate {}
  [Change { key: keys[at], times: keys[at].times }]
}
