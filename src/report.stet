// The words for a zone's schedule, and for what's wrong with it.
import printf
import ./key { Key }
import ./key_files { FileProblem }
import ./key_folder { FolderProblem }
import ./key_signing { Unconfirmed }
import ./key_times { Time, Times, format, or_never }
import ./plans { Notice, Plan, Unworkable }
import ./policy { Policy }

// Lists the keys that are rolled as they are once the plan is saved, and marks the times that
// differ.
pub fn schedule(zone: Str, keys: [Key], policy: Policy, plan: Plan, now: Time) -> Text {
  changed = Map.of(plan.changes, change => (change.key.name, change.times))
  ready =
    Set.of(plan.notices.filter_map(notice => if notice is :awaits_ds(name) { name } else { none }))
  rows = keys
    .filter(key => key.is_rolled(policy.ksk is not none))
    .map(key => (key, changed.get(key.name) else key.times))

  var lines: List<Text> = [zone]
  for (key, times) in rows.sorted_by(row => (row.0.is_key_signing(), or_never(row.1.activate))) {
    stage = times.stage(now)
    role = if key.is_key_signing() { "  (key-signing)" } else { "" }
    lines.push("  {key.name}  {stage.name}{role}")
    if stage is :removed { continue }

    lines.append(event_lines(key.times, times))
    if key.ds_publish is some(seen) and key.is_confirmed(now) {
      lines.push("    ds-seen   {format(seen)}")
    } else if ready.has(key.name) {
      record = key.ds_record() else panic("a key that can't have a DS record is refused")
      lines.push("    submit    {record}")
    }
  }

  lines.map(line => printf.replace_control_chars(line)).join("\n")
}

fn event_lines(was: Times, times: Times) -> List<Text> {
  [
    event_line("publish", was.publish, times.publish),
    event_line("activate", was.activate, times.activate),
    event_line("inactive", was.inactive, times.inactive),
    event_line("delete", was.delete, times.delete),
  ].filter_map(line => line)
}

fn event_line(event: Str, was: Time?, at: Time?) -> Text? {
  if was is none and at is none { return none }
  shown: Text = if at is some(set) { format(set) } else { "never" }
  note: Text = if was == at {
    ""
  } else if was is some(set) {
    "  (was {format(set)})"
  } else {
    "  (new)"
  }

  "    {event.pad_end(8)}  {shown}{note}"
}

pub fn notice(what: Notice) -> Text {
  match what {
    :needs_spare(name, some(due)) => "{name} needs a spare key to succeed it by {format(due)}"
    :needs_spare(name, none) => "{name} needs a spare key to succeed it after the year 9999"
    :overdue(name) =>
      "{name} is overdue for a successor, and keeps signing until there's a spare key"
    :retirement_withdrawn(name) => "{name} has no successor, so its retirement is withdrawn"
    :retired_early(name) => "{name} was retired before its successor could have propagated"
    :will_retire_early(name) => "{name} is set to retire before its successor can have propagated"
    :awaits_ds(name) =>
      "{name} is ready: submit its DS record, and run ds-seen once the parent serves it"
  }
}

fn file_problem(problem: FileProblem) -> Text {
  place: Text = if problem.line is some(line) { "{problem.file}:{line}" } else { problem.file }
  "{place}: {problem.reason}"
}

pub fn folder_problem(problem: FolderProblem) -> Text {
  match problem {
    :bad_file(details) => file_problem(details)
    :not_a_file(name) => "{name} isn't a regular file"
    :misnamed(name) => "{name} isn't named for its DNSKEY record, so a signer may not load it"
    :wrong_tag(name) => "{name} doesn't have its DNSKEY's key tag, so it may be a copy or damaged"
    :bad_owner(name) => "{name} has a DNSKEY record whose owner isn't a valid name"
    :has_twin(name) => "{name} has the same algorithm and tag as another key"
    :managed_by_bind(name) => "{name} has a .state file, so BIND's dnssec-policy is managing it"
    :no_answer(name) => "the C module gave no usable answer for {name}"
    :edited(name) => "{name} has changed or is being written, so it's left alone: run this again"
    :stalled => "saving stalled and the plan is out of date, so run this again"
  }
}

pub fn unworkable(why: Unworkable) -> Text {
  match why {
    :no_signer => "no zone-signing key is active, so there's nothing to roll"
    :no_key_signer => "no key-signing key is active, so there's nothing to roll"
    :mixed_zones(first, second) => "the folder has keys for both {first} and {second}"
    :ttl_above_policy(name, ttl) => "{name} has a TTL of {ttl}s, which is above max_ttl"
  }
}

pub fn unconfirmed(why: Unconfirmed) -> Text {
  match why {
    :not_ready(name) => "{name} isn't a key-signing key that's ready, so nothing is changed"
    :retired(name) => "{name} has retired, so nothing is changed"
    :replaced(name, last) =>
      "{name} has been replaced, so nothing is changed: the parent must serve the DS of {last}"
    :no_ksk(name) => "{name} can't be confirmed, since policy.json has no ksk"
    :key_refused(name) => "{name} can't be confirmed while a key is refused, so nothing is changed"
  }
}
