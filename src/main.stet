// key-timing-bridge plan --keys FOLDER [--at TIME] [ZONE...]
// key-timing-bridge roll --keys FOLDER [ZONE...]
// key-timing-bridge ds-seen --keys FOLDER ZONE KEY
import cli
import io
import printf
import ./key_files { KeyFiles }
import ./key_folder { Contents, FolderProblem }
import ./key_signing { Unconfirmed }
import ./key_times { Time }
import ./plans { Notice, Plan, TooLate, Unworkable }
import ./policy { BadPolicy, Policy }
import ./report
import ./terms { avoids_weekends }
import ./whole_zone { fit_together }
import ./withdrawal
import ./zone_signing
import ./zone_signing/outcome { has_needed_signer, has_time }

// Rolls DNSSEC signing keys over by the timelines of RFC 7583.
data Options {
  keys: cli.File,  // the folder that holds each zone's key folder
  command: Command,
}

type Command =
  | plan(zones: List<Text>, Preview)  // show what roll would do, and change nothing
  | roll(zones: List<Text>)           // write each zone's schedule to its key files
  | ds_seen(zone: Text, key: Text)    // record that the parent serves a key's DS, and roll its zone

data Preview {
  at: Moment?,  // plan as if it were this time, such as 2027-01-31T00:00:00Z
}

Options is cli.Cli { keys as "--keys FOLDER", command as "COMMAND" }
Preview is cli.Cli { at as "--at TIME" }

// There's no other way to change a file.
claim never uses files except [files.read, io.lock, KeyFiles.read, key_folder.save]
claim never uses key_folder.save except [roll_zone, confirm_zone]

// Printing waits for whoever reads it, so a function that takes a zone's lock mustn't print.
claim never uses io.lock except [plan_zone, roll_zone, confirm_zone]

data TimeOutOfRange {}

fn whole_seconds(moment: Moment) -> Time {
  Time.of(moment.micros().floor_div(1_000_000)) else fail TimeOutOfRange {}
}

fn complain(zone: Str, message: Str) {
  io.print_error(printf.replace_control_chars("key-timing-bridge: {zone}: {message}"))
}

data Findings { schedule: Text?, notices: List<Notice> }

fn findings_of(zone: Str, found: Contents, policy: Policy, plan: Plan, now: Time) -> Findings {
  if not found.refused.is_empty() { return Findings { schedule: none, notices: plan.notices } }
  Findings { schedule: report.schedule(zone, found.keys, policy, plan, now), notices: plan.notices }
}

// Returns false if a notice needs the operator's attention.
fn show(zone: Str, findings: Findings) -> Bool {
  if findings.schedule is some(schedule) { Console.print(schedule) }
  for notice in findings.notices { complain(zone, report.notice(notice)) }
  findings.notices.all(notice => notice is :needs_spare(_, _))
}

fn decide(found: Contents, policy: Policy, now: Time) -> Plan {
  proved require found.keys.all_distinct(key => key.name)
  proved require every key in found.keys { key.times.is_in_order() }

  claim if succeeds {
    every change in result.changes { avoids_weekends(change.key.times, change.times, policy) }
  }

  // While any key is refused, nothing is scheduled.
  claim before zone_signing.plan(keys, stated, at) {
    found.refused.is_empty() and keys == found.keys and stated == policy and at == now
  }

  claim before key_signing.plan(keys, stated, ksk, at) {
    found.refused.is_empty()
      and keys == found.keys
      and stated == policy
      and policy.ksk == ksk
      and at == now
  }

  claim before withdrawal.plan(keys, rolls_key_signing, at) {
    keys == found.keys and rolls_key_signing == (policy.ksk is not none) and at == now
  }

  // A zone is planned only if its keys fit together. If they do, that doesn't refuse it.
  claim if succeeds and found.refused.is_empty() { fit_together(found.keys, policy, now) }
  claim if found.refused.is_empty()
      and fit_together(found.keys, policy, now)
      and has_needed_signer(found.keys, policy, now)
      and has_time(found.keys, policy, now) {
    zone_signing.plan returned _
  }

  // The result is just what those plans gave.
  claim if succeeds and found.refused.is_empty() and policy.ksk is none {
    last zone_signing.plan returned made and result == made
  }

  claim if succeeds and found.refused.is_empty() and policy.ksk is not none {
    last zone_signing.plan returned first
      and last key_signing.plan returned second
      and result.changes == first.changes + second.changes
      and result.notices == first.notices + second.notices
  }

  claim if not found.refused.is_empty() {
    succeeds and last withdrawal.plan returned made and result == made
  }

  if not found.refused.is_empty() {
    return withdrawal.plan(found.keys, policy.ksk is not none, now)
  }

  whole_zone.check_keys(found.keys, policy, now)
  first = zone_signing.plan(found.keys, policy, now)
  ksk = policy.ksk else return first
  second = key_signing.plan(found.keys, policy, ksk, now)
  Plan { changes: first.changes + second.changes, notices: first.notices + second.notices }
}

// This and the next two set `refused` as soon as it's known, so that a later failure can't hide it.
fn plan_zone(keys: Path, zone: Str, at: Moment?, edit refused: List<FolderProblem>) -> Findings {
  claim never uses Console
  claim never uses Stderr
  claim KeyFiles.write never called
  claim never uses files except [files.read, io.lock, KeyFiles.read]

  _lock = io.lock("{keys}/{zone}/", shared: true)
  policy = key_folder.read_policy(keys, zone)
  found = key_folder.read_keys(keys, zone, policy)
  refused = found.refused
  now = whole_seconds(at else Clock.now())
  findings_of(zone, found, policy, decide(found, policy, now), now)
}

fn roll_zone(keys: Path, zone: Str, edit refused: List<FolderProblem>) -> Findings {
  claim never uses Console
  claim never uses Stderr

  // Neither the keys nor the clock are read until this run has its lock.
  claim before key_folder.read_keys(_, _, _) { io.lock(shared: false) returned _ }
  claim before Clock.now() { io.lock(shared: false) returned _ }

  // What's saved is the whole plan for this zone's own keys and policy.
  claim before decide(given_keys, given_policy, _) {
    (any key_folder.read_keys(folder, name, stated) returned found {
      folder == keys and name == zone and stated == given_policy and found == given_keys
    })
      and (any key_folder.read_policy(folder, name) returned stated {
        folder == keys and name == zone and stated == given_policy
      })
  }

  claim before key_folder.save(folder, name, files, changes, _) {
    folder == keys
      and name == zone
      and last decide(found) returned made
      and identical(files, found.files)
      and changes == made.changes
  }

  claim if succeeds { key_folder.save returned _ }

  _lock = io.lock("{keys}/{zone}/")
  policy = key_folder.read_policy(keys, zone)
  found = key_folder.read_keys(keys, zone, policy)
  refused = found.refused

  // The clock is read after any wait for the lock, or a new time might already be in the past.
  now = whole_seconds(Clock.now())
  plan = decide(found, policy, now)
  key_folder.save(keys, zone, found.files, plan.changes, now)
  findings_of(zone, found, policy, plan, now)
}

fn confirm_zone(keys: Path, zone: Str, name: Str, edit refused: List<FolderProblem>) -> Findings {
  claim never uses Console
  claim never uses Stderr
  claim before key_folder.read_keys(_, _, _) { io.lock(shared: false) returned _ }
  claim before Clock.now() { io.lock(shared: false) returned _ }

  // A key is only confirmed if a plan offers it, and no key is refused.
  claim before key_signing.confirm(_, key, notices, _) {
    key == name
      and last decide(found) returned made
      and found.refused.is_empty()
      and notices == made.notices
  }

  // What's saved is that confirmation, and then the whole of a plan in which the key is confirmed.
  claim before key_folder.save(folder, given_zone, files, changes, _) {
    folder == keys
      and given_zone == zone
      and last key_signing.confirm returned confirmation
      and last decide(found, _, now) returned made
      and found.keys.any(key => key.name == name and key.is_confirmed(now))
      and identical(files, found.files)
      and changes == confirmation + made.changes
  }

  claim if succeeds { key_folder.save returned _ }

  _lock = io.lock("{keys}/{zone}/")
  policy = key_folder.read_policy(keys, zone)
  var found = key_folder.read_keys(keys, zone, policy)
  refused = copy found.refused
  if not found.refused.is_empty() { fail Unconfirmed.key_refused(name) }
  if policy.ksk is none { fail Unconfirmed.no_ksk(name) }

  now = whole_seconds(Clock.now())
  confirmation = key_signing.confirm(edit found.keys, name, decide(found, policy, now).notices, now)

  // Nothing is saved until the rest is known to be workable. The confirmation goes first, since the
  // rest counts on it.
  plan = decide(found, policy, now)
  key_folder.save(keys, zone, found.files, confirmation + plan.changes, now)
  findings_of(zone, found, policy, plan, now)
}

fn name_refused(zone: Str, refused: [FolderProblem]) {
  for problem in refused { complain(zone, report.folder_problem(problem)) }
}

// Returns false if the zone needs the operator's attention.
fn run_zone(keys: Path, zone: Str, command: Command) -> Bool {
  claim if command is :plan(_, _) { key_folder.save never called }

  var refused = List<FolderProblem>()
  findings = match command {
    :plan(_, preview) => plan_zone(keys, zone, preview.at, edit refused)
    :roll(_) => roll_zone(keys, zone, edit refused)
    :ds_seen(_, key) => confirm_zone(keys, zone, key, edit refused)
  } catch failure {
    name_refused(zone, refused)
    complain(zone, match failure {
      io.Error(e) => e.unquoted()
      BadPolicy(e) => "policy.json: {e}"
      FolderProblem(e) => report.folder_problem(e)
      Unworkable(e) => report.unworkable(e)
      Unconfirmed(e) => report.unconfirmed(e)
      TooLate(_) => "the rollover would end after {key_times.format(key_times.last_key_time)}"
      TimeOutOfRange(_) => "the time isn't between the years 1970 and 9999"
    })

    return false
  }

  name_refused(zone, refused)
  show(zone, findings) and refused.is_empty()
}

fn main() -> u8 {
  options = cli.read<Options>("key-timing-bridge") catch e { return cli.report(e) }
  keys = options.keys.path()
  named: List<Text> = match options.command {
    :plan(names, _) | :roll(names) => names
    :ds_seen(zone, _) => [zone]
  }

  zones = if named.is_empty() {
    key_folder.list_zones(keys) catch e { return io.report(2, "key-timing-bridge: {e}") }
  } else {
    named
  }

  if zones.is_empty() {
    return io.report(2, "key-timing-bridge: {options.keys} has no zone folders")
  }

  // One zone's trouble doesn't hold up the others.
  var exit_code: u8 = 0
  for zone in zones {
    if not run_zone(keys, zone, options.command) { exit_code = 1 }
  }

  exit_code
}
