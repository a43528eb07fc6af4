// key-timing-bridge plan --keys FOLDER [--at TIME] [ZONE...]
// key-timing-bridge roll --keys FOLDER [ZONE...]
import cli
import io
import printf
import ./key_files { FileProblem, KeyFiles }
import ./key_folder { FolderProblem }
import ./policy { BadPolicy }
import ./report
import ./rollover { Unworkable }
import ./timeline { TooLate }
import ./timing { Time }

// Rolls DNSSEC zone-signing keys over by the timelines of RFC 7583.
data Options {
  keys: cli.File,  // the folder that holds each zone's key folder
  command: Command,
}

type Command =
  | plan(zones: List<Text>, Preview)  // show what roll would do, and change nothing
  | roll(zones: List<Text>)           // write each zone's schedule to its key files

data Preview {
  at: Moment?,  // plan as if it were this time, such as 2027-01-31T00:00:00Z
}

Options is cli.Cli { keys as "--keys FOLDER", command as "COMMAND" }
Preview is cli.Cli { at as "--at TIME" }

// There's no other way to change a file.
claim never uses files except [files.read, io.lock, KeyFiles.read, key_folder.save]
claim never uses key_folder.save except [roll_zone]

// Printing waits for whoever reads it, so a function that takes a zone's lock mustn't print.
claim never uses io.lock except [plan_zone, roll_zone]

data TimeOutOfRange {}

fn whole_seconds(moment: Moment) -> Time {
  Time.of(moment.micros().floor_div(1_000_000)) else fail TimeOutOfRange {}
}

fn complain(zone: Str, message: Str) {
  io.print_error(printf.replace_control_chars("key-timing-bridge: {zone}: {message}"))
}

data Findings { schedule: Text, notices: List<rollover.Notice> }

// Returns false if the zone needs the operator's attention.
fn show(zone: Str, findings: Findings) -> Bool {
  Console.print(findings.schedule)
  for notice in findings.notices { complain(zone, report.notice(notice)) }
  findings.notices.all(notice => notice is :needs_spare(_, _))
}

fn plan_zone(keys: Path, zone: Str, at: Moment?) -> Findings {
  claim never uses Console
  claim never uses Stderr
  claim KeyFiles.write never called
  claim never uses files except [files.read, io.lock, KeyFiles.read]

  _lock = io.lock("{keys}/{zone}/", shared: true)
  policy = key_folder.read_policy(keys, zone)
  found = key_folder.read_keys(keys, zone)
  now = whole_seconds(at else Clock.now())
  plan = rollover.plan(found, policy, now)
  Findings { schedule: report.schedule(zone, found, plan, now), notices: plan.notices }
}

fn roll_zone(keys: Path, zone: Str) -> Findings {
  claim never uses Console
  claim never uses Stderr

  // Neither the keys nor the clock are read until this run has its lock.
  claim before key_folder.read_keys(_, _) { io.lock(shared: false) returned _ }
  claim before Clock.now() { io.lock(shared: false) returned _ }

  // What's saved is the whole plan for this zone's own keys and policy.
  claim before rollover.plan(given_keys, given_policy, _) {
    (any key_folder.read_keys(folder, name) returned found {
      folder == keys and name == zone and found == given_keys
    })
      and (any key_folder.read_policy(folder, name) returned stated {
        folder == keys and name == zone and stated == given_policy
      })
  }

  claim before key_folder.save(folder, name, changes, _) {
    folder == keys and name == zone and last rollover.plan returned made and changes == made.changes
  }

  claim if succeeds { key_folder.save returned _ }

  _lock = io.lock("{keys}/{zone}/")
  policy = key_folder.read_policy(keys, zone)
  found = key_folder.read_keys(keys, zone)

  // The clock is read after any wait for the lock, or a new time might already be in the past.
  now = whole_seconds(Clock.now())
  plan = rollover.plan(found, policy, now)
  key_folder.save(keys, zone, plan.changes, now)
  Findings { schedule: report.schedule(zone, found, plan, now), notices: plan.notices }
}

fn run_zone(keys: Path, zone: Str, command: Command) -> Bool {
  claim if command is :plan(_, _) { key_folder.save never called }

  findings = match command {
    :plan(_, preview) => plan_zone(keys, zone, preview.at)
    :roll(_) => roll_zone(keys, zone)
  } catch failure {
    complain(zone, match failure {
      io.Error(e) => e.unquoted()
      BadPolicy(e) => "policy.json: {e}"
      FileProblem(e) => report.file_problem(e)
      FolderProblem(e) => report.folder_problem(e)
      Unworkable(e) => report.unworkable(e)
      TooLate(_) => "the rollover would end after the year 9999"
      TimeOutOfRange(_) => "the time isn't between the years 1970 and 9999"
    })

    return false
  }

  show(zone, findings)
}

fn main() -> u8 {
  options = cli.read<Options>("key-timing-bridge") catch e { return cli.report(e) }
  keys = options.keys.path()
  named = match options.command {
    :plan(names, _) | :roll(names) => names
  }

  zones = if named.is_empty() {
    key_folder.list_zones(keys) catch e { return io.report(2, "key-timing-bridge: {e}") }
  } else {
    named
  }

  if zones.is_empty() {
    return io.report(2, "key-timing-bridge: {options.keys} has no zone folders")
  }

  // One zone's trouble doesn't hold up the others.
  var exit_code: u8 = 0
  for zone in zones {
    if not run_zone(keys, zone, options.command) { exit_code = 1 }
  }

  exit_code
}
