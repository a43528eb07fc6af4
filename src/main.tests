// These tests run main on a simulated machine. The C module can't see that machine's disk, so a
// fake stands in for it here, and test/run.sh tries the two together.
import file_details
import grants
import sim
import tasks
import server/scenarios {
  CommandResult, check_concurrent, move_clock, read_file, run_command, write_file,
}
import ./calendar { is_weekend }
import ./key { Key }
import ./key_files { FileProblem, KeyFiles, LoadedKey }
import ./key_times { KeyTime, Times }

// A key's file has its four times as numbers, with a dash for one that isn't set. A fifth number is
// its DSPublish time. Any further lines stand for its private key.
type FakeKeyFiles { write_time: Duration = 0s }

// A key whose tag starts with this is key-signing, with a day's TTL.
const key_signing_tags = "0025"
const rsa_tags = "3"  // A key whose tag starts with this has algorithm 8, and not 13.

FakeKeyFiles is KeyFiles {
  fn read(
    self,
    keys: grants.Readable,
    zone: Str,
    name: Str,
    rolls_key_signing: Bool,
  ) -> KeyFiles.read {
    file = "{name}.private"
    text = keys.read_text("{zone}/{file}") catch _ { return :failed(problem(file, "unreadable")) }
    fields = text.cut('\n').0.words().map(word => KeyTime.of(try word.to_int()))
    [publish, activate, inactive, delete, ..] = fields else return :failed(problem(file, "damaged"))

    times = Times { publish, activate, inactive, delete }
    digits = name.cut_last('+').1 else panic("a key's name has a tag")
    tag = u16(digits.to_int() else panic("a tag is a number"))
    algorithm: u8 = if digits.starts_with(rsa_tags) { 8 } else { 13 }
    var key = Key { name, zone, flags: 256, algorithm, tag, ttl: none, created: none, times }
    if digits.starts_with(key_signing_tags) {
      ds_publish = if rolls_key_signing and fields.size > 4 { fields[4] } else { none }
      key = Key { ..key, flags: 257, ttl: 86_400, ds_publish }
    }

    public_file = keys.read("{zone}/{name}.key") catch _ {
      return :failed(problem("{name}.key", "unreadable"))
    }

    :ok(LoadedKey { key, public_file, private_file: text.bytes })
  }

  fn write(
    self,
    keys: grants.Writable,
    zone: Str,
    draft: Str,
    public_file: [u8],
    private_file: [u8],
    times: Times,
    ds_publish: KeyTime?,
  ) -> KeyFiles.write {
    if @write_time > 0s { _ = tasks.sleep(@write_time) }
    text = if ds_publish is some(seen) { "{file_text(times)} {seen}" } else { file_text(times) }
    for (file, source) in [("{draft}.key", public_file), ("{draft}.private", private_file)] {
      if source.contains(secret) { expect is_private("keys/{zone}/{file}") }
      keys.append("{zone}/{file}", with_times(source.utf8_lossy(), text)) catch _ {
        return :failed(problem(file, "unwritable"))
      }
    }

    :ok(())
  }
}

with KeyFiles = FakeKeyFiles {}

fn file_text(times: Times) -> Text {
  fields = [times.publish, times.activate, times.inactive, times.delete]
  fields.map(field => if field is some(at) { "{at}" } else { "-" }).join(" ")
}

fn with_times(file: Str, times: Str) -> Text {
  if file.cut('\n').1 is some(rest) { "{times}\n{rest}" } else { times }
}

const secret = "the private key"

fn is_private(path: Path) -> Bool {
  mode = file_details.metadata(path, follow: false)?.mode catch _ { return false }
  mode == 0o600
}

fn problem(file: Str, reason: Str) -> FileProblem { FileProblem { file, line: none, reason } }

const sample_policy = `
  {"method": "pre-publication", "lifetime": "30d",
   "propagation_delay": "1h", "max_ttl": "1d", "signing_delay": "2d"}
  `

fn add_key(path: Str, times: Str) {
  write_file("keys/{path}.key", times)
  write_file("keys/{path}.private", times)
}

// Zone a has a key that has signed since 1970, and a spare.
fn with_zone(scene: fn()) {
  scenarios.run(main, autostart: false, files: [("keys/a/policy.json", sample_policy)], () => {
    add_key("a/Ka+013+00001", "0 0 - -")
    add_key("a/Ka+013+00002", "- - - -")
    scene()
  })
}

fn plan_at(date: Str, zones: Str = "") -> CommandResult {
  run_command("plan --keys keys --at {date}T00:00:00Z {zones}")
}

fn refusal(message: Str) -> CommandResult {
  CommandResult { exit_code: 1, stderr: "key-timing-bridge: {message}\n" }
}

const first_plan = """
  a
    Ka+013+00001  signing
      publish   1970-01-01T00:00:00Z
      activate  1970-01-01T00:00:00Z
      inactive  1970-01-31T00:00:00Z  (new)
      delete    1970-02-03T01:00:00Z  (new)
    Ka+013+00002  scheduled
      publish   1970-01-29T23:00:00Z  (new)
      activate  1970-01-31T00:00:00Z  (new)

  """

test "plan shows the schedule, and ignores what isn't a zone or a key" with scenarios {
  with_zone(() => {
    write_file("keys/README", "")
    write_file("keys/.git/config", "")
    write_file("keys/a/Ka+013+00001.old.private", "")
    write_file("keys/a/Ka+013+00003.key", "")
    write_file("keys/a/{each("Ka+4", "Ka+old+4", "old.Ka+013+00004")}.private", "")
    expect plan_at("1970-01-02") == CommandResult { stdout: first_plan }
  })
}

test "keys are shown in the order that they start, and names can't control a terminal"
    with scenarios {
  with_zone(() => {
    zone = "\u{1b}"
    write_file("keys/{zone}/policy.json", sample_policy)
    add_key("{zone}/K{zone}+013+00001", "- - - -")
    add_key("{zone}/K{zone}+013+00002", "0 - - -")
    add_key("{zone}/K{zone}+013+00003", "0 0 - -")
    shown = plan_at("1970-01-02", zone).stdout
    headings = shown.lines().filter(line => line.starts_with("  K"))
    expect headings.size == 3 and not shown.has(0x1b) and headings[2].ends_with("1  spare")
  })
}

test "a name can't add a line or a color to a message" with scenarios {
  with_zone(() => {
    add_key("a/K\n\u{1b}[8m+013+00003", "")
    message = plan_at("1970-01-02").stderr
    expect message.lines().size == 1 and not message.has(0x1b)
  })
}

test "a key that has no successor is shown as signing on" with scenarios {
  with_zone(() => {
    add_key("a/Ka+013+00001", "0 0 60 60")
    add_key("a/Ka+013+00002", "0 1 864000 -")
    expect plan_at("1970-01-02") == CommandResult {
      ..refusal("a: Ka+013+00002 has no successor, so its retirement is withdrawn"),
      stdout: """
        a
          Ka+013+00001  removed
          Ka+013+00002  signing
            publish   1970-01-01T00:00:00Z
            activate  1970-01-01T00:00:01Z
            inactive  never  (was 1970-01-11T00:00:00Z)

        """,
    }
  })
}

test "a missing spare is only a failure once it's overdue" with scenarios {
  with_zone(() => {
    write_file("keys/b/policy.json", sample_policy)
    add_key("b/Kb+013+00001", "0 0 - -")
    expect plan_at("1970-01-29").exit_code == 0
    expect plan_at("1970-01-29").stderr.contains("succeed it by 1970-01-29T23:00:00Z")
    expect plan_at("1970-01-30").exit_code == 1
    expect plan_at("1970-01-30").stderr.contains("b: Kb+013+00001 is overdue")
  })
}

test "a key that was retired too early fails the run until it's removed" with scenarios {
  with_zone(() => {
    add_key("a/Ka+013+00001", "0 0 {day} {day + iret}")
    add_key("a/Ka+013+00002", "{day} {day} - -")
    early =
      "key-timing-bridge: a: Ka+013+00001 was retired before its successor could have propagated\n"
    spare =
      "key-timing-bridge: a: Ka+013+00002 needs a spare key to succeed it by 1970-01-30T23:00:00Z\n"
    expect plan_at("1970-01-05") is CommandResult { exit_code: 1, stderr, .. }
      and stderr == early + spare
    expect plan_at("1970-01-06") is CommandResult { exit_code: 0, stderr, .. } and stderr == spare
  })
}

test "a key that's set to retire too early fails the run, even if its algorithm isn't signing"
    with scenarios {
  with_zone(() => {
    end = 20 * day
    add_key("a/Ka+008+30001", "{10 * day} {12 * day} {end} {end + iret}")
    add_key("a/Ka+008+30002", "{end - ipub + 1} {end} - -")
    early = refusal("a: Ka+008+30001 is set to retire before its successor can have propagated")
    expect CommandResult { ..plan_at("1970-01-02"), stdout: "" } == early

    add_key("a/Ka+008+30002", "{end - ipub} {end} - -")
    expect plan_at("1970-01-02") is CommandResult { exit_code: 0, stderr: "", .. }
  })
}

test "without ksk, a key-signing key isn't shown, and only its TTL can refuse a zone"
    with scenarios {
  with_zone(() => {
    add_key("a/Ka+013+00257", "0 0 - -")
    write_file("keys/a/Ka+013+00257.state", "")
    expect plan_at("1970-01-02") == CommandResult { stdout: first_plan }

    write_file("keys/a/policy.json", sample_policy.replace("1d", "23h59m59s"))
    expect plan_at("1970-01-02")
      == refusal("a: Ka+013+00257 has a TTL of 86400s, which is above max_ttl")
  })
}

test "a zone that's refused doesn't hold up the others" with scenarios {
  with_zone(() => {
    write_file("keys/0/policy.json", sample_policy)
    add_key("0/K0+013+00001", "")
    expect plan_at("1970-01-02")
      == CommandResult { ..refusal("0: K0+013+00001.private: damaged"), stdout: first_plan }
    expect plan_at("1970-01-02", "a") == CommandResult { stdout: first_plan }
  })
}

test "each refusal says why" with scenarios {
  with_zone(() => {
    expect plan_at("1970-01-02", "b") == refusal("b: keys/b/: no such file or folder")
    expect plan_at("1969-12-31") == refusal("a: the time isn't between the years 1970 and 9999")
    expect plan_at(each("2106-02-04", "9999-12-31"))
      == refusal("a: the rollover would end after 2106-02-07T06:28:15Z")

    add_key("a/Ka+013+00001", "0 - - -")
    expect plan_at("1970-01-02")
      == refusal("a: no zone-signing key is active, so there's nothing to roll")

    write_file("keys/a/Ka+013+00002.state", "")
    expect plan_at("1970-01-02")
      == refusal("a: Ka+013+00002 has a .state file, so BIND's dnssec-policy is managing it")

    write_file("keys/a/policy.json", sample_policy.replace("1h", "1"))
    expect plan_at("1970-01-02").stderr.contains("a: policy.json: propagation_delay must be")
  })
}

test "a run that can't start exits with 2" with scenarios {
  with_zone(() => {
    expect run_command("plan").exit_code == 2
    expect run_command("plan --keys keys/a")
      == CommandResult { ..refusal("keys/a has no zone folders"), exit_code: 2 }
  })
}

fn saved(tag: Int) -> Text {
  read_file("keys/a/Ka+013+{tag.zero_pad(5)}.private") else "missing"
}

fn has_drafts() -> Bool {
  ["key", "private"].any(part => read_file("keys/a/.draft.{part}") is not none)
}

const roll = "roll --keys keys"
const day = 86_400
const ipub = day + 3600
const iret = 3 * day + 3600

// Puts the first key partway through its lifetime, so that it's still signing if a simulation sets
// the clock back. Returns when that lifetime ends.
fn start_signing() -> Int {
  started = whole_seconds(Clock.now()) - 10 * day
  add_key("a/Ka+013+00001", "0 {started} - -")
  started + 30 * day
}

fn is_rolled(end: Int) -> Bool {
  saved(1) == "0 {end - 30 * day} {end} {end + iret}" and saved(2) == "{end - ipub} {end} - -"
}

test "roll saves what plan shows, and a second run changes nothing" with scenarios {
  with_zone(() => {
    end = start_signing()
    shown = run_command("plan --keys keys")
    expect saved(2) == "- - - -"
    expect run_command(roll) == shown and is_rolled(end)
    expect run_command(roll) == CommandResult { stdout: shown.stdout.replace("  (new)", "") }
    expect is_rolled(end) and not has_drafts()
  })
}

test "the next rollover is scheduled once the successor is signing" with scenarios {
  with_zone(() => {
    end = start_signing()
    add_key("a/Ka+013+00003", "- - - -")
    expect run_command(roll).exit_code == 0 and saved(3) == "- - - -"

    move_clock(20 * 24h)
    expect run_command(roll).exit_code == 0
    next = end + 30 * day
    expect saved(2) == "{end - ipub} {end} {next} {next + iret}"
    expect saved(3) == "{next - ipub} {next} - -"
  })
}

test "no spare is scheduled while a file is refused" with scenarios {
  with_zone(() => {
    add_key("a/Ka+013+00003", "")
    expect run_command(roll) == refusal("a: Ka+013+00003.private: damaged")
    expect saved(1) == "0 0 - -" and saved(2) == "- - - -"
  })
}

const withdrawn =
  "key-timing-bridge: a: Ka+013+00001 has no successor, so its retirement is withdrawn\n"

test "a key doesn't retire while its successor is refused, and does once it's repaired"
    with scenarios {
  with_zone(() => {
    end = start_signing()
    unscheduled = saved(1)
    expect run_command(roll).exit_code == 0
    successor = saved(2)
    write_file("keys/a/Ka+013+00002.private", "")
    add_key("a/Ka+013+00003", "- - - -")

    damaged = refusal("a: Ka+013+00002.private: damaged")
    expect run_command(roll) == CommandResult { ..damaged, stderr: damaged.stderr + withdrawn }
    expect saved(1) == unscheduled and saved(2) == "" and saved(3) == "- - - -"
    expect run_command(roll) == damaged

    write_file("keys/a/Ka+013+00002.private", successor)
    expect run_command(roll).exit_code == 0 and is_rolled(end)
  })
}

// Key 1 is set to hand over to key 2, which is damaged. Returns key 1's file with no retirement.
fn lose_successor() -> Text {
  end = start_signing()
  unscheduled = saved(1)
  add_key("a/Ka+013+00001", "0 {end - 30 * day} {end} {end + iret}")
  add_key("a/Ka+013+00002", "")
  unscheduled
}

test "no retirement is withdrawn if the policy is refused" with scenarios {
  with_zone(() => {
    _ = lose_successor()
    was = saved(1)
    write_file("keys/a/policy.json", sample_policy.replace("1h", "1"))
    expect run_command(roll).exit_code == 1 and saved(1) == was
  })
}

test "a withdrawal that can't be saved isn't reported, and the refused key still is"
    with scenarios {
  with_zone(() => {
    _ = lose_successor()
    was = saved(1)
    scenarios.set_disk_fault(:slow(40s))
    stalled = refusal("a: saving stalled and the plan is out of date, so run this again")
    expect run_command(roll) == CommandResult {
      ..stalled,
      stderr: refusal("a: Ka+013+00002.private: damaged").stderr + stalled.stderr,
    }

    expect saved(1) == was
  })
}

test "whatever fails, a withdrawal that's reported is saved, and the next run finishes it"
    with scenarios {
  with_zone(() => {
    unscheduled = lose_successor()
    was = saved(1)
    first = simulate(() => run_command(roll))
    expect saved(1) == unscheduled or (saved(1) == was and not first.stderr.contains(withdrawn))
    expect run_command(roll).exit_code == 1 and saved(1) == unscheduled and not has_drafts()
    expect read_file("keys/a/Ka+013+00001.key") == unscheduled and saved(2) == ""
  })
}

type Flaw = damaged | misnamed | managed_by_bind

// Days from the present. There's no 0, so that no time passes while a test runs.
table Offset | days: Int? {
  past       | -1
  soon       | 1
  later      | 2
  last       | 3
  unset      | none
}

data Sketch { is_rsa: Bool, flaw: Flaw?, start: Offset, end: Offset }
type Sketches = List<Sketch> where it.size <= 6

data Placed { name: Text, is_rsa: Bool, is_sound: Bool, times: Times }

fn place(sketch: Sketch, number: Int, now: Time) -> Placed {
  [start, end] = [sketch.start, sketch.end]
      .sorted_by(offset => Int(offset))
      .map(offset => KeyTime.of(now + day * try offset.days))
    else panic("there are two")
  times = Times { publish: 0, activate: start, inactive: end, delete: end }
  owner = if sketch.flaw is :misnamed { "old" } else { "a" }
  name = if sketch.is_rsa { "K{owner}+008+3000{number}" } else { "K{owner}+013+1000{number}" }
  add_key("a/{name}", file_text(times))
  if sketch.flaw is :damaged { write_file("keys/a/{name}.private", "") }
  if sketch.flaw is :managed_by_bind { write_file("keys/a/{name}.state", "") }
  Placed { name, is_rsa: sketch.is_rsa, is_sound: sketch.flaw is none, times }
}

fn is_signed(keys: [Placed], is_rsa: Bool, at: Time) -> Bool {
  keys.any(key => key.is_sound and key.is_rsa == is_rsa and key.times.stage(at) is :signing)
}

test "whichever keys are refused, the rest go on signing, and nothing else changes" (
  flaw: Flaw,
  first: Sketch,
  others: Sketches,
) with scenarios {
  scenarios.run(main, autostart: false, files: [("keys/a/policy.json", sample_policy)], () => {
    now = whole_seconds(Clock.now())
    var keys: List<Placed> = [place(Sketch { ..first, flaw }, 0, now)]
    for sketch in others { keys.push(place(sketch, keys.size, now)) }
    files = keys.map(key => read_file("keys/a/{key.name}.private"))

    shown = run_command("plan --keys keys")
    expect keys.map(key => read_file("keys/a/{key.name}.private")) == files
    expect run_command(roll) == shown and shown.exit_code == 1 and shown.stdout == ""

    var rolled = copy keys
    for at, key in keys {
      file = read_file("keys/a/{key.name}.private")
      is_changed = file != files[at]
      expect shown.stderr.contains(key.name) == (is_changed or not key.is_sound)
      if not is_changed { continue }

      // Only a retirement that would have left a gap is withdrawn.
      expect key.is_sound and is_signed(keys, key.is_rsa, now)
      expect key.times.inactive is some(end) and end > now and not is_signed(keys, key.is_rsa, end)
      rolled[at].times = Times { ..key.times, inactive: none, delete: none }
      expect file == file_text(rolled[at].times)
      expect shown.stderr.contains("{key.name} has no successor, so its retirement is withdrawn")
    }

    for is_rsa in [false, true] {
      if not is_signed(keys, is_rsa, now) { continue }
      for days in 0..=4 { expect is_signed(rolled, is_rsa, now + days * day) }
    }
  })
}

// A signer loads zone a's keys by their names, and these are all that it looks for.
fn signer_loads(name: Str) -> Bool {
  tag = name.lower_ascii().strip_prefix("ka+013+") else return false
  tag.size == 5 and tag.bytes.all(byte => byte.is_digit())
}

test "a key is set to retire just if the signer would load its successor" with scenarios {
  owner = each("a", "A", "b", "a.old", "old.a", "a+013", "")
  name = "K{owner}+{each("013", "13", "0013", "008")}+{each("00002", "2", "000002")}"
  is_signing = each(false, true)
  scenarios.run(main, autostart: false, files: [("keys/a/policy.json", sample_policy)], () => {
    end = start_signing()
    was = saved(1)
    add_key("a/{name}", if is_signing { "0 {end - 29 * day} - -" } else { "- - - -" })
    expect (run_command(roll).exit_code == 0) == signer_loads(name)
    expect (saved(1) != was) == signer_loads(name)
  })
}

test "a successor that has a twin is refused, even if the twin is damaged" with scenarios {
  with_zone(() => {
    end = start_signing()
    unscheduled = saved(1)
    expect run_command(roll).exit_code == 0 and is_rolled(end)

    twin = "K{each("A", "%61", "%41")}+013+00002"
    add_key("a/{twin}", each(saved(2), "- - - -", ""))
    result = run_command(roll)
    expect result.exit_code == 1 and result.stderr.contains(twin) and saved(1) == unscheduled
    expect result.stderr.contains("Ka+013+00002 has the same algorithm and tag as another key")
  })
}

test "a plan that has stalled isn't saved"
    with scenarios, KeyFiles = FakeKeyFiles { write_time: 61s } {
  with_zone(() => {
    expect run_command(roll)
      == refusal("a: saving stalled and the plan is out of date, so run this again")
    expect saved(1) == "0 0 - -" and saved(2) == "- - - -" and not has_drafts()
  })
}

test "a spare isn't given a publish time that a slow disk has put in the past" with scenarios {
  with_zone(() => {
    scenarios.set_disk_fault(:slow(40s))
    expect run_command(roll)
      == refusal("a: saving stalled and the plan is out of date, so run this again")
    expect saved(1) == "0 0 - -" and saved(2) == "- - - -" and not has_drafts()
  })
}

// The minute runs out during each sync in turn.
test "however slow the disk is, no times change once a plan is a minute old" with scenarios {
  with_zone(() => {
    scenarios.set_disk_fault(:slow(each(7s, 8s, 9s, 11s, 13s, 16s, 21s, 31s, 61s)))
    process = scenarios.start_command(roll)
    scenarios.wait(61s)
    in_time = (saved(1), saved(2))
    expect process.wait_for_exit(1h) == if in_time.0 == "0 0 - -" { 1 } else { 0 }
    expect (saved(1), saved(2)) == in_time
  })
}

test "whatever fails, the old key isn't set to retire before its successor is set" with scenarios {
  with_zone(() => {
    end = start_signing()
    was = saved(1)
    first = simulate(() => run_command(roll))
    expect is_rolled(end)
      or (first.exit_code != 0
        and saved(1) == was
        and (saved(2) == "- - - -" or saved(2) == "{end - ipub} {end} - -"))

    expect run_command(roll).exit_code == 0 and is_rolled(end) and not has_drafts()
    expect read_file("keys/a/Ka+013+00001.key") == saved(1)
      and read_file("keys/a/Ka+013+00002.key") == saved(2)
  })
}

test "whatever fails, a postponement leaves no time in which nothing signs" with scenarios {
  with_zone(() => {
    end = start_signing()
    hasty_key = "0 {end - 30 * day} {end - day} {end}"
    hasty_successor = "{end - ipub} {end - day} - -"
    add_key("a/Ka+013+00001", hasty_key)
    add_key("a/Ka+013+00002", hasty_successor)
    _ = simulate(() => run_command(roll))
    expect is_rolled(end) or saved(2) == hasty_successor
    expect run_command(roll).exit_code == 0 and is_rolled(end)
  })
}

// The permissions of a file that its owner can read.
type Mode = Int where 0o400 <= it <= 0o777

fn mode_of(path: Path) -> Int? {
  scenarios.main_host().run_function(() => file_details.metadata(path, follow: false)?.mode)
}

fn check_modes(public: Mode, private: Mode, has_faults: Bool) {
  files: [(Path, Mode); 2] = [
    ("keys/a/Ka+013+00002.key", public),
    ("keys/a/Ka+013+00002.private", private),
  ]
  with_zone(() => {
    end = start_signing()
    scenarios.main_host().run_function(() => {
      for (path, mode) in files {
        file_details.chmod(path, mode)
        io.sync(path)
      }
    })

    if has_faults { _ = simulate(() => run_command(roll)) }
    for (path, mode) in files { expect mode_of(path) == mode }
    expect run_command(roll).exit_code == 0 and is_rolled(end)
    for (path, mode) in files { expect mode_of(path) == mode }
  })
}

test "key files of any mode can be rolled, and keep it" (public: Mode, private: Mode)
    with scenarios {
  check_modes(public, private, has_faults: false)
}

test "whatever fails, a key file keeps its mode" with scenarios {
  check_modes(each(0o444, 0o644), each(0o400, 0o640), has_faults: true)
}

test "two commands at once act as if one ran after the other" (is_plan: Bool) with scenarios {
  set_time_limit(120s)
  with_zone(() => {
    if each(false, true) { _ = lose_successor() } else { _ = start_signing() }
    check_concurrent(roll, if is_plan { "plan --keys keys" } else { roll })
  })
}

const ksk_policy = `
  {"method": "pre-publication", "lifetime": "30d",
   "propagation_delay": "1h", "max_ttl": "1d", "signing_delay": "2d",
   "ksk": {"lifetime": "100d", "parent_delay": "1h", "ds_ttl": "1d"}}
  `

test "with ksk, a key-signing key that has a .state file is refused" with scenarios {
  with_zone(() => {
    write_file("keys/a/policy.json", ksk_policy)
    add_key("a/Ka+013+00257", "0 0 - -")
    write_file("keys/a/Ka+013+00257.state", "")
    expect plan_at("1970-01-02")
      == refusal("a: Ka+013+00257 has a .state file, so BIND's dnssec-policy is managing it")
  })
}

test "with ksk, so is one whose owner can't have a DS record" with scenarios {
  with_zone(() => {
    write_file("keys/b..c/policy.json", ksk_policy)
    add_key("b..c/Kb..c+013+00257", "0 0 - -")
    expect plan_at("1970-01-02", "b..c")
      == refusal("b..c: Kb..c+013+00257 has a DNSKEY record whose owner isn't a valid name")
  })
}

test "key-signing keys are shown last, in the order that they start" with scenarios {
  with_zone(() => {
    write_file("keys/a/policy.json", ksk_policy)
    expect plan_at("1970-01-02")
      == refusal("a: no key-signing key is active, so there's nothing to roll")

    add_key("a/Ka+013+00250", "- - - -")
    add_key("a/Ka+013+00251", "0 1 - - 60")
    add_key("a/Ka+013+00252", "0 0 1 1 0")
    key_signing_plan = """
        Ka+013+00252  removed  (key-signing)
        Ka+013+00251  signing  (key-signing)
          publish   1970-01-01T00:00:00Z
          activate  1970-01-01T00:00:01Z
          ds-seen   1970-01-01T00:01:00Z
        Ka+013+00250  scheduled  (key-signing)
          publish   1970-04-07T23:00:01Z  (new)
          activate  1970-04-07T23:00:01Z  (new)

      """
    expect plan_at("1970-01-02") == CommandResult { stdout: first_plan + key_signing_plan }
  })
}

// Zone a has just a combined key, 250, and then `scene` adds the others.
fn with_combined_key(scene: fn()) {
  scenarios.run(main, autostart: false, files: [("keys/a/policy.json", ksk_policy)], () => {
    add_key("a/Ka+013+00250", "0 0 - -")
    scene()
  })
}

test "a ready key's DS is offered, and fails the run" with scenarios {
  with_combined_key(() => {
    add_key("a/Ka+013+00251", "{day} {day} - -")
    expect plan_at("1970-01-03") is CommandResult { exit_code: 0, stdout, stderr: "" }
      and not stdout.contains("submit")

    offer = plan_at("1970-01-04")
    expect offer.stdout.lines().last()?.starts_with("    submit    a IN DS 251 13 2 ") == true
    expect CommandResult { ..offer, stdout: "" } == refusal(
      "a: Ka+013+00251 is ready: submit its DS record, and run ds-seen once the parent serves it"
    )
  })
}

test "while a key is refused, a key-signing key only retires for a confirmed one" with scenarios {
  with_combined_key(() => {
    end = whole_seconds(Clock.now()) + day
    add_key("a/Ka+013+00250", "0 0 {end} {end}")
    add_key("a/Ka+013+00251", "1 1 - - 2")
    add_key("a/Ka+013+00252", "")
    damaged = refusal("a: Ka+013+00252.private: damaged")
    expect run_command(roll) == damaged and saved(250) == "0 0 {end} {end}"

    add_key("a/Ka+013+00251", "1 1 - -")
    expect run_command(roll)
      == CommandResult { ..damaged, stderr: damaged.stderr + withdrawn.replace("00001", "00250") }
    expect saved(250) == "0 0 - -"
  })
}

test "a key keeps its DSPublish time when it's given others" with scenarios {
  with_combined_key(() => {
    now = whole_seconds(Clock.now())
    add_key("a/Ka+013+00250", "0 0 - - 5")
    add_key("a/Ka+013+00251", "{now} {now} - - {now}")
    expect run_command(roll).exit_code == 0 and saved(250) == "0 0 {now + iret} {now + iret} 5"
  })
}

const ds_seen = "ds-seen --keys keys a Ka+013+00251"
const ids = day + 3600

// Key 251 has been signing beside key 250 for ten days, and key 252 is a spare. Returns when it
// began.
fn make_ready() -> Int {
  started = whole_seconds(Clock.now()) - 10 * day
  add_key("a/Ka+013+00251", "{started} {started} - -")
  add_key("a/Ka+013+00252", "- - - -")
  started
}

fn ds_publish_of(tag: Int) -> Int? { saved(tag).words().get(4)?.to_int() }

// `kept` is a retire time that key 250 had been given already.
fn has_handed_over(started: Int, kept: Int? = none) -> Bool {
  seen = ds_publish_of(251) else return false
  end = kept else seen + ids
  next = started + 100 * day - iret
  saved(250) == "0 0 {end} {end}"
    and saved(251) == "{started} {started} - - {seen}"
    and saved(252) == "{next} {next} - -"
}

test "ds-seen confirms a ready key and rolls its zone, and a second keeps that time"
    with scenarios {
  with_combined_key(() => {
    started = make_ready()
    now = whole_seconds(Clock.now())
    add_key("a/Ka+013+00251", saved(251) + each("", " {now + day}"))
    write_file("keys/b/policy.json", "")
    first = run_command(ds_seen)
    expect first.exit_code == 0 and first.stderr == "" and not has_drafts()
    expect has_handed_over(started) and ds_publish_of(251) == now
    expect first.stdout.contains("    ds-seen   {key_times.format(now)}\n")

    move_clock(1h)
    add_key("a/Ka+013+00250", "0 0 - -")
    expect run_command(ds_seen).exit_code == 0
    expect has_handed_over(started) and ds_publish_of(251) == now
  })
}

// Checks that ds-seen says this, and leaves the keys as they were.
fn check_unconfirmed(name: Str, messages: [Str]) {
  tags = [1, 250, 251, 252, 253]
  files = tags.map(tag => saved(tag))
  stderr = messages.map(message => refusal("a: {message}").stderr).join("")
  expect run_command("ds-seen --keys keys a {name}") == CommandResult { exit_code: 1, stderr }
  expect tags.map(tag => saved(tag)) == files
}

test "for any other key, ds-seen changes nothing, even if roll would" with scenarios {
  with_combined_key(() => {
    now = whole_seconds(Clock.now())
    _ = make_ready()
    add_key("a/Ka+013+00250", "0 0 {now + day} -")
    add_key("a/Ka+013+00253", "0 {now - ipub + 60} - -")
    add_key("a/Ka+013+00001", "0 0 - - 0")
    name = "Ka+013+{each("00001", "00250", "00252", "00253", "00254", "00251.key")}"
    check_unconfirmed(name, ["{name} isn't a key-signing key that's ready, so nothing is changed"])
  })
}

fn replaced(name: Str, last: Str) -> Text {
  "{name} has been replaced, so nothing is changed: the parent must serve the DS of {last}"
}

test "nor does it for a key that a later one has overtaken, which isn't offered" with scenarios {
  with_combined_key(() => {
    name = "Ka+013+00251"
    started = make_ready() + day
    add_key("a/Ka+013+00253", "{started} {started} - - {started + ipub}")
    check_unconfirmed(name, [replaced(name, "Ka+013+00253")])
    expect run_command(roll) is CommandResult { exit_code: 0, stdout, stderr: "" }
      and not stdout.contains("submit")
  })
}

test "nor for a confirmed key that's been replaced, or has retired" with scenarios {
  with_combined_key(() => {
    name = "Ka+013+00251"
    add_key("a/{name}", "1 1 {each("- -", "9 -", "9 9")} 5")
    add_key("a/Ka+013+00252", "3 3 - - 6")
    add_key("a/Ka+013+00253", "2 2 - - 7")
    check_unconfirmed(name, [replaced(name, "Ka+013+00252")])

    add_key("a/Ka+013+00252", each("3 3 9 - 6", "3 3 - -", "- - - - 6"))
    check_unconfirmed(name, [replaced(name, "Ka+013+00253")])

    add_key("a/Ka+013+00253", "2 2 9 - 7")
    if saved(251) != "1 1 - - 5" {
      check_unconfirmed(name, ["{name} has retired, so nothing is changed"])
    } else {
      expect run_command(ds_seen).stdout.contains("{name}  signing") and ds_publish_of(251) == 5
    }
  })
}

test "nor does it if a key or the zone is refused" with scenarios {
  with_combined_key(() => {
    name = "Ka+013+00251"
    _ = make_ready()
    add_key("a/Ka+013+00250", "0 0 {whole_seconds(Clock.now()) + day} -")
    add_key("a/Ka+013+00001", "")
    check_unconfirmed(name, [
      "Ka+013+00001.private: damaged",
      "{name} can't be confirmed while a key is refused, so nothing is changed",
    ])

    add_key("a/Ka+013+00001", "- - - -")
    check_unconfirmed(name, ["no zone-signing key is active, so there's nothing to roll"])

    add_key("a/Ka+013+00001", "0 0 - -")
    write_file("keys/a/policy.json", sample_policy)
    check_unconfirmed(name, ["{name} can't be confirmed, since policy.json has no ksk"])

    // This zone is only refused once the key is confirmed, when the spare is scheduled.
    write_file("keys/a/policy.json", ksk_policy.replace("100d", "50000d"))
    check_unconfirmed(name, ["the rollover would end after 2106-02-07T06:28:15Z"])
  })
}

test "whatever fails, no key retires before the confirmation is saved, and ds-seen can be run again"
    with scenarios {
  with_combined_key(() => {
    started = make_ready()
    first = simulate(() => run_command(ds_seen))
    seen = ds_publish_of(251)
    if seen is none { expect saved(250) == "0 0 - -" and saved(252) == "- - - -" }
    expect has_handed_over(started) or (first.exit_code != 0 and saved(250) == "0 0 - -")

    // If the clock was set back, the first time is ahead. It's replaced, and a retirement stands.
    kept = saved(250).words().get(2)?.to_int()
    now = whole_seconds(Clock.now())
    expect run_command(ds_seen).exit_code == 0
      and has_handed_over(started, kept)
      and not has_drafts()
    if seen is some(at) and at <= now {
      expect ds_publish_of(251) == at
    } else {
      expect ds_publish_of(251) is some(at) and now <= at <= whole_seconds(Clock.now())
    }
  })
}

test "ds-seen takes turns with other runs" with scenarios {
  set_time_limit(120s)
  with_combined_key(() => {
    _ = make_ready()
    check_concurrent(ds_seen, each(ds_seen, roll))
  })
}

// Turns `weekdays_only` on, and moves the clock on to a Saturday noon, which it returns.
fn reach_weekend(policy: Str) -> Int {
  write_file("keys/a/policy.json", policy.replace(`"method"`, `"weekdays_only": true, "method"`))
  now = whole_seconds(Clock.now())
  var noon = now.round_up(day) + day / 2
  while not is_weekend(noon) or not is_weekend(noon + day) { noon += day }
  move_clock(Duration.from_seconds(noon - now))
  noon
}

test "roll works at the weekend, and starts an overdue rollover on Monday" with scenarios {
  with_zone(() => {
    monday = reach_weekend(sample_policy) + 1 + 2 * day
    shown = run_command("plan --keys keys")
    expect run_command(roll) == shown and shown.exit_code == 0
    expect saved(2) == "{monday} {monday + ipub} - -"
    expect saved(1) == "0 0 {monday + ipub} {monday + ipub + iret}"
  })
}

test "so does ds-seen, which still saves the present time" with scenarios {
  with_combined_key(() => {
    now = reach_weekend(ksk_policy)
    started = make_ready()
    expect run_command(ds_seen).exit_code == 0 and ds_publish_of(251) == now
    expect saved(250) == "0 0 {now + ids + day} {now + ids + day}"
    expect saved(252) == "{started + 100 * day - iret} {started + 100 * day - iret} - -"
  })
}

// The ways in which another program might save a file. Each has two halves, and the first may leave
// the file open.
type Saving =
  | emptied_in_place
  | written_in_pieces
  | renamed_away
  | removed
  | made_and_then_protected
  | renamed_over

fn Saving.begin(self, path: Path, text: Str) -> io.File? {
  match self {
    :emptied_in_place | :written_in_pieces => {
      file = io.open_to_write(path)
      file.resize(if self is :emptied_in_place { 0 } else { text.size - 3 })
      return file
    }
    :renamed_away => io.rename(path, "{path}~")
    :removed => io.remove(path)
    :made_and_then_protected => {
      io.remove(path)
      file = io.open_to_write(path)
      file_details.chmod(path, 0o644)
      return file
    }
    :renamed_over => {
      io.save_private("{path}~", text)
      io.rename("{path}~", path)
    }
  }

  none
}

fn Saving.finish(self, path: Path, text: Str, opened: read io.File?) {
  if opened is some(file) {
    file_details.set_metadata(file, mode: 0o600)
    file.write_at(0, text)
  } else if not io.exists(path) {
    if self is :renamed_away { io.rename("{path}~", path) } else { io.save_private(path, text) }
  }
}

const most_operations = 260

// It begins before one of a run's file operations, and finishes this long after the run began.
data Meddling { saving: Saving, operation: Int, finish: Duration }

// Another program saves a key's .private file again, just as it finds it. `rolled` has the times
// that the command gives that key.
fn check_saved_meanwhile(command: Str, tag: Int, rolled: Str, meddling: Meddling) {
  host = scenarios.main_host()
  name = "Ka+013+{tag.zero_pad(5)}"
  path: Path = "keys/a/{name}.private"
  host.run_function(() => io.save_private(path, "{saved(tag)}\n{secret}"))

  process = scenarios.start_command(command)
  (_, begun) = sim.pause_at_file_operation(
    meddling.operation,
    1m,
    () => scenarios.wait(meddling.finish),
    _ => {
      text = saved(tag)
      (text, host.run_function(() => meddling.saving.begin(path, text)))
    },
  )

  if meddling.operation == most_operations { expect begun is none }  // So none is left out.
  if begun is some((text, opened)) {
    host.run_function(() => meddling.saving.finish(path, text, opened))
  }

  exit_code = process.wait_for_exit(1h)
  expect saved(tag).cut('\n').1 == secret and mode_of(path) == 0o600 and not has_drafts()
  if process.stdout() != "" {
    expect saved(tag).cut('\n').0 == rolled
  } else {
    // A file that's away as the folder is listed can't be named.
    is_named = process.stderr().contains(name) or process.stderr().contains("key is active")
    expect exit_code == 1 and is_named and begun is not none
  }
}

test "however another program saves a key during roll, it stays whole and private"
    with scenarios, KeyFiles = FakeKeyFiles { write_time: 10s } {
  set_time_limit(120s)
  meddling = Meddling {
    saving: each(Saving.all),
    operation: each(1..=most_operations),
    finish: each(15s, 1m),
  }

  with_zone(() => {
    end = start_signing()
    check_saved_meanwhile(roll, 1, "0 {end - 30 * day} {end} {end + iret}", meddling)
  })
}

// This key is saved twice, to confirm it and then to withdraw its retirement.
test "so does one during ds-seen" with scenarios, KeyFiles = FakeKeyFiles { write_time: 10s } {
  set_time_limit(120s)
  meddling = Meddling {
    saving: each(Saving.all),
    operation: each(1..=most_operations),
    finish: each(5s, 15s, 1m),
  }

  with_combined_key(() => {
    now = whole_seconds(Clock.now())
    start = now - 10 * day
    add_key("a/Ka+013+00251", "{start} {start} {now + day} -")
    check_saved_meanwhile(ds_seen, 251, "{start} {start} - - {now}", meddling)
  })
}

test "an edit that's made while a run is saving isn't undone, and its key is left alone"
    with scenarios, KeyFiles = FakeKeyFiles { write_time: 10s } {
  (part, is_chmod, delay) = (each("key", "private"), each(false, true), each(5s, 15s))
  with_zone(() => {
    end = start_signing()
    file = "Ka+013+00001.{part}"
    path: Path = "keys/a/{file}"
    process = scenarios.start_command(roll)
    scenarios.wait(delay)
    scenarios.main_host().run_function(() => {
      if is_chmod {
        file_details.chmod(path, 0o400)
      } else {
        io.open_to_write(path).write_at(0, "1")
      }
    })

    edited = (read_file("keys/a/Ka+013+00001.key"), saved(1), mode_of(path))
    expect process.wait_for_exit(1h) == 1 and not has_drafts()
    message = "a: {file} has changed or is being written, so it's left alone: run this again"
    expect process.stderr() == refusal(message).stderr
    expect (read_file("keys/a/Ka+013+00001.key"), saved(1), mode_of(path)) == edited
    expect run_command(roll).exit_code == 0 and saved(1).ends_with("{end} {end + iret}")
  })
}
