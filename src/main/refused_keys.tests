// Which keys are refused, and what's done for their zone meanwhile.
import server/scenarios { CommandResult, read_file, run_command, write_file }
import ../fake_key_files { FakeKeyFiles, file_text }
import ../key_files { KeyFiles }
import ../key_times { KeyTime, Time, Times }
import ../main {
  add_key, clock_time, is_rolled, ksk_policy, lose_successor, plan_at, refusal, roll, sample_policy,
  saved, start_signing, with_combined_key, with_empty_zone, with_zone, withdrawn,
}
import ../weekend { day }

with KeyFiles = FakeKeyFiles {}

// A signer loads zone a's keys by their names, and these are all that it looks for.
fn signer_loads(name: Str) -> Bool {
  tag = name.lower_ascii().strip_prefix("ka+013+") else return false
  tag.size == 5 and tag.bytes.all(byte => byte.is_digit())
}

test "a key is set to retire just if the signer would load its successor" with scenarios {
  owner = each("a", "A", "b", "a.old", "old.a", "a+013", "")
  name = "K{owner}+{each("013", "13", "0013", "008")}+{each("00002", "2", "000002")}"
  is_signing = each(false, true)
  with_empty_zone(sample_policy, () => {
    end = start_signing()
    was = saved(1)
    add_key("a/{name}", if is_signing { "0 {end - 29 * day} - -" } else { "- - - -" })
    expect (run_command(roll).exit_code == 0) == signer_loads(name)
    expect (saved(1) != was) == signer_loads(name)
  })
}

test "a successor that has a twin is refused, even if the twin is damaged" with scenarios {
  with_zone(() => {
    end = start_signing()
    unscheduled = saved(1)
    expect run_command(roll).exit_code == 0 and is_rolled(end)

    twin = "K{each("A", "%61", "%41")}+013+00002"
    add_key("a/{twin}", each(saved(2), "- - - -", ""))
    result = run_command(roll)
    expect result.exit_code == 1 and result.stderr.contains(twin) and saved(1) == unscheduled
    expect result.stderr.contains("Ka+013+00002 has the same algorithm and tag as another key")
  })
}

test "with ksk, a key-signing key that has a .state file is refused" with scenarios {
  with_zone(() => {
    write_file("keys/a/policy.json", ksk_policy)
    add_key("a/Ka+013+00257", "0 0 - -")
    write_file("keys/a/Ka+013+00257.state", "")
    expect plan_at("1970-01-02")
      == refusal("a: Ka+013+00257 has a .state file, so BIND's dnssec-policy is managing it")
  })
}

test "with ksk, a key-signing key whose owner can't have a DS record is refused" with scenarios {
  with_zone(() => {
    write_file("keys/b..c/policy.json", ksk_policy)
    add_key("b..c/Kb..c+013+00257", "0 0 - -")
    expect plan_at("1970-01-02", "b..c")
      == refusal("b..c: Kb..c+013+00257 has a DNSKEY record whose owner isn't a valid name")
  })
}

test "no spare is scheduled while a file is refused" with scenarios {
  with_zone(() => {
    add_key("a/Ka+013+00003", "")
    expect run_command(roll) == refusal("a: Ka+013+00003.private: damaged")
    expect saved(1) == "0 0 - -" and saved(2) == "- - - -"
  })
}

test "a key doesn't retire while its successor is refused, and does once it's repaired"
    with scenarios {
  with_zone(() => {
    end = start_signing()
    unscheduled = saved(1)
    expect run_command(roll).exit_code == 0
    successor = saved(2)
    write_file("keys/a/Ka+013+00002.private", "")
    add_key("a/Ka+013+00003", "- - - -")

    damaged = refusal("a: Ka+013+00002.private: damaged")
    expect run_command(roll) == CommandResult { ..damaged, stderr: damaged.stderr + withdrawn }
    expect saved(1) == unscheduled and saved(2) == "" and saved(3) == "- - - -"
    expect run_command(roll) == damaged

    write_file("keys/a/Ka+013+00002.private", successor)
    expect run_command(roll).exit_code == 0 and is_rolled(end)
  })
}

test "while a key is refused, a key-signing key only retires for a confirmed one" with scenarios {
  with_combined_key(() => {
    end = clock_time() + day
    add_key("a/Ka+013+00250", "0 0 {end} {end}")
    add_key("a/Ka+013+00251", "1 1 - - 2")
    add_key("a/Ka+013+00252", "")
    damaged = refusal("a: Ka+013+00252.private: damaged")
    expect run_command(roll) == damaged and saved(250) == "0 0 {end} {end}"

    add_key("a/Ka+013+00251", "1 1 - -")
    expect run_command(roll)
      == CommandResult { ..damaged, stderr: damaged.stderr + withdrawn.replace("00001", "00250") }
    expect saved(250) == "0 0 - -"
  })
}

test "no retirement is withdrawn if the policy is refused" with scenarios {
  with_zone(() => {
    _ = lose_successor()
    was = saved(1)
    write_file("keys/a/policy.json", sample_policy.replace("1h", "1"))
    expect run_command(roll).exit_code == 1 and saved(1) == was
  })
}

// Zones of generated keys

type Flaw = damaged | misnamed | managed_by_bind

// Days from the present. There's no 0, so that no time passes while a test runs.
table Offset | days: Int? {
  past       | -1
  soon       | 1
  later      | 2
  last       | 3
  unset      | none
}

data Sketch { is_rsa: Bool, flaw: Flaw?, start: Offset, end: Offset }
type Sketches = List<Sketch> where it.size <= 6

data Placed { name: Text, is_rsa: Bool, is_sound: Bool, times: Times }

fn place(sketch: Sketch, number: Int, now: Time) -> Placed {
  [start, end] = [sketch.start, sketch.end]
      .sorted_by(offset => Int(offset))
      .map(offset => KeyTime.of(now + day * try offset.days))
    else panic("there are two")
  times = Times { publish: 0, activate: start, inactive: end, delete: end }
  owner = if sketch.flaw is :misnamed { "old" } else { "a" }
  name = if sketch.is_rsa { "K{owner}+008+3000{number}" } else { "K{owner}+013+1000{number}" }
  add_key("a/{name}", file_text(times))
  if sketch.flaw is :damaged { write_file("keys/a/{name}.private", "") }
  if sketch.flaw is :managed_by_bind { write_file("keys/a/{name}.state", "") }
  Placed { name, is_rsa: sketch.is_rsa, is_sound: sketch.flaw is none, times }
}

fn is_signed(keys: [Placed], is_rsa: Bool, at: Time) -> Bool {
  keys.any(key => key.is_sound and key.is_rsa == is_rsa and key.times.stage(at) is :signing)
}

test "whichever keys are refused, the rest go on signing, and nothing else changes" (
  flaw: Flaw,
  first: Sketch,
  others: Sketches,
) with scenarios {
  with_empty_zone(sample_policy, () => {
    now = clock_time()
    var keys: List<Placed> = [place(Sketch { ..first, flaw }, 0, now)]
    for sketch in others { keys.push(place(sketch, keys.size, now)) }
    files = keys.map(key => read_file("keys/a/{key.name}.private"))

    shown = run_command("plan --keys keys")
    expect keys.map(key => read_file("keys/a/{key.name}.private")) == files
    expect run_command(roll) == shown and shown.exit_code == 1 and shown.stdout == ""

    var rolled = copy keys
    for at, key in keys {
      file = read_file("keys/a/{key.name}.private")
      is_changed = file != files[at]
      expect shown.stderr.contains(key.name) == (is_changed or not key.is_sound)
      if not is_changed { continue }

      // Only a retirement that would have left a gap is withdrawn.
      expect key.is_sound and is_signed(keys, key.is_rsa, now)
      expect key.times.inactive is some(end) and end > now and not is_signed(keys, key.is_rsa, end)
      rolled[at].times = Times { ..key.times, inactive: none, delete: none }
      expect file == file_text(rolled[at].times)
      expect shown.stderr.contains("{key.name} has no successor, so its retirement is withdrawn")
    }

    for is_rsa in [false, true] {
      if not is_signed(keys, is_rsa, now) { continue }
      for days in 0..=4 { expect is_signed(rolled, is_rsa, now + days * day) }
    }
  })
}
