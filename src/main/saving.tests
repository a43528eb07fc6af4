// Saving on a disk that's slow, fails or loses power.
import file_details
import io
import server/scenarios { CommandResult, read_file, run_command }
import ../fake_key_files { FakeKeyFiles }
import ../key_files { KeyFiles }
import ../main {
  add_key, has_drafts, ipub, is_rolled, lose_successor, mode_of, refusal, roll, saved,
  start_signing, with_zone, withdrawn,
}
import ../weekend { day }

with KeyFiles = FakeKeyFiles {}

test "a plan that has stalled isn't saved"
    with scenarios, KeyFiles = FakeKeyFiles { write_time: 61s } {
  with_zone(() => {
    expect run_command(roll)
      == refusal("a: saving stalled and the plan is out of date, so run this again")
    expect saved(1) == "0 0 - -" and saved(2) == "- - - -" and not has_drafts()
  })
}

test "a spare isn't given a publish time that a slow disk has put in the past" with scenarios {
  with_zone(() => {
    scenarios.set_disk_fault(:slow(40s))
    expect run_command(roll)
      == refusal("a: saving stalled and the plan is out of date, so run this again")
    expect saved(1) == "0 0 - -" and saved(2) == "- - - -" and not has_drafts()
  })
}

// The minute runs out during each sync in turn.
test "however slow the disk is, no times change once a plan is a minute old" with scenarios {
  with_zone(() => {
    scenarios.set_disk_fault(:slow(each(7s, 8s, 9s, 11s, 13s, 16s, 21s, 31s, 61s)))
    process = scenarios.start_command(roll)
    scenarios.wait(61s)
    in_time = (saved(1), saved(2))
    expect process.wait_for_exit(1h) == if in_time.0 == "0 0 - -" { 1 } else { 0 }
    expect (saved(1), saved(2)) == in_time
  })
}

test "whatever fails, the old key isn't set to retire before its successor is set" with scenarios {
  with_zone(() => {
    end = start_signing()
    was = saved(1)
    first = simulate(() => run_command(roll))
    expect is_rolled(end)
      or (first.exit_code != 0
        and saved(1) == was
        and (saved(2) == "- - - -" or saved(2) == "{end - ipub} {end} - -"))

    expect run_command(roll).exit_code == 0 and is_rolled(end) and not has_drafts()
    expect read_file("keys/a/Ka+013+00001.key") == saved(1)
      and read_file("keys/a/Ka+013+00002.key") == saved(2)
  })
}

test "whatever fails, a postponement leaves no time in which nothing signs" with scenarios {
  with_zone(() => {
    end = start_signing()
    hasty_key = "0 {end - 30 * day} {end - day} {end}"
    hasty_successor = "{end - ipub} {end - day} - -"
    add_key("a/Ka+013+00001", hasty_key)
    add_key("a/Ka+013+00002", hasty_successor)
    _ = simulate(() => run_command(roll))
    expect is_rolled(end) or saved(2) == hasty_successor
    expect run_command(roll).exit_code == 0 and is_rolled(end)
  })
}

test "a withdrawal that can't be saved isn't reported, and the refused key still is"
    with scenarios {
  with_zone(() => {
    _ = lose_successor()
    was = saved(1)
    scenarios.set_disk_fault(:slow(40s))
    stalled = refusal("a: saving stalled and the plan is out of date, so run this again")
    expect run_command(roll) == CommandResult {
      ..stalled,
      stderr: refusal("a: Ka+013+00002.private: damaged").stderr + stalled.stderr,
    }

    expect saved(1) == was
  })
}

test "whatever fails, a withdrawal that's reported is saved, and the next run finishes it"
    with scenarios {
  with_zone(() => {
    unscheduled = lose_successor()
    was = saved(1)
    first = simulate(() => run_command(roll))
    expect saved(1) == unscheduled or (saved(1) == was and not first.stderr.contains(withdrawn))
    expect run_command(roll).exit_code == 1 and saved(1) == unscheduled and not has_drafts()
    expect read_file("keys/a/Ka+013+00001.key") == unscheduled and saved(2) == ""
  })
}

// The permissions of a file that its owner can read.
type Mode = Int where 0o400 <= it <= 0o777

fn check_modes(public: Mode, private: Mode, has_faults: Bool) {
  files: [(Path, Mode); 2] = [
    ("keys/a/Ka+013+00002.key", public),
    ("keys/a/Ka+013+00002.private", private),
  ]
  with_zone(() => {
    end = start_signing()
    scenarios.main_host().run_function(() => {
      for (path, mode) in files {
        file_details.chmod(path, mode)
        io.sync(path)
      }
    })

    if has_faults { _ = simulate(() => run_command(roll)) }
    for (path, mode) in files { expect mode_of(path) == mode }
    expect run_command(roll).exit_code == 0 and is_rolled(end)
    for (path, mode) in files { expect mode_of(path) == mode }
  })
}

test "key files of any mode can be rolled, and keep it" (public: Mode, private: Mode)
    with scenarios {
  check_modes(public, private, has_faults: false)
}

test "whatever fails, a key file keeps its mode" with scenarios {
  check_modes(each(0o444, 0o644), each(0o400, 0o640), has_faults: true)
}
