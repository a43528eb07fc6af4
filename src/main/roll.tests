// What roll saves when nothing goes wrong.
import server/scenarios { CommandResult, check_concurrent, move_clock, run_command }
import ../fake_key_files { FakeKeyFiles }
import ../key_files { KeyFiles }
import ../main {
  add_key, clock_time, has_drafts, ipub, iret, is_rolled, lose_successor, reach_weekend, roll,
  sample_policy, saved, start_signing, with_combined_key, with_zone,
}
import ../weekend { day }

with KeyFiles = FakeKeyFiles {}

test "roll saves what plan shows, and a second run changes nothing" with scenarios {
  with_zone(() => {
    end = start_signing()
    shown = run_command("plan --keys keys")
    expect saved(2) == "- - - -"
    expect run_command(roll) == shown and is_rolled(end)
    expect run_command(roll) == CommandResult { stdout: shown.stdout.replace("  (new)", "") }
    expect is_rolled(end) and not has_drafts()
  })
}

test "the next rollover is scheduled once the successor is signing" with scenarios {
  with_zone(() => {
    end = start_signing()
    add_key("a/Ka+013+00003", "- - - -")
    expect run_command(roll).exit_code == 0 and saved(3) == "- - - -"

    move_clock(20 * 24h)
    expect run_command(roll).exit_code == 0
    next = end + 30 * day
    expect saved(2) == "{end - ipub} {end} {next} {next + iret}"
    expect saved(3) == "{next - ipub} {next} - -"
  })
}

test "a key keeps its DSPublish time when it's given others" with scenarios {
  with_combined_key(() => {
    now = clock_time()
    add_key("a/Ka+013+00250", "0 0 - - 5")
    add_key("a/Ka+013+00251", "{now} {now} - - {now}")
    expect run_command(roll).exit_code == 0 and saved(250) == "0 0 {now + iret} {now + iret} 5"
  })
}

test "roll works at the weekend, and starts an overdue rollover on Monday" with scenarios {
  with_zone(() => {
    monday = reach_weekend(sample_policy) + 1 + 2 * day
    shown = run_command("plan --keys keys")
    expect run_command(roll) == shown and shown.exit_code == 0
    expect saved(2) == "{monday} {monday + ipub} - -"
    expect saved(1) == "0 0 {monday + ipub} {monday + ipub + iret}"
  })
}

test "two commands at once act as if one ran after the other" (is_plan: Bool) with scenarios {
  set_time_limit(120s)
  with_zone(() => {
    if each(false, true) { _ = lose_successor() } else { _ = start_signing() }
    check_concurrent(roll, if is_plan { "plan --keys keys" } else { roll })
  })
}
