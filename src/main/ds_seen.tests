// When a DS is offered, and what ds-seen does with it.
import server/scenarios { CommandResult, check_concurrent, move_clock, run_command, write_file }
import ../fake_key_files { FakeKeyFiles }
import ../key_files { KeyFiles }
import ../key_times
import ../main {
  add_key, clock_time, ds_seen, has_drafts, ids, ipub, iret, ksk_policy, plan_at, reach_weekend,
  refusal, roll, sample_policy, saved, with_combined_key,
}
import ../weekend { day }

with KeyFiles = FakeKeyFiles {}

// Key 251 has been signing beside key 250 for ten days, and key 252 is a spare. Returns when it
// began.
fn make_ready() -> Int {
  started = clock_time() - 10 * day
  add_key("a/Ka+013+00251", "{started} {started} - -")
  add_key("a/Ka+013+00252", "- - - -")
  started
}

fn ds_publish_of(tag: Int) -> Int? { saved(tag).words().get(4)?.to_int() }

// `kept` is a retire time that key 250 had been given already.
fn has_handed_over(started: Int, kept: Int? = none) -> Bool {
  seen = ds_publish_of(251) else return false
  end = kept else seen + ids
  next = started + 100 * day - iret
  saved(250) == "0 0 {end} {end}"
    and saved(251) == "{started} {started} - - {seen}"
    and saved(252) == "{next} {next} - -"
}

// Checks that ds-seen says this, and leaves the keys as they were.
fn check_unconfirmed(name: Str, messages: [Str]) {
  tags = [1, 250, 251, 252, 253]
  files = tags.map(tag => saved(tag))
  stderr = messages.map(message => refusal("a: {message}").stderr).join("")
  expect run_command("ds-seen --keys keys a {name}") == CommandResult { exit_code: 1, stderr }
  expect tags.map(tag => saved(tag)) == files
}

fn replaced(name: Str, last: Str) -> Text {
  "{name} has been replaced, so nothing is changed: the parent must serve the DS of {last}"
}

test "a ready key's DS is offered, and fails the run" with scenarios {
  with_combined_key(() => {
    add_key("a/Ka+013+00251", "{day} {day} - -")
    expect plan_at("1970-01-03") is CommandResult { exit_code: 0, stdout, stderr: "" }
      and not stdout.contains("submit")

    offer = plan_at("1970-01-04")
    expect offer.stdout.lines().last()?.starts_with("    submit    a IN DS 251 13 2 ") == true
    expect CommandResult { ..offer, stdout: "" } == refusal(
      "a: Ka+013+00251 is ready: submit its DS record, and run ds-seen once the parent serves it"
    )
  })
}

test "ds-seen confirms a ready key and rolls its zone, and a second keeps that time"
    with scenarios {
  with_combined_key(() => {
    started = make_ready()
    now = clock_time()
    add_key("a/Ka+013+00251", saved(251) + each("", " {now + day}"))
    write_file("keys/b/policy.json", "")
    first = run_command(ds_seen)
    expect first.exit_code == 0 and first.stderr == "" and not has_drafts()
    expect has_handed_over(started) and ds_publish_of(251) == now
    expect first.stdout.contains("    ds-seen   {key_times.format(now)}\n")

    move_clock(1h)
    add_key("a/Ka+013+00250", "0 0 - -")
    expect run_command(ds_seen).exit_code == 0
    expect has_handed_over(started) and ds_publish_of(251) == now
  })
}

test "ds-seen works at the weekend, and still saves the present time" with scenarios {
  with_combined_key(() => {
    now = reach_weekend(ksk_policy)
    started = make_ready()
    expect run_command(ds_seen).exit_code == 0 and ds_publish_of(251) == now
    expect saved(250) == "0 0 {now + ids + day} {now + ids + day}"
    expect saved(252) == "{started + 100 * day - iret} {started + 100 * day - iret} - -"
  })
}

test "ds-seen changes nothing for a key that isn't ready, even if roll would" with scenarios {
  with_combined_key(() => {
    now = clock_time()
    _ = make_ready()
    add_key("a/Ka+013+00250", "0 0 {now + day} -")
    add_key("a/Ka+013+00253", "0 {now - ipub + 60} - -")
    add_key("a/Ka+013+00001", "0 0 - - 0")
    name = "Ka+013+{each("00001", "00250", "00252", "00253", "00254", "00251.key")}"
    check_unconfirmed(name, ["{name} isn't a key-signing key that's ready, so nothing is changed"])
  })
}

test "ds-seen refuses a key that a later one has overtaken, and roll doesn't offer it"
    with scenarios {
  with_combined_key(() => {
    name = "Ka+013+00251"
    started = make_ready() + day
    add_key("a/Ka+013+00253", "{started} {started} - - {started + ipub}")
    check_unconfirmed(name, [replaced(name, "Ka+013+00253")])
    expect run_command(roll) is CommandResult { exit_code: 0, stdout, stderr: "" }
      and not stdout.contains("submit")
  })
}

test "ds-seen refuses a confirmed key that's been replaced, or has retired" with scenarios {
  with_combined_key(() => {
    name = "Ka+013+00251"
    add_key("a/{name}", "1 1 {each("- -", "9 -", "9 9")} 5")
    add_key("a/Ka+013+00252", "3 3 - - 6")
    add_key("a/Ka+013+00253", "2 2 - - 7")
    check_unconfirmed(name, [replaced(name, "Ka+013+00252")])

    add_key("a/Ka+013+00252", each("3 3 9 - 6", "3 3 - -", "- - - - 6"))
    check_unconfirmed(name, [replaced(name, "Ka+013+00253")])

    add_key("a/Ka+013+00253", "2 2 9 - 7")
    if saved(251) != "1 1 - - 5" {
      check_unconfirmed(name, ["{name} has retired, so nothing is changed"])
    } else {
      expect run_command(ds_seen).stdout.contains("{name}  signing") and ds_publish_of(251) == 5
    }
  })
}

test "ds-seen changes nothing if a key or the zone is refused" with scenarios {
  with_combined_key(() => {
    name = "Ka+013+00251"
    _ = make_ready()
    add_key("a/Ka+013+00250", "0 0 {clock_time() + day} -")
    add_key("a/Ka+013+00001", "")
    check_unconfirmed(name, [
      "Ka+013+00001.private: damaged",
      "{name} can't be confirmed while a key is refused, so nothing is changed",
    ])

    add_key("a/Ka+013+00001", "- - - -")
    check_unconfirmed(name, ["no zone-signing key is active, so there's nothing to roll"])

    add_key("a/Ka+013+00001", "0 0 - -")
    write_file("keys/a/policy.json", sample_policy)
    check_unconfirmed(name, ["{name} can't be confirmed, since policy.json has no ksk"])

    // This zone is only refused once the key is confirmed, when the spare is scheduled.
    write_file("keys/a/policy.json", ksk_policy.replace("100d", "50000d"))
    check_unconfirmed(name, ["the rollover would end after 2106-02-07T06:28:15Z"])
  })
}

test "whatever fails, no key retires before the confirmation is saved, and ds-seen can be run again"
    with scenarios {
  with_combined_key(() => {
    started = make_ready()
    first = simulate(() => run_command(ds_seen))
    seen = ds_publish_of(251)
    if seen is none { expect saved(250) == "0 0 - -" and saved(252) == "- - - -" }
    expect has_handed_over(started) or (first.exit_code != 0 and saved(250) == "0 0 - -")

    // If the clock was set back, the first time is ahead. It's replaced, and a retirement stands.
    kept = saved(250).words().get(2)?.to_int()
    now = clock_time()
    expect run_command(ds_seen).exit_code == 0
      and has_handed_over(started, kept)
      and not has_drafts()
    if seen is some(at) and at <= now {
      expect ds_publish_of(251) == at
    } else {
      expect ds_publish_of(251) is some(at) and now <= at <= clock_time()
    }
  })
}

test "ds-seen takes turns with other runs" with scenarios {
  set_time_limit(120s)
  with_combined_key(() => {
    _ = make_ready()
    check_concurrent(ds_seen, each(ds_seen, roll))
  })
}
