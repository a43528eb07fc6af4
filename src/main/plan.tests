// What plan shows, what it says is wrong, and how it exits.
import server/scenarios { CommandResult, run_command, write_file }
import ../fake_key_files { FakeKeyFiles }
import ../key_files { KeyFiles }
import ../main { add_key, ipub, iret, ksk_policy, plan_at, refusal, roll, sample_policy, with_zone }
import ../weekend { day }

with KeyFiles = FakeKeyFiles {}

const first_plan = """
  a
    Ka+013+00001  signing
      publish   1970-01-01T00:00:00Z
      activate  1970-01-01T00:00:00Z
      inactive  1970-01-31T00:00:00Z  (new)
      delete    1970-02-03T01:00:00Z  (new)
    Ka+013+00002  scheduled
      publish   1970-01-29T23:00:00Z  (new)
      activate  1970-01-31T00:00:00Z  (new)

  """

test "plan shows the schedule, and ignores what isn't a zone or a key" with scenarios {
  with_zone(() => {
    write_file("keys/README", "")
    write_file("keys/.git/config", "")
    write_file("keys/a/Ka+013+00001.old.private", "")
    write_file("keys/a/Ka+013+00003.key", "")
    write_file("keys/a/{each("Ka+4", "Ka+old+4", "old.Ka+013+00004")}.private", "")
    expect plan_at("1970-01-02") == CommandResult { stdout: first_plan }
  })
}

test "keys are shown in the order that they start, and names can't control a terminal"
    with scenarios {
  with_zone(() => {
    zone = "\u{1b}"
    write_file("keys/{zone}/policy.json", sample_policy)
    add_key("{zone}/K{zone}+013+00001", "- - - -")
    add_key("{zone}/K{zone}+013+00002", "0 - - -")
    add_key("{zone}/K{zone}+013+00003", "0 0 - -")
    shown = plan_at("1970-01-02", zone).stdout
    headings = shown.lines().filter(line => line.starts_with("  K"))
    expect headings.size == 3 and not shown.has(0x1b) and headings[2].ends_with("1  spare")
  })
}

test "key-signing keys are shown last, in the order that they start" with scenarios {
  with_zone(() => {
    write_file("keys/a/policy.json", ksk_policy)
    expect plan_at("1970-01-02")
      == refusal("a: no key-signing key is active, so there's nothing to roll")

    add_key("a/Ka+013+00250", "- - - -")
    add_key("a/Ka+013+00251", "0 1 - - 60")
    add_key("a/Ka+013+00252", "0 0 1 1 0")
    key_signing_plan = """
        Ka+013+00252  removed  (key-signing)
        Ka+013+00251  signing  (key-signing)
          publish   1970-01-01T00:00:00Z
          activate  1970-01-01T00:00:01Z
          ds-seen   1970-01-01T00:01:00Z
        Ka+013+00250  scheduled  (key-signing)
          publish   1970-04-07T23:00:01Z  (new)
          activate  1970-04-07T23:00:01Z  (new)

      """
    expect plan_at("1970-01-02") == CommandResult { stdout: first_plan + key_signing_plan }
  })
}

test "a name can't add a line or a color to a message" with scenarios {
  with_zone(() => {
    add_key("a/K\n\u{1b}[8m+013+00003", "")
    message = plan_at("1970-01-02").stderr
    expect message.lines().size == 1 and not message.has(0x1b)
  })
}

test "a key that has no successor is shown as signing on" with scenarios {
  with_zone(() => {
    add_key("a/Ka+013+00001", "0 0 60 60")
    add_key("a/Ka+013+00002", "0 1 864000 -")
    expect plan_at("1970-01-02") == CommandResult {
      ..refusal("a: Ka+013+00002 has no successor, so its retirement is withdrawn"),
      stdout: """
        a
          Ka+013+00001  removed
          Ka+013+00002  signing
            publish   1970-01-01T00:00:00Z
            activate  1970-01-01T00:00:01Z
            inactive  never  (was 1970-01-11T00:00:00Z)

        """,
    }
  })
}

test "a missing spare is only a failure once it's overdue" with scenarios {
  with_zone(() => {
    write_file("keys/b/policy.json", sample_policy)
    add_key("b/Kb+013+00001", "0 0 - -")
    expect plan_at("1970-01-29").exit_code == 0
    expect plan_at("1970-01-29").stderr.contains("succeed it by 1970-01-29T23:00:00Z")
    expect plan_at("1970-01-30").exit_code == 1
    expect plan_at("1970-01-30").stderr.contains("b: Kb+013+00001 is overdue")
  })
}

test "a key that was retired too early fails the run until it's removed" with scenarios {
  with_zone(() => {
    add_key("a/Ka+013+00001", "0 0 {day} {day + iret}")
    add_key("a/Ka+013+00002", "{day} {day} - -")
    early =
      "key-timing-bridge: a: Ka+013+00001 was retired before its successor could have propagated\n"
    spare =
      "key-timing-bridge: a: Ka+013+00002 needs a spare key to succeed it by 1970-01-30T23:00:00Z\n"
    expect plan_at("1970-01-05") is CommandResult { exit_code: 1, stderr, .. }
      and stderr == early + spare
    expect plan_at("1970-01-06") is CommandResult { exit_code: 0, stderr, .. } and stderr == spare
  })
}

test "a key that's set to retire too early fails the run, even if its algorithm isn't signing"
    with scenarios {
  with_zone(() => {
    end = 20 * day
    add_key("a/Ka+008+30001", "{10 * day} {12 * day} {end} {end + iret}")
    add_key("a/Ka+008+30002", "{end - ipub + 1} {end} - -")
    early = refusal("a: Ka+008+30001 is set to retire before its successor can have propagated")
    expect CommandResult { ..plan_at("1970-01-02"), stdout: "" } == early

    add_key("a/Ka+008+30002", "{end - ipub} {end} - -")
    expect plan_at("1970-01-02") is CommandResult { exit_code: 0, stderr: "", .. }
  })
}

test "without ksk, a key-signing key isn't shown, and only its TTL can refuse a zone"
    with scenarios {
  with_zone(() => {
    add_key("a/Ka+013+00257", "0 0 - -")
    write_file("keys/a/Ka+013+00257.state", "")
    expect plan_at("1970-01-02") == CommandResult { stdout: first_plan }

    write_file("keys/a/policy.json", sample_policy.replace("1d", "23h59m59s"))
    expect plan_at("1970-01-02")
      == refusal("a: Ka+013+00257 has a TTL of 86400s, which is above max_ttl")
  })
}

test "a zone that's refused doesn't hold up the others" with scenarios {
  with_zone(() => {
    write_file("keys/0/policy.json", sample_policy)
    add_key("0/K0+013+00001", "")
    expect plan_at("1970-01-02")
      == CommandResult { ..refusal("0: K0+013+00001.private: damaged"), stdout: first_plan }
    expect plan_at("1970-01-02", "a") == CommandResult { stdout: first_plan }
  })
}

test "each refusal says why" with scenarios {
  with_zone(() => {
    expect plan_at("1970-01-02", "b") == refusal("b: keys/b/: no such file or folder")
    expect plan_at("1969-12-31") == refusal("a: the time isn't between the years 1970 and 9999")
    expect plan_at(each("2106-02-04", "9999-12-31"))
      == refusal("a: the rollover would end after 2106-02-07T06:28:15Z")

    add_key("a/Ka+013+00001", "0 - - -")
    expect plan_at("1970-01-02")
      == refusal("a: no zone-signing key is active, so there's nothing to roll")

    write_file("keys/a/Ka+013+00002.state", "")
    expect plan_at("1970-01-02")
      == refusal("a: Ka+013+00002 has a .state file, so BIND's dnssec-policy is managing it")

    write_file("keys/a/policy.json", sample_policy.replace("1h", "1"))
    expect plan_at("1970-01-02").stderr.contains("a: policy.json: propagation_delay must be")
  })
}

test "a run that can't start exits with 2" with scenarios {
  with_zone(() => {
    expect run_command("plan").exit_code == 2
    expect run_command("plan --keys keys/a")
      == CommandResult { ..refusal("keys/a has no zone folders"), exit_code: 2 }
  })
}
