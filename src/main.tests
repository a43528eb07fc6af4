// What the tests in main/ share. They run main on a simulated machine, one topic to a file.
import file_details
import server/scenarios { CommandResult, move_clock, read_file, run_command, write_file }
import ./calendar { is_weekend }
import ./weekend { day }

// Policies, with their waits

pub const sample_policy = `
  {"method": "pre-publication", "lifetime": "30d",
   "propagation_delay": "1h", "max_ttl": "1d", "signing_delay": "2d"}
  `

pub const ksk_policy = `
  {"method": "pre-publication", "lifetime": "30d",
   "propagation_delay": "1h", "max_ttl": "1d", "signing_delay": "2d",
   "ksk": {"lifetime": "100d", "parent_delay": "1h", "ds_ttl": "1d"}}
  `

pub const ipub = day + 3600
pub const iret = 3 * day + 3600
pub const ids = day + 3600

// Zones

// Zone a has this policy, and no keys.
pub fn with_empty_zone(policy: Str, scene: fn()) {
  scenarios.run(main, autostart: false, files: [("keys/a/policy.json", policy)], scene)
}

// Zone a has a key that has signed since 1970, and a spare.
pub fn with_zone(scene: fn()) {
  with_empty_zone(sample_policy, () => {
    add_key("a/Ka+013+00001", "0 0 - -")
    add_key("a/Ka+013+00002", "- - - -")
    scene()
  })
}

// Zone a has just a combined key, 250, and then `scene` adds the others.
pub fn with_combined_key(scene: fn()) {
  with_empty_zone(ksk_policy, () => {
    add_key("a/Ka+013+00250", "0 0 - -")
    scene()
  })
}

// `times` are in the form that fake_key_files.tests reads.
pub fn add_key(path: Str, times: Str) {
  write_file("keys/{path}.key", times)
  write_file("keys/{path}.private", times)
}

// Puts the first key partway through its lifetime, so that it's still signing if a simulation sets
// the clock back. Returns when that lifetime ends.
pub fn start_signing() -> Int {
  started = clock_time() - 10 * day
  add_key("a/Ka+013+00001", "0 {started} - -")
  started + 30 * day
}

// Key 1 is set to hand over to key 2, which is damaged. Returns key 1's file with no retirement.
pub fn lose_successor() -> Text {
  end = start_signing()
  unscheduled = saved(1)
  add_key("a/Ka+013+00001", "0 {end - 30 * day} {end} {end + iret}")
  add_key("a/Ka+013+00002", "")
  unscheduled
}

// Time

pub fn clock_time() -> Time { whole_seconds(Clock.now()) }

// Turns `weekdays_only` on, and moves the clock on to a Saturday noon, which it returns.
pub fn reach_weekend(policy: Str) -> Int {
  write_file("keys/a/policy.json", policy.replace(`"method"`, `"weekdays_only": true, "method"`))
  now = clock_time()
  var noon = now.round_up(day) + day / 2
  while not is_weekend(noon) or not is_weekend(noon + day) { noon += day }
  move_clock(Duration.from_seconds(noon - now))
  noon
}

// Commands, and what they print

pub const roll = "roll --keys keys"
pub const ds_seen = "ds-seen --keys keys a Ka+013+00251"

pub fn plan_at(date: Str, zones: Str = "") -> CommandResult {
  run_command("plan --keys keys --at {date}T00:00:00Z {zones}")
}

pub fn refusal(message: Str) -> CommandResult {
  CommandResult { exit_code: 1, stderr: "key-timing-bridge: {message}\n" }
}

pub const withdrawn =
  "key-timing-bridge: a: Ka+013+00001 has no successor, so its retirement is withdrawn\n"

// What's in zone a's folder

// The .private file of the key with this tag.
pub fn saved(tag: Int) -> Text {
  read_file("keys/a/Ka+013+{tag.zero_pad(5)}.private") else "missing"
}

// Key 1 is set to hand over to key 2 at `end`, which `start_signing` returned.
pub fn is_rolled(end: Int) -> Bool {
  saved(1) == "0 {end - 30 * day} {end} {end + iret}" and saved(2) == "{end - ipub} {end} - -"
}

pub fn has_drafts() -> Bool {
  ["key", "private"].any(part => read_file("keys/a/.draft.{part}") is not none)
}

pub fn mode_of(path: Path) -> Int? {
  scenarios.main_host().run_function(() => file_details.metadata(path, follow: false)?.mode)
}
