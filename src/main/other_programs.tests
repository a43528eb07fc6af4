// Saving while another program writes the same key.
import file_details
import io
import sim
import server/scenarios { read_file, run_command }
import ../fake_key_files { FakeKeyFiles, secret }
import ../key_files { KeyFiles }
import ../main {
  add_key, clock_time, ds_seen, has_drafts, iret, mode_of, refusal, roll, saved, start_signing,
  with_combined_key, with_zone,
}
import ../weekend { day }

with KeyFiles = FakeKeyFiles {}

// The ways in which another program might save a file. Each has two halves, and the first may leave
// the file open.
type Saving =
  | emptied_in_place
  | written_in_pieces
  | renamed_away
  | removed
  | made_and_then_protected
  | renamed_over

fn Saving.begin(self, path: Path, text: Str) -> io.File? {
  match self {
    :emptied_in_place | :written_in_pieces => {
      file = io.open_to_write(path)
      file.resize(if self is :emptied_in_place { 0 } else { text.size - 3 })
      return file
    }
    :renamed_away => io.rename(path, "{path}~")
    :removed => io.remove(path)
    :made_and_then_protected => {
      io.remove(path)
      file = io.open_to_write(path)
      file_details.chmod(path, 0o644)
      return file
    }
    :renamed_over => {
      io.save_private("{path}~", text)
      io.rename("{path}~", path)
    }
  }

  none
}

fn Saving.finish(self, path: Path, text: Str, opened: read io.File?) {
  if opened is some(file) {
    file_details.set_metadata(file, mode: 0o600)
    file.write_at(0, text)
  } else if not io.exists(path) {
    if self is :renamed_away { io.rename("{path}~", path) } else { io.save_private(path, text) }
  }
}

// The tests interrupt a run before each of its file operations, up to this many. The longest run,
// of ds-seen, makes just over 250. If one outgrows this, its test fails until this is raised.
const most_operations = 260

// It begins before one of a run's file operations, and finishes this long after the run began.
data Meddling { saving: Saving, operation: Int, finish: Duration }

// Another program saves a key's .private file again, just as it finds it. `rolled` has the times
// that the command gives that key.
fn check_saved_meanwhile(command: Str, tag: Int, rolled: Str, meddling: Meddling) {
  host = scenarios.main_host()
  name = "Ka+013+{tag.zero_pad(5)}"
  path: Path = "keys/a/{name}.private"
  host.run_function(() => io.save_private(path, "{saved(tag)}\n{secret}"))

  process = scenarios.start_command(command)
  (_, begun) = sim.pause_at_file_operation(
    meddling.operation,
    1m,
    () => scenarios.wait(meddling.finish),
    _ => {
      text = saved(tag)
      (text, host.run_function(() => meddling.saving.begin(path, text)))
    },
  )

  if meddling.operation == most_operations { expect begun is none }  // So none is left out.
  if begun is some((text, opened)) {
    host.run_function(() => meddling.saving.finish(path, text, opened))
  }

  exit_code = process.wait_for_exit(1h)
  expect saved(tag).cut('\n').1 == secret and mode_of(path) == 0o600 and not has_drafts()
  if process.stdout() != "" {
    expect saved(tag).cut('\n').0 == rolled
  } else {
    // A file that's away as the folder is listed can't be named.
    is_named = process.stderr().contains(name) or process.stderr().contains("key is active")
    expect exit_code == 1 and is_named and begun is not none
  }
}

test "however another program saves a key during roll, it stays whole and private"
    with scenarios, KeyFiles = FakeKeyFiles { write_time: 10s } {
  set_time_limit(120s)
  meddling = Meddling {
    saving: each(Saving.all),
    operation: each(1..=most_operations),
    finish: each(15s, 1m),
  }

  with_zone(() => {
    end = start_signing()
    check_saved_meanwhile(roll, 1, "0 {end - 30 * day} {end} {end + iret}", meddling)
  })
}

// This key is saved twice, to confirm it and then to withdraw its retirement.
test "however another program saves a key during ds-seen, it stays whole and private"
    with scenarios, KeyFiles = FakeKeyFiles { write_time: 10s } {
  set_time_limit(120s)
  meddling = Meddling {
    saving: each(Saving.all),
    operation: each(1..=most_operations),
    finish: each(5s, 15s, 1m),
  }

  with_combined_key(() => {
    now = clock_time()
    start = now - 10 * day
    add_key("a/Ka+013+00251", "{start} {start} {now + day} -")
    check_saved_meanwhile(ds_seen, 251, "{start} {start} - - {now}", meddling)
  })
}

test "an edit that's made while a run is saving isn't undone, and its key is left alone"
    with scenarios, KeyFiles = FakeKeyFiles { write_time: 10s } {
  (part, is_chmod, delay) = (each("key", "private"), each(false, true), each(5s, 15s))
  with_zone(() => {
    end = start_signing()
    file = "Ka+013+00001.{part}"
    path: Path = "keys/a/{file}"
    process = scenarios.start_command(roll)
    scenarios.wait(delay)
    scenarios.main_host().run_function(() => {
      if is_chmod {
        file_details.chmod(path, 0o400)
      } else {
        io.open_to_write(path).write_at(0, "1")
      }
    })

    edited = (read_file("keys/a/Ka+013+00001.key"), saved(1), mode_of(path))
    expect process.wait_for_exit(1h) == 1 and not has_drafts()
    message = "a: {file} has changed or is being written, so it's left alone: run this again"
    expect process.stderr() == refusal(message).stderr
    expect (read_file("keys/a/Ka+013+00001.key"), saved(1), mode_of(path)) == edited
    expect run_command(roll).exit_code == 0 and saved(1).ends_with("{end} {end + iret}")
  })
}
