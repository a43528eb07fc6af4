// These tests call the real C code, in its sandbox. test/keymeta.sh tries the format's details.
import sim
import tasks
import ./samples { zsk }

fn read(zone: Str, name: Str) -> KeyFiles.read {
  KeyFiles.read(grants.readable("testdata/keys"), zone, name, rolls_key_signing: true)
}

test "a key is read from its two files" {
  expect read("example.com", "Kexample.com.+013+11111") is :ok(loaded)
    and loaded.key == Key {
      name: "Kexample.com.+013+11111",
      zone: "example.com.",
      flags: 256,
      algorithm: 13,
      tag: 11_111,
      ttl: 3600,
      created: 1_796_083_200,
      times: Times { publish: 1_798_588_800, activate: 1_798_761_600 },
    }

  expect read("example.com", "Kexample.com.+013+22222") is :ok(spare)
    and spare.key.times == Times {}
}

test "a file whose times are out of order is refused" {
  expect read("broken.example", "Kbroken.example.+013+33333") == :failed(FileProblem {
    file: "Kbroken.example.+013+33333.private",
    line: none,
    reason: "its times are out of order: Activate needs a Publish at or before it",
  })
}

test "a missing file is named" {
  expect read("example.com", "Knone") is :failed(problem) and problem.file == "Knone.key"
}

// A file that C created could be read by anyone that the umask allows.
test "a private key is never copied to a file that wasn't made for it" {
  answer =
    KeyFiles.write(grants.writable("testdata/keys"), "example.com", "new", "a", "b", Times {}, none)
  expect answer is :failed(problem) and problem.file == "new.key"
}

// It gives this answer, whichever key it's asked for.
type CarelessModule { name: Text = "Kany", times: Times = Times {} }

CarelessModule is KeyFiles {
  fn read(
    self,
    _keys: grants.Readable,
    _zone: Str,
    _name: Str,
    _rolls_key_signing: Bool,
  ) -> KeyFiles.read {
    :ok(LoadedKey { key: zsk(@name, @times), public_file: [], private_file: [] })
  }

  fn write(
    self,
    _keys: grants.Writable,
    _zone: Str,
    _draft: Str,
    _public_file: [u8],
    _private_file: [u8],
    _times: Times,
    _ds_publish: KeyTime?,
  ) -> KeyFiles.write {
    :ok(())
  }
}

test "times that are out of order don't get past the port"
    with KeyFiles = CarelessModule { times: Times { publish: 2, activate: 1 } } {
  sim.allow_panics(1)
  expect tasks.isolated(() => read("example.com", "Kany")) fails tasks.StopReport { .. }
}

test "another key's answer doesn't get past the port" with KeyFiles = CarelessModule {} {
  sim.allow_panics(1)
  expect read("example.com", "Kany") is :ok(_)
  expect tasks.isolated(() => read("example.com", "Kother")) fails tasks.StopReport { .. }
}
