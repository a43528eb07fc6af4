// The rest of reading and saving is tested through main, in main/.
import system { FakeDisk }
import ./fake_key_files { FakeKeyFiles, is_private, secret }
import ./samples { sample, times }

with Fs, Disk, FileInfo, FileControl = FakeDisk.new(), KeyFiles = FakeKeyFiles {}

test "a private key that's away just as its draft is made isn't saved for others to read" {
  name = "Ka+013+00001"
  private: Path = "keys/a/{name}.private"
  io.make_folders("keys/a")
  io.save("keys/a/{name}.key", "0 0 - -")
  io.save_private(private, "0 0 - -\n{secret}")
  found = read_keys("keys", "a", sample)
  changes = [Change { key: found.keys[0], times: times(0, 0, 500, 650) }]
  now = Time.of(Clock.now().seconds()) else panic("the clock is after 1970")

  // Each file is missing for that one call, and its stamp shows nothing. That's how it looks when
  // it's moved away and back within one tick of the disk's clock. The .key is public anyway.
  for _ in 0..2 { Disk.create_to_replace.answer_next(:no_old_file) }
  expect save("keys", "a", found.files, changes, now) fails FolderProblem.edited("{name}.private")
  expect KeyFiles.write never called
  expect io.read_text(private) == "0 0 - -\n{secret}" and is_private(private)
  expect io.list_names("keys/a") == ["{name}.key", "{name}.private"]

  save("keys", "a", found.files, changes, now)
  expect io.read_text(private) == "0 0 500 650\n{secret}" and is_private(private)
}
