// The C module can't see a simulated disk, so this stands in for it there. The scripts in test/ run
// the real one.
import file_details
import grants
import tasks
import ./key { Key }
import ./key_files { FileProblem, KeyFiles, LoadedKey }
import ./key_times { KeyTime, Times }

// A key's file has its four times as numbers, with a dash for one that isn't set. A fifth number is
// its DSPublish time. Any further lines stand for its private key.
pub data FakeKeyFiles { write_time: Duration = 0s }

// A key whose tag starts with this is key-signing, with a day's TTL.
const key_signing_tags = "0025"
const rsa_tags = "3"  // A key whose tag starts with this has algorithm 8, and not 13.

pub FakeKeyFiles is KeyFiles {
  fn read(
    self,
    keys: grants.Readable,
    zone: Str,
    name: Str,
    rolls_key_signing: Bool,
  ) -> KeyFiles.read {
    file = "{name}.private"
    text = keys.read_text("{zone}/{file}") catch _ { return :failed(problem(file, "unreadable")) }
    fields = text.cut('\n').0.words().map(word => KeyTime.of(try word.to_int()))
    [publish, activate, inactive, delete, ..] = fields else return :failed(problem(file, "damaged"))

    times = Times { publish, activate, inactive, delete }
    digits = name.cut_last('+').1 else panic("a key's name has a tag")
    tag = u16(digits.to_int() else panic("a tag is a number"))
    algorithm: u8 = if digits.starts_with(rsa_tags) { 8 } else { 13 }
    var key = Key { name, zone, flags: 256, algorithm, tag, ttl: none, created: none, times }
    if digits.starts_with(key_signing_tags) {
      ds_publish = if rolls_key_signing and fields.size > 4 { fields[4] } else { none }
      key = Key { ..key, flags: 257, ttl: 86_400, ds_publish }
    }

    public_file = keys.read("{zone}/{name}.key") catch _ {
      return :failed(problem("{name}.key", "unreadable"))
    }

    :ok(LoadedKey { key, public_file, private_file: text.bytes })
  }

  fn write(
    self,
    keys: grants.Writable,
    zone: Str,
    draft: Str,
    public_file: [u8],
    private_file: [u8],
    times: Times,
    ds_publish: KeyTime?,
  ) -> KeyFiles.write {
    if @write_time > 0s { _ = tasks.sleep(@write_time) }
    text = if ds_publish is some(seen) { "{file_text(times)} {seen}" } else { file_text(times) }
    for (file, source) in [("{draft}.key", public_file), ("{draft}.private", private_file)] {
      if source.contains(secret) { expect is_private("keys/{zone}/{file}") }
      keys.append("{zone}/{file}", with_times(source.utf8_lossy(), text)) catch _ {
        return :failed(problem(file, "unwritable"))
      }
    }

    :ok(())
  }
}

pub fn file_text(times: Times) -> Text {
  fields = [times.publish, times.activate, times.inactive, times.delete]
  fields.map(field => if field is some(at) { "{at}" } else { "-" }).join(" ")
}

fn with_times(file: Str, times: Str) -> Text {
  if file.cut('\n').1 is some(rest) { "{times}\n{rest}" } else { times }
}

pub const secret = "the private key"

pub fn is_private(path: Path) -> Bool {
  mode = file_details.metadata(path, follow: false)?.mode catch _ { return false }
  mode == 0o600
}

fn problem(file: Str, reason: Str) -> FileProblem { FileProblem { file, line: none, reason } }
