// The port to the C module in keymeta/. key_files.c is the glue between the two.
import grants
import ./key { Key }
import ./key_times { KeyTime, Times }

// `file` is a name in the zone's folder.
pub data FileProblem { file: Text, line: Size?, reason: Text }

// A key, and the very bytes of the two files that it was read from.
pub data LoadedKey { key: Key, public_file: List<u8>, private_file: List<u8> }

// Each zone's key folder is `zone`, directly inside `keys`.
pub port KeyFiles {
  // The C module refuses a file whose times are out of order. The claim checks that it did.
  read(
    keys: grants.Readable,
    zone: Str,
    name: Str,
    rolls_key_signing: Bool,
  ) reads keys within forever -> ok(LoadedKey) | failed(FileProblem)
    require not zone.has(0) and not name.has(0)
    guarded claim if result is :ok(loaded) { loaded.key.times.is_in_order() }
    // New times are saved under this name.
    guarded claim if result is :ok(loaded) { loaded.key.name == name }

  // Writes what a key's two files held, with new times, to the empty files that `draft` names. With
  // no `ds_publish`, any DSPublish line stays as it is.
  write(
    keys: grants.Writable,
    zone: Str,
    draft: Str,
    public_file: [u8],
    private_file: [u8],
    times: Times,
    ds_publish: KeyTime?,
  ) writes keys, keeps within forever -> ok(()) | failed(FileProblem)
    require not zone.has(0) and not draft.has(0)
    require times.is_in_order()
}
