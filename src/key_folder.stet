// A zone's key folder. The C module reads and writes what's in the key files, and this does what
// standard C can't.
import file_details
import grants
import io
import system
import ./key { Key, plain_spelling }
import ./key_files { FileProblem, KeyFiles, LoadedKey }
import ./key_times { Time }
import ./plans { Change }
import ./policy { Policy }

pub type FolderProblem =
  | bad_file(FileProblem)
  | not_a_file(Text)
  | misnamed(Text)
  | wrong_tag(Text)
  | bad_owner(Text)
  | has_twin(Text)
  | managed_by_bind(Text)
  | no_answer(Text)
  | edited(Text)
  | stalled

// A link is included, so that one that can't be followed is reported.
pub fn list_zones(keys: Path) -> List<Text> {
  io.list(keys)
    .filter(entry => entry.stat.kind is not :file and not entry.name.starts_with("."))
    .map(entry => entry.name)
}

pub fn read_policy(keys: Path, zone: Str) -> Policy {
  policy.parse(io.read("{keys}/{zone}/policy.json"))
}

// Whether a name has the form K<zone>+<algorithm>+<tag>. A signer ignores any other, such as a
// backup's.
fn is_key_name(name: Str) -> Bool {
  (rest, some(tag)) = name.cut_last('+') else return false
  (owner, some(algorithm)) = rest.cut_last('+') else return false
  owner.starts_with("K") and tag.to_u64() is not none and algorithm.to_u64() is not none
}

// This differs once a file has been replaced, moved, written or given other permissions, though
// `changed` misses what happens within one tick of the disk's clock.
pub type Stamp { inode: Int, mode: Int, user: Int, group: Int, changed: system.FileTime }

fn stamp_of(path: Path) -> Stamp? {
  file = try file_details.metadata(path, follow: false)
  Stamp {
    inode: file.inode,
    mode: file.mode,
    user: file.user,
    group: file.group,
    changed: file.changed,
  }
}

// The fields are private, since the bytes may be a private key.
pub type SeenFile { bytes: List<u8> = [], stamp: Stamp? = none }

// The .private is saved last. It's the one that counts, so a crash in between is redone next time.
const suffixes: [Str; 2] = ["key", "private"]

// A key's files, in that order.
pub type FilePair = [SeenFile; 2]

// `files` has those of each key in `keys`, by its name, and `refused` has one problem for each of
// the others.
pub data Contents {
  keys: List<Key> = [],
  files: Map<Text, FilePair> = Map(),
  refused: List<FolderProblem> = [],
}

// A .key with no .private, as for a key-signing key that's kept offline, can't sign and is left
// out.
pub fn read_keys(keys: Path, zone: Str, policy: Policy) -> Contents {
  claim if succeeds { result.keys.all_distinct(key => key.name) }
  claim if succeeds {
    every key in result.keys { key.times.is_in_order() }
  }

  var found = Contents {}
  kinds = Map.of(io.list("{keys}/{zone}"), entry => (entry.name, entry.stat.kind))
  spellings = count_spellings(kinds)
  for file, _ in kinds {
    invariant every key in found.keys { not _rest.has("{key.name}.private") }

    name = file.strip_suffix(".private") else continue
    if not is_key_name(name) { continue }

    // These come first, so that they show any change that the C module didn't see.
    public_stamp = stamp_of("{keys}/{zone}/{name}.key")
    private_stamp = stamp_of("{keys}/{zone}/{file}")
    loaded = read_key(
      keys,
      zone,
      name,
      kinds,
      rolls_key_signing: policy.ksk is not none,
    ) catch problem {
      found.refused.push(problem)
      continue
    }

    // There's no telling which of the two a signer would load.
    if spellings.get(plain_spelling(name)) != 1 {
      found.refused.push(:has_twin(name))
      continue
    }

    found.keys.push(loaded.key)
    found.files[name] = [
      SeenFile { bytes: loaded.public_file, stamp: public_stamp },
      SeenFile { bytes: loaded.private_file, stamp: private_stamp },
    ]
  }

  found
}

// Twins go by their names. By their records, a copy under another tag would get the real key
// refused too, and then a retirement that was scheduled for that copy couldn't be withdrawn.
fn count_spellings(kinds: Map<Text, system.FileKind>) -> Map<List<u8>, Int> {
  var counts = Map<List<u8>, Int>()
  for file, _ in kinds {
    if file.strip_suffix(".private") is some(name) and is_key_name(name) {
      counts.increment(plain_spelling(name))
    }
  }

  counts
}

// `kinds` has each of the folder's files.
fn read_key(
  keys: Path,
  zone: Str,
  name: Str,
  kinds: Map<Text, system.FileKind>,
  rolls_key_signing: Bool,
) -> LoadedKey {
  // Reading a pipe would hang, and saving would replace a link.
  for part in ["{name}.key", "{name}.private"] {
    if kinds.get(part) is some(kind) and kind is not :file { fail FolderProblem.not_a_file(part) }
  }

  loaded = match KeyFiles.read(grants.readable(keys), zone, name, rolls_key_signing) {
    :ok(read) => read
    :failed(problem) => fail FolderProblem.bad_file(problem)
    :timed_out | :canceled | :malformed => fail FolderProblem.no_answer(name)
  }

  key = loaded.key

  // A signer may never load it, so it can't be counted on to sign.
  if not key.is_named_for_its_record() { fail FolderProblem.misnamed(name) }
  if not key.is_named_for_its_tag() { fail FolderProblem.wrong_tag(name) }

  if rolls_key_signing and key.is_key_signing() and key.ds_record() is none {
    fail FolderProblem.bad_owner(name)
  }

  // BIND would go by the .state file, and ignore the times that were set here.
  if key.is_rolled(rolls_key_signing) and kinds.has("{name}.state") {
    fail FolderProblem.managed_by_bind(name)
  }

  loaded
}

// A key's new files have this name until they're complete. No signer takes it for a key's.
const draft = ".draft"

const owner_may_write = 0o200

// A plan's waits can start a second after it's made. If a key were published much later than its
// file says, as when the machine was suspended, the waits would end before it had propagated.
const longest_stall = 1m

// Saves the changes in order, and stops at the first that fails. The caller holds the folder's
// lock, and `files` are from when it read the keys.
pub fn save(
  keys: Path,
  zone: Str,
  files: Map<Text, FilePair>,
  changes: [Change],
  planned_at: Time,
) {
  // Each change is written in turn, once both files of the one before are in place. It's made from
  // its own key's files as they were read, whatever has happened to them since.
  claim before KeyFiles.write(_, folder, _, public_file, private_file, times, ds_publish) {
    done = KeyFiles.write.calls.size
    done < changes.size
      and folder == zone
      and files.get(changes[done].key.name) is some(original)
      and public_file == original[0].bytes
      and private_file == original[1].bytes
      and times == changes[done].times
      and ds_publish == changes[done].key.ds_publish
      and io.rename.calls.size == 2 * done
      and io.rename never failed
  }

  // None is left out, and no failure is hidden.
  claim if succeeds { KeyFiles.write.calls.size == changes.size }
  claim if succeeds {
    io.rename.calls.size == 2 * changes.size and io.rename never failed
  }

  claim never uses files except [
    files.read,
    io.remove,
    io.sync,
    io.stage,
    io.rename,
    file_details.chmod,
    KeyFiles.write,
  ]

  // An earlier run that failed may have left drafts, or a change that this plan builds on and that
  // a power cut could still undo.
  remove_drafts(keys, zone)
  io.sync("{keys}/{zone}")

  // ds-seen may save a key twice.
  var saved = Map<Text, FilePair>()
  deadline = Moment.from_seconds(planned_at) + longest_stall
  for at, change in changes {
    invariant KeyFiles.write.calls.size == at and io.rename.calls.size == 2 * at

    name = change.key.name
    original = files.get(name) else panic("a change is to one of the keys that were read")
    expected = saved.get(name) else original
    saved[name] = save_key(keys, zone, change, original, expected, deadline) catch failure {
      remove_drafts(keys, zone)
      fail failure
    }
  }
}

fn remove_drafts(keys: Path, zone: Str) {
  io.remove("{keys}/{zone}/{draft}.key", durable: false)
  io.remove("{keys}/{zone}/{draft}.private", durable: false)
}

// The drafts are made from `original`, and only replace files that are still as in `expected`.
// Returns the new files.
fn save_key(
  keys: Path,
  zone: Str,
  change: Change,
  original: FilePair,
  expected: FilePair,
  deadline: Moment,
) -> FilePair {
  // A key's file is only replaced once its draft has been written in full.
  claim before io.rename(_, _) { KeyFiles.write returned :ok(_) }

  folder: Path = "{keys}/{zone}"
  name = change.key.name

  // Each draft has its original's owner and permissions before anything is written to it. If those
  // make it read-only, its owner may write it until the C module has.
  var read_only = List<(Path, Int)>()
  for at, suffix in suffixes {
    file = "{name}.{suffix}"
    path: Path = "{folder}/{draft}.{suffix}"
    io.stage("{folder}/{file}", [], at: path, durable: false)
    mode = file_details.metadata(path, follow: false)?.mode else fail io.error(path, :missing)

    // If the file was away just then, the draft has the permissions of any new one.
    check_unchanged(folder, file, expected[at])
    if not (expected[at].stamp is some(stamp) and (mode & ~stamp.mode) == 0) {
      fail FolderProblem.edited(file)
    }

    if (mode & owner_may_write) == 0 {
      file_details.chmod(path, mode | owner_may_write)
      read_only.push((path, mode))
    }
  }

  match KeyFiles.write(
    grants.writable(keys),
    zone,
    draft,
    original[0].bytes,
    original[1].bytes,
    change.times,
    change.key.ds_publish,
  ) {
    :ok(_) => {}
    :failed(problem) => fail FolderProblem.bad_file(problem)
    :timed_out | :canceled | :malformed => fail FolderProblem.no_answer(name)
  }

  for (path, mode) in read_only { file_details.chmod(path, mode) }

  var saved: FilePair = [SeenFile {}, SeenFile {}]
  for at, suffix in suffixes {
    saved[at].bytes = io.read("{folder}/{draft}.{suffix}")
    io.sync("{folder}/{draft}.{suffix}")
  }

  // If the .private is to be left alone, so is the .key.
  check_unchanged(folder, "{name}.private", expected[1])

  // The syncs are what a slow disk holds up, so none comes between the checks and the rename.
  for at, suffix in suffixes {
    file = "{name}.{suffix}"
    check_unchanged(folder, file, expected[at])
    if Clock.now() > deadline { fail FolderProblem.stalled }
    io.rename("{folder}/{draft}.{suffix}", "{folder}/{file}", durable: false)
    saved[at].stamp = stamp_of("{folder}/{file}")
    io.sync(folder)
  }

  saved
}

// Other programs don't take the folder's lock. One that has the file open may be partway through
// it, and would write the rest to a file that had been replaced.
fn check_unchanged(folder: Path, file: Str, seen: SeenFile) {
  path: Path = "{folder}/{file}"
  bytes = file_details.open_regular_file(path).read_all() catch io.Error { reason: :missing, .. } {
    fail FolderProblem.edited(file)
  }

  if bytes != seen.bytes or io.is_open_for_writing(path) == true or stamp_of(path) != seen.stamp {
    fail FolderProblem.edited(file)
  }
}
