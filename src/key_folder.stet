// A zone's key folder. The C module reads and writes what's in the key files, and this does what
// standard C can't.
import file_details
import grants
import io
import system
import ./key { Key, plain_spelling }
import ./key_files { FileProblem, KeyFiles }
import ./policy { Policy }
import ./rollover { Change }
import ./timing { Time }

pub type FolderProblem =
  | bad_file(FileProblem)
  | not_a_file(Text)
  | misnamed(Text)
  | wrong_tag(Text)
  | bad_owner(Text)
  | has_twin(Text)
  | managed_by_bind(Text)
  | no_answer(Text)
  | stalled

// A link is included, so that one that can't be followed is reported.
pub fn list_zones(keys: Path) -> List<Text> {
  io.list(keys)
    .filter(entry => entry.stat.kind is not :file and not entry.name.starts_with("."))
    .map(entry => entry.name)
}

pub fn read_policy(keys: Path, zone: Str) -> Policy {
  policy.parse(io.read("{keys}/{zone}/policy.json"))
}

// Whether a name has the form K<zone>+<algorithm>+<tag>. A signer ignores any other, such as a
// backup's.
fn is_key_name(name: Str) -> Bool {
  (rest, some(tag)) = name.cut_last('+') else return false
  (owner, some(algorithm)) = rest.cut_last('+') else return false
  owner.starts_with("K") and tag.to_u64() is not none and algorithm.to_u64() is not none
}

// `refused` has one problem for each key that isn't in `keys`.
pub data Contents { keys: List<Key> = [], refused: List<FolderProblem> = [] }

// A .key with no .private, as for a key-signing key that's kept offline, can't sign and is left
// out.
pub fn read_keys(keys: Path, zone: Str, policy: Policy) -> Contents {
  claim if succeeds { result.keys.all_distinct(key => key.name) }
  claim if succeeds {
    every key in result.keys { key.times.is_in_order() }
  }

  var found = Contents {}
  kinds = Map.of(io.list("{keys}/{zone}"), entry => (entry.name, entry.stat.kind))
  spellings = count_spellings(kinds)
  for file, _ in kinds {
    invariant every key in found.keys { not _rest.has("{key.name}.private") }

    name = file.strip_suffix(".private") else continue
    if not is_key_name(name) { continue }

    key = read_key(
      keys,
      zone,
      name,
      kinds,
      rolls_key_signing: policy.ksk is not none,
    ) catch problem {
      found.refused.push(problem)
      continue
    }

    // There's no telling which of the two a signer would load.
    if spellings.get(plain_spelling(name)) != 1 {
      found.refused.push(:has_twin(name))
      continue
    }

    found.keys.push(key)
  }

  found
}

// Twins go by their names. By their records, a copy under another tag would get the real key
// refused too, and then a retirement that was scheduled for that copy couldn't be withdrawn.
fn count_spellings(kinds: Map<Text, system.FileKind>) -> Map<List<u8>, Int> {
  var counts = Map<List<u8>, Int>()
  for file, _ in kinds {
    if file.strip_suffix(".private") is some(name) and is_key_name(name) {
      counts.increment(plain_spelling(name))
    }
  }

  counts
}

// `kinds` has each of the folder's files.
fn read_key(
  keys: Path,
  zone: Str,
  name: Str,
  kinds: Map<Text, system.FileKind>,
  rolls_key_signing: Bool,
) -> Key {
  // Reading a pipe would hang, and saving would replace a link.
  for part in ["{name}.key", "{name}.private"] {
    if kinds.get(part) is some(kind) and kind is not :file { fail FolderProblem.not_a_file(part) }
  }

  key = match KeyFiles.read(grants.readable(keys), zone, name, rolls_key_signing) {
    :ok(read) => read
    :failed(problem) => fail FolderProblem.bad_file(problem)
    :timed_out | :canceled | :malformed => fail FolderProblem.no_answer(name)
  }

  // A signer may never load it, so it can't be counted on to sign.
  if not key.is_named_for_its_record() { fail FolderProblem.misnamed(name) }
  if not key.is_named_for_its_tag() { fail FolderProblem.wrong_tag(name) }

  if rolls_key_signing and key.is_key_signing() and key.ds_record() is none {
    fail FolderProblem.bad_owner(name)
  }

  // BIND would go by the .state file, and ignore the times that were set here.
  if key.is_rolled(rolls_key_signing) and kinds.has("{name}.state") {
    fail FolderProblem.managed_by_bind(name)
  }

  key
}

// A key's new files have this name until they're complete. No signer takes it for a key's.
const draft = ".draft"

const owner_may_write = 0o200

// A plan's waits can start a second after it's made. If a key were published much later than its
// file says, as when the machine was suspended, the waits would end before it had propagated.
const longest_stall = 1m

// Saves the changes in order, and stops at the first that fails. The caller holds the folder's
// lock.
pub fn save(keys: Path, zone: Str, changes: [Change], planned_at: Time) {
  // Each change is written for its own key, in turn, once both files of the one before are in
  // place.
  claim before KeyFiles.write(_, folder, name, _, times, ds_publish) {
    done = KeyFiles.write.calls.size
    done < changes.size
      and folder == zone
      and name == changes[done].key.name
      and times == changes[done].times
      and ds_publish == changes[done].key.ds_publish
      and io.rename.calls.size == 2 * done
      and io.rename never failed
  }

  // None is left out, and no failure is hidden.
  claim if succeeds { KeyFiles.write.calls.size == changes.size }
  claim if succeeds {
    io.rename.calls.size == 2 * changes.size and io.rename never failed
  }

  claim never uses files except [
    io.remove,
    io.sync,
    io.stage,
    io.rename,
    file_details.metadata,
    file_details.chmod,
    KeyFiles.write,
  ]

  // An earlier run that failed may have left drafts, or a change that this plan builds on and that
  // a power cut could still undo.
  remove_drafts(keys, zone)
  io.sync("{keys}/{zone}")

  for at, change in changes {
    invariant KeyFiles.write.calls.size == at and io.rename.calls.size == 2 * at

    save_key(keys, zone, change, Moment.from_seconds(planned_at) + longest_stall) catch failure {
      remove_drafts(keys, zone)
      fail failure
    }
  }
}

fn remove_drafts(keys: Path, zone: Str) {
  io.remove("{keys}/{zone}/{draft}.key", durable: false)
  io.remove("{keys}/{zone}/{draft}.private", durable: false)
}

fn save_key(keys: Path, zone: Str, change: Change, deadline: Moment) {
  // A key's file is only replaced once its draft has been written in full.
  claim before io.rename(_, _) { KeyFiles.write returned :ok(_) }

  // The .private goes last. It's the one that counts, so a crash in between is redone next time.
  folder: Path = "{keys}/{zone}"
  name = change.key.name
  suffixes: [Str; 2] = ["key", "private"]

  // Each draft has its original's owner and permissions before anything is written to it. If those
  // make it read-only, its owner may write it until the C module has.
  var read_only = List<(Path, Int)>()
  for suffix in suffixes {
    path: Path = "{folder}/{draft}.{suffix}"
    io.stage("{folder}/{name}.{suffix}", [], at: path, durable: false)
    mode = file_details.metadata(path, follow: false)?.mode else fail io.error(path, :missing)
    if (mode & owner_may_write) == 0 {
      file_details.chmod(path, mode | owner_may_write)
      read_only.push((path, mode))
    }
  }

  match KeyFiles.write(
    grants.writable(keys),
    zone,
    name,
    draft,
    change.times,
    change.key.ds_publish,
  ) {
    :ok(_) => {}
    :failed(problem) => fail FolderProblem.bad_file(problem)
    :timed_out | :canceled | :malformed => fail FolderProblem.no_answer(name)
  }

  for (path, mode) in read_only { file_details.chmod(path, mode) }

  // The syncs are what a slow disk holds up, so none comes between the clock and the rename.
  for suffix in suffixes {
    io.sync("{folder}/{draft}.{suffix}")
    if Clock.now() > deadline { fail FolderProblem.stalled }
    io.rename("{folder}/{draft}.{suffix}", "{folder}/{name}.{suffix}", durable: false)
    io.sync(folder)
  }
}
