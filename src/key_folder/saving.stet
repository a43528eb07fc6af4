// Saves new times without losing or exposing a private key. No key file is written in place: each
// is replaced by a complete draft, and only if it's still as this run read it.
part of key_folder

// A key's new files have this name until they're complete. No signer takes it for a key's.
const draft_name = ".draft"

const owner_may_write = 0o200

// A plan's waits can start a second after it's made. If a key were published much later than its
// file says, as when the machine was suspended, the waits would end before it had propagated.
const longest_stall = 1m

// Saves the changes in order, and stops at the first that fails. The caller holds the folder's
// lock, and `files` are from when it read the keys.
pub fn save(
  keys: Path,
  zone: Str,
  files: Map<Text, FilePair>,
  changes: [Change],
  planned_at: Time,
) {
  // Each change is written in turn, once both files of the one before are in place. It's made from
  // its own key's files as they were read, whatever has happened to them since.
  claim before KeyFiles.write(_, folder, _, public_file, private_file, times, ds_publish) {
    done = KeyFiles.write.calls.size
    done < changes.size
      and folder == zone
      and files.get(changes[done].key.name) is some(original)
      and public_file == original.public.bytes
      and private_file == original.private.bytes
      and times == changes[done].times
      and ds_publish == changes[done].key.ds_publish
      and io.rename.calls.size == 2 * done
      and io.rename never failed
  }

  // None is left out, and no failure is hidden.
  claim if succeeds { KeyFiles.write.calls.size == changes.size }
  claim if succeeds {
    io.rename.calls.size == 2 * changes.size and io.rename never failed
  }

  claim never uses files except [
    files.read,
    io.remove,
    io.sync,
    io.stage,
    io.rename,
    file_details.chmod,
    KeyFiles.write,
  ]

  // An earlier run that failed may have left drafts, or a change that this plan builds on and that
  // a power cut could still undo.
  remove_drafts(keys, zone)
  io.sync("{keys}/{zone}")

  // ds-seen may save a key twice.
  var saved = Map<Text, FilePair>()
  deadline = Moment.from_seconds(planned_at) + longest_stall
  for at, change in changes {
    invariant KeyFiles.write.calls.size == at and io.rename.calls.size == 2 * at

    name = change.key.name
    original = files.get(name) else panic("a change is to one of the keys that were read")
    expected = saved.get(name) else original
    saved[name] = save_key(keys, zone, change, original, expected, deadline) catch failure {
      remove_drafts(keys, zone)
      fail failure
    }
  }
}

fn remove_drafts(keys: Path, zone: Str) {
  io.remove("{keys}/{zone}/{draft_name}.key", durable: false)
  io.remove("{keys}/{zone}/{draft_name}.private", durable: false)
}

// The drafts are made from `original`, and only replace files that are still as in `expected`.
// Returns the new files.
fn save_key(
  keys: Path,
  zone: Str,
  change: Change,
  original: FilePair,
  expected: FilePair,
  deadline: Moment,
) -> FilePair {
  // A key's file is only replaced once its draft has been written in full.
  claim before io.rename(_, _) { KeyFiles.write returned :ok(_) }

  folder: Path = "{keys}/{zone}"
  public = start_draft(folder, change.key.name, "key", expected.public)
  private = start_draft(folder, change.key.name, "private", expected.private)
  write_drafts(keys, zone, change, original)
  public.restore_mode()
  private.restore_mode()
  public_bytes = public.read_and_sync()
  private_bytes = private.read_and_sync()

  // If the .private is to be left alone, so is the .key.
  check_unchanged(folder, private.file, expected.private)

  // The .private goes last. It's the one that counts, so a crash in between is redone next time.
  public_stamp = public.put_in_place(expected.public, deadline)
  private_stamp = private.put_in_place(expected.private, deadline)
  FilePair {
    public: SeenFile { bytes: public_bytes, stamp: public_stamp },
    private: SeenFile { bytes: private_bytes, stamp: private_stamp },
  }
}

// The new version of `file`, in `folder`. It's at `path`, and is to end up with `mode`.
type Draft { folder: Path, file: Text, path: Path, mode: Int }

fn Draft.is_read_only(self) -> Bool { (@mode & owner_may_write) == 0 }

// Makes an empty draft, which has its file's owner and permissions before anything is written to
// it. If those make it read-only, its owner may write it until `restore_mode`.
fn start_draft(folder: Path, name: Str, suffix: Str, expected: SeenFile) -> Draft {
  file = "{name}.{suffix}"
  path: Path = "{folder}/{draft_name}.{suffix}"
  io.stage("{folder}/{file}", [], at: path, durable: false)
  mode = file_details.metadata(path, follow: false)?.mode else fail io.error(path, :missing)
  draft = Draft { folder, file, path, mode }

  check_unchanged(folder, file, expected)
  draft.check_mode(expected)
  if draft.is_read_only() { file_details.chmod(path, mode | owner_may_write) }
  draft
}

// If the file was away just as its draft was made, the draft has the permissions of any new file,
// which may let everyone read a private key. `check_unchanged` only looks at the file, so it misses
// that if the file was moved back within the same tick of the disk's clock as its last change.
fn Draft.check_mode(self, expected: SeenFile) {
  if not (expected.stamp is some(stamp) and (@mode & ~stamp.mode) == 0) {
    fail FolderProblem.edited(@file)
  }
}

// Has the C module fill both drafts.
fn write_drafts(keys: Path, zone: Str, change: Change, original: FilePair) {
  match KeyFiles.write(
    grants.writable(keys),
    zone,
    draft_name,
    original.public.bytes,
    original.private.bytes,
    change.times,
    change.key.ds_publish,
  ) {
    :ok(_) => {}
    :failed(problem) => fail FolderProblem.bad_file(problem)
    :timed_out | :canceled | :malformed => fail FolderProblem.no_answer(change.key.name)
  }
}

fn Draft.restore_mode(self) {
  if @is_read_only() { file_details.chmod(@path, @mode) }
}

fn Draft.read_and_sync(self) -> List<u8> {
  bytes = io.read(@path)
  io.sync(@path)
  bytes
}

// Renames the draft over its file, and returns the new file's stamp. The syncs are what a slow disk
// holds up, so none comes between the checks and the rename.
fn Draft.put_in_place(self, expected: SeenFile, deadline: Moment) -> Stamp? {
  check_unchanged(@folder, @file, expected)
  if Clock.now() > deadline { fail FolderProblem.stalled }
  io.rename(@path, "{@folder}/{@file}", durable: false)
  stamp = stamp_of("{@folder}/{@file}")
  io.sync(@folder)
  stamp
}

// Other programs don't take the folder's lock. One that has the file open may be partway through
// it, and would write the rest to a file that had been replaced.
fn check_unchanged(folder: Path, file: Str, seen: SeenFile) {
  path: Path = "{folder}/{file}"
  bytes = file_details.open_regular_file(path).read_all() catch io.Error { reason: :missing, .. } {
    fail FolderProblem.edited(file)
  }

  if bytes != seen.bytes or io.is_open_for_writing(path) == true or stamp_of(path) != seen.stamp {
    fail FolderProblem.edited(file)
  }
}
