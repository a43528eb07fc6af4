// Finds a zone's keys, and decides which to refuse.
part of key_folder

// A link is included, so that one that can't be followed is reported.
pub fn list_zones(keys: Path) -> List<Text> {
  io.list(keys)
    .filter(entry => entry.stat.kind is not :file and not entry.name.starts_with("."))
    .map(entry => entry.name)
}

pub fn read_policy(keys: Path, zone: Str) -> Policy {
  policy.parse(io.read("{keys}/{zone}/policy.json"))
}

// Whether a name has the form K<zone>+<algorithm>+<tag>. A signer ignores any other, such as a
// backup's.
fn is_key_name(name: Str) -> Bool {
  (rest, some(tag)) = name.cut_last('+') else return false
  (owner, some(algorithm)) = rest.cut_last('+') else return false
  owner.starts_with("K") and tag.to_u64() is not none and algorithm.to_u64() is not none
}

// `files` has those of each key in `keys`, by its name, and `refused` has one problem for each of
// the others.
pub data Contents {
  keys: List<Key> = [],
  files: Map<Text, FilePair> = Map(),
  refused: List<FolderProblem> = [],
}

// A .key with no .private, as for a key-signing key that's kept offline, can't sign and is left
// out.
pub fn read_keys(keys: Path, zone: Str, policy: Policy) -> Contents {
  claim if succeeds { result.keys.all_distinct(key => key.name) }
  claim if succeeds {
    every key in result.keys { key.times.is_in_order() }
  }

  var found = Contents {}
  kinds = Map.of(io.list("{keys}/{zone}"), entry => (entry.name, entry.stat.kind))
  spellings = count_spellings(kinds)
  for file, _ in kinds {
    invariant every key in found.keys { not _rest.has("{key.name}.private") }

    name = file.strip_suffix(".private") else continue
    if not is_key_name(name) { continue }

    // These come first, so that they show any change that the C module didn't see.
    public_stamp = stamp_of("{keys}/{zone}/{name}.key")
    private_stamp = stamp_of("{keys}/{zone}/{file}")
    loaded = read_key(
      keys,
      zone,
      name,
      kinds,
      rolls_key_signing: policy.ksk is not none,
    ) catch problem {
      found.refused.push(problem)
      continue
    }

    // There's no telling which of the two a signer would load.
    if spellings.get(plain_spelling(name)) != 1 {
      found.refused.push(:has_twin(name))
      continue
    }

    found.keys.push(loaded.key)
    found.files[name] = FilePair {
      public: SeenFile { bytes: loaded.public_file, stamp: public_stamp },
      private: SeenFile { bytes: loaded.private_file, stamp: private_stamp },
    }
  }

  found
}

// Twins go by their names. By their records, a copy under another tag would get the real key
// refused too, and then a retirement that was scheduled for that copy couldn't be withdrawn.
fn count_spellings(kinds: Map<Text, system.FileKind>) -> Map<List<u8>, Int> {
  var counts = Map<List<u8>, Int>()
  for file, _ in kinds {
    if file.strip_suffix(".private") is some(name) and is_key_name(name) {
      counts.increment(plain_spelling(name))
    }
  }

  counts
}

// `kinds` has each of the folder's files.
fn read_key(
  keys: Path,
  zone: Str,
  name: Str,
  kinds: Map<Text, system.FileKind>,
  rolls_key_signing: Bool,
) -> LoadedKey {
  // Reading a pipe would hang, and saving would replace a link.
  for part in ["{name}.key", "{name}.private"] {
    if kinds.get(part) is some(kind) and kind is not :file { fail FolderProblem.not_a_file(part) }
  }

  loaded = match KeyFiles.read(grants.readable(keys), zone, name, rolls_key_signing) {
    :ok(read) => read
    :failed(problem) => fail FolderProblem.bad_file(problem)
    :timed_out | :canceled | :malformed => fail FolderProblem.no_answer(name)
  }

  key = loaded.key

  // A signer may never load it, so it can't be counted on to sign.
  if not key.is_named_for_its_record() { fail FolderProblem.misnamed(name) }
  if not key.is_named_for_its_tag() { fail FolderProblem.wrong_tag(name) }

  if rolls_key_signing and key.is_key_signing() and key.ds_record() is none {
    fail FolderProblem.bad_owner(name)
  }

  // BIND would go by the .state file, and ignore the times that were set here.
  if key.is_rolled(rolls_key_signing) and kinds.has("{name}.state") {
    fail FolderProblem.managed_by_bind(name)
  }

  loaded
}
