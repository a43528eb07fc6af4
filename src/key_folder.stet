// A zone's key folder. The C module reads and writes what's in the key files, and this does what
// standard C can't. Here is what reading hands on to saving.
part key_folder/reading, key_folder/saving

import file_details
import grants
import io
import system
import ./key { Key, plain_spelling }
import ./key_files { FileProblem, KeyFiles, LoadedKey }
import ./key_times { Time }
import ./plans { Change }
import ./policy { Policy }

pub type FolderProblem =
  | bad_file(FileProblem)
  | not_a_file(Text)
  | misnamed(Text)
  | wrong_tag(Text)
  | bad_owner(Text)
  | has_twin(Text)
  | managed_by_bind(Text)
  | no_answer(Text)
  | edited(Text)
  | stalled

// This differs once a file has been replaced, moved, written or given other permissions, though
// `changed` misses what happens within one tick of the disk's clock.
pub type Stamp { inode: Int, mode: Int, user: Int, group: Int, changed: system.FileTime }

fn stamp_of(path: Path) -> Stamp? {
  file = try file_details.metadata(path, follow: false)
  Stamp {
    inode: file.inode,
    mode: file.mode,
    user: file.user,
    group: file.group,
    changed: file.changed,
  }
}

// A file as this run last saw it. The fields are private, since the bytes may be a private key.
pub type SeenFile { bytes: List<u8>, stamp: Stamp? }

// A key's .key file and its .private.
pub type FilePair { public: SeenFile, private: SeenFile }
