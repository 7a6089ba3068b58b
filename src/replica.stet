// A store's files as a kill would leave them. It follows a run's changes, so that one run does for
// every kill point.
import io
import ./drive { FileChange }
import ./event { StoreFile }
import ./folder
import ./policy { Policy }

pub type Replica { files: Map<StoreFile, List<u8>> }

pub fn Replica.of(path: Path, policy: Policy) -> Replica {
  var files = Map<StoreFile, List<u8>>()
  for name in folder.files_for(policy) { files[name] = io.read("{path}/{name.file_name}") }
  Replica { files }
}

// A write that `tears` can be finished by applying it again.
pub fn Replica.apply(edit self, change: FileChange, tears: Bool = false) {
  match change {
    :write(name, at, bytes, _) => {
      made = if tears { drive.torn_part(bytes) } else { bytes[..] }
      edit file = @file(name)
      file.grow_to(at + made.size, 0)
      file[at..at + made.size].copy_from(made)
    }
    :empty(name) => @file(name).clear()
  }
}

fn Replica.file(self, name: StoreFile) -> edit List<u8> {
  @files.get(name) else panic("a policy only uses its own files")
}

// Overwrites the files of the store at `path`, which has the same policy.
pub fn Replica.save(self, path: Path) {
  for name, bytes in @files {
    file = io.open_to_write("{path}/{name.file_name}", create: false)
    file.write_at(0, bytes)
    file.resize(bytes.size)
  }
}
