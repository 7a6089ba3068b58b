// A store's folder: its policy, its data file, and either a log or two page tables.
import bytes
import file_trees
import io
import system
import ./drive { Damaged, Drive }
import ./event { StoreFile }
import ./policy { Policy }
import ./shadow

const policy_file = "policy"

pub data NotAStore {}
pub data InUse {}

// Nobody else can open the store until this is dropped.
pub type Folder { pub policy: Policy, pub drive: Drive, pub lock: io.Lock }

pub fn files_for(policy: Policy) -> List<StoreFile> {
  claim result.has(:log) == (policy.steals or not policy.forces)

  if policy.protection() is :shadow_pages { [:data, :table_a, :table_b] } else { [:data, :log] }
}

// The store appears whole or not at all, and never in a folder that already has something in it.
pub fn create(path: Path, policy: Policy) {
  options = system.TreeOptions {
    max_total_bytes: Size.largest(),
    mode: 0o666,
    allow_empty_target: true,
  }

  file_trees.save_tree_with(path, options, (edit tree) => {
    tree.add_file(policy_file, fill: add => add(bytes.encode(policy)))
    for file in files_for(policy) {
      tree.add_file(file.file_name, fill: add => {
        if file is :table_a { add(shadow.first_table()) }
      })
    }
  })
}

pub fn open(path: Path) -> Folder {
  saved = io.read("{path}/{policy_file}") catch io.Error { reason: :missing, .. } {
    fail NotAStore {}
  }

  policy = bytes.try_decode<Policy>(saved) else fail Damaged { problem: "its policy is corrupt" }
  lock = io.lock("{path}/", 0s) catch io.Error { reason: :busy, .. } { fail InUse {} }
  Folder { policy, drive: Drive.open(path, files_for(policy)), lock }
}
