// A store's folder: its policy, its data file, and either a log or two page tables.
import bytes
import file_trees
import io
import system
import ./drive { Damaged, Drive }
import ./event { StoreFile }
import ./policy { Policy }
import ./shadow

const policy_file = "policy"

pub data NotAStore {}
pub data InUse {}

// Nobody else can open the store until this is dropped.
pub type Folder { pub policy: Policy, pub drive: Drive, pub lock: io.Lock }

pub fn files_for(policy: Policy) -> List<StoreFile> {
  claim result.has(:log) == (policy.steals or not policy.forces)
  claim result.first() is some(:data)

  if policy.protection() is :shadow_pages { [:data, :table_a, :table_b] } else { [:data, :log] }
}

fn first_contents(file: StoreFile) -> List<u8> {
  if file is :table_a { shadow.first_table() } else { [] }
}

// Makes a store in a folder that's empty or missing.
pub fn create(path: Path, policy: Policy) {
  {
    if io.stat(path)?.kind is some(:folder) { fill(path, policy) } else { make(path, policy) }
    sync_names(path)
  } catch io.Error(e) {
    fail e.reason.error()
  }
}

// The folder appears with the whole store in it, or not at all.
fn make(path: Path, policy: Policy) {
  options = system.TreeOptions { max_total_bytes: Size.largest(), mode: 0o666 }
  file_trees.save_tree_with(path, options, (edit tree) => {
    tree.add_file(policy_file, fill: add => add(bytes.encode(policy)))
    for file in files_for(policy) {
      tree.add_file(file.file_name, fill: add => add(first_contents(file)))
    }
  })
}

spec fn has_found_empty(path: Path) -> Bool {
  any io.list_names(listed) returned names { listed.bytes == path.bytes and names.is_empty() }
}

// The folder isn't replaced, since a shell may be in it or a link may lead to it.
fn fill(path: Path, policy: Policy) {
  // It only makes files whose names are free, and only after it has found the folder empty.
  claim never uses files except [
    files.read,
    io.create_new,
    io.File.add,
    io.File.sync,
    io.sync,
    io.save_new,
  ]

  claim before io.create_new(_, _) { has_found_empty(path) }
  claim before io.save_new(_, _, _) { has_found_empty(path) }

  if not io.list_names(path).is_empty() { fail io.error(path, :exists) }

  // Every policy starts with the data file, so of two runs that got this far, one stops there.
  for file in files_for(policy) {
    created = io.create_new("{path}/{file.file_name}", replacing: none)
    created.add(first_contents(file))
    created.sync()
  }

  // A folder is a store once it has a policy, so that comes whole, and when the rest is safe.
  io.sync(path)
  io.save_new("{path}/{policy_file}", bytes.encode(policy))
}

// Syncs the names in the folder and those that lead to it, since whoever made them may not have.
// With a link or a relative path, the folders that were named aren't all that it's really in.
fn sync_names(path: Path) {
  claim never uses files except [files.read, io.sync, Disk.sync]

  io.sync(path)
  sync_folders_above(path)
  real = io.real_path(path) catch io.Error { reason: :denied, .. } { return }
  if real != path.display() { sync_folders_above(system.any_path(real)) }
}

fn sync_folders_above(path: Path) {
  // A path begins at the root or at the working folder, and each later slash ends a folder's name.
  spelling = path.encoded()
  sync_folder_above(path, if spelling.starts_with("/") { 1 } else { 0 })
  for end in 1..spelling.size {
    if spelling[end] == '/' { sync_folder_above(path, end) }
  }
}

// Syncs the folder whose name ends at that byte of the path, unless this user or this disk can't.
fn sync_folder_above(path: Path, end: Int) {
  reason = match Disk.open_above(:path(path), end) {
    :ok(folder) => if Disk.sync(folder, true) is :failed(why) { why } else { return }
    :failed(why) => why
  }

  if reason is not (:denied | :invalid | :unsupported) { fail io.error(path, reason) }
}

pub fn open(path: Path) -> Folder {
  saved = io.read("{path}/{policy_file}") catch io.Error { reason: :missing, .. } {
    fail NotAStore {}
  }

  policy = bytes.try_decode<Policy>(saved) else fail Damaged { problem: "its policy is corrupt" }
  lock = io.lock(path, 0s) catch io.Error { reason: :busy, .. } { fail InUse {} }

  // The first run can't tell whether `create` got as far as its last syncs.
  if not io.exists("{path}/{drive.flag_file}") { sync_names(path) }
  Folder { policy, drive: Drive.open(path, files_for(policy)), lock }
}
