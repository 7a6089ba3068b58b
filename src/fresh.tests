// Stores and folders to start a test from. Each takes the place of any that an earlier call made.
import io
import ./folder
import ./pager { Pager }
import ./policy { Policy }
import ./pool { Capacity }
import ./recovery { Omission }
import ./script
import ./trial { Trial }

// Makes an empty store in the folder "store".
pub fn new_store(policy: Policy) {
  io.remove_tree("store")
  folder.create("store", policy)
}

// Opens an empty store, and drops the steps of its recovery.
pub fn new_pager(policy: Policy, memory: Capacity) -> Pager {
  new_store(policy)
  var opened = Pager.open("store", memory)
  _ = opened.take_events()
  opened
}

// An empty folder, in which a trial or a sweep makes its own stores.
pub fn empty_scratch() -> Path {
  io.remove_tree("scratch")
  io.make_folders("scratch")
  "scratch"
}

// Runs the script as `compare` does for one policy.
pub fn try_script(
  policy: Policy,
  source: Str,
  memory: Capacity,
  without: Omission? = none,
) -> Trial {
  trial.run(empty_scratch(), policy, script.parse(source), memory, without)
}
