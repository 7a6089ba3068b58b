// The engine's two switches, and the protection that each of their four settings calls for.
import bytes { Bytes }

pub data Policy {
  steals: Bool,  // Unfinished changes may reach the data file.
  forces: Bool,  // Finished changes must reach the data file at commit.
}

pub Policy is Bytes { is_saved = true }

// Each policy is named for its protection.
pub const shadow_pages = Policy { steals: false, forces: true }
pub const undo_log = Policy { steals: true, forces: true }
pub const redo_log = Policy { steals: false, forces: false }
pub const full_log = Policy { steals: true, forces: false }

// The order in which the policies are shown, from no log to a full one.
pub const all_policies: List<Policy> = [shadow_pages, undo_log, redo_log, full_log]

pub table Protection | title: Str      | has_undo: Bool | has_redo: Bool {
  shadow_pages       | "shadow pages"  | false          | false
  undo_log           | "undo log"      | true           | false
  redo_log           | "redo log"      | false          | true
  full_log           | "undo+redo log" | true           | true
}

pub fn Policy.protection(self) -> Protection {
  // A crash can leave unfinished work in the data file only if the policy steals, and can leave
  // finished work out of it only if the policy doesn't force.
  claim result.has_undo == @steals
  claim result.has_redo == not @forces

  match (@steals, @forces) {
    (false, true) => :shadow_pages
    (true, true) => :undo_log
    (false, false) => :redo_log
    (true, false) => :full_log
  }
}

pub fn Policy.switches(self) -> Text {
  steal = if @steals { "steal" } else { "no-steal" }
  force = if @forces { "force" } else { "no-force" }
  "{steal}, {force}"
}

test "each setting of the switches has its own protection" {
  expect all_policies.map(policy => "{policy.switches()}: {policy.protection().title}") == [
    "no-steal, force: shadow pages",
    "steal, force: undo log",
    "no-steal, no-force: redo log",
    "steal, no-force: undo+redo log",
  ]
}
