import system { FakeDisk }
import unix { FakeProcess }
import ./fresh { new_store }
import ./policy { all_policies }
import ./script
import ./session
import ./store { Store }
import ./workload { Memory, Workload, lines_of }

with Fs, Disk, FileInfo, FileControl = FakeDisk.new(), Process = FakeProcess.new()

// Runs the script on a new store, and returns the changes that it made.
fn changes_by(source: Str, policy: Policy, memory: Memory) -> List<FileChange> {
  new_store(policy)
  var opened = Store.open("store", memory), changes = List<FileChange>()
  opened.keep_changes()
  _ = session.run(opened, script.parse(source), step => changes.extend(step.changes))
  changes
}

test "at each write, a replica has the very bytes that a kill leaves" (
  workload: Workload,
  memory: Memory,
) {
  set_time_limit(120s)
  policy = each(all_policies)
  source = lines_of(workload).join("\n")
  folder.create("copy", policy)
  var replica = Replica.of("copy", policy), write = 0

  // A script with a kill point has no shutdown, so this run has none either.
  for change in changes_by("{source}\nkill", policy, memory) {
    if change is :empty(_) {
      replica.apply(change)
      continue
    }

    write += 1
    for word in ["during", "after"] {
      replica.apply(change, tears: word == "during")
      replica.save("copy")
      _ = changes_by("kill {word} write {write}\n{source}", policy, memory)
      for file in folder.files_for(policy) {
        expect Fs.files["copy/{file.file_name}"] == Fs.files["store/{file.file_name}"]
      }
    }
  }
}

test "a store keeps no changes unless it's asked to" {
  new_store(each(all_policies))
  _ = session.run(Store.open("store", 1), script.parse("begin\nput a 1\ncommit"), step => {
    expect step.changes.is_empty()
  })
}
