import io
import system { FakeDisk }
import unix { FakeProcess }
import ./policy { all_policies }

with Fs, Disk, FileInfo, FileControl = FakeDisk.new(), Process = FakeProcess.new()

fn try_script(policy: Policy, source: Str, memory: Capacity) -> Trial {
  io.remove_tree("scratch")
  io.make_folders("scratch")
  run("scratch", policy, script.parse(source), memory)
}

// A transaction that fills three pages.
fn twelve_records() -> Text {
  "begin\n" + List.filled_by(12, index => "put key{index} 1\n").join("") + "commit\n"
}

test "each policy records only the kinds of information that it needs" {
  policy = each(all_policies)
  trial = try_script(policy, twelve_records() + "begin\nput key0 2\nabort", 3)
  is_shadow = policy.forces and not policy.steals
  expect trial.cost(:old_pages) == if policy.steals { 4 } else { 0 }
  expect trial.cost(:new_pages) == if policy.forces { 0 } else { 3 }
  expect trial.cost(:page_tables) == if is_shadow { 1 } else { 0 }
  expect trial.cost(:endings) == if is_shadow { 0 } else if policy.steals { 2 } else { 1 }
  expect trial.cost(:pages_written) == 3
}

test "the memory needed is the least with which nothing is refused" {
  policy = each(all_policies)
  memory = each(1, 2, 3, 4)
  trial = try_script(policy, twelve_records(), memory)
  expect trial.pages_needed == if policy.steals { 1 } else { 3 }
  expect trial.refusals.is_empty() == (memory >= trial.pages_needed)
  expect trial.records.size == if trial.refusals.is_empty() { 12 } else { 0 }
}

test "reading another page takes room too" {
  source = "begin\nput a 1\nput b 1\nput c 1\nput d 1\ncommit\nbegin\nput e 1\nget a\ncommit"
  trial = try_script(all_policies[0], source, 1)
  expect trial.refusals == [Refusal { transaction: 2, line: 9, wanted: 0, held: [1] }]
  expect trial.pages_needed == 2
}

test "the costs that are shown are the calls that the disk got" {
  policy = each(all_policies)
  folder.create("store", policy)
  opened = Store.open("store", if policy.steals { 1 } else { 3 })
  (writes_before, syncs_before) = (Disk.write_at.calls.size, Disk.sync_yielding.calls.size)
  var events = List<Event>()
  source = twelve_records() + "begin\nput key0 2\nput key5 2\nabort"
  _ = session.run(opened, script.parse(source), step => events.extend(step.events))

  writes = Disk.write_at.calls[writes_before..]
  expect events.count(happened => happened is :wrote(_, _)) == writes.size
  expect events.sum(happened => Measure.bytes.of(happened))
    == writes.sum(call => call.args.data.size)
  expect events.sum(happened => Measure.syncs.of(happened))
    == Disk.sync_yielding.calls.size - syncs_before
}
