import sim
import system { FakeDisk }
import unix { FakeProcess }
import ./fresh { empty_scratch, try_script }
import ./policy { all_policies }
import ./workload { KillKind, Memory, Workload, at_a_write, insert_kill, lines_of }

with Fs, Disk, FileInfo, FileControl = FakeDisk.new(), Process = FakeProcess.new()

fn swept(policy: Policy, lines: [Text], memory: Capacity) -> Sweep {
  run(empty_scratch(), policy, script.parse(lines.join("\n")), memory)
}

test "each row agrees with a comparison of the script killed at that point" (
  workload: Workload,
  memory: Memory,
) {
  set_time_limit(120s)
  policy = each(all_policies)
  var lines = lines_of(workload)
  lines.truncate(lines.size - Sim.below(3))
  at = insert_kill(edit lines, at_a_write, write: sim.one_of([1, 7]))
  found = swept(policy, lines, memory)
  for index, row in found.rows {
    // The last row's write is one that never comes.
    kill = Kill { write: index / 2 + 1, tears: index % 2 == 0 }
    kind: KillKind = if kill.tears { :during_write } else { :after_write }
    lines[at] = kind.line(kill.write)
    source = lines.join("\n")
    expect row.without_undo == try_script(policy, source, memory, :undo).outcome()
    expect row.without_redo == try_script(policy, source, memory, :redo).outcome()
    full = try_script(policy, source, memory)
    expect row.full == full.outcome()

    last = full.steps.last() else panic("a run has a step")
    if last.line is some(line) {
      (some(:wrote(write, _)) | some(:tore(write, _))) = last.events.last() else panic("no write")
      expect row.point == :write(kill, line.number, write)
    } else {
      expect row.point == :end and found.refusals == full.refusals
    }
  }

  expect found.rows.last()?.point == :end
}

test "no policy is harmed by full recovery, or by leaving out a part that it doesn't need" (
  workload: Workload,
  memory: Memory,
) {
  set_time_limit(120s)
  policy = each(all_policies)
  for row in swept(policy, lines_of(workload), memory).rows {
    expect row.full is :safe(_)
    if not policy.steals { expect row.without_undo == row.full }
    if policy.forces { expect row.without_redo == row.full }
  }
}

test "a script with no writes has only its end" {
  source: Text = each("", "kill\nbegin\nput a 1\ncommit", "kill after write 1\nget a")
  expect swept(each(all_policies), [source], 1).rows == [
    Row { point: :end, full: :safe(none), without_undo: :safe(none), without_redo: :safe(none) },
  ]
}

// Counts the syncs that get as far as the disk.
fn syncs_in_sweep(policy: Policy, transactions: Size) -> Int {
  Fs.syncs_before_failure = 1000
  _ = swept(policy, ["begin\nput a 1\ncommit\n".repeat(transactions)], 1)
  1000 - (Fs.syncs_before_failure else panic("it was set"))
}

// One sync can take longer than a whole recovery.
test "more kill points take no more syncs" {
  policy = each(all_policies)
  _ = empty_scratch()
  to_create = syncs_in_sweep(policy, 0)
  expect to_create > 0 and syncs_in_sweep(policy, 3) == to_create
}
