import system { FakeDisk }
import unix { FakeProcess }
import ./fresh { new_pager }
import ./policy { all_policies, full_log, redo_log, shadow_pages, undo_log }

with Fs, Disk, FileInfo, FileControl = FakeDisk.new(), Process = FakeProcess.new()

// Begins a transaction that fills those pages with the byte.
fn Pager.change(edit self, numbers: [page.Number], byte: u8) {
  _ = @begin()
  for number in numbers { @write(number, [byte]) }
}

fn Pager.steps(edit self) -> Text { @take_events().map(each => each.describe()).join(", ") }

fn commit_steps(policy: Policy, capacity: Capacity) -> Text {
  var pager = new_pager(policy, capacity)
  pager.change([0, 1], 1)
  pager.commit()
  pager.steps()
}

test "shadow pages reach the disk before the table that names them" {
  expect commit_steps(shadow_pages, 2)
    == "write page 0 (shadow), write page 1 (shadow), sync data, "
      + "write page table, sync table-b, empty table-a"
}

test "an undo log is synced before a page is written, and the pages before the commit" {
  expect commit_steps(undo_log, 1)
    == "log T1 old page 0, sync log, write page 0 (steal), "
      + "log T1 old page 1, sync log, write page 1 (force), sync data, log T1 commit, sync log"
}

test "a redo log commits with one sync, and writes no page" {
  expect commit_steps(redo_log, 2)
    == "log T1 new page 0, log T1 new page 1, log T1 commit, sync log"
}

test "a full log has both versions of a stolen page" {
  expect commit_steps(full_log, 1)
    == "log T1 old page 0, log T1 new page 0, sync log, "
      + "write page 0 (steal), log T1 old page 1, log T1 new page 1, log T1 commit, sync log"
}

test "without steal, a transaction that doesn't fit is refused and rolled back" {
  var pager = new_pager(each(shadow_pages, redo_log), 2)
  expect pager.change([4, 2, 7], 1) fails Refused { wanted: 7, held: [2, 4] }
  expect pager.peak_pages == 3
  expect pager.steps() == ""
  expect pager.read(4).is_empty()
}

test "an abort brings back the committed pages, wherever they were" {
  policy = each(all_policies)
  var pager = new_pager(policy, if policy.steals { each(1, 2) } else { 2 })
  pager.change([0, 1], 1)
  pager.commit()
  pager.change([1, 0, 1], 2)
  pager.abort()
  expect pager.read(0) == [1] and pager.read(1) == [1]
}

test "an abort undoes a stolen page on the disk before it's logged" {
  var pager = new_pager(each(undo_log, full_log), 1)
  pager.change([0, 1], 1)
  _ = pager.steps()
  pager.abort()
  expect pager.steps() == "reload page 0 (log), write page 0 (undo), sync data, log T1 abort"
}

test "a crash keeps the committed transaction and drops the open one" {
  policy = each(all_policies)
  var pager = new_pager(policy, if policy.steals { each(1, 2) } else { 2 })
  pager.change([0, 1], 1)
  pager.commit()
  pager.change([0, 1], 2)
  _ = take pager
  Disk.restart(each(0..10))

  var recovered = Pager.open("store", 1)
  expect recovered.read(0) == [1] and recovered.read(1) == [1]
}

test "a checkpoint writes what only the log had" {
  var pager = new_pager(redo_log, 2)
  pager.change([0], 1)
  pager.commit()
  _ = pager.steps()
  pager.checkpoint()
  expect pager.steps() == "write page 0 (checkpoint), sync data, empty log, sync log"
}

test "a transaction that changes nothing writes nothing" {
  var pager = new_pager(each(all_policies), 1)
  pager.change([], 1)
  pager.commit()
  pager.checkpoint()
  expect pager.steps() == ""
}

// A pager in which page 0 has been changed to [1] by a commit, with no steps left to take.
fn after_commit(policy: Policy, capacity: Capacity) -> Pager {
  var pager = new_pager(policy, capacity)
  pager.change([0], 1)
  pager.commit()
  _ = pager.steps()
  pager
}

test "a flush writes a committed page once, and keeps it in memory" {
  policy = each(all_policies)
  var pager = after_commit(policy, 1)
  pager.flush(0)
  expect pager.steps() == if policy.forces { "" } else { "write page 0 (flush)" }
  pager.flush(0)
  pager.flush(7)
  expect pager.read(0) == [1]
  _ = pager.read(1)
  pager.flush(0)
  expect pager.steps() == ""
}

test "a checkpoint syncs a flushed page, and writes it only if it has changed since" {
  var pager = after_commit(each(redo_log, full_log), 1)
  has_changed = each(false, true)
  pager.flush(0)
  pager.change(if has_changed { [0] } else { [] }, 2)
  pager.commit()
  _ = pager.steps()
  pager.checkpoint()
  written = if has_changed { "write page 0 (checkpoint), " } else { "" }
  expect pager.steps() == "{written}sync data, empty log, sync log"
}

test "a flush isn't a use of the page" {
  var pager = new_pager(each(all_policies), 2)
  pager.change([0, 1], 1)
  pager.commit()
  pager.flush(0)
  _ = pager.read(2)
  expect pager.pool.frames.keys().sorted() == [1, 2]
}

// The steps of flushing an unfinished page twice, and then those of its commit.
fn flush_then_commit(policy: Policy) -> (Text, Text) {
  var pager = after_commit(policy, 1)
  pager.change([0], 2)
  _ = pager.steps()
  pager.flush(0)
  pager.flush(0)
  flushed = pager.steps()
  pager.commit()
  (flushed, pager.steps())
}

test "with steal, a flush of an unfinished page syncs the log first" {
  expect flush_then_commit(undo_log)
    == ("sync log, write page 0 (flush)", "sync data, log T2 commit, sync log")
  expect flush_then_commit(full_log)
    == ("log T2 new page 0, sync log, write page 0 (flush)", "log T2 commit, sync log")
}

test "without steal, a flush leaves an unfinished page to its commit" {
  held = "hold page 0 (no-steal), hold page 0 (no-steal)"
  expect flush_then_commit(redo_log) == (held, "log T2 new page 0, log T2 commit, sync log")
  expect flush_then_commit(shadow_pages)
    == (held, "write page 0 (shadow), sync data, write page table, sync table-a, empty table-b")
}

test "a flush writes the committed page that an abort reloaded" {
  var pager = after_commit(each(redo_log, full_log), 1)
  pager.change([0], 2)
  pager.abort()
  _ = pager.steps()
  pager.flush(0)
  expect pager.steps() == "write page 0 (flush)" and pager.read_saved(0) == [1]
}

test "a flushed change outlasts a power cut only if it was committed" {
  var pager = after_commit(each(all_policies), 1)
  is_changed_again = each(false, true)
  pager.change([0], 2)
  pager.flush(0)
  if is_changed_again { pager.write(0, [3]) }
  ending = each("commit", "abort", "crash")
  kept: u8 = if ending != "commit" { 1 } else if is_changed_again { 3 } else { 2 }
  if ending == "commit" { pager.commit() }
  if ending == "abort" { pager.abort() }
  if ending != "crash" { expect pager.read(0) == [kept] }
  _ = take pager
  Disk.restart(each(0..10))

  var recovered = Pager.open("store", 1)
  expect recovered.read(0) == [kept]
}
