import sim
import system { FakeDisk }
import unix { FakeProcess }
import ./fresh { new_store, try_script }
import ./policy { all_policies, redo_log, shadow_pages, undo_log }
import ./workload {
  KillKind, Memory, Workload, at_a_write, insert_kill, lines_of, put_each, real_kills,
}

with Fs, Disk, FileInfo, FileControl = FakeDisk.new(), Process = FakeProcess.new()

// A transaction that fills three pages.
fn twelve_records() -> Text {
  "begin\n" + List.filled_by(12, index => "put key{index} 1\n").join("") + "commit\n"
}

test "each policy records only the kinds of information that it needs" {
  policy = each(all_policies)
  trial = try_script(policy, twelve_records() + "begin\nput key0 2\nabort", 3)
  is_shadow = policy.forces and not policy.steals
  expect trial.cost(:old_pages) == if policy.steals { 4 } else { 0 }
  expect trial.cost(:new_pages) == if policy.forces { 0 } else { 3 }
  expect trial.cost(:page_tables) == if is_shadow { 1 } else { 0 }
  expect trial.cost(:endings) == if is_shadow { 0 } else if policy.steals { 2 } else { 1 }
  expect trial.cost(:pages_written) == 3
}

test "the memory needed is the least with which nothing is refused" {
  policy = each(all_policies)
  memory = each(1, 2, 3, 4)
  trial = try_script(policy, twelve_records(), memory)
  expect trial.memory_needed == if policy.steals { 1 } else { 3 }
  expect trial.refusals.is_empty() == (memory >= trial.memory_needed)
  expect trial.records?.size == if trial.refusals.is_empty() { 12 } else { 0 }
}

// Whether the script is run with no refusal in each size of memory, from one page up.
fn fits(policy: Policy, source: Str, most: Capacity) -> List<Bool> {
  List.filled_by(most, index => try_script(policy, source, index + 1).refusals.is_empty())
}

// With two pages, the redo log writes one to make room, and is killed before it needs a third.
test "less memory can bring the kill forward, but no less is needed" {
  policy = each(all_policies)
  source = put_each("abcde") + "kill after write 1\n" + put_each("fghijklm")
  first_fit = if policy.steals { 1 } else if policy.forces { 3 } else { 2 }
  expect fits(policy, source, 4) == List.filled_by(4, index => index + 1 >= first_fit)
  expect try_script(policy, source, each(1..=4)).memory_needed == if policy.steals { 1 } else { 3 }
}

// Three pages have room for the new page and for both of the committed ones, so neither is written.
test "more memory can bring a refusal back, but not above the memory needed" {
  source = put_each("abcdefgh") + "kill after write 1\n" + put_each("iaejklm")
  expect fits(redo_log, source, 5) == [false, true, false, true, true]
  expect try_script(redo_log, source, each(1..=5)).memory_needed == 4
}

// With less than three pages, some were written earlier, so the checkpoint ends before the kill.
test "the memory needed counts the lines that a run with more memory is killed before" {
  source = put_each("abcd")
    + put_each("efgh")
    + put_each("ijkl")
    + "kill after write 3\ncheckpoint\n"
    + put_each("aeim")
  expect fits(redo_log, source, 4) == [false, false, true, true]
  expect try_script(redo_log, source, each(1..=4)).memory_needed == 4
}

type Write = Int where 1 <= it <= 12

test "the memory needed is the first size that fits with no kill at a write" (
  before: Workload,
  after: Workload,
  write: Write,
) {
  set_time_limit(120s)
  policy = each(all_policies)
  var lines = lines_of(before) + lines_of(after), least = 1
  while not try_script(policy, lines.join("\n"), least).refusals.is_empty() { least += 1 }

  _ = insert_kill(edit lines, at_a_write, write)
  for memory in [1, least, 99] {
    expect try_script(policy, lines.join("\n"), memory).memory_needed == least
  }
}

test "wherever a kill falls, the memory needed is enough, and the same for both without steal" (
  workload: Workload,
  write: Write,
  memory: Memory,
) {
  set_time_limit(120s)
  var lines = lines_of(workload)
  _ = insert_kill(edit lines, [each(real_kills)], write)
  source = lines.join("\n")
  trials = all_policies.map(policy => try_script(policy, source, memory))
  [first, second] = trials.filter(trial => not trial.policy.steals) else panic("not two")
  expect first.memory_needed == second.memory_needed
  for trial in trials {
    for enough in max(trial.memory_needed, 1)..=trial.memory_needed + 2 {
      expect try_script(trial.policy, source, enough).refusals.is_empty()
    }
  }
}

test "a script that uses no page needs none, and a plain kill ends a script" {
  policy = each(all_policies)
  idle = "begin\nget a\ndelete a\ncommit\ncheckpoint\n"
  source = each(idle, "kill after write 1\n" + idle, idle + "kill\n" + twelve_records())
  expect try_script(policy, source, 1).memory_needed == 0

  // The first transaction is refused without steal, and the larger one is never reached.
  refused = put_each("abcde") + "kill\n" + put_each("fghijklmnopqrstu")
  expect try_script(policy, refused, 1).memory_needed == if policy.steals { 1 } else { 2 }
}

test "reading another page takes room too" {
  source = "begin\nput a 1\nput b 1\nput c 1\nput d 1\ncommit\nbegin\nput e 1\nget a\ncommit"
  trial = try_script(shadow_pages, source, 1)
  expect trial.refusals == [Refusal { transaction: 2, line: 9, wanted: 0, held: [1] }]
  expect trial.memory_needed == 2
}

// What each line that isn't a flush was told.
fn answers(trial: Trial) -> List<session.Answer> {
  trial.steps.filter(step => step.line?.statement is not some(:flush(_))).map(step => step.answer)
}

test "flushes change no answer, no refusal, no record and no memory needed" (
  workload: Workload,
  memory: Memory,
) {
  set_time_limit(120s)
  policy = each(all_policies)
  lines = lines_of(workload) + ["get a", "get b", "get c", each("", "kill")]

  // Blank lines keep the others' numbers.
  plain_lines = lines.map(line => if line.starts_with("flush") { "" } else { line })
  plain = try_script(policy, plain_lines.join("\n"), memory)
  flushed = try_script(policy, lines.join("\n"), memory)
  expect answers(flushed) == answers(plain)
  expect flushed.records == plain.records and flushed.memory_needed == plain.memory_needed
}

// With room for every page, each policy changes the same ones, and the undo log shows which.
test "a flush shows a hold just if it takes steal, and that costs nothing" (workload: Workload) {
  set_time_limit(120s)
  policy = each(all_policies)
  var lines = List<Text>(), changed = Set<page.Number>()
  for line in lines_of(workload) { lines.append([line, "flush page 0", "flush page 1"]) }
  trial = try_script(policy, lines.join("\n"), 99)
  with_undo = try_script(undo_log, lines.join("\n"), 99)
  for index, step in trial.steps {
    if step.answer is :committed(_) | :aborted(_) { changed = Set() }
    for happened in with_undo.steps[index].events {
      if happened is :wrote(:log(entry), _) and entry.kind is :old_page(number) {
        changed.add(number)
      }
    }

    shown = step.events.map(happened => happened.describe())
    if step.line?.statement is some(:flush(some(number)))
        and changed.has(number)
        and not policy.steals {
      expect shown == ["hold page {number} (no-steal)"]
      lines[index] = ""
    } else {
      expect not shown.any(text => text.starts_with("hold"))
    }
  }

  without_holds = try_script(policy, lines.join("\n"), 99)
  for measure in Measure.all { expect trial.cost(measure) == without_holds.cost(measure) }
}

test "the costs that are shown are the calls that the disk got" {
  policy = each(all_policies)
  new_store(policy)
  opened = Store.open("store", if policy.steals { 1 } else { 3 })
  (writes_before, syncs_before) = (Disk.write_at.calls.size, Disk.sync_yielding.calls.size)
  var events = List<Event>()
  source = twelve_records() + "begin\nput key0 2\nput key5 2\nabort"
  _ = session.run(opened, script.parse(source), step => events.extend(step.events))

  writes = Disk.write_at.calls[writes_before..]
  expect events.count(happened => happened is :wrote(_, _)) == writes.size
  expect events.sum(happened => Measure.bytes.of(happened))
    == writes.sum(call => call.args.data.size)
  expect events.sum(happened => Measure.syncs.of(happened))
    == Disk.sync_yielding.calls.size - syncs_before
}

// The outcome in the words of the rule, from a whole copy of the records after each commit.
fn plain_outcome(trial: Trial) -> Outcome {
  found = trial.records else return :unreadable
  var earlier = List<Records>(), committed: Records = Map(), pending: Records = Map()
  var begun = 0, acknowledged: Int? = none, is_in_commit = false
  for step in trial.steps {
    match (step.answer, step.line?.statement) {
      (:done, some(:begin)) => (begun, pending) = (begun + 1, committed)
      (:done, some(:put(key, value))) => pending[key] = value
      (:done, some(:delete(key))) => _ = pending.swap_remove(key)
      (:committed(_), _) => {
        earlier.push(committed)
        (committed, acknowledged) = (pending, begun)
      }
      (:killed, some(:commit)) => is_in_commit = true
      else => {}
    }
  }

  if is_in_commit and found == pending and pending != committed { return :safe(begun) }
  if found == committed {
    :safe(acknowledged)
  } else if earlier.has(found) {
    :lost
  } else {
    :partial
  }
}

test "the outcome is the one that a plain model gives" (workload: Workload, memory: Memory) {
  set_time_limit(120s)
  policy = each(all_policies)
  without = each(Omission.all)
  var lines = lines_of(workload)
  _ = insert_kill(edit lines, KillKind.all, write: 1 + Sim.below(8))
  trial = try_script(policy, lines.join("\n"), memory, without)
  expect trial.outcome() == plain_outcome(trial)
}
