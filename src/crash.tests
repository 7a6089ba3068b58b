// Whatever fails, and whenever, every acknowledged transaction is kept and none is seen in part.
import io
import sim
import system { FakeDisk }
import unix { FakeProcess }
import ./drive { Kill, Killed }
import ./fresh { new_store }
import ./model { Model, Records }
import ./policy { Policy, all_policies }
import ./script { Script }
import ./session
import ./store { Store }
import ./workload { Memory, Workload, lines_of }

with Fs, Disk, FileInfo, FileControl = FakeDisk.new(), Process = FakeProcess.new()

// Each of these fills a page, so a, b and c are pages 0, 1 and 2. Both halves of a page differ
// between versions, so that a torn one is neither.
fn filling(version: Int) -> Text { "{version}".repeat(3500) }

fn put(keys: [Str], version: Int) -> Text {
  keys.map(key => "put {key} {filling(version)}\n").join("")
}

// With two pages of memory, this evicts, steals a page twice, aborts after a steal or is refused,
// rolls back pages that only the log has, reuses freed slots and takes a checkpoint.
// If it `has_flushes`, each line is followed by a flush of every page.
fn fixed_workload(has_flushes: Bool) -> Text {
  source = [
    "begin\n{put(["a", "b"], 1)}commit\n",
    "begin\n{put(["b", "c"], 2)}commit\n",
    "begin\n{put(["c", "b", "a", "d"], 3)}abort\n",
    "begin\n{put(["c"], 4)}delete a\ncommit\n",
    "checkpoint\n",
    "begin\n{put(["b", "c", "e"], 5)}{put(["b", "c"], 6)}commit\n",
    "begin\n{put(["c"], 7)}commit\n",
    "begin\n{put(["c", "b"], 8)}",
  ].join("")

  if not has_flushes { return source }
  source.replace("\n", "\nflush page 0\nflush page 1\nflush page 2\nflush page 3\n")
}

// The records after each of the workload's commits, worked out by hand.
fn states(policy: Policy) -> List<Text> {
  common: List<Text> = ["", "a1 b1", "a1 b2 c2", "b2 c4"]
  common + if policy.steals { ["b6 c6 e5", "b6 c7 e5"] } else { ["b2 c7"] }
}

// Recovers the store, and lists each record's key and version.
fn state() -> Text {
  var opened = Store.open("store", 2), found = List<Text>()
  opened.each_record((key, value) => {
    version = value[..1].to_int() else panic("a value is made of digits")
    expect value == filling(version)
    found.push("{key}{version}")
  })

  found.join(" ")
}

// How far a run got. If it stopped inside a commit, that transaction may go either way.
type Progress { acknowledged: Int = 0, is_in_commit: Bool = false, has_finished: Bool = false }

fn run_workload(has_flushes: Bool, kill: Kill? = none) -> Progress {
  parsed = script.parse(fixed_workload(has_flushes))
  var progress = Progress {}, done = 0
  {
    var opened = Store.open("store", 2)
    if kill is some(point) { opened.arm(point) }
    _ = session.run(opened, parsed, step => {
      if step.answer is :committed(_) { progress.acknowledged += 1 }
      if step.answer is not :killed { done += 1 }
    })
  } catch _ {}  // Whatever the failure, the rules have to hold.

  progress.is_in_commit = parsed.lines.get(done) is some(line) and line.statement is :commit
  progress.has_finished = done > parsed.lines.size
  progress
}

// Also checks that what recovery showed stays, and that the store can be used again.
fn expect_intact(policy: Policy, progress: Progress, seed: Int) {
  allowed = states(policy)
  found = state()
  expect found == allowed[progress.acknowledged]
    or (progress.is_in_commit and found == allowed[progress.acknowledged + 1])

  Disk.restart(seed)
  expect state() == found
  _ = session.run(
    Store.open("store", 2),
    script.parse("begin\n{put(["z"], 9)}commit\nkill"),
    _ => {},
  )
  Disk.restart(seed)
  expect state() == "{found} z9".trim()
}

test "a kill at any write" {
  policy = each(all_policies)
  has_flushes = each(false, true)
  tears = each(false, true)
  for write in 1..1000 {
    new_store(policy)
    progress = run_workload(has_flushes, Kill { write, tears })
    expect_intact(policy, progress, write)
    if progress.has_finished {
      expect write > 10 and progress.acknowledged == states(policy).size - 1
      return
    }
  }

  panic("the workload never finished")
}

test "a power cut at any change to the disk" {
  policy = each(all_policies)
  has_flushes = each(false, true)
  seed = each(0..8)
  Disk.garbles_torn_writes = true
  for changes in 0..1000 {
    new_store(policy)
    Disk.power_loss_after = changes
    progress = run_workload(has_flushes)
    Disk.restart(seed)
    expect_intact(policy, progress, seed)
    if progress.has_finished { return }
  }

  panic("the workload never finished")
}

test "a failure of any write or sync" {
  policy = each(all_policies)
  has_flushes = each(false, true)
  seed = each(0..3)
  for changes in 0..1000 {
    new_store(policy)
    Fs.failing_changes = [changes]
    progress = run_workload(has_flushes)
    Fs.failing_changes = []
    expect_intact(policy, progress, seed)
    if progress.has_finished { return }
  }

  panic("the workload never finished")
}

test "a kill, and then a power cut at any point of its recovery" {
  set_time_limit(120s)
  policy = each(all_policies)
  has_flushes = each(false, true)
  Disk.garbles_torn_writes = true
  for write in 1..1000 {
    for changes in 0..1000 {
      new_store(policy)
      progress = run_workload(has_flushes, Kill { write, tears: false })
      if progress.has_finished { return }
      Disk.power_loss_after = changes
      has_recovered = {
        _ = Store.open("store", 2)
        true
      } catch _ {
        false
      }

      Disk.restart(write + changes)
      expect_intact(policy, progress, changes)
      if has_recovered { break }
    }
  }

  panic("the workload never finished")
}

type Fault = kill_after_write | kill_during_write | power_cut | failed_change

// Recovers the store, and checks it against the model.
fn open_checked(edit model: Model, memory: Memory) -> Store {
  var opened = Store.open("store", memory), found: Records = Map()
  opened.each_record((key, value) => { found[key] = value })
  model.expect_recovered(found)
  opened
}

// Opens the store and runs the script, with a fault once `count` writes or changes to the disk have
// been made. Those of the recovery count as changes. Returns false if the fault never came.
fn run_into(fault: Fault, count: Size, edit model: Model, source: Script, memory: Memory) -> Bool {
  Disk.garbles_torn_writes = true
  if fault is :power_cut { Disk.power_loss_after = count }
  if fault is :failed_change { Fs.failing_changes = [count] }
  var lines_done: Size? = none, has_struck = false
  {
    var opened = open_checked(edit model, memory)
    if fault is :kill_after_write | :kill_during_write {
      opened.arm(Kill { write: count + 1, tears: fault is :kill_during_write })
    }

    lines_done = 0
    _ = session.run(opened, source, step => {
      model.follow(step)
      lines_done = lines_done.map(done => done + 1)
      if step.answer is :killed { has_struck = true }
      if step.answer is :refused(refusal) { expect refusal.held.size == memory }
    })
  } catch failure {
    // A kill that a script's own line didn't set can strike in the shutdown.
    expect failure is Killed(_) or (failure is io.Error(_) and fault is :power_cut | :failed_change)
    if lines_done is some(done) { model.stop_at(source.lines.get(done)) }
    has_struck = true
  }

  // A run can outlive a failure, such as one in copying a file's permissions.
  if fault is :failed_change and Fs.failing_changes.is_empty() { has_struck = true }
  Fs.failing_changes = []
  if fault is :power_cut { Disk.restart(Sim.below(1000)) }
  has_struck
}

test "generated transactions survive a fault at any write or change" (
  memory: Memory,
  workload: Workload,
) {
  set_time_limit(120s)
  (policy, fault) = (each(all_policies), each(Fault.all))
  source = script.parse(lines_of(workload).join("\n"))
  for count in 0..1000 {
    new_store(policy)
    var model = Model.new()
    has_struck = run_into(fault, count, edit model, source, memory)
    _ = open_checked(edit model, memory)

    // What the recovery showed has to stay.
    Disk.restart(count)
    _ = open_checked(edit model, memory)
    if not has_struck { return }
  }

  panic("the workload never finished")
}

type Run { workload: Workload, memory: Memory, fault: Fault, is_power_cut_next: Bool }
type Runs = List<Run> where 2 <= it.size <= 6

// Each run starts on what the last one left, so a fault may also come in the middle of a recovery.
test "generated transactions survive one fault after another" (runs: Runs) {
  set_time_limit(120s)
  new_store(each(all_policies))
  var model = Model.new()
  for tag, run in runs {
    source = script.parse(lines_of(run.workload, tag).join("\n"))
    most = source.lines.size * if run.fault is :power_cut | :failed_change { 4 } else { 1 }
    _ = run_into(run.fault, Sim.below(most), edit model, source, run.memory)
    if run.is_power_cut_next { Disk.restart(Sim.below(1000)) }
  }

  _ = open_checked(edit model, 1)
}
