// The writes and recovery steps that are shown are the ones that happened to the files.
import bytes { Bytes }
import io
import sim
import system { FakeDisk, OpenFile }
import unix { FakeProcess }
import ./envelope
import ./event { Event, StoreFile }
import ./folder
import ./fresh { new_store }
import ./log_entry { Entry }
import ./page
import ./policy { Policy, all_policies }
import ./script
import ./session
import ./store { Store }
import ./workload { KillKind, Memory, Workload, insert_kill, lines_of }

with Fs, Disk, FileInfo, FileControl = FakeDisk.new(), Process = FakeProcess.new()

type Operation = write(at: Int, bytes: List<u8>) | sync | resize(Int)
data Call { file: StoreFile, operation: Operation }

// Passes every call on to the disk, and keeps those that change the files of the store.
type Witness { calls: List<Call> = [] }

fn Witness.see(edit self, opened: OpenFile, take operation: Operation) {
  :ok(stat) = Disk.stat_file(opened) else panic("the file is open")
  for file in StoreFile.all {
    named = io.stat("store/{file.file_name}") catch _ { panic("the disk works") }
    if named is some(other) and other.is_same_file(stat) { @calls.push(Call { file, operation }) }
  }
}

Witness is Disk {
  fn write_at(edit self, f: OpenFile, at: Int, data: [u8]) -> Disk.write_at {
    @see(f, :write(at, data))
    Disk.write_at(f, at, data)
  }

  fn sync_yielding(edit self, f: OpenFile, whole: Bool) -> Disk.sync_yielding {
    @see(f, :sync)
    Disk.sync_yielding(f, whole)
  }

  fn sync(edit self, f: OpenFile, whole: Bool) -> Disk.sync {
    @see(f, :sync)
    Disk.sync(f, whole)
  }

  fn resize(edit self, f: OpenFile, size: Int) -> Disk.resize {
    @see(f, :resize(size))
    Disk.resize(f, size)
  }

  forward open,
    open_like,
    open_to_change,
    open_above,
    save_target,
    draft,
    draft_in_turn,
    draft_like,
    create_to_replace,
    publish,
    copy_range,
    read_at,
    read_at_yielding,
    reserve,
    truncate_and_reopen,
    size,
    stat_file,
    lock,
    is_locked,
    sync_parent,
    unlink,
    keep_open,
    free_space,
    close,
    real_path
}

// A log record's layout. It's written out again, so that the log's own reader isn't relied on.
data Record { entry: Entry, image: page.Image, synced_size: Size }

Record is Bytes

// The record that the call added to the log, unless it was torn.
fn Call.record(self) -> Record? {
  if @file is not :log { return none }
  :write(_, written) = @operation else return none
  bytes.try_decode<Record>(try written.slice(envelope.header_size, written.size))
}

// The page that the call wrote to the data file, unless it was torn. Its checksum shows its number.
fn Call.page(self) -> (page.Number, page.Image)? {
  :write(_, written) = @operation else return none
  for number in 0..100 {
    if page.decode(number, written) is some(image) { return (number, image) }
  }

  none
}

fn Call.is_whole_table(self) -> Bool {
  @file is :table_a | :table_b
    and @operation is :write(0, written)
    and written.size > envelope.header_size
    and written.le64(0) == u64(written.size - envelope.header_size)
}

fn Call.is_as_shown(self, shown: Event) -> Bool {
  match shown {
    :synced(file) => self == Call { file, operation: :sync }
    :emptied(file) => self == Call { file, operation: :resize(0) }
    :wrote(write, size) | :tore(write, size) => {
      :write(at, written) = @operation else return false
      is_whole = shown is :wrote(_, _)
      written.size == size and match write {
        :log(entry) => @file is :log
          and @record()?.entry == if is_whole { some(entry) } else { none }
        :page_table => @file is :table_a | :table_b and @is_whole_table() == is_whole
        :page(number, reason) => @file is :data
          and (reason is :shadow or at == number * page.size)
          and @page().map(found => found.0) == if is_whole { some(number) } else { none }
      }
    }
    else => false
  }
}

// `calls` start with the opening of the store, whose syncs aren't shown. Returns the rest.
fn expect_shown(policy: Policy, events: [Event], calls: [Call]) -> List<Call> {
  opening = folder.files_for(policy).map(file => Call { file, operation: :sync })
  expect calls.first_items(opening.size) == opening
  made = calls[opening.size..]
  shown =
    events.filter(happened => happened is :wrote(_, _) | :tore(_, _) | :synced(_) | :emptied(_))
  expect made.size == shown.size
  for index, call in made { expect call.is_as_shown(shown[index]) }
  made
}

// What a recovery should say that it found in the log, after a run that made those calls.
fn findings_in_log(policy: Policy, calls: [Call]) -> List<Text> {
  records = calls.filter_map(call => call.record())
  is_torn = calls.any(
    call => call.file is :log and call.operation is :write(_, _) and call.record() is none
  )
  if records.is_empty() and not is_torn { return [] }
  var findings: List<Text> = ["scan {records.size.with_noun("log record", "log records")}"]
  if is_torn { findings.push("ignore a torn record") }
  for transaction in Set.of(records.map(record => record.entry.transaction)) {
    verdict = if records.any(record => record.entry == Entry { transaction, kind: :commit }) {
      if policy.forces { "committed: keep" } else { "committed: redo" }
    } else if records.any(record => record.entry == Entry { transaction, kind: :abort }) {
      "aborted: ignore"
    } else if policy.steals {
      "unfinished: undo"
    } else {
      "unfinished: ignore"
    }

    findings.push("T{transaction} {verdict}")
  }

  findings
}

fn findings_in_tables(calls: [Call]) -> List<Text> {
  tables = calls.filter(call => call.is_whole_table())
  newest = tables.last()?.file else StoreFile.table_a
  ["use {newest.file_name} (version {tables.size})"]
}

test "a run and its recovery show each call that the disk got, in order" (
  workload: Workload,
  memory: Memory,
) {
  policy = each(all_policies)
  var lines = lines_of(workload)
  write = 1 + Sim.below(lines.size)
  _ = insert_kill(edit lines, KillKind.all, write)
  new_store(policy)

  var running = Witness {}, events = List<Event>()
  with Disk = edit running {
    opened = Store.open("store", memory)
    events.extend(opened.recovery_steps)
    _ = session.run(opened, script.parse(lines.join("\n")), step => events.extend(step.events))
  }

  run_calls = expect_shown(policy, events, running.calls)
  var recovering = Witness {}
  steps = with Disk = edit recovering { Store.open("store", memory).recovery_steps }
  recovery_calls = expect_shown(policy, steps, recovering.calls)

  last_emptied =
    run_calls.find_last_where(call => call == Call { file: :log, operation: :resize(0) })
  in_log = run_calls[(last_emptied else 0)..]
  findings = steps.filter(step => step is not (:wrote(_, _) | :synced(_) | :emptied(_)))
  expect findings.map(step => step.describe())
    == if policy.forces and not policy.steals {
      findings_in_tables(run_calls)
    } else {
      findings_in_log(policy, in_log)
    }

  // A page that's said to be undone gets an old page from the log, and one that's redone a new one.
  reasons =
    steps.filter_map(step => if step is :wrote(:page(_, reason), _) { some(reason) } else { none })
  for index, (number, image) in recovery_calls.filter_map(call => call.page()) {
    expect reasons[index] is :undo | :redo
    kind: log_entry.Kind = if reasons[index] is :undo {
      :old_page(number)
    } else {
      :new_page(number)
    }

    expect in_log.any(
      call => call.record() is some(record) and record.entry.kind == kind and record.image == image
    )
  }
}

fn identities(files: [StoreFile]) -> List<Int> {
  files.map(file => (io.stat("store/{file.file_name}") else panic("the file is there")).inode)
}

test "the files that are said to be saved afresh are new ones" {
  policy = each(all_policies)
  has_sync_failed = each(false, true)
  new_store(policy)
  opened = Store.open("store", 1)
  if has_sync_failed { Fs.failing_syncs = 1 }
  _ = session.run(opened, script.parse("begin\nput a 1\ncommit"), _ => {}) catch io.Error(_) {}

  files = folder.files_for(policy)
  before = identities(files)
  steps = Store.open("store", 1).recovery_steps.map(step => step.describe())
  for index, identity in identities(files) {
    expect steps.has("save {files[index].file_name} afresh") == has_sync_failed
    expect (identity != before[index]) == has_sync_failed
  }
}
