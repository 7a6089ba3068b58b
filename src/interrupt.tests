// A signal only arrives where the work stops to look for it, and reads and writes of files don't.
import system { FakeDisk, OpenFile }
import tasks { Notify }
import unix { FakeProcess }
import ./fresh { empty_scratch, new_store }
import ./policy { Policy, all_policies }
import ./script
import ./session
import ./store { Store }
import ./trial

with Fs, Disk, FileInfo, FileControl = FakeDisk.new(), Process = FakeProcess.new()

// Counts reads and writes, and sends the signal during one of them.
type Interrupter { signal: Notify, at_call: Int, calls: Int = 0 }

fn Interrupter.count(edit self) {
  @calls += 1
  if @calls == @at_call { @signal.wake_all() }
}

Interrupter is Disk {
  fn write_at(edit self, f: OpenFile, at: Int, data: [u8]) -> Disk.write_at {
    @count()
    Disk.write_at(f, at, data)
  }

  fn read_at(edit self, f: OpenFile, at: Int, edit into: [u8]) -> Disk.read_at {
    @count()
    Disk.read_at(f, at, edit into)
  }

  forward open,
    open_like,
    open_to_change,
    open_above,
    save_target,
    draft,
    draft_in_turn,
    draft_like,
    create_to_replace,
    publish,
    copy_range,
    read_at_yielding,
    resize,
    reserve,
    truncate_and_reopen,
    size,
    stat_file,
    lock,
    is_locked,
    sync,
    sync_yielding,
    sync_parent,
    unlink,
    keep_open,
    free_space,
    close,
    real_path
}

// With five pages of memory, this has a commit, an abort, a refusal and a recovery of several
// pages.
fn several_pages() -> Text {
  (five, six) = ("x".repeat(19_000), "y".repeat(23_000))
  "begin\nput a {five}\ncommit\nbegin\nput a {six}\nabort\nget a\nbegin\nput a {six}\nkill"
}

// How many reads and writes a trial makes in all, if the signal comes during that one.
fn calls_made(policy: Policy, at_call: Int) -> Int {
  scratch = empty_scratch()
  signal = Notify.new()
  var disk = Interrupter { signal, at_call }
  tasks.cancel_on_wake(signal, () => {
    with Disk = edit disk {
      _ = trial.run(scratch, policy, script.parse(several_pages()), 5) catch _ {
        expect tasks.is_canceled()
      }
    }
  })

  disk.calls
}

test "wherever a signal comes in a trial, its reads and writes stop" {
  set_time_limit(120s)
  policy = each(all_policies)
  total = calls_made(policy, at_call: 0)
  expect total > 20

  // The making of a new store may still write the few bytes of its policy.
  for at_call in 1..=total { expect calls_made(policy, at_call) - at_call is 0 | 1 }
}

test "no line is run after a signal, even one that needs no file" {
  new_store(each(all_policies))
  signal = Notify.new()
  var lines = 0
  tasks.cancel_on_wake(signal, () => {
    _ = session.run(Store.open("store", 1), script.parse("get a\n".repeat(9)), _ => {
      lines += 1
      if lines == 3 { signal.wake_all() }
    }) catch _ {
      expect tasks.is_canceled()
    }
  })

  expect lines == 3
}
