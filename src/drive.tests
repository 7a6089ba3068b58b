import system { FakeDisk }

with Fs, Disk, FileInfo, FileControl = FakeDisk.new()

fn new_drive() -> Drive {
  Fs.files["store/data"] = []
  Drive.open("store", [:data])
}

test "pages read back, and each operation is recorded" {
  var drive = new_drive()
  drive.write_page(7, 1, [42], :steal)
  drive.sync(:data)
  expect drive.read_page(7, 1) == [42]
  expect drive.take_events().map(event => event.describe())
    == ["write page 7 (steal)", "sync data", "read page 7"]
  expect drive.take_events().is_empty()
}

test "a gap and a place past the end hold no page" {
  var drive = new_drive()
  drive.write_page(1, 1, [42], :steal)
  expect drive.read_page(0, 0) is none
  expect drive.read_page(2, 2) is none
}

test "a kill strikes at the write that it names" {
  tears = each(false, true)
  var drive = new_drive()
  drive.arm(Kill { write: 2, tears })
  drive.write_page(0, 0, [1], :force)
  expect drive.write_page(1, 1, [2], :force) fails Killed {}

  var reopened = Drive.open("store", [:data])
  expect reopened.read_page(0, 0) == [1]
  if tears {
    expect reopened.read_page(1, 1) fails Damaged { problem: "page 1 is cut short" }
  } else {
    expect reopened.read_page(1, 1) == [2]
  }
}

test "what reads back after a failed sync is made durable by the next run" {
  var drive = new_drive()
  drive.write_page(0, 0, [1], :force)
  drive.sync(:data)
  drive.write_page(1, 1, [2], :force)
  Fs.failing_syncs = 1
  expect drive.sync(:data) fails io.Error { .. }
  _ = take drive

  var next = Drive.open("store", [:data])
  expect next.take_events() == [:copied(:data)]
  _ = take next
  Disk.restart(each(0..10))
  var restarted = Drive.open("store", [:data])
  expect restarted.read_page(0, 0) == [1] and restarted.read_page(1, 1) == [2]
}
