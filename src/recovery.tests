import system { FakeDisk }

import ./policy { full_log, redo_log, undo_log }

with Fs, Disk, FileInfo, FileControl = FakeDisk.new()

// Logs each record with an image of one byte, recovers, and returns the drive.
fn recovered(policy: Policy, records: [(Int, Kind, u8)], without: Omission? = none) -> Drive {
  Fs.files["store/data"] = []
  Fs.files["store/log"] = []
  var drive = Drive.open("store", [:data, :log])
  for (transaction, kind, byte) in records {
    _ = log.append(edit drive, policy, Entry { transaction, kind }, [byte])
  }

  _ = drive.take_events()
  recover(edit drive, policy, without)
  drive
}

fn steps(edit drive: Drive) -> List<Text> { drive.take_events().map(event => event.describe()) }

test "an undo log puts back the old pages of the unfinished transaction" {
  var drive = recovered(undo_log, [(1, :old_page(0), 10), (1, :commit, 0), (2, :old_page(1), 20)])
  expect steps(edit drive) == [
    "scan 3 log records",
    "T1 committed: keep",
    "T2 unfinished: undo",
    "write page 1 (undo)",
    "sync data",
    "empty log",
    "sync log",
  ]
  expect drive.read_page(1, 1) == [20]
}

test "a redo log writes the new pages of committed transactions, in order" {
  var drive = recovered(redo_log, [
    (1, :new_page(0), 11),
    (1, :commit, 0),
    (2, :new_page(0), 12),
    (2, :commit, 0),
    (3, :new_page(0), 13),
  ])
  expect steps(edit drive).has("T3 unfinished: ignore")
  expect drive.read_page(0, 0) == [12]
}

test "a full log doesn't undo an aborted transaction over a later commit" {
  var drive = recovered(full_log, [
    (1, :old_page(0), 10),
    (1, :new_page(0), 11),
    (1, :abort, 0),
    (2, :old_page(0), 10),
    (2, :new_page(0), 12),
    (2, :commit, 0),
    (3, :old_page(1), 20),
    (3, :new_page(1), 21),
  ])
  expect drive.read_page(0, 0) == [12]
  expect drive.read_page(1, 1) == [20]
}

const needing_both: List<(Int, Kind, u8)> = [
  (1, :old_page(0), 10),
  (1, :new_page(0), 11),
  (1, :commit, 0),
  (2, :old_page(1), 20),
]

test "a part that's left out is named, and its pages aren't written" {
  without = each(Omission.all)
  var drive = recovered(full_log, needing_both, without)
  middle: List<Text> = match without {
    :undo => ["T1 committed: redo", "T2 unfinished: no undo", "write page 0 (redo)", "sync data"]
    :redo => ["T1 committed: no redo", "T2 unfinished: undo", "write page 1 (undo)", "sync data"]
    :both => ["T1 committed: no redo", "T2 unfinished: no undo"]
  }

  expect steps(edit drive) == ["scan 4 log records"] + middle + ["empty log", "sync log"]
  expect (drive.read_page(0, 0) == [11]) == (without is :undo)
  expect (drive.read_page(1, 1) == [20]) == (without is :redo)
}

test "leaving out a part that the policy lacks changes no step" {
  switch = each(false, true)
  policy = Policy { steals: switch, forces: switch }
  kind: Kind = if switch { :old_page(0) } else { :new_page(0) }
  records: List<(Int, Kind, u8)> = [(1, kind, 10), (1, :commit, 0), (2, kind, 20)]
  var full = recovered(policy, records)
  var lacking = recovered(policy, records, if switch { :redo } else { :undo })
  expect steps(edit lacking) == steps(edit full)
}

test "an empty log needs no steps" {
  var drive = recovered(full_log, [])
  expect steps(edit drive).is_empty()
}

test "a log that calls for what the policy never does is reported, and kept" {
  Fs.files["store/data"] = []
  Fs.files["store/log"] = []
  var drive = Drive.open("store", [:data, :log])
  records: List<(Int, Kind)> = [(1, :new_page(0)), (1, :commit), (2, :old_page(1))]
  for (transaction, kind) in records {
    _ = log.append(edit drive, full_log, Entry { transaction, kind })
  }

  before = copy Fs.files
  switch = each(false, true)
  expect recover(edit drive, Policy { steals: switch, forces: switch }) fails Damaged {
    problem: "its log was written under another policy",
  }

  expect Fs.files == before
}
