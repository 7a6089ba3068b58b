import system { FakeDisk }
import ./drive { Kill, Killed }

with Fs, Disk, FileInfo, FileControl = FakeDisk.new()

fn open_drive() -> Drive { Drive.open("store", [:data, :table_a, :table_b]) }

fn new_drive() -> Drive {
  Fs.files["store/data"] = []
  Fs.files["store/table-a"] = first_table()
  Fs.files["store/table-b"] = []
  open_drive()
}

// Commits pages 0 and 1, each with that byte as its image.
fn commit_both(edit shadow: Shadow, edit drive: Drive, byte: u8) {
  var pool = Pool.new(2)
  pool.add(0, [byte])
  pool.add(1, [byte])
  shadow.commit(edit drive, pool, [0, 1])
}

test "a commit counts once its table is whole" {
  kill = Kill { write: each(1, 2, 3), tears: each(false, true) }
  var drive = new_drive()
  var shadow = recover(edit drive)
  commit_both(edit shadow, edit drive, 1)
  drive.arm(kill)
  expect commit_both(edit shadow, edit drive, 2) fails Killed {}

  var reopened = open_drive()
  recovered = recover(edit reopened)
  byte: u8 = if kill.write == 3 and not kill.tears { 2 } else { 1 }
  expect recovered.read_page(edit reopened, 0) == [byte]
  expect recovered.read_page(edit reopened, 1) == [byte]
}

test "the places of old pages are used again" {
  var drive = new_drive()
  var shadow = recover(edit drive)
  for byte in 0..10 { commit_both(edit shadow, edit drive, u8(byte)) }
  expect drive.size(:data) == 4 * page.size
}

test "a damaged table is reported, and the older one isn't used" {
  var drive = new_drive()
  var shadow = recover(edit drive)
  commit_both(edit shadow, edit drive, 1)
  Fs.files["store/table-b"][14] ^= 1

  var reopened = open_drive()
  expect recover(edit reopened) fails Damaged { problem: "neither page table is whole" }
}
