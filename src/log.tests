import system { FakeDisk }

import ./policy { full_log }

with Fs, Disk, FileInfo, FileControl = FakeDisk.new()

const change = Entry { transaction: 1, kind: :new_page(4) }
const commit = Entry { transaction: 1, kind: :commit }

fn open_log(contents: [u8]) -> Drive {
  Fs.files["store/log"] = copy contents
  Drive.open("store", [:log])
}

test "records read back in order" {
  var drive = open_log([])
  first = append(edit drive, full_log, change, [1, 2, 3])
  second = append(edit drive, full_log, commit)
  expect scan(drive) == Contents {
    entries: [Located { entry: change, at: first }, Located { entry: commit, at: second }],
    torn_bytes: 0,
  }

  expect read_image(drive, first) == [1, 2, 3]

  empty(edit drive)
  expect scan(drive) == Contents { entries: [], torn_bytes: 0 }
}

test "a record that's cut anywhere ends the log" {
  var drive = open_log([])
  _ = append(edit drive, full_log, change, [1, 2, 3])
  second = append(edit drive, full_log, commit)
  whole = copy Fs.files["store/log"]
  for size in second..whole.size {
    expect scan(open_log(whole[..size]))
      == Contents { entries: [Located { entry: change, at: 0 }], torn_bytes: size - second }
  }
}

test "a record is only synced once" {
  var drive = open_log([])
  at = append(edit drive, full_log, commit)
  make_durable(edit drive, at)
  make_durable(edit drive, at)
  expect drive.take_events().map(event => event.describe()) == ["log T1 commit", "sync log"]
}

test "a bad record in the middle is torn if it was never synced, and otherwise it's damage" {
  is_synced = each(false, true)
  var drive = open_log([])
  _ = append(edit drive, full_log, change, [1, 2, 3])
  second = append(edit drive, full_log, commit)
  if is_synced { drive.sync(:log) }
  _ = append(edit drive, full_log, commit)
  var contents = copy Fs.files["store/log"]
  contents[each(0..second)] ^= 1

  broken = open_log(contents)
  if is_synced {
    expect scan(broken) fails Damaged { problem: "the log is corrupt at byte 0" }
  } else {
    expect scan(broken) == Contents { entries: [], torn_bytes: contents.size }
  }
}

// A student can write any text, and can work out the checksum for the place where it will land.
test "whatever text a torn record holds, the log just ends before it" (padding: u8, text: Text) {
  var drive = open_log([])
  _ = append(edit drive, full_log, commit)
  drive.sync(:log)
  torn_at = drive.size(:log)
  blank = List.filled(envelope.header_size + text.size, u8(0xff))
  filler = "x".repeat(Int(padding))
  image = page.Image.of(concat([filler, blank])) else return
  _ = append(edit drive, full_log, change, image)
  at = Fs.files["store/log"].find_bytes(blank) else panic("the image is logged as it is")

  var forging = open_log(copy Fs.files["store/log"][..torn_at])
  _ = append(edit forging, full_log, change, concat([filler, envelope.wrap(at, text)]))
  var contents = copy Fs.files["store/log"]

  // A kill loses the record's end, and a power cut may lose its start.
  if each(false, true) { _ = contents.pop() } else { contents[each(torn_at, at - 1)] ^= 1 }
  expect scan(open_log(contents))
    == Contents { entries: [Located { entry: commit, at: 0 }], torn_bytes: contents.size - torn_at }
}

test "no text is a record" (record: Record) { expect bytes.encode(record).utf8() is none }
