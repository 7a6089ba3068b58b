// The log: a file of records that only grows, until a checkpoint or a recovery empties it.
import bytes { Bytes }
import ./drive { Damaged, Drive }
import ./envelope
import ./log_entry { Entry, is_needed }
import ./page
import ./policy { Policy }

data Record {
  entry: Entry,
  image: page.Image,  // This is empty for a commit or an abort.
  synced_size: Size,  // How much of the log was on the disk when this was written.
}

Record is Bytes { is_saved = true }

// An entry, and where its record starts in the log.
pub data Located { entry: Entry, at: Size }

// Adds a record, which isn't durable until the log is synced, and returns its position.
pub fn append(edit drive: Drive, policy: Policy, entry: Entry, image: page.Image = []) -> Size {
  // A policy records only the kinds of information that it needs.
  proved require is_needed(entry.kind, policy)
  claim if succeeds { result == old drive.size(:log) and drive.holds(:log, result) }
  claim before Drive.write(_, file, at, _, _) { file is :log and at == old drive.size(:log) }
  claim every at: Size { drive.holds(:log, at) or not (old drive).holds(:log, at) }

  at = drive.size(:log)
  record = Record { entry, image, synced_size: drive.synced_size(:log) }
  drive.write(:log, at, envelope.wrap(at, bytes.encode(record)), :log(entry))
  at
}

// Syncs the log, unless the record at that position is on the disk already.
pub fn make_durable(edit drive: Drive, at: Size) {
  proved require drive.holds(:log, at)
  claim if succeeds { drive.holds_durably(:log, at) }

  if at >= drive.synced_size(:log) { drive.sync(:log) }
}

// Returns the record at that position and where the next one starts, or none if it isn't whole.
fn read(drive: Drive, at: Size) -> (Record, Size)? {
  contents = try envelope.read(drive, :log, at)
  record = bytes.try_decode<Record>(contents) else fail damaged(at)
  (record, at + envelope.header_size + contents.size)
}

fn damaged(at: Size) -> Damaged { Damaged { problem: "the log is corrupt at byte {at}" } }

pub fn read_image(drive: Drive, at: Size) -> page.Image {
  (record, _) = read(drive, at) else fail damaged(at)
  record.image
}

// Lists the whole records. A crash can leave a torn one after them, of which `torn_bytes` remain.
pub data Contents { entries: List<Located>, torn_bytes: Size }

pub fn scan(drive: Drive) -> Contents {
  var entries = List<Located>(), at: Size = 0
  while read(drive, at) is some((record, next)) {
    entries.push(Located { entry: record.entry, at })
    at = next
  }

  if was_synced(drive, at) { fail damaged(at) }
  Contents { entries, torn_bytes: drive.size(:log) - at }
}

// Whether a later record shows that the log was once whole at that position. If so, no crash tore
// it, and to end the log there would quietly drop commits.
//
// This also looks inside broken records, where a student's text may pass for an envelope. It can't
// pass for a record, since a record's bytes are never UTF-8.
fn was_synced(drive: Drive, broken_at: Size) -> Bool {
  var at = broken_at
  while at < drive.size(:log) {
    if envelope.read(drive, :log, at) is some(contents)
        and bytes.try_decode<Record>(contents) is some(record) {
      if record.synced_size > broken_at { return true }
      at += envelope.header_size + contents.size
    } else {
      at += 1
    }
  }

  false
}

// The sync here keeps old records from coming back among new ones after a power cut.
pub fn empty(edit drive: Drive) {
  proved require drive.is_synced(:data)
  claim if succeeds { drive.size(:log) == 0 }
  claim if succeeds {
    after Drive.empty(_, _) returned _ { Drive.sync(_, :log) returned _ }
  }

  drive.empty(:log)
  drive.sync(:log)
}
