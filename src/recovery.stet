// Recovery from a log. It only copies whole pages from the log to the data file, and empties the
// log last, so if it's interrupted it can simply start again.
import ./drive { Damaged, Drive }
import ./event { Event, Reason }
import ./log { Located }
import ./log_entry { Entry, Kind }
import ./page
import ./policy { Policy }

// What a recovery can be told to leave out, to show what goes wrong without it.
pub table Omission | description: Str {
  undo             | "undo"
  redo             | "redo"
  both             | "undo and redo"
}

fn does_undo(without: Omission?) -> Bool { without is none | some(:redo) }

fn does_redo(without: Omission?) -> Bool { without is none | some(:undo) }

spec fn has_record(entries: [Located], transaction: Int, kind: Kind) -> Bool {
  any located in entries {
    located.entry.transaction == transaction and located.entry.kind == kind
  }
}

// The transactions that have a record of that kind.
fn transactions_with(entries: [Located], kind: Kind) -> Set<Int> {
  claim every transaction: Int {
    result.has(transaction) == has_record(entries, transaction, kind)
  }

  var found = Set<Int>()
  for located in entries {
    if located.entry.kind == kind { found.add(located.entry.transaction) }
  }

  found
}

// The new pages of committed transactions, oldest first, so that a page's latest version wins.
fn records_to_redo(entries: [Located]) -> List<Located> {
  claim result == entries.filter(located => {
    located.entry.kind is :new_page(_) and has_record(entries, located.entry.transaction, :commit)
  })

  committed = transactions_with(entries, :commit)
  entries.filter(located => {
    located.entry.kind is :new_page(_) and committed.has(located.entry.transaction)
  })
}

// The old pages of the transaction that never ended. Their order doesn't matter, as a transaction
// logs each old page once, and only the last one in a log can be unfinished.
fn records_to_undo(entries: [Located]) -> List<Located> {
  claim result == entries.filter(located => {
    located.entry.kind is :old_page(_)
      and not has_record(entries, located.entry.transaction, :commit)
      and not has_record(entries, located.entry.transaction, :abort)
  })

  committed = transactions_with(entries, :commit)
  aborted = transactions_with(entries, :abort)
  entries.filter(located => {
    located.entry.kind is :old_page(_)
      and not committed.has(located.entry.transaction)
      and not aborted.has(located.entry.transaction)
  })
}

pub fn recover(edit drive: Drive, policy: Policy, without: Omission? = none) {
  // The log is only emptied once all the pages that it calls for have been put back. Leaving out
  // redo is an excuse only if the policy doesn't force, and leaving out undo only if it steals.
  claim before log.empty(_) {
    last log.scan returned contents
      and (has_restored(records_to_redo(contents.entries), :redo)
        or (without is some(:redo | :both) and not policy.forces))
      and (has_restored(records_to_undo(contents.entries), :undo)
        or (without is some(:undo | :both) and policy.steals))
  }

  // No other page is put back, such as an aborted transaction's, or one that's to be left out.
  claim before restore(_, given, _) {
    last log.scan returned contents
      and ((given == records_to_redo(contents.entries) and without is not some(:redo | :both))
        or (given == records_to_undo(contents.entries) and without is not some(:undo | :both)))
  }

  claim before restore(_, _, _) { log.empty never called }
  claim if succeeds { drive.size(:log) == 0 }

  if drive.size(:log) == 0 { return }
  contents = log.scan(drive)
  drive.note(:scanned_log(contents.entries.size))
  if contents.torn_bytes > 0 { drive.note(:ignored_torn_record) }
  note_verdicts(edit drive, contents.entries, policy, without)

  to_redo = records_to_redo(contents.entries)
  to_undo = records_to_undo(contents.entries)

  // The policy's file has no checksum, and the log is the only other sign of what it should say.
  protection = policy.protection()
  fits = (protection.has_redo or to_redo.is_empty()) and (protection.has_undo or to_undo.is_empty())
  if not fits {
    fail Damaged { problem: "its log was written under another policy" }
  }

  if does_redo(without) { restore(edit drive, to_redo, :redo) }
  if does_undo(without) { restore(edit drive, to_undo, :undo) }
  drive.sync_changes(:data)
  log.empty(edit drive)
}

spec fn has_restored(records: [Located], reason: Reason) -> Bool {
  records.is_empty() or any restore(_, given, why) returned _ { given == records and why == reason }
}

// Whether the image in the log at that position has been written to that page.
pub spec fn has_copied(at: Size, number: page.Number) -> Bool {
  any log.read_image(_, from) returned image {
    from == at
      and any Drive.write_page(_, written, place, contents, _) returned _ {
        written == number and place == number and contents == image
      }
  }
}

fn restore(edit drive: Drive, records: [Located], reason: Reason) {
  claim if succeeds {
    every located in records {
      located.entry.kind is :old_page(number) | :new_page(number) and has_copied(located.at, number)
    }
  }

  claim before Drive.write_page(_, number, place, image, _) {
    place == number
      and last log.read_image(_, at) returned read
      and read == image
      and any located in records {
        located.at == at
          and located.entry.kind is :old_page(logged) | :new_page(logged)
          and logged == number
      }
  }

  for located in records {
    (:old_page(number) | :new_page(number)) = located.entry.kind else panic("only pages are chosen")
    drive.write_page(number, number, log.read_image(drive, located.at), reason)
  }
}

// Says what the log shows of each transaction, and what the policy has to do about it.
fn note_verdicts(edit drive: Drive, entries: [Located], policy: Policy, without: Omission?) {
  var last_kinds = Map<Int, Kind>()
  for located in entries { last_kinds[located.entry.transaction] = located.entry.kind }
  for transaction, kind in last_kinds {
    drive.note(:judged(transaction, match kind {
      :commit if policy.forces => :keep
      :commit => if does_redo(without) { :redo } else { :no_redo }
      :abort => :aborted
      :old_page(_) | :new_page(_) if not policy.steals => :ignore
      :old_page(_) | :new_page(_) => if does_undo(without) { :undo } else { :no_undo }
    }))
  }
}
