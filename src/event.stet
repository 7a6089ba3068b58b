// What the engine did, in the terms that a student is shown.
import ./log_entry { Entry }
import ./page

pub table StoreFile | file_name: Str {
  data              | "data"
  log               | "log"
  table_a           | "table-a"
  table_b           | "table-b"
}

// Why a page was written to the data file.
pub type Reason = shadow | steal | force | evict | flush | checkpoint | undo | redo

pub type Write = page(number: page.Number, reason: Reason) | log(Entry) | page_table

// What recovery makes of a transaction that it finds in the log.
pub table Verdict | description: Str {
  keep            | "committed: keep"
  redo            | "committed: redo"
  no_redo         | "committed: no redo"
  undo            | "unfinished: undo"
  no_undo         | "unfinished: no undo"
  ignore          | "unfinished: ignore"
  aborted         | "aborted: ignore"
}

pub type Event =
  | read_page(page.Number)
  | reloaded(page.Number)  // A rollback read the committed page from the log.
  | held(page.Number)      // A flush couldn't write the page, as that would have been a steal.
  | wrote(write: Write, bytes: Size)
  | tore(write: Write, bytes: Size)  // The kill came when only these bytes had been written.
  | synced(StoreFile)
  | emptied(StoreFile)
  | copied(StoreFile)  // The last run ended inside a sync, which may have failed.
  | scanned_log(records: Size)
  | ignored_torn_record
  | judged(transaction: Int, verdict: Verdict)
  | chose_table(file: StoreFile, version: Int)

pub fn Write.describe(self) -> Text {
  match self {
    :page(number, reason) => "write page {number} ({reason.name})"
    :log(entry) => "log {entry.describe()}"
    :page_table => "write page table"
  }
}

pub fn Event.describe(self) -> Text {
  match self {
    :read_page(number) => "read page {number}"
    :reloaded(number) => "reload page {number} (log)"
    :held(number) => "hold page {number} (no-steal)"
    :wrote(write, _) => write.describe()
    :tore(write, _) => "TORN {write.describe()}"
    :synced(file) => "sync {file.file_name}"
    :emptied(file) => "empty {file.file_name}"
    :copied(file) => "save {file.file_name} afresh"
    :scanned_log(records) => "scan {records.with_noun("log record", "log records")}"
    :ignored_torn_record => "ignore a torn record"
    :judged(transaction, verdict) => "T{transaction} {verdict.description}"
    :chose_table(file, version) => "use {file.file_name} (version {version})"
  }
}
