// A store's open files. Every write and sync goes through here, so this is also where they are
// recorded, and where a kill point or a signal strikes.
import io
import ./event { Event, Reason, StoreFile, Write }
import ./interrupt
import ./page

pub type WriteCount = Int where it >= 1

// A kill at a later write, counted from 1. If it `tears`, only half of that write is made.
pub data Kill { write: WriteCount, tears: Bool }

// The part of a write that's made if a kill tears it.
pub fn torn_part(bytes: [u8]) -> [u8] { bytes[..bytes.size / 2] }

// All that it takes to make a change again, in a copy of the files.
pub type FileChange =
  | write(file: StoreFile, at: Size, bytes: List<u8>, write: Write)
  | empty(file: StoreFile)

// The kill point was reached. As after a real kill, nothing more may be done with the store.
pub data Killed {}

// A file holds something that no crash could have left there.
pub data Damaged { problem: Text }

// A sync that fails loses its writes, yet they still read back, and no later sync saves them. So
// this file has a size of 1 during each sync, and a run that finds it so trusts none of the files
// until it has copied them. A power cut ends the danger, so the flag itself is never synced.
pub const flag_file = "syncing"

type Handle { file: io.File, size: Size, synced_size: Size, has_changes: Bool = false }

pub type Drive {
  flag: io.File,
  handles: Map<StoreFile, Handle> = Map(),
  events: List<Event> = [],
  changes: List<FileChange>? = none,  // These are only kept if they were asked for.
  kill: Kill? = none,
}
  // Only `empty` takes anything away.
  claim every method except [handle, empty] {
    every name, handle in old @handles {
      @handles.get(name) is some(now) and now.size >= handle.size
    }
  }

  // What's counted as being on the disk only grows by a sync of that very file.
  claim every method except [handle] {
    every name, handle in old @handles {
      @handles.get(name) is some(now)
        and now.file.name == handle.file.name
        and (((now.has_changes or not handle.has_changes) and now.synced_size <= handle.synced_size)
          or any io.File.sync(file) returned _ { file.name == handle.file.name })
    }
  }

// Whether the byte at that position has been written to the file, and whether it's on the disk.
pub spec fn Drive.holds(self, name: StoreFile, at: Size) -> Bool {
  @handles.get(name) is some(handle) and at < handle.size
}

pub spec fn Drive.holds_durably(self, name: StoreFile, at: Size) -> Bool {
  @handles.get(name) is some(handle) and at < handle.synced_size
}

// Whether all that was written to the file is on the disk.
pub spec fn Drive.is_synced(self, name: StoreFile) -> Bool {
  not (@handles.get(name) is some(handle) and handle.has_changes)
}

// A killed run may have left writes that can be read but aren't on the disk yet. This saves them,
// since recovery must not act on something that a power cut could still take away.
pub fn Drive.open(folder: Path, names: [StoreFile]) -> Drive {
  var drive = Drive { flag: io.open_to_write("{folder}/{flag_file}", durable: false) }
  is_suspect = drive.flag.size() > 0
  drive.flag.resize(1)
  for name in names {
    path: Path = "{folder}/{name.file_name}"
    if is_suspect {
      original = io.open(path)
      io.save_with(path, add => original.read_with(f: add))
      drive.note(:copied(name))
    }

    file = io.open_to_write(path, create: false)
    file.sync()
    size = file.size()
    drive.handles[name] = Handle { file, size, synced_size: size }
  }

  drive.flag.resize(0)
  drive
}

fn Drive.handle(self, name: StoreFile) -> edit Handle {
  @handles.get(name) else panic("a policy only uses the files that it opened")
}

pub fn Drive.size(self, name: StoreFile) -> Size { @handle(name).size }

// How long the file was when it was last synced.
pub fn Drive.synced_size(self, name: StoreFile) -> Size { @handle(name).synced_size }

// Returns none if the file ends first.
pub fn Drive.read(self, name: StoreFile, at: Size, size: Size) -> List<u8>? {
  interrupt.stop_if_canceled()
  if size > @size(name) - at { return none }
  @handle(name).file.read_exact(at, size)
}

pub fn Drive.write(edit self, name: StoreFile, at: Size, bytes: [u8], write: Write) {
  claim if succeeds { not @is_synced(name) and @size(name) >= at + bytes.size }
  claim if succeeds {
    any io.File.write_at(file, position, written) returned _ {
      file.name == @handles[name].file.name and position == at and written == bytes
    }
  }

  interrupt.stop_if_canceled()
  if @kill is some(kill) and kill.write == 1 and kill.tears {
    half = torn_part(bytes)
    @handle(name).write(at, half)
    @note(:tore(write, half.size))
    fail Killed {}
  }

  @handle(name).write(at, bytes)
  @note(:wrote(write, bytes.size))
  if edit @changes is some(changes) { changes.push(:write(name, at, bytes, write)) }
  if edit @kill is some(kill) {
    if kill.write == 1 { fail Killed {} }
    kill.write -= 1
  }
}

fn Handle.write(edit self, at: Size, bytes: [u8]) {
  @file.write_at(at, bytes)
  @size = max(@size, at + bytes.size)
  @has_changes = true
}

pub fn Drive.sync(edit self, name: StoreFile) {
  claim if succeeds { @is_synced(name) and @synced_size(name) == @size(name) }
  claim if succeeds {
    any io.File.sync(file) returned _ { file.name == @handles[name].file.name }
  }

  edit handle = @handle(name)
  @flag.resize(1)
  handle.file.sync()
  @flag.resize(0)
  (handle.synced_size, handle.has_changes) = (handle.size, false)
  @note(:synced(name))
}

// Syncs the file, unless it hasn't changed since its last sync.
pub fn Drive.sync_changes(edit self, name: StoreFile) {
  claim if succeeds { @is_synced(name) }

  if @handle(name).has_changes { @sync(name) }
}

pub fn Drive.empty(edit self, name: StoreFile) {
  // The log is what repairs the data file, so it's kept until that is safely on the disk.
  proved require name is not :data
  proved require name is not :log or @is_synced(:data)
  claim if succeeds { @size(name) == 0 }

  edit handle = @handle(name)
  handle.file.resize(0)
  (handle.size, handle.synced_size, handle.has_changes) = (0, 0, true)
  @note(:emptied(name))
  if edit @changes is some(changes) { changes.push(:empty(name)) }
}

// A page's `place` is its position in the data file. Only shadow paging moves pages, and otherwise
// the place is the page's number.
pub fn Drive.write_page(
  edit self,
  number: page.Number,
  place: Size,
  image: page.Image,
  reason: Reason,
) {
  claim if succeeds { not @is_synced(:data) }
  claim every Drive.write(_, file, _, _, _) returned _ { file is :data }
  claim if succeeds {
    any Drive.write(_, file, at, block, _) returned _ {
      file is :data and at == place * page.size and block == page.encode(number, image)
    }
  }

  @write(:data, place * page.size, page.encode(number, image), :page(number, reason))
}

// Returns none if nothing was ever written at that place.
pub fn Drive.read_page(edit self, number: page.Number, place: Size) -> page.Image? {
  at = place * page.size
  if at >= @size(:data) { return none }
  block = @read(:data, at, page.size) else fail Damaged { problem: "page {number} is cut short" }
  @note(:read_page(number))

  // Pages leave memory in any order, so the file can have gaps.
  if block.all(byte => byte == 0) { return none }
  image = page.decode(number, block) else fail Damaged { problem: "page {number} is corrupt" }
  image
}

pub fn Drive.arm(edit self, kill: Kill) { @kill = kill }

pub fn Drive.note(edit self, event: Event) { @events.push(event) }

// Returns what has happened since the last call.
pub fn Drive.take_events(edit self) -> List<Event> { replace(edit @events, []) }

// From now on, each change that's made in full is kept for `take_changes`.
pub fn Drive.keep_changes(edit self) { @changes = [] }

pub fn Drive.take_changes(edit self) -> List<FileChange> {
  if edit @changes is some(changes) { replace(edit changes, []) } else { [] }
}
