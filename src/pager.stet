// Transactions over pages, one at a time. This is where the two switches take effect: steal in
// `make_room`, and force in `commit`.
//
// After any failure but `Refused`, drop the pager. Opening the store again recovers it.
import io
import ./drive { Drive, Kill }
import ./event { Event }
import ./folder
import ./log
import ./log_entry { Entry }
import ./page
import ./policy { Policy }
import ./pool { Capacity, Pool }
import ./recovery
import ./shadow { Shadow }

// There was no room for page `wanted`, since the policy couldn't release any of the pages `held`.
// The transaction has been rolled back.
pub data Refused { wanted: page.Number, held: List<page.Number> }

type Transaction {
  number: Int,
  changed: Set<page.Number> = Set(),
  stolen: Set<page.Number> = Set(),
  old_pages: Map<page.Number, Size> = Map(),  // Where each is in the log, if the policy steals.
}

fn Transaction.entry(self, kind: log_entry.Kind) -> Entry { Entry { transaction: @number, kind } }

pub type Pager {
  pub readonly policy: Policy,
  pub readonly pages_needed: Int = 0,  // The most pages that have had to be in memory at once.
  drive: Drive,
  pool: Pool,
  shadow: Shadow?,
  transaction: Transaction? = none,
  begun: Int = 0,
  lock: io.Lock,  // This keeps other runs out until the pager is dropped.
}
  // Shadow pages protect the one policy that needs neither undo nor redo.
  claim (@shadow is not none) == (@policy.forces and not @policy.steals)

// Whether that image has been written over the page in the data file.
spec fn has_written(number: page.Number, image: page.Image) -> Bool {
  any Drive.write_page(_, written, place, contents, _) returned _ {
    written == number and place == number and contents == image
  }
}

// Opens the store and recovers it.
pub fn Pager.open(path: Path, capacity: Capacity) -> Pager {
  var opened = folder.open(path)
  policy = opened.policy
  shadow_pages: Shadow? = if policy.protection() is :shadow_pages {
    shadow.recover(edit opened.drive)
  } else {
    recovery.recover(edit opened.drive, policy)
    none
  }

  Pager {
    policy,
    drive: take opened.drive,
    pool: Pool.new(capacity),
    shadow: shadow_pages,
    lock: take opened.lock,
  }
}

pub fn Pager.arm(edit self, kill: Kill) { @drive.arm(kill) }

pub fn Pager.take_events(edit self) -> List<Event> { @drive.take_events() }

// Returns the transaction's number.
pub fn Pager.begin(edit self) -> Int {
  require @transaction is none

  @begun += 1
  @transaction = Transaction { number: @begun }
  @begun
}

pub fn Pager.read(edit self, number: page.Number) -> page.Image {
  @fetch(number)
  @pool.frames[number].image
}

pub fn Pager.write(edit self, number: page.Number, take image: page.Image) {
  @fetch(number)
  edit transaction = @transaction else panic("a page is only changed in a transaction")
  frame = @pool.frames[number]
  if @policy.steals and not transaction.changed.has(number) {
    entry = transaction.entry(:old_page(number))
    transaction.old_pages[number] = log.append(edit @drive, @policy, entry, frame.image)
  }

  transaction.changed.add(number)
  state: pool.State = match frame.state {
    :saved => :unfinished(none)
    :logged(at) => :unfinished(at)
    :unfinished(at) => :unfinished(at)
  }

  @pool.replace(number, image, state)
}

// Brings the page into memory.
fn Pager.fetch(edit self, number: page.Number) {
  @pages_needed = max(@pages_needed, @pinned_besides(number) + 1)
  if not @pool.frames.has(number) {
    @make_room(number)
    @pool.add(number, @read_saved(number))
  }

  @pool.touch(number)
}

// How many other pages have to stay in memory while this one is used.
fn Pager.pinned_besides(self, number: page.Number) -> Int {
  transaction = @transaction else return 0
  if @policy.steals { return 0 }
  transaction.changed.size - if transaction.changed.has(number) { 1 } else { 0 }
}

// The pages that the data file has. Just after the store is opened, no other page holds anything.
pub fn Pager.saved_pages(self) -> List<page.Number> {
  if @shadow is some(pages) { return pages.page_numbers() }
  List.filled_by(@drive.size(:data).ceil_div(page.size), number => number)
}

// What the data file has for the page, whatever the pool has.
pub fn Pager.read_saved(edit self, number: page.Number) -> page.Image {
  if @shadow is some(pages) { return pages.read_page(edit @drive, number) }
  @drive.read_page(number, number) else []
}

fn Pager.make_room(edit self, wanted: page.Number) {
  match @pool.find_room(@policy) {
    :free => {}
    :stuck(held) => {
      @abort()
      fail Refused { wanted, held }
    }
    :release(number) => {
      match @pool.frames[number].state {
        :saved => {}
        :logged(_) => @write_back(number, :evict)
        :unfinished(_) => @steal(number)
      }

      @pool.remove(number)
    }
  }
}

fn Pager.write_back(edit self, number: page.Number, reason: event.Reason) {
  claim if succeeds { has_written(number, old @pool.frames[number].image) }

  @drive.write_page(number, number, @pool.frames[number].image, reason)
  @pool.set_state(number, :saved)
}

// Writes an unfinished page over the committed one.
fn Pager.steal(edit self, number: page.Number) {
  proved require @policy.steals

  edit transaction = @transaction else panic("an unfinished page has a transaction")
  if not @policy.forces {
    // The commit won't sync the data file, so it will depend on this record.
    entry = transaction.entry(:new_page(number))
    _ = log.append(edit @drive, @policy, entry, @pool.frames[number].image)
  }

  // The write-ahead rule: the old page is on the disk before anything overwrites it.
  log.make_durable(edit @drive, transaction.old_pages[number])
  transaction.stolen.add(number)
  @write_back(number, :steal)
}

// The transaction's pages that have changed since they last left memory.
fn Pager.unfinished_pages(self, transaction: Transaction) -> List<page.Number> {
  transaction.changed.keys().sorted().filter(number => {
    @pool.frames.get(number) is some(frame) and frame.state is :unfinished(_)
  })
}

// When this returns, the transaction will survive any crash.
pub fn Pager.commit(edit self) {
  // With force, the data file is synced after the last page, and before the commit is logged.
  claim before log.append(_, policy, _, _) { not policy.forces or Drive.sync(_, :data) returned _ }
  claim before Drive.write_page(_, _, _, _, _) { Drive.sync(_, :data) never called }

  // Whatever is logged has been synced by the time that the commit is acknowledged.
  claim if succeeds {
    after log.append(_, _, _, _) returned _ { Drive.sync(_, :log) returned _ }
  }

  transaction = @transaction.take() else panic("only an open transaction is committed")
  if transaction.changed.is_empty() { return }
  numbers = @unfinished_pages(transaction)
  if edit @shadow is some(pages) {
    pages.commit(edit @drive, @pool, numbers)
    for number in numbers { @pool.set_state(number, :saved) }
    return
  }

  if @policy.forces {
    for number in numbers {
      log.make_durable(edit @drive, transaction.old_pages[number])
      @write_back(number, :force)
    }

    @drive.sync(:data)
  } else {
    for number in numbers {
      entry = transaction.entry(:new_page(number))
      at = log.append(edit @drive, @policy, entry, @pool.frames[number].image)
      @pool.set_state(number, :logged(at))
    }
  }

  _ = log.append(edit @drive, @policy, transaction.entry(:commit))
  @drive.sync(:log)
}

pub fn Pager.abort(edit self) {
  transaction = @transaction.take() else panic("only an open transaction is aborted")
  for number in transaction.changed {
    if transaction.stolen.has(number) {
      @pool.remove(number)
      old_page = log.read_image(@drive, transaction.old_pages[number])
      @drive.note(:reloaded(number))
      @drive.write_page(number, number, old_page, :undo)
    } else if @pool.frames[number].state is :unfinished(some(at)) {
      @pool.replace(number, log.read_image(@drive, at), :logged(at))
      @drive.note(:reloaded(number))
    } else {
      @pool.remove(number)
    }
  }

  // Recovery leaves an aborted transaction alone, so the undoing has to be durable first. The
  // record itself needn't be: without it, recovery just undoes the transaction again.
  if not transaction.stolen.is_empty() { @drive.sync(:data) }
  if @policy.steals and not transaction.changed.is_empty() {
    _ = log.append(edit @drive, @policy, transaction.entry(:abort))
  }
}

// Brings the data file up to date, so that the log can be emptied.
pub fn Pager.checkpoint(edit self) {
  require @transaction is none

  // The log is only emptied once each page that the data file lacked has been written to it.
  claim before log.empty(_) {
    every number, frame in old @pool.frames {
      frame.state is not :logged(_) or has_written(number, frame.image)
    }
  }

  claim before Drive.write_page(_, _, _, _, _) { log.empty never called }

  if @shadow is not none or @drive.size(:log) == 0 { return }
  numbers = @pool.frames.keys().sorted()
  for index, number in numbers {
    invariant every held, frame in old @pool.frames {
      frame.state is not :logged(_)
        or has_written(held, frame.image)
        or (numbers[index..].has(held) and @pool.frames.get(held) == frame)
    }

    if @pool.frames[number].state is :logged(_) { @write_back(number, :checkpoint) }
  }

  @drive.sync_changes(:data)
  log.empty(edit @drive)
}
