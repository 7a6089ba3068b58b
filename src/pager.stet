// Transactions over pages, one at a time. This is where the two switches take effect: steal in
// `make_room` and `flush`, and force in `commit`.
//
// After any failure but `Refused`, drop the pager. Opening the store again recovers it.
import io
import ./drive { FileChange, Drive, Kill }
import ./event { Event }
import ./folder
import ./log
import ./log_entry { Entry }
import ./page
import ./policy { Policy }
import ./pool { Capacity, Pool }
import ./recovery { Omission, has_copied }
import ./shadow { Shadow }

// There was no room for page `wanted`, since the policy couldn't release any of the pages `held`.
// The transaction has been rolled back.
pub data Refused { wanted: page.Number, held: List<page.Number> }

type Transaction {
  number: Int,
  changed: Set<page.Number> = Set(),
  stolen: Set<page.Number> = Set(),
  old_pages: Map<page.Number, Size> = Map(),  // Where each is in the log, if the policy steals.
}

fn Transaction.entry(self, kind: log_entry.Kind) -> Entry { Entry { transaction: @number, kind } }

pub type Pager {
  pub readonly policy: Policy,
  pub readonly peak_pages: Int = 0,  // The most pages that have had to be in memory at once.
  drive: Drive,
  pool: Pool,
  shadow: Shadow?,
  transaction: Transaction? = none,
  begun: Int = 0,
  lock: io.Lock,  // This keeps other runs out until the pager is dropped.
}
  // Shadow pages protect the one policy that needs neither undo nor redo.
  claim (@shadow is not none) == (@policy.forces and not @policy.steals)

  // Every unfinished page is one that the open transaction changed.
  claim every number, frame in @pool.frames {
    frame.state is not :unfinished(_) or (@transaction is some(open) and open.changed.has(number))
  }

  // With steal, the log has an old page for each page that the open transaction changed.
  claim if @policy.steals and @transaction is some(open) {
    every number in open.changed {
      open.old_pages.get(number) is some(at) and @drive.holds(:log, at)
    }
  }

  // A transaction never forgets a page that it changed or stole, or where the old page is.
  claim every method except [begin] {
    if old @transaction is some(was) and @transaction is some(now) { now.continues(was) }
  }

spec fn Transaction.continues(self, was: Transaction) -> Bool {
  @number == was.number
    and every number in was.stolen { @stolen.has(number) }
    and every number in was.changed {
      @changed.has(number) and @old_pages.get(number) == was.old_pages.get(number)
    }
}

// Whether that image has been written over the page in the data file.
spec fn has_written(number: page.Number, image: page.Image) -> Bool {
  any Drive.write_page(_, written, place, contents, _) returned _ {
    written == number and place == number and contents == image
  }
}

// Whether that image has been logged as the transaction's new version of the page.
spec fn has_logged(transaction: Int, number: page.Number, image: page.Image) -> Bool {
  any log.append(_, _, entry, contents) returned _ {
    entry == Entry { transaction, kind: :new_page(number) } and contents == image
  }
}

// Whether that image of an unfinished page has been safely stolen. It's in the data file, and
// marked for an abort to undo. Without force it's logged too, since the commit will pass it by.
spec fn Pager.has_stolen(self, number: page.Number, image: page.Image) -> Bool {
  has_written(number, image)
    and @transaction is some(open)
    and open.stolen.has(number)
    and (@policy.forces or has_logged(open.number, number, image))
}

// Opens the store and recovers it. Shadow pages have nothing that could be left out.
pub fn Pager.open(path: Path, capacity: Capacity, without: Omission? = none) -> Pager {
  claim if succeeds { result.pool.capacity == capacity }

  var opened = folder.open(path)
  policy = opened.policy
  shadow_pages: Shadow? = if policy.protection() is :shadow_pages {
    shadow.recover(edit opened.drive)
  } else {
    recovery.recover(edit opened.drive, policy, without)
    none
  }

  Pager {
    policy,
    drive: take opened.drive,
    pool: Pool.new(capacity),
    shadow: shadow_pages,
    lock: take opened.lock,
  }
}

pub fn Pager.arm(edit self, kill: Kill) { @drive.arm(kill) }

pub fn Pager.take_events(edit self) -> List<Event> { @drive.take_events() }

pub fn Pager.keep_changes(edit self) { @drive.keep_changes() }

pub fn Pager.take_changes(edit self) -> List<FileChange> { @drive.take_changes() }

// Returns the transaction's number.
pub fn Pager.begin(edit self) -> Int {
  require @transaction is none

  @begun += 1
  @transaction = Transaction { number: @begun }
  @begun
}

pub fn Pager.read(edit self, number: page.Number) -> page.Image {
  claim if succeeds {
    every held: page.Number { @has_kept(held, old @pool) }
  }

  @fetch(number)
  @pool.frames[number].image
}

pub fn Pager.write(edit self, number: page.Number, take image: page.Image) {
  claim if succeeds {
    @pool.is_unfinished(number) and @pool.frames[number].image == old image
  }

  claim if succeeds {
    every held: page.Number { held == number or @has_kept(held, old @pool) }
  }

  @fetch(number)
  @change_frame(number, image)
}

// Changes a page that's in memory.
fn Pager.change_frame(edit self, number: page.Number, take image: page.Image) {
  claim if succeeds {
    @pool.is_unfinished(number) and @pool.frames[number].image == old image
  }

  claim @pool.is_same_besides(number, old @pool)
  claim before log.append(_, _, entry, _) { entry.kind == :old_page(number) }

  // With steal, a transaction's first change to a page logs what the page held.
  claim if succeeds
      and @policy.steals
      and old @transaction is some(was)
      and not was.changed.has(number) {
    any log.append(_, _, entry, logged) returned at {
      entry == was.entry(:old_page(number))
        and logged == old @pool.frames[number].image
        and @transaction is some(now)
        and now.old_pages.get(number) == at
    }
  }

  edit transaction = @transaction else panic("a page is only changed in a transaction")
  frame = @pool.frames[number]
  if @policy.steals and not transaction.changed.has(number) {
    entry = transaction.entry(:old_page(number))
    transaction.old_pages[number] = log.append(edit @drive, @policy, entry, frame.image)
  }

  transaction.changed.add(number)
  state: pool.State = match frame.state {
    :saved => :unfinished(none)
    :logged(at) => :unfinished(at)
    :unfinished(at) => :unfinished(at)
  }

  @pool.replace(number, image, state)
}

// Whether a page that was in memory is still there, or was saved as it left.
spec fn Pager.has_kept(self, number: page.Number, before: Pool) -> Bool {
  before.frames.get(number) is not some(was)
    or if @pool.frames.get(number) is some(now) {
      now.image == was.image and now.state == was.state
    } else {
      match was.state {
        :saved => true
        :logged(_) => has_written(number, was.image)
        :unfinished(_) => @policy.steals and @has_stolen(number, was.image)
      }
    }
}

// Brings the page into memory.
fn Pager.fetch(edit self, number: page.Number) {
  claim if succeeds {
    @pool.frames.has(number) and (@transaction is none) == (old @transaction is none)
  }

  claim if succeeds {
    every held: page.Number { @has_kept(held, old @pool) }
  }

  // A page that wasn't in memory comes from the data file.
  claim if succeeds and not (old @pool).frames.has(number) {
    any Pager.read_saved(_, read) returned saved {
      read == number and @pool.frames.get(number)?.image == saved
    }
  }

  // It's refused only if memory is full of pages that can't be released, and it names just those.
  claim if fails Refused(refused) {
    not @policy.steals and old @pool.frames.size == @pool.capacity and every held: page.Number {
      refused.held.has(held) == (old @pool).frames.has(held)
        and refused.held.has(held) == (old @pool).is_unfinished(held)
    }
  }

  @peak_pages = max(@peak_pages, @pinned_besides(number) + 1)
  if not @pool.frames.has(number) {
    @make_room(number)
    @pool.add(number, @read_saved(number))
  }

  @pool.touch(number)
}

// How many other pages have to stay in memory while this one is used.
fn Pager.pinned_besides(self, number: page.Number) -> Int {
  transaction = @transaction else return 0
  if @policy.steals { return 0 }
  transaction.changed.size - if transaction.changed.has(number) { 1 } else { 0 }
}

// The pages that the data file has. Just after the store is opened, no other page holds anything.
pub fn Pager.saved_pages(self) -> List<page.Number> {
  if @shadow is some(pages) { return pages.page_numbers() }
  List.filled_by(@drive.size(:data).ceil_div(page.size), number => number)
}

// What the data file has for the page, whatever the pool has.
pub fn Pager.read_saved(edit self, number: page.Number) -> page.Image {
  if @shadow is some(pages) { return pages.read_page(edit @drive, number) }
  @drive.read_page(number, number) else []
}

fn Pager.make_room(edit self, wanted: page.Number) {
  claim if succeeds {
    every held: page.Number { @has_kept(held, old @pool) }
  }

  claim if succeeds {
    every held, _ in @pool.frames { (old @pool).frames.has(held) }
  }

  match @pool.find_room(@policy) {
    :free => {}
    :stuck(held) => {
      @abort()
      fail Refused { wanted, held }
    }
    :release(number) => {
      match @pool.frames[number].state {
        :saved => {}
        :logged(_) => @write_to_data_file(number, :evict)
        :unfinished(_) => @steal(number, :steal)
      }

      @pool.remove(number)
    }
  }
}

spec fn Pager.has_safe_old_page(self, number: page.Number) -> Bool {
  @transaction is some(open)
    and open.old_pages.get(number) is some(at)
    and @drive.holds_durably(:log, at)
}

// Writes a page from memory to its place in the data file, and marks it as saved.
fn Pager.write_to_data_file(edit self, number: page.Number, reason: event.Reason) {
  // The write-ahead rule: an unfinished page only replaces one whose old image is safe in the log.
  proved require not @pool.is_unfinished(number) or (@policy.steals and @has_safe_old_page(number))
  claim if succeeds { has_written(number, old @pool.frames[number].image) }

  @drive.write_page(number, number, @pool.frames[number].image, reason)
  @pool.set_state(number, :saved)
}

// Writes one of the open transaction's pages over the committed one. First it syncs the log, unless
// the old page is on the disk there already.
fn Pager.sync_log_then_write(edit self, number: page.Number, reason: event.Reason) {
  proved require @policy.steals, @transaction is some(open) and open.changed.has(number)
  claim @pool.has_images_of(old @pool), identical(@transaction, old @transaction)
  claim @pool.is_same_besides(number, old @pool)
  claim if succeeds { not @pool.is_unfinished(number) }
  claim if succeeds {
    (old @pool).frames.get(number) is some(frame) and has_written(number, frame.image)
  }

  transaction = @transaction else panic("an unfinished page has a transaction")
  log.make_durable(edit @drive, transaction.old_pages[number])
  @write_to_data_file(number, reason)
}

// Returns the record's position.
fn Pager.log_new_page(edit self, number: page.Number) -> Size {
  proved require not @policy.forces
  claim before log.append(_, _, entry, _) { entry.kind == :new_page(number) }

  transaction = @transaction else panic("an unfinished page has a transaction")
  log.append(edit @drive, @policy, transaction.entry(:new_page(number)), @pool.frames[number].image)
}

// Writes an unfinished page before its commit, after which it's free to leave memory.
fn Pager.steal(edit self, number: page.Number, reason: event.Reason) {
  proved require @policy.steals, @pool.is_unfinished(number)
  claim @pool.is_same_besides(number, old @pool)
  claim if succeeds { @has_stolen(number, old @pool.frames[number].image) }

  // This is here for the proof of `flush`, which says just when a page is held. Without it, that
  // proof depends on the prover's longer search, which is slow and unsteady.
  claim every Drive.note(_, noted) returned _ { noted is not :held(_) }

  // The commit won't sync the data file, so it will depend on this record.
  if not @policy.forces { _ = @log_new_page(number) }
  edit transaction = @transaction else panic("an unfinished page has a transaction")
  transaction.stolen.add(number)
  @sync_log_then_write(number, reason)
}

spec fn Pager.may_flush(self, state: pool.State) -> Bool {
  state is :logged(_) or (state is :unfinished(_) and @policy.steals)
}

// Brings the data file's copy of the page up to date from memory, if the policy allows that.
pub fn Pager.flush(edit self, number: page.Number) {
  // A changed page is written and then counts as saved, unless that takes a steal that's forbidden.
  claim if succeeds and (old @pool).frames.get(number) is some(was) and @may_flush(was.state) {
    has_written(number, was.image) and @pool.frames.get(number)?.state is some(:saved)
  }

  // Any other flush writes nothing.
  claim if not ((old @pool).frames.get(number) is some(was) and @may_flush(was.state)) {
    succeeds and identical(@pool, old @pool) and Drive.write never called
  }

  // It says that it holds the page just if the lack of steal is what stops it.
  claim (any Drive.note(_, noted) returned _ { noted == :held(number) })
    == (not @policy.steals and (old @pool).is_unfinished(number))

  // With steal, it writes an unfinished page as safely as making room would.
  claim if succeeds and @policy.steals and (old @pool).is_unfinished(number) {
    @has_stolen(number, old @pool.frames[number].image)
  }

  // Memory holds the same pages, in the same order of use, and no more of it is needed.
  claim @pool.has_images_of(old @pool), @peak_pages == old @peak_pages
  claim every held: page.Number {
    @pool.frames.get(held)?.last_used == (old @pool).frames.get(held)?.last_used
  }

  claim Drive.read never called, Drive.sync(_, :data) never called, Drive.empty never called

  frame = @pool.frames.get(number) else return
  match frame.state {
    :saved => {}
    :logged(_) => @write_to_data_file(number, :flush)
    // Without steal, nothing could undo the write after a crash.
    :unfinished(_) if not @policy.steals => @drive.note(:held(number))
    :unfinished(_) => @steal(number, :flush)
  }
}

// The transaction's pages that have changed since they were last written.
fn Pager.unfinished_pages(self, transaction: Transaction) -> List<page.Number> {
  claim every number: page.Number {
    result.has(number) == (transaction.changed.has(number) and @pool.is_unfinished(number))
  }

  transaction.changed.keys().sorted().filter(number => {
    @pool.frames.get(number) is some(frame) and frame.state is :unfinished(_)
  })
}

// When this returns, the transaction will survive any crash.
pub fn Pager.commit(edit self) {
  // No unfinished page is left out, and each is saved before the record that commits it.
  claim before log.append(_, _, entry, _) {
    entry.kind is not :commit or every number, frame in old @pool.frames {
      frame.state is not :unfinished(_)
        or if old @policy.forces {
          has_written(number, frame.image)
        } else {
          has_logged(entry.transaction, number, frame.image)
        }
    }
  }

  // A transaction that changed anything gets its commit record, or its pages get their table.
  claim if succeeds and old @transaction is some(open) and not open.changed.is_empty() {
    if @policy.forces and not @policy.steals {
      any Shadow.commit(_, _, pool, numbers) returned _ {
        identical(pool, old @pool) and pool.lists_unfinished(numbers)
      }
    } else {
      any log.append(_, _, entry, _) returned _ { entry == open.entry(:commit) }
    }
  }

  // With force, the data file is synced after the last page, and before the commit is logged.
  claim before log.append(_, policy, _, _) { not policy.forces or Drive.sync(_, :data) returned _ }
  claim before Drive.write_page(_, _, _, _, _) { Drive.sync(_, :data) never called }

  // Whatever is logged has been synced by the time that the commit is acknowledged.
  claim if succeeds {
    after log.append(_, _, _, _) returned _ { Drive.sync(_, :log) returned _ }
  }

  transaction = @transaction else panic("only an open transaction is committed")
  if not transaction.changed.is_empty() {
    numbers = @unfinished_pages(transaction)
    ending = transaction.entry(:commit)
    if @shadow is not none {
      @shadow_pages(numbers)
    } else {
      if @policy.forces { @force_pages(numbers) } else { @log_pages(numbers) }
      _ = log.append(edit @drive, @policy, ending)
      @drive.sync(:log)
    }
  }

  @transaction = none
}

// The three ways to save a transaction's unfinished pages, which `numbers` lists.
fn Pager.shadow_pages(edit self, numbers: [page.Number]) {
  proved require @pool.lists_unfinished(numbers)
  claim if succeeds { @pool.lists_unfinished([]) }
  claim if succeeds {
    any Shadow.commit(_, _, pool, given) returned _ {
      identical(pool, old @pool) and given == numbers
    }
  }

  edit pages = @shadow else panic("the policy has shadow pages")
  pages.commit(edit @drive, @pool, numbers)
  for index, number in numbers {
    invariant @pool.lists_unfinished(numbers[index..])

    @pool.set_state(number, :saved)
  }
}

fn Pager.force_pages(edit self, numbers: [page.Number]) {
  proved require @policy.steals, @pool.lists_unfinished(numbers)
  proved require @transaction is some(open) and every number in numbers { open.changed.has(number) }
  claim identical(@transaction, old @transaction)
  claim if succeeds { @pool.lists_unfinished([]) }
  claim if succeeds {
    every number in numbers {
      (old @pool).frames.get(number) is some(frame) and has_written(number, frame.image)
    }
  }

  for index, number in numbers {
    invariant @pool.lists_unfinished(numbers[index..])
    invariant @pool.has_images_of(old @pool)
    invariant every done in numbers[..index] {
      (old @pool).frames.get(done) is some(frame) and has_written(done, frame.image)
    }

    @sync_log_then_write(number, :force)
  }

  @drive.sync(:data)
}

fn Pager.log_pages(edit self, numbers: [page.Number]) {
  proved require not @policy.forces, @pool.lists_unfinished(numbers)
  proved require @transaction is not none
  claim identical(@transaction, old @transaction)
  claim if succeeds { @pool.lists_unfinished([]) }
  claim if succeeds {
    every number in numbers { @pool.frames.get(number)?.state is some(:logged(_)) }
  }

  claim if succeeds and old @transaction is some(open) {
    every number in numbers {
      (old @pool).frames.get(number) is some(frame) and has_logged(open.number, number, frame.image)
    }
  }

  for index, number in numbers {
    invariant @pool.lists_unfinished(numbers[index..])
    invariant @pool.has_images_of(old @pool)
    invariant identical(@transaction, old @transaction)
    invariant old @transaction is some(open) and every done in numbers[..index] {
      (old @pool).frames.get(done) is some(frame) and has_logged(open.number, done, frame.image)
    }

    at = @log_new_page(number)
    @pool.set_state(number, :logged(at))
  }
}

pub fn Pager.abort(edit self) {
  // Recovery leaves an aborted transaction alone, so the undoing has to be durable first. The
  // record itself needn't be: without it, recovery just undoes the transaction again.
  claim before log.append(drive, _, _, _) {
    old @transaction is some(open)
      and (open.stolen.is_empty() or drive.is_synced(:data))
      and every number in open.changed {
        not open.stolen.has(number) or has_copied(open.old_pages[number], number)
      }
  }

  claim before Drive.write_page(_, _, _, _, _) { log.append never called }
  claim before log.append(_, _, entry, _) { entry.kind is :abort }

  // With no abort record, a recovery would put these old pages back over a later commit's.
  claim if succeeds
      and @policy.steals
      and old @transaction is some(open)
      and not open.changed.is_empty() {
    any log.append(_, _, entry, _) returned _ { entry == open.entry(:abort) }
  }

  transaction = @transaction else panic("only an open transaction is aborted")
  numbers = transaction.changed.keys()
  for index, number in numbers {
    invariant @pool.lists_unfinished(numbers[index..])

    // Each stolen page so far has been put back.
    invariant every done in numbers[..index] {
      not transaction.stolen.has(done) or has_copied(transaction.old_pages[done], done)
    }

    @roll_back(transaction, number)
  }

  if not transaction.stolen.is_empty() { @drive.sync(:data) }
  if @policy.steals and not transaction.changed.is_empty() {
    _ = log.append(edit @drive, @policy, transaction.entry(:abort))
  }

  @transaction = none
}

fn Pager.roll_back(edit self, transaction: Transaction, number: page.Number) {
  claim identical(@transaction, old @transaction), @policy == old @policy
  claim if succeeds { not @pool.is_unfinished(number) }
  claim every other: page.Number {
    not @pool.is_unfinished(other) or (old @pool).is_unfinished(other)
  }

  claim if succeeds and transaction.stolen.has(number) {
    has_copied(transaction.old_pages[number], number)
  }

  if transaction.stolen.has(number) {
    @pool.remove(number)
    old_page = log.read_image(@drive, transaction.old_pages[number])
    @drive.note(:reloaded(number))
    @drive.write_page(number, number, old_page, :undo)
  } else if @pool.frames[number].state is :unfinished(some(at)) {
    @pool.replace(number, log.read_image(@drive, at), :logged(at))
    @drive.note(:reloaded(number))
  } else {
    @pool.remove(number)
  }
}

// Brings the data file up to date, so that the log can be emptied.
pub fn Pager.checkpoint(edit self) {
  require @transaction is none

  // The log is only emptied once each page that the data file lacked has been written to it.
  claim before log.empty(_) {
    every number, frame in old @pool.frames {
      frame.state is not :logged(_) or has_written(number, frame.image)
    }
  }

  claim before Drive.write_page(_, _, _, _, _) { log.empty never called }

  if @shadow is not none or @drive.size(:log) == 0 { return }
  numbers = @pool.frames.keys().sorted()
  for index, number in numbers {
    invariant every held, frame in old @pool.frames {
      frame.state is not :logged(_)
        or has_written(held, frame.image)
        or (numbers[index..].has(held) and @pool.frames.get(held) == frame)
    }

    if @pool.frames[number].state is :logged(_) { @write_to_data_file(number, :checkpoint) }
  }

  @drive.sync_changes(:data)
  log.empty(edit @drive)
}
