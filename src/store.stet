// The record store: text values under text keys, changed by transactions.
//
// After any failure but `Refused`, drop the store. Opening it again recovers it.
import bytes
import ./drive { FileChange, Damaged, Kill }
import ./event { Event }
import ./index { Index }
import ./page
import ./pager { Pager, Refused }
import ./policy { Policy }
import ./pool { Capacity }
import ./recovery
import ./slots { Piece, Record }

pub type Store { pub readonly recovery_steps: List<Event>, pager: Pager, index: Index }

// Opens the store and recovers it. Its pool starts empty, and holds up to `memory` pages.
pub fn Store.open(path: Path, memory: Capacity) -> Store {
  claim before recovery.recover(_, _, without) { without is none }

  Store.on(Pager.open(path, memory))
}

// Finds the records in a pager that has just been opened.
pub fn Store.on(take pager: Pager) -> Store {
  recovery_steps = pager.take_events()
  index = build_index(edit pager)
  Store { recovery_steps, pager, index }
}

fn build_index(edit pager: Pager) -> Index {
  var chains = Map<Text, List<slots.Number>>(), seen = Set<slots.Number>()
  for number in pager.saved_pages() {
    for position, piece in slots.decode(number, pager.read_saved(number)).pieces {
      if piece is some(first) and first.is_first {
        (key, chain) = follow(edit pager, number * slots.per_page + position, first, edit seen)
        if chains.has(key) { fail broken(chain[0]) }
        chains[key] = chain
      }
    }

    // These reads are the same under every policy, so they aren't counted.
    _ = pager.take_events()
  }

  Index.new(chains)
}

// Returns the key and the slots of the record that starts with that piece.
fn follow(
  edit pager: Pager,
  start: slots.Number,
  first: Piece,
  edit seen: Set<slots.Number>,
) -> (Text, List<slots.Number>) {
  var chain: List<slots.Number> = [start], contents = copy first.bytes, next = first.next
  while next is some(slot) {
    number = slots.page_of(slot)
    pieces = slots.decode(number, pager.read_saved(number)).pieces
    piece = pieces[slot % slots.per_page] else fail broken(start)
    if piece.is_first or seen.has(slot) { fail broken(start) }
    seen.add(slot)
    chain.push(slot)
    contents.extend(piece.bytes)
    next = piece.next
  }

  record = bytes.try_decode<Record>(contents) else fail broken(start)
  (record.key, chain)
}

fn broken(slot: slots.Number) -> Damaged {
  Damaged { problem: "a record in page {slots.page_of(slot)} is broken" }
}

pub fn Store.policy(self) -> Policy { @pager.policy }

pub fn Store.peak_pages(self) -> Int { @pager.peak_pages }

pub fn Store.arm(edit self, kill: Kill) { @pager.arm(kill) }

pub fn Store.take_events(edit self) -> List<Event> { @pager.take_events() }

pub fn Store.keep_changes(edit self) { @pager.keep_changes() }

pub fn Store.take_changes(edit self) -> List<FileChange> { @pager.take_changes() }

// Returns the transaction's number.
pub fn Store.begin(edit self) -> Int { @pager.begin() }

// When this returns, the transaction will survive any crash.
pub fn Store.commit(edit self) {
  claim if succeeds { Pager.commit returned _ }

  @pager.commit()
  @index.commit()
}

pub fn Store.abort(edit self) {
  @pager.abort()
  @index.abort()
}

pub fn Store.checkpoint(edit self) { @pager.checkpoint() }

pub fn Store.flush(edit self, number: page.Number) { @pager.flush(number) }

pub fn Store.get(edit self, key: Str) -> Text? {
  chain = @index.slots_of(key)
  start = try chain.first()
  var contents = List<u8>()
  for slot in chain {
    piece = @read_slots(slots.page_of(slot)).pieces[slot % slots.per_page] else fail broken(start)
    contents.extend(piece.bytes)
  }

  record = bytes.try_decode<Record>(contents) else fail broken(start)
  record.value
}

pub fn Store.put(edit self, key: Str, value: Str) {
  @set_contents(key, bytes.encode(Record { key, value }))
}

pub fn Store.delete(edit self, key: Str) { @set_contents(key, []) }

fn Store.set_contents(edit self, key: Str, contents: [u8]) {
  old_chain = @index.slots_of(key)
  chain = @index.resize(key, contents.size.ceil_div(slots.piece_size))
  for position, part in contents.chunks(slots.piece_size) {
    piece = Piece { is_first: position == 0, next: chain.get(position + 1), bytes: part }
    @write_slot(chain[position], piece)
  }

  for position in chain.size..old_chain.size { @write_slot(old_chain[position], none) }
}

fn Store.write_slot(edit self, slot: slots.Number, take piece: Piece?) {
  number = slots.page_of(slot)
  var contents = @read_slots(number)
  contents.pieces[slot % slots.per_page] = piece
  @pager.write(number, contents.encode())
}

// Every page is read before it's written, so only this can be refused.
fn Store.read_slots(edit self, number: page.Number) -> slots.Slots {
  image = @pager.read(number) catch Refused(refused) {
    @index.abort()
    fail refused
  }

  slots.decode(number, image)
}

// Passes on every committed record, in the order of their keys. No transaction may be open.
pub fn Store.each_record<E>(edit self, f: fn(Str, Str) fails E) {
  for key in @index.committed_keys().sorted() {
    f(key, @get(key) else panic("the index has the key"))
    _ = @take_events()
  }
}
