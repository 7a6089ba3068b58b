// Which slots each record is in, and which are free. This is only kept in memory, and is rebuilt
// from the pages when a store is opened, so it's no part of any policy's recovery.
import ./slots

pub type Index {
  committed: Map<Text, List<slots.Number>>,
  free: Heap<slots.Number>,
  end: slots.Number,  // This slot and all the later ones are free too.

  // The open transaction's changes. A record that it deleted has no slots.
  pending: Map<Text, List<slots.Number>> = Map(),
  taken: List<slots.Number> = [],
  released: List<slots.Number> = [],
}

fn is_lower(a: slots.Number, b: slots.Number) -> Bool { a < b }

pub fn Index.new(take committed: Map<Text, List<slots.Number>>) -> Index {
  var used = Set<slots.Number>(), end: slots.Number = 0
  for _, chain in committed {
    for slot in chain {
      used.add(slot)
      end = max(end, slot + 1)
    }
  }

  var free = Heap<slots.Number>()
  for slot in 0..end {
    if not used.has(slot) { free.push(slot, is_lower) }
  }

  Index { committed, free, end }
}

pub fn Index.committed_keys(self) -> List<Text> { @committed.keys() }

// The record's slots, in order. There are none if there's no such record.
pub fn Index.slots_of(self, key: Str) -> List<slots.Number> {
  if @pending.get(key) is some(chain) { return chain }
  if @committed.get(key) is some(chain) { chain } else { [] }
}

// Gives the record that many slots, and returns them. It keeps those that it has as far as it can,
// and then takes the lowest free ones, so the same script fills the same pages under every policy.
pub fn Index.resize(edit self, key: Str, count: Size) -> List<slots.Number> {
  claim result.size == count

  var chain = @slots_of(key)
  if chain.size > count { @released.append(chain.split_off(count)) }
  while chain.size < count { chain.push(@take_free_slot()) }
  @pending[key] = chain
  chain
}

fn Index.take_free_slot(edit self) -> slots.Number {
  slot = @free.pop(is_lower) else replace(edit @end, @end + 1)
  @taken.push(slot)
  slot
}

pub fn Index.commit(edit self) {
  for key, chain in @pending {
    if chain.is_empty() { @committed.swap_remove(key) } else { @committed[key] = chain }
  }

  @finish(freed: copy @released)
}

pub fn Index.abort(edit self) { @finish(freed: copy @taken) }

fn Index.finish(edit self, take freed: List<slots.Number>) {
  for slot in freed { @free.push(slot, is_lower) }
  (@pending, @taken, @released) = (Map(), [], [])
}

test "records keep their slots, and take the lowest free ones" {
  var index = Index.new(Map.of_pairs([("a", [1]), ("b", [3])]))
  expect index.resize("b", 4) == [3, 0, 2, 4]
  expect index.resize("b", 2) == [3, 0]
}

test "a deleted record's slot is free once that commits" {
  var index = Index.new(Map.of_pairs([("a", [0])]))
  _ = index.resize("a", 0)
  expect index.resize("b", 1) == [1]
  index.commit()
  expect index.slots_of("a").is_empty()
  expect index.resize("c", 1) == [0]
}

test "an abort gives back what was taken, and keeps what was deleted" {
  var index = Index.new(Map.of_pairs([("a", [0])]))
  _ = index.resize("a", 0)
  _ = index.resize("b", 1)
  index.abort()
  expect index.slots_of("a") == [0] and index.slots_of("b").is_empty()
  expect index.resize("c", 1) == [1]
}
