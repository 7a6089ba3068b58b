import system { FakeDisk }
import unix { FakeProcess }
import ./fresh { new_store }
import ./policy { full_log, undo_log }
import ./workload { Key, Length, Memory }

with Fs, Disk, FileInfo, FileControl = FakeDisk.new(), Process = FakeProcess.new()

fn Store.records(edit self) -> Map<Text, Text> {
  var records = Map<Text, Text>()
  @each_record((key, value) => { records[key] = value })
  records
}

test "a record may be longer than a page, and than the pool" {
  new_store(each(full_log, undo_log))
  key = "k".repeat(5000)
  value = "é".repeat(20_000)
  var store = Store.open("store", 1)
  _ = store.begin()
  store.put(key, value)
  store.commit()
  _ = take store

  var reopened = Store.open("store", 1)
  expect reopened.get(key) == value
}

type Step = put(Key, Length) | delete(Key) | get(Key)
type Ending = commit | abort | commit_and_checkpoint | commit_and_crash | crash
type Transaction { steps: List<Step>, ending: Ending } where steps.size <= 6
type Transactions = List<Transaction> where it.size <= 10

// Takes the steps in the store and in the model, and returns false if the store refused one.
fn take_steps(edit store: Store, edit model: Map<Text, Text>, steps: [Step], tag: Int) -> Bool {
  for position, step in steps {
    {
      match step {
        :put(key, length) => {
          value = "{tag}.{position}".pad_end((length - 1) * slots.piece_size, '.')
          model[key.name] = value
          store.put(key.name, value)
        }
        :delete(key) => {
          model.swap_remove(key.name)
          store.delete(key.name)
        }
        :get(key) => {
          found = store.get(key.name)  // A read can be refused too.
          expect found == model.get(key.name)
        }
      }
    } catch Refused(_) {
      return false
    }
  }

  true
}

test "every policy agrees with a plain map, through aborts, refusals and power cuts" (
  policy: Policy,
  memory: Memory,
  transactions: Transactions,
  seed: u8,
) {
  new_store(policy)
  var store = Store.open("store", memory), committed = Map<Text, Text>()
  for tag, transaction in transactions {
    var model = copy committed
    _ = store.begin()
    if not take_steps(edit store, edit model, transaction.steps, tag) {
      expect not policy.steals and store.peak_pages() > memory
    } else if transaction.ending is :abort {
      store.abort()
    } else if transaction.ending is not :crash {
      store.commit()
      committed = model
    }

    if transaction.ending is :commit_and_checkpoint { store.checkpoint() }
    if transaction.ending is :crash | :commit_and_crash {
      _ = take store
      Disk.restart(Int(seed) + tag)
      store = Store.open("store", memory)
      expect store.records() == committed
    }
  }

  expect store.records() == committed
}
