// Scripts for tests: generated transactions, and a kill to put among them.
import sim
import ./slots

pub type Key = a | b | c | d | e | f

// A value of this many slots. With four to a page, a few records fill a small pool.
pub type Length = Int where 1 <= it <= 6
pub type Page = Int where 0 <= it <= 3
pub type Action = put(Key, Length) | delete(Key) | get(Key) | flush(Page)
pub type Ending = commit | commit_and_checkpoint | abort

// Each one starts with a put, so that few workloads leave the files alone.
pub data Transaction { first: (Key, Length), rest: List<Action>, ending: Ending, then_flush: Page? }
  where rest.size <= 5

pub type Workload = List<Transaction> where 1 <= it.size <= 5
pub type Memory = Int where 1 <= it <= 4

// Each value repeats the `tag` and its line's number, so no two versions of a page share a half.
pub fn lines_of(workload: Workload, tag: Int = 0) -> List<Text> {
  var lines = List<Text>()
  for transaction in workload {
    lines.push("begin")
    first: List<Action> = [:put(transaction.first.0, transaction.first.1)]
    for action in first + transaction.rest {
      lines.push(match action {
        :put(key, length) => "put {key.name} {value("{tag}.{lines.size};", length)}"
        :delete(key) => "delete {key.name}"
        :get(key) => "get {key.name}"
        :flush(number) => "flush page {number}"
      })
    }

    lines.push(if transaction.ending is :abort { "abort" } else { "commit" })
    if transaction.then_flush is some(number) { lines.push("flush page {number}") }
    if transaction.ending is :commit_and_checkpoint { lines.push("checkpoint") }
  }

  lines
}

fn value(word: Str, length: Length) -> Text {
  word.repeat((length * slots.piece_size - 100) / word.size)
}

// A transaction that gives each of the one-letter keys the value 1.
pub fn put_each(keys: Str) -> Text {
  "begin\n" + keys.char_list().map(key => "put {key} 1\n").join("") + "commit\n"
}

pub type KillKind = no_kill | plain | after_write | during_write

pub const at_a_write: List<KillKind> = [:after_write, :during_write]
pub const real_kills: List<KillKind> = [:plain, :after_write, :during_write]

pub fn KillKind.line(self, write: Int) -> Text {
  match self {
    :no_kill => ""
    :plain => "kill"
    :after_write => "kill after write {write}"
    :during_write => "kill during write {write}"
  }
}

// Draws a kill of one of those kinds, and puts it anywhere from the index `earliest` to the end.
// Returns its index.
pub fn insert_kill(
  edit lines: List<Text>,
  kinds: [KillKind],
  write: Int,
  earliest: Int = 0,
) -> Int {
  at = earliest + Sim.below(lines.size + 1 - earliest)
  lines.insert(at, sim.one_of(kinds).line(write))
  at
}
