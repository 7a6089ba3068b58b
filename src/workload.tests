// Generated transactions, written out as a script.
import ./slots

pub type Key = a | b | c | d | e | f

// A value of this many slots. With four to a page, a few records fill a small pool.
pub type Length = Int where 1 <= it <= 6
pub type Page = Int where 0 <= it <= 3
pub type Action = put(Key, Length) | delete(Key) | get(Key) | flush(Page)
pub type Ending = commit | commit_and_checkpoint | abort

// Each one starts with a put, so that few workloads leave the files alone.
pub data Transaction { first: (Key, Length), rest: List<Action>, ending: Ending, then_flush: Page? }
  where rest.size <= 5

pub type Workload = List<Transaction> where 1 <= it.size <= 5
pub type Memory = Int where 1 <= it <= 4

// Each value repeats the `tag` and its line's number, so no two versions of a page share a half.
pub fn lines_of(workload: Workload, tag: Int = 0) -> List<Text> {
  var lines = List<Text>()
  for transaction in workload {
    lines.push("begin")
    first: List<Action> = [:put(transaction.first.0, transaction.first.1)]
    for action in first + transaction.rest {
      lines.push(match action {
        :put(key, length) => "put {key.name} {value("{tag}.{lines.size};", length)}"
        :delete(key) => "delete {key.name}"
        :get(key) => "get {key.name}"
        :flush(number) => "flush page {number}"
      })
    }

    lines.push(if transaction.ending is :abort { "abort" } else { "commit" })
    if transaction.then_flush is some(number) { lines.push("flush page {number}") }
    if transaction.ending is :commit_and_checkpoint { lines.push("checkpoint") }
  }

  lines
}

fn value(word: Str, length: Length) -> Text {
  word.repeat((length * slots.piece_size - 100) / word.size)
}
