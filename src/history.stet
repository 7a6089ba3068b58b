// What a run was told had committed, and how the records that a recovery left compare with that.
import ./script { Line }
import ./session { Step }

pub type Records = Map<Text, Text>

// What a recovery came to.
pub type Outcome =
  | unreadable
  | safe(keeps: Int?)  // The records are as that transaction left them, or as they were at first.
  | lost
  | partial

pub fn Outcome.word(self) -> Str {
  match self {
    :unreadable => "unreadable"
    :safe(_) => "safe"
    :lost => "lost"
    :partial => "partial"
  }
}

// A deletion has no value.
data RecordChange { key: Text, value: Text? }

// `end` is how many changes had been made by then.
data Commit { transaction: Int, end: Size }

// This keeps changes, since the records after each commit would take far more memory.
pub type History {
  changes: List<RecordChange> = [],  // The acknowledged ones, and then the open transaction's.
  commits: List<Commit> = [],
  begun: Int = 0,
}
  claim every commit in @commits { commit.end <= @changes.size }
  claim every commit in @commits { commit.end <= @acknowledged_end() }

pub fn History.new() -> History { History {} }

fn History.acknowledged_end(self) -> Size { @commits.last()?.end else 0 }

pub fn History.follow(edit self, step: Step) {
  match step.answer {
    :done => match step.line?.statement {
      some(:begin) => @begun += 1
      some(:put(key, value)) => @changes.push(RecordChange { key, value })
      some(:delete(key)) => @changes.push(RecordChange { key, value: none })
      else => {}
    }
    :committed(transaction) => @commits.push(Commit { transaction, end: @changes.size })
    :aborted(_) | :refused(_) => @changes.truncate(@acknowledged_end())
    :found(_, _) | :skipped | :killed => {}
  }
}

// Judges the records that were found after a kill in that line. A damaged store has none.
pub fn History.judge(self, found: Records?, killed_in: Line?) -> Outcome {
  // It's the first word that fits.
  claim (result is :unreadable) == (found is none)
  claim if found is some(records) {
    (result is :safe(_))
      == (leave(@changes, @acknowledged_end(), records)
        or (killed_in?.statement is some(:commit) and leave(@changes, @changes.size, records)))
  }

  claim if found is some(records) and result is not :safe(_) {
    (result is :lost)
      == (leave(@changes, 0, records)
        or any commit in @commits { leave(@changes, commit.end, records) })
  }

  records = found else return :unreadable
  is_match = matches_after_each(@changes, records)
  if is_match[@acknowledged_end()] { return :safe(@commits.last()?.transaction) }
  if killed_in?.statement is some(:commit) and is_match[@changes.size] { return :safe(@begun) }
  if is_match[0] or @commits.any(commit => is_match[commit.end]) { :lost } else { :partial }
}

// The key's value after the first `count` changes.
spec fn value_after(changes: [RecordChange], count: Int, key: Text) -> Text? {
  if count <= 0 or count > changes.size {
    none
  } else if changes[count - 1].key == key {
    changes[count - 1].value
  } else {
    value_after(changes, count - 1, key)
  }
}

// Whether the first `count` changes leave just those records.
spec fn leave(changes: [RecordChange], count: Int, records: Records) -> Bool {
  every key: Text { records.get(key) == value_after(changes, count, key) }
}

fn matches_after_each(changes: [RecordChange], records: Records) -> List<Bool> {
  claim result.size == changes.size + 1
  claim every count in 0..=changes.size { result[count] == leave(changes, count, records) }

  var wrong_keys = Set.of(records.keys())
  var is_match: List<Bool> = [wrong_keys.is_empty()]
  for index, change in changes {
    invariant is_match.size == index + 1
    invariant every count in 0..=index { is_match[count] == leave(changes, count, records) }
    invariant every key: Text {
      wrong_keys.has(key) == (records.get(key) != value_after(changes, index, key))
    }

    if records.get(change.key) == change.value {
      wrong_keys.swap_remove(change.key)
    } else {
      wrong_keys.add(change.key)
    }

    is_match.push(wrong_keys.is_empty())
  }

  is_match
}
