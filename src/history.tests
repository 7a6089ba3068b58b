import ./session { Refusal }

// Judges the records after a run of the script that's killed in its last line. An abort stands for
// a refusal too.
fn judged(source: Str, found: Records?, is_refused: Bool = false) -> Outcome {
  lines = script.parse(source.replace(";", "\n")).lines
  var history = History.new(), transaction = 0
  for index, line in lines {
    if line.statement is :begin { transaction += 1 }
    answer: session.Answer = match line.statement {
      _ if index == lines.size - 1 => :killed
      :commit => :committed(transaction)
      :abort if is_refused => :refused(Refusal { transaction, line: 0, wanted: 0, held: [] })
      :abort => :aborted(transaction)
      else => :done
    }

    history.follow(Step { line, events: [], answer })
  }

  history.judge(found, lines.last())
}

// Reads records such as "a1 b2".
fn records(text: Str) -> Records {
  Map.of(text.words().list(), word => ("{word[..1]}", "{word[1..]}"))
}

const two_commits = "begin; put a 1; put b 1; commit; begin; put a 2; delete b; commit; "

test "the outcome is the first word that fits" {
  source = two_commits + "begin; put a 3; put c 3; kill"
  expect judged(source, none) == :unreadable
  expect judged(source, records("a2")) == :safe(2)
  expect judged(source, records(each("", "b1 a1"))) == :lost
  expect judged(source, records(each("a1", "a2 b1", "a3", "a3 c3", "a2 z1"))) == :partial
}

test "a transaction that's killed inside its commit may be there, but only whole" {
  source = two_commits + "begin; put a 3; put c 3; commit"
  expect judged(source, records("a2")) == :safe(2)
  expect judged(source, records("a3 c3")) == :safe(3)
  expect judged(source, records("a3")) == :partial
}

test "one that changes no record is only kept once it's acknowledged" {
  source = two_commits + "begin; put a 2; commit"
  expect judged(source, records("a2")) == :safe(2)
  expect judged(source + "; kill", records("a2")) == :safe(3)
}

test "records that have come back to what they were are safe, and not lost" {
  expect judged(two_commits + "begin; delete a; commit; kill", records("")) == :safe(3)
  expect judged(two_commits + "begin; delete a; commit", records("")) == :safe(3)
  expect judged("kill", records("")) == :safe(none)
}

test "an aborted or refused transaction is no part of any commit" {
  source = "begin; put a 1; abort; begin; put b 2; commit; kill"
  is_refused = each(false, true)
  expect judged(source, records("b2"), is_refused) == :safe(2)
  expect judged(source, records(each("a1", "a1 b2")), is_refused) == :partial
}
