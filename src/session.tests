import system { FakeDisk }
import unix { FakeProcess }
import ./fresh { new_store }
import ./policy { redo_log }

with Fs, Disk, FileInfo, FileControl = FakeDisk.new(), Process = FakeProcess.new()

// Runs the lines with one page of memory and a redo log, and leaves out the plain answers.
fn answers(lines: [Str]) -> List<Answer> {
  new_store(redo_log)
  var found = List<Answer>()
  _ = run(Store.open("store", 1), script.parse(lines.join("\n")), step => {
    if step.answer is not :done { found.push(step.answer) }
  })

  found
}

const too_large = "begin\nput a 1\nput b 1\nput c 1\nput d 1\nput e 1"
const refusal = Refusal { transaction: 1, line: 6, wanted: 1, held: [0] }

test "the rest of a refused transaction is skipped, and the script goes on" {
  expect answers([too_large, "put f 1", "commit", "begin", "get a", "commit"])
    == [:refused(refusal), :skipped, :skipped, :found("a", none), :committed(2)]
  expect refusal.explain()
    == "T1 refused at line 6: no room for page 1, as no-steal can't release page 0"
}

test "a flush is skipped with the rest of a refused transaction" {
  expect answers([too_large, "flush page 0", "commit", "flush page 0"])
    == [:refused(refusal), :skipped, :skipped]
}

test "a kill point inside a refused transaction still strikes" {
  expect answers([too_large, "kill", "commit"]) == [:refused(refusal), :killed]
}

test "a commit that's killed isn't acknowledged" {
  expect answers(["begin", "put a 1", "kill after write 2", "commit", "get a"]) == [:killed]
}

test "a kill whose write never comes strikes at the end, before the shutdown" {
  expect answers(["begin", "put a 1", "kill after write 9", "commit"]) == [:committed(1), :killed]
  expect Fs.files["store/data"].is_empty()
}

test "the end of a script aborts an open transaction, and leaves nothing to recover" {
  expect answers(["begin", "put a 1", "commit", "begin", "put a 2"]) == [:committed(1), :aborted(2)]
  var reopened = Store.open("store", 1)
  expect reopened.recovery_steps.is_empty()
  expect reopened.get("a") == "1"
}
