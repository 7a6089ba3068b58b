import io
import sim
import system { FakeDisk }
import unix { FakeProcess }
import ./folder
import ./policy { Policy }
import ./script { Script }
import ./store { Store }

with Fs, Disk, FileInfo, FileControl = FakeDisk.new(), Process = FakeProcess.new()

fn real_steps(source: Script, memory: Capacity) -> List<Step> {
  io.remove_tree("store")
  folder.create("store", Policy { steals: false, forces: false })
  var steps = List<Step>()
  _ = session.run(Store.open("store", memory), source, step => steps.push(step))
  steps
}

// Each record fills a page, so that a few lines crowd a small memory.
const page_count = 6

fn put(key: Int) -> Text { "put {key} {"x".repeat(3500)}" }

fn drawn_transaction() -> List<Text> {
  var lines: List<Text> = ["begin"]
  for _ in 0..Sim.below(4) {
    key = Sim.below(page_count)
    lines.push(sim.one_of([put(key), put(key), put(key), "get {key}", "delete {key}"]))
  }

  lines.push(sim.one_of(["commit", "commit", "abort"]))
  lines.push(sim.one_of(["", "", "get {Sim.below(page_count)}", "checkpoint"]))
  lines
}

type Transactions = Int where 1 <= it <= 8
type Capacities = Int where 1 <= it <= 4

// The last transaction is too large, so the answer turns on the exact count of writes before it.
test "a rehearsal refuses just when a real run does" (count: Transactions, memory: Capacities) {
  var lines = List<Text>()
  for _ in 0..count { lines.append(drawn_transaction()) }
  kill_at = Sim.below(lines.size + 1)
  lines.push("begin")
  for key in 0..page_count { lines.push(put(key)) }

  lines.insert(kill_at, "kill after write {Int.max_value()}")
  unlimited = real_steps(script.parse(lines.join("\n")), Int.max_value())
  expect Rehearsal.new(unlimited, Int.max_value()).refuses(memory)
  for write in 1..1000 {
    lines[kill_at] = "kill {sim.one_of(["after", "during"])} write {write}"
    steps = real_steps(script.parse(lines.join("\n")), memory)
    is_refused = steps.any(step => step.outcome is :refused(_))
    expect Rehearsal.new(unlimited, write).refuses(memory) == is_refused
    if is_refused { return }
  }

  panic("the last transaction was never reached")
}
