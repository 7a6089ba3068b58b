// Lays out the four policies' trials side by side.
import ./event { Event }
import ./excerpt { quote, shorten }
import ./layout { Section, Table }
import ./recovery { Omission }
import ./report
import ./session { Step }
import ./trial { Measure, Trial }

fn describe_all(events: [Event]) -> List<Text> { events.map(happened => happened.describe()) }

fn step_cells(step: Step) -> List<Text> {
  answer: List<Text> = match step.answer {
    :done => []
    :found(_, some(value)) => ["=> {quote(value)}"]
    :found(_, none) => ["=> absent"]
    :committed(transaction) => ["=> T{transaction} committed"]
    :aborted(transaction) => ["=> T{transaction} aborted"]
    :refused(refusal) => ["=> T{refusal.transaction} REFUSED"]
    :skipped => ["(skipped)"]
    :killed => ["=> KILLED"]
  }

  describe_all(step.events) + answer
}

fn add_script(edit table: Table<Trial>) {
  // A kill at a write can come on a different line under each policy.
  longest = table.results.max_by(trial => trial.steps.size) else return
  table.add_heading("SCRIPT")
  for index, step in longest.steps {
    label = if step.line is some(line) { "{line.number} {shorten(line.text)}" } else { "end" }
    table.add(label, trial => if trial.steps.get(index) is some(own) {
      step_cells(own)
    } else {
      []
    })
  }
}

fn add_costs(edit table: Table<Trial>) {
  table.add_heading("COST OF THE RUN")
  table.add_count("commits acknowledged", trial => {
    trial.steps.count(step => step.answer is :committed(_))
  })

  table.add_count("transactions refused", trial => trial.refusals.size)
  table.add_count("memory needed (pages)", trial => trial.memory_needed)
  for measure in Measure.all { table.add_count(measure.label, trial => trial.cost(measure)) }
}

fn add_recovery(edit table: Table<Trial>, is_summary: Bool) {
  table.add_heading("RECOVERY")
  if not is_summary {
    table.add("steps", trial => {
      if trial.recovery_steps.is_empty() { ["none"] } else { describe_all(trial.recovery_steps) }
    })
  }

  table.add_count("pages repaired", trial => Set.of(trial.repairs()).size)
  table.add_count("writes to repair them", trial => trial.repairs().size)
  table.add("records afterwards", trial => [trial.records?.size.with_commas() else "?"])
}

// The keys that any policy was left with, in order.
fn surviving_keys(trials: [Trial]) -> List<Text> {
  Set.of(trials.flat_map(trial => trial.records?.keys() else [])).keys().sorted()
}

fn add_records(edit table: Table<Trial>, keys: [Text]) {
  if keys.is_empty() { return }
  table.add_heading("RECORDS AFTERWARDS")
  for key in keys { table.add(shorten(key), trial => [record_cell(trial, key)]) }
}

fn record_cell(trial: Trial, key: Str) -> Text {
  records = trial.records else return "?"
  records.get(key).map(value => quote(value)) else "(absent)"
}

fn different_values(trials: [Trial], key: Str) -> List<Str> {
  var values = List<Str>()
  for trial in trials {
    if trial.records?.get(key) is some(value) { values.push_unique(value) }
  }

  values
}

// Lists the records that the table can't tell apart, as `show` would print them.
fn in_full(trials: [Trial], keys: [Text]) -> Text {
  is_lookalike = excerpt.lookalike_keys(keys)
  var section = Section("IN FULL")
  for index, key in keys {
    if not (is_lookalike[index] or excerpt.has_lookalike_values(different_values(trials, key))) {
      continue
    }

    for trial in trials {
      value = trial.records?.get(key) else continue
      section.add(trial.policy, report.record(key, value))
    }
  }

  section.render()
}

// A summary leaves out each line's writes, the steps of recovery and the records.
pub fn render(trials: [Trial], memory: Int, without: Omission?, is_summary: Bool) -> Text {
  var table = layout.table_of(trials, trial => trial.policy)
  if not is_summary { add_script(edit table) }
  add_costs(edit table)
  add_recovery(edit table, is_summary)
  if without is not none { table.add("outcome", trial => [trial.outcome().word()]) }
  keys = if is_summary { [] } else { surviving_keys(trials) }
  add_records(edit table, keys)

  var text = layout.memory_line(memory)
  if without is some(omission) { text.add("Recovery leaves out {omission.description}.\n") }
  text.add("\n")
  text.add(table.render())
  text.add(in_full(trials, keys))
  text + layout.refusals(trials.map(trial => (trial.policy, trial.refusals)))
}
