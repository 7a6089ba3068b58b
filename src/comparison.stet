// Lays out the four policies' trials side by side.
import unicode
import ./event { Event }
import ./layout { Section, Table }
import ./recovery { Omission }
import ./report
import ./session { Step }
import ./trial { Measure, Trial }

// A student's own text is cut to this width, so that one long value doesn't push the columns apart.
const text_width = 24

// A table replaces some characters and drops others, so it's what it would show that's cut.
fn shorten(text: Str) -> Text {
  shown = unicode.format_table([[text]], [])
  unicode.truncate(shown.trim_suffix("\n"), text_width)
}

// The quotes tell a value such as "absent" from the table's own words.
fn quote(value: Str) -> Text { "\"{shorten(value)}\"" }

fn describe_all(events: [Event]) -> List<Text> { events.map(happened => happened.describe()) }

fn step_cells(step: Step) -> List<Text> {
  outcome: List<Text> = match step.outcome {
    :done => []
    :found(_, some(value)) => ["=> {quote(value)}"]
    :found(_, none) => ["=> absent"]
    :committed(transaction) => ["=> T{transaction} committed"]
    :aborted(transaction) => ["=> T{transaction} aborted"]
    :refused(refusal) => ["=> T{refusal.transaction} REFUSED"]
    :skipped => ["(skipped)"]
    :killed => ["=> KILLED"]
  }

  describe_all(step.events) + outcome
}

fn add_script(edit table: Table<Trial>) {
  // A kill at a write can come on a different line under each policy.
  longest = table.results.max_by(trial => trial.steps.size) else return
  table.add_heading("SCRIPT")
  for index, step in longest.steps {
    label = if step.line is some(line) { "{line.number} {shorten(line.text)}" } else { "end" }
    table.add(label, trial => if trial.steps.get(index) is some(own) {
      step_cells(own)
    } else {
      []
    })
  }
}

fn add_costs(edit table: Table<Trial>) {
  table.add_heading("COST OF THE RUN")
  table.add_count("commits acknowledged", trial => {
    trial.steps.count(step => step.outcome is :committed(_))
  })

  table.add_count("transactions refused", trial => trial.refusals.size)
  table.add_count("memory needed (pages)", trial => trial.pages_needed)
  for measure in Measure.all { table.add_count(measure.label, trial => trial.cost(measure)) }
}

fn add_recovery(edit table: Table<Trial>, is_summary: Bool) {
  table.add_heading("RECOVERY")
  if not is_summary {
    table.add("steps", trial => {
      if trial.recovery_steps.is_empty() { ["none"] } else { describe_all(trial.recovery_steps) }
    })
  }

  table.add_count("pages repaired", trial => Set.of(trial.repairs()).size)
  table.add_count("writes to repair them", trial => trial.repairs().size)
  table.add("records afterwards", trial => [trial.records?.size.with_commas() else "?"])
}

// The keys that any policy was left with, in order.
fn surviving_keys(trials: [Trial]) -> List<Text> {
  Set.of(trials.flat_map(trial => trial.records?.keys() else [])).keys().sorted()
}

fn add_records(edit table: Table<Trial>, keys: [Text]) {
  if keys.is_empty() { return }
  table.add_heading("RECORDS AFTERWARDS")
  for key in keys { table.add(shorten(key), trial => [record_cell(trial, key)]) }
}

fn record_cell(trial: Trial, key: Str) -> Text {
  records = trial.records else return "?"
  records.get(key).map(value => quote(value)) else "(absent)"
}

// What a reader can see of a cell. That's not an invisible character, which kind of space or accent
// it has, or a space at its end.
fn appearance(cell: Str) -> Text {
  var seen = ""
  for char in cell.chars {
    if char.is_space() {
      seen.add(" ".repeat(unicode.char_width(char)))
    } else if not unicode.is_default_ignorable(char) {
      seen.push_char(char)
    }
  }

  unicode.nfc(seen.trim_end())
}

fn has_lookalike_values(trials: [Trial], key: Str) -> Bool {
  var values = List<Str>()
  for trial in trials {
    if trial.records?.get(key) is some(value) { values.push_unique(value) }
  }

  values.size > 1 and Set.of(values.map(value => appearance(quote(value)))).size < values.size
}

// Lists the records that the table can't tell apart. This is empty if there are none.
fn in_full(trials: [Trial], keys: [Text]) -> Text {
  labels = keys.map(key => appearance(shorten(key)))
  var uses = Map<Text, Int>(), section = Section("IN FULL")
  for label in labels { uses.increment(label) }
  for index, key in keys {
    if uses[labels[index]] == 1 and not has_lookalike_values(trials, key) { continue }
    for trial in trials {
      value = trial.records?.get(key) else continue
      section.add(trial.policy, report.record(key, value))
    }
  }

  section.render()
}

// A summary leaves out each line's writes, the steps of recovery and the records.
pub fn render(trials: [Trial], memory: Int, without: Omission?, is_summary: Bool) -> Text {
  var table = layout.table_of(trials, trial => trial.policy)
  if not is_summary { add_script(edit table) }
  add_costs(edit table)
  add_recovery(edit table, is_summary)
  if without is not none { table.add("outcome", trial => [trial.outcome().word()]) }
  keys = if is_summary { [] } else { surviving_keys(trials) }
  add_records(edit table, keys)

  var text = layout.memory_line(memory)
  if without is some(omission) { text.add("Recovery leaves out {omission.description}.\n") }
  text.add("\n")
  text.add(table.render())
  text.add(in_full(trials, keys))
  text + layout.refusals(trials.map(trial => (trial.policy, trial.refusals)))
}
