import ./policy { all_policies }
import ./session { Outcome }

// A value can be any text, so only the quotes keep it from being read as the program's own words.
fn is_quoted(cell: Str) -> Bool {
  cell.size >= 2 and cell.starts_with(`"`) and cell.ends_with(`"`)
}

test "a line's cell is in quotes just if it's a value" (events: List<Event>, outcome: Outcome) {
  step = Step { line: none, events, outcome }
  expect step_cells(step).count(cell => is_quoted(cell.trim_prefix("=> ")))
    == if outcome is :found(_, some(_)) { 1 } else { 0 }
}

fn trial_leaving(take records: Map<Text, Text>) -> Trial {
  Trial {
    policy: all_policies[0],
    steps: [],
    refusals: [],
    pages_needed: 0,
    recovery_steps: [],
    records,
  }
}

test "a record's cell is in quotes just if the record is there" (value: Text) {
  trials = [trial_leaving(Map.of_pairs([("ann", value)])), trial_leaving(Map())]
  var table = Table { trials }
  table.add_records()
  expect table.rows.last() is some([_, kept, lost]) and is_quoted(kept) and not is_quoted(lost)
}
