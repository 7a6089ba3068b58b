// Lays out the four policies' sweeps: a table for each, and then their totals side by side.
import unicode
import ./comparison
import ./history { Outcome }
import ./policy { undo_log }
import ./report
import ./sweep { Row, Sweep }

fn full_recovery_cell(outcome: Outcome) -> Text {
  match outcome {
    :safe(some(transaction)) => "keeps T{transaction}"
    :safe(none) => "keeps none"
    :unreadable | :lost | :partial => outcome.word()
  }
}

fn cells(row: Row) -> List<Text> {
  point: List<Text> = match row.point {
    :write(kill, line, write) => [
      "{if kill.tears { "during" } else { "after" }} {kill.write}",
      "{line}",
      write.describe(),
    ]
    :end => ["end", "", ""]
  }

  point + [full_recovery_cell(row.full), row.without_undo.word(), row.without_redo.word()]
}

fn kill_points(sweep: Sweep) -> Text {
  var rows: List<List<Text>> = [
    ["KILL", "LINE", "WRITE", "FULL RECOVERY", "WITHOUT UNDO", "WITHOUT REDO"],
  ]

  for row in sweep.rows { rows.push(cells(row)) }
  "{report.heading(sweep.policy)}\n{unicode.format_table(rows, [])}\n"
}

fn total(label: Str, sweeps: [Sweep], is_counted: fn(Row) -> Bool) -> List<Text> {
  var row: List<Text> = [label]
  for sweep in sweeps { row.push(sweep.rows.count(is_counted).with_commas()) }
  row
}

fn totals(sweeps: [Sweep]) -> Text {
  rows = comparison.heading("KILL POINTS", sweeps.map(sweep => sweep.policy)) + [
    total("tried", sweeps, _ => true),
    total("unsafe with full recovery", sweeps, row => row.full is not :safe(_)),
    total("unsafe without undo", sweeps, row => row.without_undo is not :safe(_)),
    total("unsafe without redo", sweeps, row => row.without_redo is not :safe(_)),
  ]

  unicode.format_table(rows, [])
}

// A summary leaves out each policy's table.
pub fn render(sweeps: [Sweep], memory: Int, is_summary: Bool) -> Text {
  var text = comparison.memory_line(memory) + "\n"
  if not is_summary {
    for sweep in sweeps { text.add(kill_points(sweep)) }
  }

  text + totals(sweeps) + comparison.refusals(sweeps.map(sweep => (sweep.policy, sweep.refusals)))
}

test "a full recovery that isn't safe shows its outcome, and is counted" {
  row = Row { point: :end, full: :partial, without_undo: :safe(1), without_redo: :safe(1) }
  expect cells(row) == ["end", "", "", "partial", "safe", "safe"]
  sweep = Sweep { policy: undo_log, rows: [row], refusals: [] }
  expect totals([sweep]).contains("unsafe with full recovery  1\nunsafe without undo        0\n")
}
