// Lays out the four policies' sweeps: a table for each, and then their totals side by side.
import unicode
import ./history { Outcome }
import ./layout
import ./policy { undo_log }
import ./report
import ./sweep { Row, Sweep }

fn full_recovery_cell(outcome: Outcome) -> Text {
  match outcome {
    :safe(some(transaction)) => "keeps T{transaction}"
    :safe(none) => "keeps none"
    :unreadable | :lost | :partial => outcome.word()
  }
}

fn cells(row: Row) -> List<Text> {
  point: List<Text> = match row.point {
    :write(kill, line, write) => [
      "{if kill.tears { "during" } else { "after" }} {kill.write}",
      "{line}",
      write.describe(),
    ]
    :end => ["end", "", ""]
  }

  point + [full_recovery_cell(row.full), row.without_undo.word(), row.without_redo.word()]
}

fn kill_points(sweep: Sweep) -> Text {
  var rows: List<List<Text>> = [
    ["KILL", "LINE", "WRITE", "FULL RECOVERY", "WITHOUT UNDO", "WITHOUT REDO"],
  ]

  for row in sweep.rows { rows.push(cells(row)) }
  "{report.heading(sweep.policy)}\n{unicode.format_table(rows, [])}\n"
}

fn totals(sweeps: [Sweep]) -> Text {
  var table = layout.table_of(sweeps, sweep => sweep.policy)
  table.add_heading("KILL POINTS")
  table.add_count("tried", sweep => sweep.rows.size)
  table.add_count("unsafe with full recovery", sweep => count_unsafe(sweep, row => row.full))
  table.add_count("unsafe without undo", sweep => count_unsafe(sweep, row => row.without_undo))
  table.add_count("unsafe without redo", sweep => count_unsafe(sweep, row => row.without_redo))
  table.render()
}

fn count_unsafe(sweep: Sweep, outcome_of: fn(Row) -> Outcome) -> Int {
  sweep.rows.count(row => outcome_of(row) is not :safe(_))
}

// A summary leaves out each policy's table.
pub fn render(sweeps: [Sweep], memory: Int, is_summary: Bool) -> Text {
  var text = layout.memory_line(memory) + "\n"
  if not is_summary {
    for sweep in sweeps { text.add(kill_points(sweep)) }
  }

  text + totals(sweeps) + layout.refusals(sweeps.map(sweep => (sweep.policy, sweep.refusals)))
}

test "a full recovery that isn't safe shows its outcome, and is counted" {
  row = Row { point: :end, full: :partial, without_undo: :safe(1), without_redo: :safe(1) }
  expect cells(row) == ["end", "", "", "partial", "safe", "safe"]
  sweep = Sweep { policy: undo_log, rows: [row], refusals: [] }
  expect totals([sweep]).contains("unsafe with full recovery  1\nunsafe without undo        0\n")
}
