import io
import sim
import system { FakeDisk }
import unix { FakeProcess }
import ./policy { all_policies }
import ./script { Line }
import ./session { Outcome }
import ./workload { Memory, Workload, lines_of }

with Fs, Disk, FileInfo, FileControl = FakeDisk.new(), Process = FakeProcess.new()

// A value can be any text, so only the quotes keep it from being read as the program's own words.
fn is_quoted(cell: Str) -> Bool {
  cell.size >= 2 and cell.starts_with(`"`) and cell.ends_with(`"`)
}

test "a line's cell is in quotes just if it's a value" (events: List<Event>, outcome: Outcome) {
  step = Step { line: none, events, outcome }
  expect step_cells(step).count(cell => is_quoted(cell.trim_prefix("=> ")))
    == if outcome is :found(_, some(_)) { 1 } else { 0 }
}

fn trial_leaving(take records: Map<Text, Text>) -> Trial {
  Trial {
    policy: all_policies[0],
    steps: [],
    refusals: [],
    pages_needed: 0,
    recovery_steps: [],
    records,
  }
}

test "a record's cell is in quotes just if the record is there" (value: Text) {
  trials = [trial_leaving(Map.of_pairs([("ann", value)])), trial_leaving(Map())]
  var table = Table { trials }
  table.add_records()
  expect table.rows.last() is some([_, kept, lost]) and is_quoted(kept) and not is_quoted(lost)
}

// Each kind of character, with what a table shows for it and how many columns that takes.
table Symbol | raw: Str           | shown: Str         | columns: Int {
  letter     | "x"                | "x"                | 1
  wide       | "日"               | "日"               | 2
  accented   | "e\u{301}"         | "e\u{301}"         | 1
  emoji      | "\u{2764}\u{fe0f}" | "\u{2764}\u{fe0f}" | 2
  tab        | "\t"               | "�"                | 1
  null       | "\u{0}"            | "�"                | 1
  escape     | "\u{1b}"           | "�"                | 1
  next_line  | "\u{85}"           | "�"                | 1
  separator  | "\u{2028}"         | "�"                | 1
  override   | "\u{202e}"         | "�"                | 1
  isolate    | "\u{2066}"         | "�"                | 1
  mark       | "\u{200e}"         | ""                 | 0
}

// The rows that are printed for one policy, with one space between their words.
fn printed_rows(trial: Trial, is_summary: Bool = false) -> List<Text> {
  render([trial], 1, none, is_summary).lines().map(row => row.words().list().join(" "))
}

type Repeats = Int where 1 <= it <= 15

fn plain_cut(symbols: [Symbol]) -> Text {
  var kept = copy symbols, ending = ""
  while kept.sum(symbol => symbol.columns) + ending.char_count() > 24 {
    _ = kept.pop()
    ending = "…"
  }

  kept.map(symbol => symbol.shown).join("") + ending
}

test "a key, a value, an answer and a line show all that fits in 24 columns, and no more" (
  runs: List<(Symbol, Repeats)>,
) {
  symbols = [Symbol.letter] + runs.flat_map(((symbol, count)) => List.filled(count, symbol))
  text = symbols.map(symbol => symbol.raw).join("")
  line = Line { number: 7, text, statement: :get(text) }
  var trial = trial_leaving(Map.of_pairs([(text, text)]))
  trial.steps = [Step { line, events: [], outcome: :found(text, text) }]

  rows = printed_rows(trial)
  cut = plain_cut(symbols)
  expect rows.has("7 {cut} => \"{cut}\"")
  expect rows.has("{cut} \"{cut}\"")
}

test "the counts of repairs agree with the recovery steps that are shown" (
  workload: Workload,
  memory: Memory,
) {
  set_time_limit(120s)
  var lines = lines_of(workload)
  kill = sim.one_of(["kill", "kill after write 3", "kill during write 3"])
  lines.insert(lines.size - Sim.below(3), kill)
  without = sim.one_of([none, some(Omission.undo), some(Omission.redo)])
  io.make_folders("scratch")
  tried = trial.run("scratch", each(all_policies), script.parse(lines.join("\n")), memory, without)

  rows = printed_rows(tried)
  start = rows.find_where(row => row.starts_with("RECOVERY")) else panic("it's always there")
  written = rows[start..].filter_map(row => (try row.cut_text("write page ").1).cut(' ').0.to_int())
  for shown in [rows, printed_rows(tried, is_summary: true)] {
    expect shown.has("pages repaired {Set.of(written).size}")
    expect shown.has("writes to repair them {written.size}")
  }
}
