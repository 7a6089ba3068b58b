import sim
import system { FakeDisk }
import unix { FakeProcess }
import ./fresh { try_script }
import ./policy { Policy, all_policies, shadow_pages }
import ./script { Line }
import ./session { Answer }
import ./workload { Memory, Workload, insert_kill, lines_of, real_kills }

with Fs, Disk, FileInfo, FileControl = FakeDisk.new(), Process = FakeProcess.new()

// A value can be any text, so only the quotes keep it from being read as the program's own words.
fn is_quoted(cell: Str) -> Bool {
  cell.size >= 2 and cell.starts_with(`"`) and cell.ends_with(`"`)
}

test "a line's cell is in quotes just if it's a value" (events: List<Event>, answer: Answer) {
  step = Step { line: none, events, answer }
  expect step_cells(step).count(cell => is_quoted(cell.trim_prefix("=> ")))
    == if answer is :found(_, some(_)) { 1 } else { 0 }
}

fn trial_leaving(take records: Map<Text, Text>?, policy: Policy = shadow_pages) -> Trial {
  Trial { policy, steps: [], refusals: [], memory_needed: 0, recovery_steps: [], records }
}

test "a record's cell is in quotes just if the record is there" (value: Text) {
  trials = [trial_leaving(Map.of_pairs([("ann", value)])), trial_leaving(Map())]
  var table = layout.table_of(trials, trial => trial.policy)
  add_records(edit table, surviving_keys(trials))
  expect table.rows.last() is some([_, kept, lost]) and is_quoted(kept) and not is_quoted(lost)
}

// Each kind of character, with what a table shows for it and how many columns that takes.
table Symbol | raw: Str           | shown: Str         | columns: Int {
  letter     | "x"                | "x"                | 1
  wide       | "日"               | "日"               | 2
  accented   | "e\u{301}"         | "e\u{301}"         | 1
  emoji      | "\u{2764}\u{fe0f}" | "\u{2764}\u{fe0f}" | 2
  tab        | "\t"               | "�"                | 1
  null       | "\u{0}"            | "�"                | 1
  escape     | "\u{1b}"           | "�"                | 1
  next_line  | "\u{85}"           | "�"                | 1
  separator  | "\u{2028}"         | "�"                | 1
  override   | "\u{202e}"         | "�"                | 1
  isolate    | "\u{2066}"         | "�"                | 1
  mark       | "\u{200e}"         | ""                 | 0
}

// The rows that are printed for one policy, with one space between their words.
fn printed_rows(trial: Trial, is_summary: Bool = false) -> List<Text> {
  render([trial], 1, none, is_summary).lines().map(row => row.words().list().join(" "))
}

type Repeats = Int where 1 <= it <= 15

fn plain_cut(symbols: [Symbol]) -> Text {
  var kept = copy symbols, ending = ""
  while kept.sum(symbol => symbol.columns) + ending.char_count() > 24 {
    _ = kept.pop()
    ending = "…"
  }

  kept.map(symbol => symbol.shown).join("") + ending
}

test "a key, a value, an answer and a line show all that fits in 24 columns, and no more" (
  runs: List<(Symbol, Repeats)>,
) {
  symbols = [Symbol.letter] + runs.flat_map(((symbol, count)) => List.filled(count, symbol))
  text = symbols.map(symbol => symbol.raw).join("")
  line = Line { number: 7, text, statement: :get(text) }
  var trial = trial_leaving(Map.of_pairs([(text, text)]))
  trial.steps = [Step { line, events: [], answer: :found(text, text) }]

  rows = printed_rows(trial)
  cut = plain_cut(symbols)
  expect rows.has("7 {cut} => \"{cut}\"")
  expect rows.has("{cut} \"{cut}\"")
}

test "the counts of repairs agree with the recovery steps that are shown" (
  workload: Workload,
  memory: Memory,
) {
  set_time_limit(120s)
  var lines = lines_of(workload)
  _ = insert_kill(edit lines, real_kills, write: 3, earliest: lines.size - 2)
  without = sim.one_of([none, some(Omission.undo), some(Omission.redo)])
  tried = try_script(each(all_policies), lines.join("\n"), memory, without)

  rows = printed_rows(tried)
  start = rows.find_where(row => row.starts_with("RECOVERY")) else panic("it's always there")
  written = rows[start..].filter_map(row => (try row.cut_text("write page ").1).cut(' ').0.to_int())
  for shown in [rows, printed_rows(tried, is_summary: true)] {
    expect shown.has("pages repaired {Set.of(written).size}")
    expect shown.has("writes to repair them {written.size}")
  }
}

// Texts that look the same in a table have the same number.
table Sample | text: Str                    | look: Int {
  short      | "ab"                         | 1
  marked     | "a\u{200e}b"                 | 1
  zero_width | "a\u{200b}b"                 | 1
  other      | "ac"                         | 2
  fitting    | "123456789012345678901234"   | 3
  long       | "1234567890123456789012345"  | 4
  longer     | "12345678901234567890123456" | 4
  dotted     | "12345678901234567890123…"   | 4
  other_long | "0234567890123456789012345"  | 5
  control    | "a\u{1}"                     | 6
  escape     | "a\u{1b}"                    | 6
  replaced   | "a�"                         | 6
  composed   | "\u{e9}"                     | 7
  decomposed | "e\u{301}"                   | 7
  spaced     | "a b"                        | 8
  no_break   | "a\u{a0}b"                   | 8
}

// Each policy's records, unless it's unreadable.
type Stores = [Map<Sample, Sample>?; 4]

fn is_mistaken_for(a: Sample, b: Sample) -> Bool { a != b and a.look == b.look }

fn plain_listing(stores: Stores) -> Text {
  all = stores.flat_map(store => store?.entry_list() else [])
  var text = ""
  for key in Sample.all.sorted_by(sample => sample.text) {
    values = all.filter(record => record.key == key).map(record => record.value)
    if all.any(record => is_mistaken_for(record.key, key))
        or values.any(a => values.any(b => is_mistaken_for(a, b))) {
      for index, store in stores {
        value = store?.get(key) else continue
        text.add("{all_policies[index].protection().title}: {key.text} = {value.text}\n")
      }
    }
  }

  text
}

fn expect_plain_listing(stores: Stores) {
  trials = List.filled_by(4, index => {
    records = stores[index].map(store => {
      Map.of_pairs(store.map((key, value) => ("{key.text}", "{value.text}")))
    })

    trial_leaving(records, all_policies[index])
  })

  expected = plain_listing(stores)
  listed = render(trials, 1, none, is_summary: false).cut_text("\n\nIN FULL\n").1
  expect listed == if expected.is_empty() { none } else { some(expected[..]) }
  expect not render(trials, 1, none, is_summary: true).contains("IN FULL")
}

test "just the records that could be mistaken for others are listed in full" (stores: Stores) {
  expect_plain_listing(stores)
}

test "any two keys, or two values of one key, can be told apart" {
  for a in Sample.all {
    for b in Sample.all {
      first = Map.of_pairs([(a, a)])
      expect_plain_listing([first, none, Map(), Map.of_pairs([(a, b)])])
      expect_plain_listing([first, none, Map(), Map.of_pairs([(b, a)])])
    }
  }
}

test "a space at the end can't be seen in a key, but can inside a value's quotes" {
  keys = [trial_leaving(Map.of_pairs([("a", "1"), ("a\u{a0}", "2")]))]
  expect render(keys, 1, none, is_summary: false)
    .ends_with("IN FULL\nshadow pages: a = 1\nshadow pages: a\u{a0} = 2\n")
  values = ["1", "1\u{a0}"].map(value => trial_leaving(Map.of_pairs([("a", "{value}")])))
  expect not render(values, 1, none, is_summary: false).contains("IN FULL")
}
