// What a comparison and a sweep's report are both made of.
import unicode
import ./policy { Policy }
import ./session { Refusal }

// A table with a column for each policy, whose cells come from that policy's item of `results`.
pub type Table<T> {
  pub readonly results: [T],
  policies: List<Policy>,
  pub readonly rows: List<List<Text>> = [],
}

pub fn table_of<T>(results: [T], policy_of: fn(T) -> Policy) -> Table<T> {
  Table { results, policies: results.map(policy_of) }
}

// Starts a part of the table, with the two rows that name each column.
pub fn Table.add_heading(edit self, title: Str) {
  var names: List<Text> = [title], switches: List<Text> = [""]
  for policy in @policies {
    names.push(policy.protection().title.upper_ascii())
    switches.push(policy.switches())
  }

  if not @rows.is_empty() { @rows.push([]) }
  @rows.append([names, switches])
}

// Adds as many rows as the fullest column has cells.
pub fn Table.add(edit self, label: Str, cells: fn(T) -> List<Text>) {
  columns = @results.map(cells)
  height = columns.map(column => column.size).max() else 0
  for depth in 0..max(height, 1) {
    var row: List<Text> = [if depth == 0 { label } else { "" }]
    for column in columns { row.push(column.get(depth) else "") }
    @rows.push(row)
  }
}

pub fn Table.add_count(edit self, label: Str, count: fn(T) -> Int) {
  @add(label, each => [count(each).with_commas()])
}

pub fn Table.render(self) -> Text { unicode.format_table(@rows, []) }

pub fn memory_line(memory: Int) -> Text {
  "Each policy has {memory.with_noun("page", "pages")} of memory.\n"
}

// A list below the table, in which each line is about one policy. It's left out if it's empty.
pub type Section { title: Str, lines: Text = "" }

pub fn Section.new(title: Str) -> Section { Section { title } }

// The line ends with its newline.
pub fn Section.add(edit self, policy: Policy, line: Str) {
  @lines.add("{policy.protection().title}: {line}")
}

pub fn Section.render(self) -> Text {
  if @lines.is_empty() { "" } else { "\n{@title}\n{@lines}" }
}

pub fn refusals(by_policy: [(Policy, List<Refusal>)]) -> Text {
  var section = Section("REFUSALS")
  for (policy, refused) in by_policy {
    for refusal in refused { section.add(policy, "{refusal.explain()}\n") }
  }

  section.render()
}
