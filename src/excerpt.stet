// How a table shows a student's own text, and which texts it leaves a reader unable to tell apart.
import unicode

// Text is cut to this width, so that one long value doesn't push the columns apart.
const text_width = 24

// A table replaces some characters and drops others, so it's what it would show that's cut.
pub fn shorten(text: Str) -> Text {
  shown = unicode.format_table([[text]], [])
  unicode.truncate(shown.trim_suffix("\n"), text_width)
}

// The quotes tell a value such as "absent" from the table's own words.
pub fn quote(value: Str) -> Text { "\"{shorten(value)}\"" }

// What a reader can see of a cell. That's not an invisible character, which kind of space or accent
// it has, or a space at its end.
fn appearance(cell: Str) -> Text {
  var seen = ""
  for char in cell.chars {
    if char.is_space() {
      seen.add(" ".repeat(unicode.char_width(char)))
    } else if not unicode.is_default_ignorable(char) {
      seen.push_char(char)
    }
  }

  unicode.nfc(seen.trim_end())
}

// For each of the keys, which are all different, whether another looks like it once it's shortened.
pub fn lookalike_keys(keys: [Text]) -> List<Bool> {
  labels = keys.map(key => appearance(shorten(key)))
  var uses = Map<Text, Int>()
  for label in labels { uses.increment(label) }
  labels.map(label => uses[label] > 1)
}

// Whether two of the values, which are all different, look alike once they're quoted.
pub fn has_lookalike_values(values: [Str]) -> Bool {
  values.size > 1 and Set.of(values.map(value => appearance(quote(value)))).size < values.size
}
