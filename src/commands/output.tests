// Reads long outputs. A test checks all of one against its file in expected/, and then names the
// lines that it's about.
import server/scenarios { CommandResult, run_command }

const expected_files = embed "expected/"

// Runs the command on the script, which has to succeed and print exactly what that file has.
pub fn checked_output(command: Str, source: Str, file: Str) -> Text {
  (_, expected) = expected_files.first_where(((name, _)) => name == file) else panic("no such file")
  ran = run_command(command, source)
  expect ran == CommandResult { stdout: expected.utf8_lossy() }
  ran.stdout
}

// The cells of the first row that has the label, apart from any blank ones.
pub fn row(output: Str, label: Str) -> List<Text> {
  line = output.lines().first_where(line => line.starts_with("{label}  ")) else panic("no such row")
  line[label.size..].split_text("  ").map(cell => "{cell.trim()}").filter(cell => cell != "")
}

// What stands between the line that is just that title and the next blank one.
pub fn section(output: Str, title: Str) -> Text {
  (_, some(rest)) = output.cut_text("\n{title}\n") else panic("no such section")
  rest.cut_text("\n\n").0.trim_end()
}
