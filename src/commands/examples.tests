// The examples that README.md shows.
import server/scenarios { CommandResult, run_command }
import ../main { with_tool }
import ./output { row }

with scenarios

const readme: [u8] = embed "../../README.md"
const first: [u8] = embed "../../examples/first.txt"
pub const transfer: [u8] = embed "../../examples/transfer.txt"
const transfer_compared: [u8] = embed "../../examples/transfer.out"
const torn: [u8] = embed "../../examples/torn.txt"
const torn_compared: [u8] = embed "../../examples/torn.out"
const both: [u8] = embed "../../examples/both.txt"
const both_swept: [u8] = embed "../../examples/both.out"

// README.md sets a script or an output apart by indenting it, with a blank line on either side.
fn is_in_readme(text: Str) -> Bool {
  lines = text.lines().map(line => if line.is_empty() { "\n" } else { "    {line}\n" })
  readme.contains("\n\n{lines.join("")}\n")
}

test "README.md's first example runs as it's shown" {
  with_tool(() => {
    ran = run_command("compare -", first)
    expect ran.exit_code == 0 and ran.stdout.contains("RECORDS AFTERWARDS")
    expect is_in_readme(first.utf8_lossy()) and is_in_readme(ran.stdout)
  })
}

test "each example is compared as its .out file shows" {
  with_tool(() => {
    expect run_command("compare -", transfer)
      == CommandResult { stdout: transfer_compared.utf8_lossy() }
    expect run_command("compare -", torn) == CommandResult { stdout: torn_compared.utf8_lossy() }
  })
}

test "in the lesson's example, the full log needs both parts at the same kill point" {
  with_tool(() => {
    expect run_command("sweep -", both) == CommandResult { stdout: both_swept.utf8_lossy() }
    no_undo = run_command("compare - --without undo", both).stdout
    expect row(no_undo, "outcome") == ["safe", "partial", "safe", "partial"]
    expect row(no_undo, "ann")[3] == `"70"` and row(no_undo, "ivy")[3] == `"100"`
    no_redo = run_command("compare - --without redo", both).stdout
    expect row(no_redo, "outcome") == ["safe", "safe", "safe", "lost"]
  })
}
