// `compare --without`, whose recoveries leave out undo or redo.
import server/scenarios { CommandResult, run_command }
import ../main { with_store, with_tool }
import ../policy { redo_log }
import ./output { checked_output, row }

with scenarios

// Ann is on page 0 and eve on page 1, and a transfer between them is under way.
pub const open_transfer = "begin\nput ann 100\nput bob 100\nput cat 100\nput dan 100\ncommit\n"
  + "begin\nput eve 100\ncommit\ncheckpoint\nbegin\nput ann 70\nput eve 130\n"

// The same transfer, once it has committed.
pub const committed_transfer =
  "begin\nput ann 100\nput bob 100\nput cat 100\nput dan 100\nput eve 100\n"
    + "commit\ncheckpoint\nbegin\nput ann 70\nput eve 130\ncommit\n"

test "without undo, a stolen page shows half of a transfer" {
  with_tool(() => {
    source = open_transfer + "kill\n"
    output = checked_output("compare - --without undo --memory 1", source, "without_undo.out")
    expect row(output, "outcome") == ["safe", "partial", "safe", "partial"]
    expect row(output, "ann") == [`"100"`, `"70"`, `"100"`, `"70"`]
    expect row(output, "eve") == [`"100"`, `"100"`, `"100"`, `"100"`]
  })
}

test "without redo, only the pages that were evicted show their commits" {
  with_tool(() => {
    source =
      open_transfer + "commit\nbegin\nput fay 1\nput gus 1\nput hal 1\nput ivy 1\ncommit\nkill\n"
    output = checked_output("compare - --without redo --summary", source, "without_redo.out")
    expect row(output, "records afterwards") == ["9", "9", "5", "5"]
    expect row(output, "outcome") == ["safe", "safe", "partial", "partial"]
  })
}

test "without redo, a flush of one page shows half of a transfer" {
  with_tool(() => {
    source = committed_transfer + "flush page 0\nkill\n"
    output = checked_output("compare - --without redo", source, "without_redo_flushed.out")
    expect row(output, "outcome") == ["safe", "safe", "partial", "partial"]
    expect row(output, "ann") == [`"70"`, `"70"`, `"70"`, `"70"`]
    expect row(output, "eve") == [`"130"`, `"130"`, `"100"`, `"100"`]
  })
}

test "without either, a torn page is unreadable and a logged commit is lost" {
  with_tool(() => {
    source = "begin\nput ann 100\ncommit\nbegin\nput ann 70\nkill during write 1\ncommit\n"
    output = checked_output("compare - --without both", source, "without_both.out")
    expect row(output, "outcome") == ["safe", "unreadable", "lost", "lost"]
    expect row(output, "ann") == [`"100"`, "?", "(absent)", "(absent)"]
  })
}

test "only compare can leave out a part, and only undo, redo or both" {
  with_store(redo_log, () => {
    _ = run_command("run s -", "begin\nput a 1\ncommit\nkill")
    command = each(
      "compare - --without log",
      "compare - --without none",
      "compare - --without",
      "sweep - --without undo",
      "create t --steal no --force no --without redo",
      "run s - --without redo",
      "recover s --without redo",
      "show s --without redo",
    )

    refused = run_command(command, "begin\nput a 1\ncommit\n")
    expect refused.exit_code == 2 and refused.stdout == "" and refused.stderr.contains("without")
    expect run_command("show s") == CommandResult { stdout: "a = 1\n" }
  })
}
