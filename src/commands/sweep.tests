// `sweep`. A kill point's cells are its line, its write and the outcomes of its three recoveries.
import server/scenarios { run_command }
import ../main { complaint, with_tool }
import ./output { checked_output, row, section }
import ./without { committed_transfer, open_transfer }

with scenarios

test "a sweep counts writes from the line of a kill at a write" {
  with_tool(() => {
    source = open_transfer + "kill during write 2\ncommit\n"
    output = checked_output("sweep -", source, "sweep_from_kill.out")
    expect row(section(output, "undo log (steal, force)"), "during 1")
      == ["15", "write page 0 (force)", "keeps T2", "unreadable", "safe"]
    expect row(output, "tried") == ["7", "7", "7", "7"]
  })
}

test "a sweep of a script with no kill counts from the top, and has no shutdown" {
  with_tool(() => {
    source = "begin\nput a 1\ncommit\nbegin\nput a 2\n"
    output = checked_output("sweep -", source, "sweep_no_kill.out")
    expect row(section(output, "undo log (steal, force)"), "during 1")
      == ["2", "log T1 old page 0", "keeps none", "safe", "safe"]

    // A shutdown would have written T1's page to the data file.
    expect row(section(output, "redo log (no-steal, no-force)"), "end")
      == ["keeps T1", "safe", "lost"]
  })
}

test "a sweep ends at a plain kill, and its summary lists the refusals" {
  with_tool(() => {
    source = open_transfer + "abort\nbegin\nput bob 5\ncommit\nkill\nbegin\nput cat 0\ncommit\n"
    output = checked_output("sweep - --memory 1 --summary", source, "sweep_plain_kill.out")
    expect row(output, "tried") == ["13", "29", "17", "35"]
    expect section(output, "REFUSALS").count("T3 refused at line 13") == 2
  })
}

test "a sweep tries each flush that writes" {
  with_tool(() => {
    source = committed_transfer + "kill after write 1\nflush page 1\nflush page 0\n"
    output = checked_output("sweep -", source, "sweep_flushes.out")
    expect row(section(output, "redo log (no-steal, no-force)"), "after 1")
      == ["14", "write page 1 (flush)", "keeps T2", "safe", "partial"]

    // With force, the commit has left nothing to flush, so there's only the end.
    expect row(output, "tried") == ["1", "1", "5", "5"]
  })
}

test "a script with a mistake isn't swept" {
  with_tool(() => {
    expect run_command("sweep -", "begin\nput a 1\nkill\nkill after write 1\n")
      == complaint(2, "line 4: a script can have only one kill point")
  })
}
