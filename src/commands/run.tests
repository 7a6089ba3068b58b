// `run`, `recover` and `show`, on a store that's kept.
import server/scenarios {
  CommandResult, check_all_or_nothing, check_concurrent, read_file_bytes, run_command, write_file,
}
import ../main { five_records, with_store }
import ../policy { all_policies, full_log, redo_log, shadow_pages, undo_log }
import ./output { checked_output }

with scenarios

fn data_file_has(text: Str) -> Bool {
  (read_file_bytes("s/data") else panic("a store has a data file")).contains(text)
}

// Transactions

test "records last from one run to the next" {
  with_store(each(all_policies), () => {
    expect run_command("run s -", five_records) == CommandResult { stdout: "T1 committed\n" }
    expect run_command("run s -", "begin\ndelete a\nput e two words\ncommit\nget a\nget e")
      == CommandResult { stdout: "T1 committed\na is absent\ne = two words\n" }
    expect run_command("show s") == CommandResult { stdout: "b = 2\nc = 3\nd = 4\ne = two words\n" }
  })
}

test "a transaction that doesn't fit is refused, with the pages that were held" {
  with_store(each(redo_log, shadow_pages), () => {
    expect run_command("run s - --memory 1", five_records) == CommandResult {
      exit_code: 1,
      stdout: "T1 refused at line 6: no room for page 1, as no-steal can't release page 0\n",
    }

    expect run_command("show s") == CommandResult {}
  })
}

test "a put of the same value is a change, and a delete of a missing record isn't" {
  with_store(undo_log, () => {
    source = "begin\nput a 1\ncommit\nbegin\nput a 1\ncommit\nbegin\ndelete z\ncommit\n"
      + "begin\nput b 1\nput c 1\nput d 1\nput e 1\n"
    traced = checked_output("run s - --trace --memory 1", source, "trace_changes.out")
    expect traced.contains("5: put a 1\n  log T2 old page 0\n")
    expect traced.contains("8: delete z\n9: commit\nT3 committed\n")
  })
}

test "two runs at once act as if one ran after the other" {
  with_store(each(all_policies), () => {
    write_file("first", "begin\nput a 1\nput b 1\ncommit")
    write_file("second", "begin\nput a 2\nput c 2\ncommit")
    check_concurrent("run s first", each("run s second", "show s"), reads: ["show s"], busy: [
      "another run is using the store",
    ])
  })
}

// Kills and recovery

test "a killed run is traced, and then recovered" {
  with_store(undo_log, () => {
    expect run_command("run s - --trace", "begin\nput a 1\nkill during write 1\ncommit").stdout
      == """
        recovery: undo log (steal, force)
          nothing to do
        1: begin
        2: put a 1
          log T1 old page 0
        3: kill during write 1
        4: commit
          sync log
          TORN write page 0 (force)
        killed at line 4

        """
    expect run_command("recover s").stdout == """
      recovery: undo log (steal, force)
        scan 1 log record
        T1 unfinished: undo
        write page 0 (undo)
        sync data
        empty log
        sync log

      """
    expect run_command("show s") == CommandResult {}
  })
}

test "after a refusal, a commit that's killed once its page table is written survives" {
  with_store(shadow_pages, () => {
    write_file(
      "lesson.txt",
      "begin\nput a 1\nput b 1\nput c 1\nput d 1\ncommit\n"
        + "# The get needs page 0, but page 1 is held.\nbegin\nput e 1\nget a\nput f 1\ncommit\n"
        + "get e\nbegin\nput a two  words\ndelete b\nkill after write 2\ncommit\n",
    )

    expect run_command("run s lesson.txt --memory 1") == CommandResult {
      exit_code: 1,
      stdout: "T1 committed\n"
        + "T2 refused at line 10: no room for page 0, as no-steal can't release page 1\n"
        + "e is absent\nkilled at line 18\n",
    }

    recovered = """
      recovery: shadow pages (no-steal, force)
        use table-a (version 2)
        empty table-b

      """
    expect run_command("recover s") == CommandResult { stdout: recovered }
    expect run_command("show s") == CommandResult { stdout: "a = two  words\nc = 1\nd = 1\n" }
  })
}

test "the switches decide what a killed run leaves in the data file" {
  policy = each(all_policies)
  with_store(policy, () => {
    _ = run_command("run s -", "begin\nput a finished\ncommit\nkill")
    expect data_file_has("finished") == policy.forces
    _ = run_command(
      "run s - --memory 1",
      five_records.replace("a 1", "a doubtful").replace("commit", "kill"),
    )
    expect data_file_has("doubtful") == policy.steals
    expect run_command("show s") == CommandResult { stdout: "a = finished\n" }
  })
}

test "a torn record is ignored, even if its value holds an envelope" {
  // These are the size and the checksum of an empty envelope at byte 190, which is where they land.
  value = ("x".repeat(24) + "\u{0}".repeat(8) + "\u{12}H>g").pad_end(600, 'x')
  with_store(redo_log, () => {
    source = "begin\nput ann 1\ncommit\nbegin\nput bob {value}\nkill during write 1\ncommit"
    expect run_command("run s -", source).stdout == "T1 committed\nkilled at line 7\n"
    expect run_command("show s") == CommandResult { stdout: "ann = 1\n" }
  })
}

test "whatever fails, a run's transaction is all there or not at all" {
  set_time_limit(120s)
  policy = each(all_policies)
  with_store(policy, () => {
    expect run_command("run s -", five_records + "kill").exit_code == 0
    write_file("move", "begin\nput a 0\nput e 6\ncommit")
    memory = if policy.steals { 1 } else { 2 }
    check_all_or_nothing("run s move --memory {memory}", reads: ["show s"])
  })
}

// Flushes

test "a flush is traced, and redo writes its page again" {
  with_store(full_log, () => {
    source = "begin\nput a 1\nput b 1\nput c 1\nput d 1\nput e 1\ncommit\nflush page 1\n"
      + "flush page 1\nflush page 7\nbegin\nput f 1\nput g 1\nput h 1\nflush page 0\n"
      + "put i 1\ncommit\nkill\n"
    traced = checked_output("run s - --trace", source, "trace_flushes.out")

    // The second flush finds its page unchanged, and the third finds none.
    expect traced.contains(
      "8: flush page 1\n  write page 1 (flush)\n9: flush page 1\n10: flush page 7\n11: begin\n"
    )

    recovered = """
      recovery: undo+redo log (steal, no-force)
        scan 10 log records
        T1 committed: redo
        T2 committed: redo
        write page 0 (redo)
        write page 1 (redo)
        write page 1 (redo)
        write page 2 (redo)
        sync data
        empty log
        sync log

      """
    expect run_command("recover s") == CommandResult { stdout: recovered }
  })
}

test "a flush prints nothing, and reaches the data file unless that takes steal" {
  policy = each(all_policies)
  with_store(policy, () => {
    source = "begin\nput a finished\ncommit\nflush page 0\nflush page 99999999999999999999\nkill"
    expect run_command("run s -", source)
      == CommandResult { stdout: "T1 committed\nkilled at line 6\n" }
    expect data_file_has("finished")
    expect run_command("run s -", "begin\nput a doubtful\nflush page 0\nget a\nkill")
      == CommandResult { stdout: "a = doubtful\nkilled at line 5\n" }
    expect data_file_has("doubtful") == policy.steals
    expect run_command("show s") == CommandResult { stdout: "a = finished\n" }
  })
}

test "a flush that takes steal shows that its page is held, and is no kill point" {
  with_store(redo_log, () => {
    source = "begin\nput a 1\ncommit\nbegin\nput a 2\nkill after write 1\nflush page 0\n"
      + "flush page 1\ncommit\n"
    traced = """
      recovery: redo log (no-steal, no-force)
        nothing to do
      1: begin
      2: put a 1
      3: commit
        log T1 new page 0
        log T1 commit
        sync log
      T1 committed
      4: begin
      5: put a 2
      6: kill after write 1
      7: flush page 0
        hold page 0 (no-steal)
      8: flush page 1
      9: commit
        log T2 new page 0
      killed at line 9

      """
    expect run_command("run s - --trace", source) == CommandResult { stdout: traced }
    expect run_command("run s -", "get a\nbegin\nput a 3\nflush page 0\nabort\nget a\n")
      == CommandResult { stdout: "a = 1\nT1 aborted\na = 1\n" }
  })
}
