// The row "memory needed" of `compare`.
import server/scenarios { run_command }
import ../main { with_tool }
import ../workload { put_each }
import ./examples { transfer }
import ./output { checked_output, row }

with scenarios

test "with the memory that they need, no policy refuses" {
  with_tool(() => {
    output = run_command("compare - --memory 3 --summary", transfer).stdout
    expect row(output, "memory needed (pages)") == ["3", "1", "3", "1"]
    expect row(output, "transactions refused") == ["0", "0", "0", "0"]
    expect not output.contains("SCRIPT") and not output.contains("REFUSALS")
  })
}

test "a kill at a write doesn't lower the memory needed" {
  with_tool(() => {
    source = "{put_each("abcde")}kill after write 1\n{put_each("fghijklm")}"
    output = checked_output("compare - --summary", source, "memory_kill_at_write.out")

    // The redo log is killed before it's refused anything, yet it needs what shadow pages need.
    expect row(output, "transactions refused") == ["1", "0", "0", "0"]
    expect row(output, "memory needed (pages)") == ["3", "1", "3", "1"]
  })
}

test "the memory needed is one that refuses nothing" {
  with_tool(() => {
    source = "{put_each("abcdefgh")}kill after write 1\n{put_each("iaejklm")}"
    output = checked_output("compare - --summary --memory 3", source, "memory_refuses_nothing.out")
    expect row(output, "transactions refused") == ["1", "0", "1", "0"]
    expect row(output, "memory needed (pages)") == ["4", "1", "4", "1"]
  })
}

test "a run that's killed before any refusal can need more memory than it had" {
  with_tool(() => {
    source = "begin\nput a 1\nkill during write 1\ncommit\n{put_each("bcdefghi")}"
    output = checked_output("compare - --summary", source, "memory_killed_early.out")
    expect row(output, "transactions refused") == ["0", "0", "0", "0"]
    expect row(output, "memory needed (pages)") == ["3", "1", "3", "1"]
  })
}

test "the lines after a plain kill need no memory" {
  with_tool(() => {
    source = "{put_each("a")}kill\n{put_each("bcdefghi")}"
    output = checked_output("compare - --summary", source, "memory_plain_kill.out")
    expect row(output, "memory needed (pages)") == ["1", "1", "1", "1"]
  })
}
