// The costs and the recovery that `compare` shows.
import server/scenarios { run_command }
import ../main { with_tool }
import ./examples { transfer }
import ./output { checked_output, row }

with scenarios

test "an empty script costs nothing" {
  with_tool(() => {
    expect row(run_command("compare -").stdout, "bytes written") == ["0", "0", "0", "0"]
  })
}

test "the same write falls before one policy's commit and after another's" {
  with_tool(() => {
    output = run_command("compare -", "begin\nput ann 1\nkill after write 1\ncommit").stdout
    expect row(output, "records afterwards") == ["0", "0", "0", "0"]
    later = run_command("compare -", "begin\nkill after write 2\nput ann 1\ncommit").stdout
    expect row(later, "commits acknowledged") == ["0", "0", "0", "0"]
    expect row(later, "ann") == [`"1"`, "(absent)", `"1"`, "(absent)"]
  })
}

test "a page that recovery writes twice is repaired once" {
  with_tool(() => {
    output = run_command("compare - --summary", transfer).stdout
    expect row(output, "pages repaired") == ["0", "3", "2", "3"]
    expect row(output, "writes to repair them") == ["0", "3", "2", "5"]
  })
}

test "a flush counts in the costs, and its page isn't written twice" {
  with_tool(() => {
    source = "begin\nput a 1\nput b 1\nput c 1\nput d 1\nput e 1\ncommit\nflush page 0\n"
      + "flush page 1\nbegin\nput a 2\ncommit\nget e\n"
    output = checked_output("compare - --summary", source, "flush_costs.out")

    // Without force, those are the two flushes, and page 0 once more for T2.
    expect row(output, "data pages written") == ["3", "3", "3", "3"]
  })
}

test "a flush in a refused transaction costs nothing" {
  with_tool(() => {
    source = "begin\nput a 1\nput b 1\nput c 1\nput d 1\ncommit\nbegin\nput a 2\nput e 1\n"
      + "flush page 0\ncommit\nkill\n"
    output = checked_output("compare - --summary --memory 1", source, "flush_refused.out")
    expect row(output, "transactions refused") == ["1", "0", "1", "0"]
    expect row(output, "data pages written") == ["1", "3", "0", "1"]
  })
}
