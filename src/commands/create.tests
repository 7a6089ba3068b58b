// `create`, run as a user would.
import io
import server/scenarios { CommandResult, check_concurrent, run_command }
import ../main { complaint, with_tool }

with scenarios

// A simulated machine's working folder starts with a folder in it, for a server's data.
fn in_empty_folder(scene: fn()) {
  with_tool(() => {
    io.remove_tree("data")
    scene()
  })
}

test "a store can be made in the folder that I'm in, and used at once" {
  in_empty_folder(() => {
    expect run_command("create . --steal yes --force no") == CommandResult {}
    expect run_command("run . -", "begin\nput ann 100\ncommit\nbegin\nput ann 0\nkill\n")
      == CommandResult { stdout: "T1 committed\nkilled at line 6\n" }
    expect run_command("create . --steal no --force yes")
      == complaint(3, "can't create the store: it already exists")
    expect run_command("show .") == CommandResult { stdout: "ann = 100\n" }
  })
}

test "two creates at once act as if one ran after the other" {
  in_empty_folder(() => {
    name = each(".", "missing")
    check_concurrent(
      "create {name} --steal no --force yes",
      each("create {name} --steal yes --force no", "create {name} --steal no --force yes"),
    )
  })
}
