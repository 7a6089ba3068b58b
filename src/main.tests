// Runs the real main on a simulated machine. The tests here are of how a command fails or is
// stopped, and commands/ has a file for each other subject.
import tasks
import unix { SignalKind }
import server/scenarios { CommandResult, run_command, start_command, write_file }
import ./policy { shadow_pages, undo_log }

with scenarios

pub const five_records = "begin\nput a 1\nput b 2\nput c 3\nput d 4\nput e 5\ncommit\n"

pub fn with_tool(scene: fn()) { scenarios.run(main, autostart: false, scene) }

// Runs the scene on a machine that has an empty store called s.
pub fn with_store(policy: Policy, scene: fn()) {
  steal = if policy.steals { "yes" } else { "no" }
  force = if policy.forces { "yes" } else { "no" }
  with_tool(() => {
    expect run_command("create s --steal {steal} --force {force}") == CommandResult {}
    scene()
  })
}

pub fn complaint(exit_code: Int, message: Str) -> CommandResult {
  CommandResult { exit_code, stderr: "survive: {message}\n" }
}

test "a script with a mistake doesn't run at all" {
  with_store(shadow_pages, () => {
    expect run_command("run s -", five_records + "put f 6")
      == complaint(2, "line 8: no transaction is open, so begin one first")
    expect run_command("show s") == CommandResult {}
  })
}

test "a wrong flush is a mistake, and an unknown statement's message lists flush" {
  with_tool(() => {
    expect run_command("compare -", "begin\nput a 1\ncommit\nflush page -1\n")
      == complaint(2, "line 4: expected flush page N, with N from 0")
    expect run_command("compare -", "select") == complaint(
      2,
      "line 1: expected begin, put, get, delete, commit, abort, checkpoint, flush or kill",
    )
  })
}

test "each kind of failure has its message and exit code" {
  with_store(undo_log, () => {
    expect run_command("run s x") == complaint(2, `"x": no such file or folder`)
    expect run_command("show x") == complaint(2, "there's no store there, so create one first")
    expect run_command("run s - --memory 0").exit_code == 2
    expect run_command("create s --steal no --force no")
      == complaint(3, "can't create the store: it already exists")
    write_file("s/data", "x".repeat(4096))
    expect run_command("show s") == complaint(3, "the store is damaged: page 0 is corrupt")
  })
}

test "whenever a signal comes, it ends the command with no table and no files" {
  set_time_limit(120s)
  (signal, exit_code) = each((SignalKind.int, 130), (SignalKind.term, 143), (SignalKind.hup, 129))
  command = each("compare -", "sweep -")
  with_tool(() => {
    var delay = 1ms
    loop {
      running = start_command(command, piped_input: "begin\nput a 1\ncommit")
      _ = tasks.sleep(delay)
      if running.stdout() != "" { break }
      running.signal(signal)
      expect running.wait_for_exit(1s) == exit_code
      expect running.stdout() == "" and io.list_names("/tmp").is_empty()
      delay += 1ms
    }

    expect delay > 10ms
  })
}
