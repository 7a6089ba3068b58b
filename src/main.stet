// The command line. README.md describes the commands and the script.
import cli
import cores
import error
import io
import system
import ./comparison
import ./drive { Damaged, Drive, Killed }
import ./folder { InUse, NotAStore }
import ./interrupt { Interrupted }
import ./log
import ./pager { Pager, Refused }
import ./policy { Policy, all_policies }
import ./pool { Capacity }
import ./recovery { Omission }
import ./replica { Replica }
import ./report
import ./script { Mistake, Script }
import ./session
import ./shadow { Shadow }
import ./store { Store }
import ./sweep
import ./sweep_report
import ./trial

// Runs transactions under four page-writing policies, and compares what they cost.
type Command =
  | compare(script: cli.FileOrDash, CompareOptions)  // run a script under all four policies
  | sweep(script: cli.FileOrDash, SweepOptions)  // try every kill point under all four policies
  | create(store: cli.File, Switches)  // make an empty store with one policy
  | run(store: cli.File, script: cli.FileOrDash, RunOptions)  // run a script on a store
  | recover(store: cli.File)  // recover a store, and print the steps
  | show(store: cli.File)  // recover a store, and print its records

type Switch = yes | no

data Switches {
  steal: Switch,  // whether unfinished changes may reach the data file
  force: Switch,  // whether finished changes must reach it at commit
}

const default_memory = 2

// Recovery doesn't use the pool, and with no transaction open, any page can make way for the next.
const memory_to_read = 1

data CompareOptions {
  memory: Capacity = default_memory,  // how many pages fit in memory
  summary: Bool,                      // print only the totals
  without: Omission?,                 // leave this part out of each recovery
}

data SweepOptions {
  memory: Capacity = default_memory,  // how many pages fit in memory
  summary: Bool,                      // print only the totals
}

data RunOptions {
  memory: Capacity = default_memory,  // how many pages fit in memory
  trace: Bool,                        // print every read, write and sync
}

Command is cli.Cli
Switches is cli.Cli { steal as "--steal", force as "--force" }
CompareOptions is cli.Cli { memory as "-m --memory PAGES", without as "--without" }
SweepOptions is cli.Cli { memory as "-m --memory PAGES" }
RunOptions is cli.Cli { memory as "-m --memory PAGES" }

// A store's files change only through its drive, which records each change and is only asked by the
// functions that keep the order of writes. The exception is the copy that a sweep recovers.
claim never uses files except [
  files.read,
  io.with_temp_folder,
  io.lock,
  folder.create,
  folder.sync_names,
  Drive.open,
  Drive.write,
  Drive.sync,
  Drive.empty,
  Replica.save,
]

// A temporary folder is only made where a signal can't leave it behind.
claim never uses io.with_temp_folder except [interrupt.with_scratch]

claim never uses Replica.save except [sweep.run]

claim never uses Drive.write except [Drive.write_page, log.append, Shadow.commit]

claim never uses Drive.write_page except [
  Pager.write_to_data_file,
  Pager.roll_back,
  recovery.restore,
  Shadow.commit,
]

// Each of these is proved to log just its own kind of record, so only a commit can log one.
claim never uses log.append except [
  Pager.change_frame,
  Pager.log_new_page,
  Pager.abort,
  Pager.commit,
]

// A log is only emptied where it's proved that the data file has all that it needs from it.
claim never uses Drive.empty except [log.empty, shadow.recover, Shadow.commit]
claim never uses log.empty except [Pager.checkpoint, recovery.recover]

const exit_refused: u8 = 1
const exit_bad_request: u8 = 2
const exit_failed: u8 = 3

data UnreadableScript { cause: io.Error }

fn read_script(path: Path?) -> Script {
  source = io.reader_or_stdin(path).read_all() catch cause { fail UnreadableScript { cause } }
  script.parse(source)
}

fn compare(script: Script, options: CompareOptions) {
  // Watching for signals makes each sync slower, so the policies wait for theirs side by side.
  trials = interrupt.with_scratch(scratch => {
    cores.map(
      all_policies,
      policy => trial.run(scratch, policy, script, options.memory, options.without),
    )
  })

  io.write_stdout(comparison.render(trials, options.memory, options.without, options.summary))
}

fn sweep_script(script: Script, options: SweepOptions) {
  sweeps = interrupt.with_scratch(scratch => {
    cores.map(all_policies, policy => sweep.run(scratch, policy, script, options.memory))
  })

  io.write_stdout(sweep_report.render(sweeps, options.memory, options.summary))
}

fn run_script(take opened: Store, script: Script, is_traced: Bool) -> u8 {
  if is_traced {
    io.write_stdout(report.recovery(opened.policy(), opened.recovery_steps))
  }

  // Nothing is buffered, so that each commit is acknowledged as soon as it's safe.
  summary = session.run(opened, script, step => {
    text = report.step(step, is_traced)
    if not text.is_empty() { io.write_stdout(text) }
  })

  if summary.refusals.is_empty() { 0 } else { exit_refused }
}

fn perform(command: Command) -> u8 {
  // A store that the user keeps always gets its full recovery, and its real syncs.
  claim before recovery.recover(_, _, without) {
    without is none or command is :compare(_, _) | :sweep(_, _)
  }

  claim command is :sweep(_, _) or sweep.run never called

  match command {
    :compare(source, options) => compare(read_script(source.path()), options)
    :sweep(source, options) => sweep_script(read_script(source.path()), options)
    :create(path, switches) => {
      policy = Policy { steals: switches.steal is :yes, forces: switches.force is :yes }
      folder.create(path.path(), policy)
    }
    :run(path, source, options) => {
      // The script comes first, so that one with a mistake leaves the store as it is.
      parsed = read_script(source.path())
      return run_script(Store.open(path.path(), options.memory), parsed, options.trace)
    }
    :recover(path) => {
      opened = Store.open(path.path(), memory_to_read)
      io.write_stdout(report.recovery(opened.policy(), opened.recovery_steps))
    }
    :show(path) => {
      var opened = Store.open(path.path(), memory_to_read)
      io.with_stdout(add => opened.each_record((key, value) => add(report.record(key, value))))
    }
  }

  0
}

fn complain(exit_code: u8, message: Str) -> u8 {
  io.report(exit_code, "survive: {system.unquoted_line(message)}")
}

fn main() -> u8 {
  command = cli.read<Command>("survive") catch e { return cli.report(e) }
  perform(command) catch failure {
    match failure {
      UnreadableScript(e) => complain(exit_bad_request, "{e.cause}")
      Mistake(e) => complain(exit_bad_request, "line {e.line}: {e.problem.message}")
      NotAStore(_) => complain(exit_bad_request, "there's no store there, so create one first")
      InUse(_) => complain(exit_failed, "another run is using the store")
      Damaged(e) => complain(exit_failed, "the store is damaged: {e.problem}")
      Interrupted(_) => {
        work = if command is :sweep(_, _) { "sweep" } else { "comparison" }
        complain(exit_failed, "the {work} was interrupted")
      }
      error.Error(e) => complain(exit_failed, "can't create the store: {e}")
      io.Error(e) => complain(exit_failed, "{e}")
      Killed(_) | Refused(_) => panic("only a script's line is killed or refused")
    }
  }
}
