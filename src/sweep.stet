// One policy's turn in a sweep. The script is run once. At each kill point, the files that a kill
// would leave are saved as a second store, which is recovered in three ways.
import ./aftermath
import ./drive { Kill }
import ./event { Write }
import ./folder
import ./history { History, Outcome }
import ./interrupt
import ./policy { Policy }
import ./pool { Capacity }
import ./recovery { Omission }
import ./replica { Replica }
import ./script { Line, Script }
import ./session { Refusal, Step }
import ./store { Store }
import ./unsynced { Unsynced }

pub type Point = write(kill: Kill, line: Int, write: Write) | end

pub data Row { point: Point, full: Outcome, without_undo: Outcome, without_redo: Outcome }

pub data Sweep { policy: Policy, rows: List<Row>, refusals: List<Refusal> }

type Sweeper {
  path: Path,  // The store that's recovered.
  memory: Capacity,
  counts_from: Int,  // Writes before this line of the script aren't kill points.
  replica: Replica,
  history: History = History.new(),
  writes: Size = 0,
  rows: List<Row> = [],
}

// Makes its stores in the folder `scratch`.
pub fn run(scratch: Path, policy: Policy, script: Script, memory: Capacity) -> Sweep {
  running: Path = "{scratch}/{policy.protection().name}"
  killed: Path = "{scratch}/{policy.protection().name}-killed"
  folder.create(running, policy)
  folder.create(killed, policy)
  var sweeper = Sweeper {
    path: killed,
    memory,
    counts_from: script.line_of_kill_at_write() else 1,
    replica: Replica.of(running, policy),
  }

  // allow(bypassed-provider): Only syncs are left out, and every other call is meant to be real.
  with Disk = Unsynced {} {
    var opened = Store.open(running, memory)
    opened.keep_changes()
    summary = session.run(opened, script.killed_at_end(), step => sweeper.follow(step))
    sweeper.add_row(:end, killed_in: none)
    Sweep { policy, rows: take sweeper.rows, refusals: summary.refusals }
  }
}

fn Sweeper.follow(edit self, step: Step) {
  for change in step.changes {
    if change is :write(_, _, _, write)
        and step.line is some(line)
        and line.number >= @counts_from {
      @writes += 1
      for tears in [true, false] {
        @replica.apply(change, tears)
        @add_row(:write(Kill { write: @writes, tears }, line.number, write), killed_in: line)
      }
    } else {
      @replica.apply(change)
    }
  }

  // This comes last, since a commit that's killed at its final write still isn't acknowledged.
  @history.follow(step)
}

fn Sweeper.add_row(edit self, point: Point, killed_in: Line?) {
  @rows.push(Row {
    point,
    full: @outcome(killed_in, without: none),
    without_undo: @outcome(killed_in, without: :undo),
    without_redo: @outcome(killed_in, without: :redo),
  })
}

fn Sweeper.outcome(self, killed_in: Line?, without: Omission?) -> Outcome {
  interrupt.stop_if_canceled()
  @replica.save(@path)
  @history.judge(aftermath.for_sweep(@path, @memory, without), killed_in)
}
