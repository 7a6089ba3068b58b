// One policy's turn in a comparison: a new store, the script, a recovery and what was left.
import ./aftermath
import ./event { Event }
import ./folder
import ./history { History, Outcome, Records }
import ./page
import ./policy { Policy }
import ./pool { Capacity }
import ./recovery { Omission }
import ./script { Script }
import ./session { Refusal, Step }
import ./sizing
import ./store { Store }

pub data Trial {
  policy: Policy,
  steps: List<Step>,
  refusals: List<Refusal>,
  // The least memory with which nothing is refused, if no kill at a write comes. It's above the
  // run's own peak if a refusal or that kill kept the run from a line that needs more.
  memory_needed: Int,
  recovery_steps: List<Event>,
  records: Records?,  // There are none if the store is unreadable.
}

// Makes its stores in the folder `scratch`.
pub fn run(
  scratch: Path,
  policy: Policy,
  script: Script,
  memory: Capacity,
  without: Omission? = none,
) -> Trial {
  name = policy.protection().name
  path: Path = "{scratch}/{name}"
  folder.create(path, policy)
  var steps = List<Step>()
  summary = session.run(Store.open(path, memory), script, step => steps.push(step))
  recovered = aftermath.for_comparison(path, memory, without)

  memory_needed = sizing.memory_needed("{scratch}/{name}-sizing", policy, script, summary)
  Trial {
    policy,
    steps,
    refusals: summary.refusals,
    memory_needed,
    recovery_steps: recovered.steps,
    records: recovered.records,
  }
}

pub fn Trial.outcome(self) -> Outcome {
  var history = History.new()
  for step in @steps { history.follow(step) }
  history.judge(@records, killed_in: @steps.last()?.line)
}

pub table Measure | label: Str {
  pages_read      | "pages read"
  pages_written   | "data pages written"
  old_pages       | "old pages logged (undo)"
  new_pages       | "new pages logged (redo)"
  endings         | "commits and aborts logged"
  page_tables     | "page tables written"
  bytes           | "bytes written"
  syncs           | "syncs"
}

// How much the event adds to the measure.
fn Measure.of(self, happened: Event) -> Int {
  match happened {
    :wrote(write, bytes) | :tore(write, bytes) => {
      counted: Measure = match write {
        :page(_, _) => :pages_written
        :page_table => :page_tables
        :log(entry) => match entry.kind {
          :old_page(_) => :old_pages
          :new_page(_) => :new_pages
          :commit | :abort => :endings
        }
      }

      if self is :bytes { bytes } else if self == counted { 1 } else { 0 }
    }
    :read_page(_) | :reloaded(_) => if self is :pages_read { 1 } else { 0 }
    :synced(_) => if self is :syncs { 1 } else { 0 }
    :held(_) | :emptied(_) | :copied(_) => 0
    :scanned_log(_) | :ignored_torn_record | :judged(_, _) | :chose_table(_, _) => 0
  }
}

// The cost of running the script, with its shutdown and without its recovery.
pub fn Trial.cost(self, measure: Measure) -> Int {
  @steps.sum(step => step.events.sum(happened => measure.of(happened)))
}

// The page that each of recovery's writes went to. Redo and undo can write one several times.
pub fn Trial.repairs(self) -> List<page.Number> {
  @recovery_steps.filter_map(happened => {
    :wrote(:page(number, _), _) = happened else return none
    number
  })
}
