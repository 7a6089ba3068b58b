// Finds the least memory with which a policy refuses none of a script.
//
// That's usually the most pages that it had to hold at once. But a redo log with less memory writes
// committed pages sooner, so a kill at a write may strike before the line that needed the most.
// Neither more memory nor less is sure to bring that kill forward, so the sizes have to be tried.
import ./drive { WriteCount }
import ./event { Event }
import ./folder
import ./page
import ./policy { Policy }
import ./pool { Capacity }
import ./rehearsal { Rehearsal }
import ./script { Script }
import ./session { Step }
import ./store { Store }

// `steps` are those of a run with any memory. A further run keeps its store at `scratch`.
pub fn pages_needed(scratch: Path, policy: Policy, script: Script, steps: [Step]) -> Int {
  // However many sizes there are to try, the script is run once at most.
  claim Store.open.calls.size <= 1

  if policy.protection() is :redo_log and script.kill_at_write() is some(kill) {
    unlimited = run_unlimited(scratch, policy, script.with_endless_wait())
    rehearsed = Rehearsal.new(unlimited, kill.write)
    for memory in sizes_to_try(unlimited, kill.write) {
      if not rehearsed.refuses(memory) { return memory }
    }

    return most_pages(unlimited)
  }

  // A refused transaction never shows its full size.
  is_refused = steps.any(step => step.outcome is :refused(_))
  if is_refused { most_pages(run_unlimited(scratch, policy, script)) } else { most_pages(steps) }
}

fn most_pages(steps: [Step]) -> Int { steps.last()?.pages_needed else 0 }

fn run_unlimited(scratch: Path, policy: Policy, script: Script) -> List<Step> {
  folder.create(scratch, policy)
  var steps = List<Step>()
  _ = session.run(Store.open(scratch, Int.max_value()), script, step => steps.push(step))
  steps
}

// The sizes that are too small for some step of a run with no limit, but might be killed by then,
// smallest first. To rehearse every size would be slow for a very large transaction.
fn sizes_to_try(unlimited: [Step], fatal_write: WriteCount) -> List<Capacity> {
  var sizes = List<Capacity>(), needed = 1, countdown = Countdown {}
  for step in unlimited {
    if step.line?.statement is some(:kill_later(_)) { countdown.writes_left = fatal_write }

    for happened in step.events { countdown.count(happened) }
    for memory in needed..step.pages_needed {
      if countdown.may_have_struck(memory) { sizes.push(memory) }
    }

    needed = max(needed, step.pages_needed)
  }

  sizes
}

// How soon a kill could strike, if each committed page were written as early as it can be.
type Countdown {
  writes_left: Int? = none,
  unwritten: Set<page.Number> = Set(),  // The pages that only the log had at the kill point's line.
}

fn Countdown.count(edit self, happened: Event) {
  if edit @writes_left is some(left) {
    // A new page counts twice, as if it went to the data file at once and not at a checkpoint.
    if happened is :wrote(write, _) and write is not :page(_, :checkpoint) { left -= 1 }
    if logged_page(happened) is not none { left -= 1 }
  } else if logged_page(happened) is some(number) {
    @unwritten.add(number)
  } else if happened is :emptied(:log) {
    @unwritten.clear()
  }
}

fn logged_page(happened: Event) -> page.Number? {
  if happened is :wrote(:log(entry), _) and entry.kind is :new_page(number) { number } else { none }
}

fn Countdown.may_have_struck(self, memory: Int) -> Bool {
  @writes_left is some(left) and left <= min(memory, @unwritten.size)
}
