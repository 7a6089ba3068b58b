// Finds the least memory with which a policy refuses none of a script.
//
// That's usually the most pages that it had to hold at once. But a redo log with less memory writes
// committed pages sooner, so a kill at a write may strike before the line that needed the most.
// Neither more memory nor less is sure to bring that kill forward, so the sizes have to be tried.
import io
import ./drive { Kill }
import ./event { Event }
import ./folder
import ./page
import ./policy { Policy }
import ./pool { Capacity }
import ./script { Script }
import ./session { Step }
import ./store { Store }

// `steps` are those of a run with any memory. Further runs keep their store at `scratch`.
pub fn pages_needed(scratch: Path, policy: Policy, script: Script, steps: [Step]) -> Int {
  // However many sizes there are to try, the script is run once at most.
  claim Store.open.calls.size <= 1

  // A refused transaction never shows its full size, and with other memory the kill may move.
  kill = script.kill_at_write()
  can_kill_move = kill is not none and policy.protection() is :redo_log
  if not can_kill_move and not steps.any(step => step.outcome is :refused(_)) {
    return most_pages(steps)
  }

  var unlimited = List<Step>()
  run_afresh(scratch, policy, script.with_endless_wait(), Int.max_value(), step => {
    unlimited.push(step)
  })

  for memory in sizes_to_try(unlimited, kill) {
    if refuses_nothing(scratch, policy, script, memory) { return memory }
  }

  most_pages(unlimited)
}

fn most_pages(steps: [Step]) -> Int { steps.last()?.pages_needed else 0 }

fn run_afresh<E>(
  scratch: Path,
  policy: Policy,
  script: Script,
  memory: Capacity,
  report: fn(Step) fails E,
) {
  io.remove_tree(scratch, durable: false)
  folder.create(scratch, policy)
  _ = session.run(Store.open(scratch, memory), script, report)
}

data TooSmall {}

fn refuses_nothing(scratch: Path, policy: Policy, script: Script, memory: Capacity) -> Bool {
  run_afresh(scratch, policy, script, memory, step => {
    if step.outcome is :refused(_) { fail TooSmall {} }
  }) catch TooSmall(_) {
    return false
  }

  true
}

// The sizes that are too small for some step of a run with no limit, but might be killed by then,
// smallest first. To try every size would take thousands of runs for one large transaction.
fn sizes_to_try(unlimited: [Step], kill: Kill?) -> List<Capacity> {
  fatal_write = kill?.write else return []
  var sizes = List<Capacity>(), needed = 1, countdown = Countdown {}
  for step in unlimited {
    if step.line?.statement is some(:kill_later(_)) { countdown.writes_left = fatal_write }

    for happened in step.events { countdown.count(happened) }
    for memory in needed..step.pages_needed {
      if countdown.may_have_struck(memory) { sizes.push(memory) }
    }

    needed = max(needed, step.pages_needed)
  }

  sizes
}

// How soon a kill could strike, if each committed page were written as early as it can be.
type Countdown {
  writes_left: Int? = none,
  unwritten: Set<page.Number> = Set(),  // The pages that only the log had at the kill point's line.
}

fn Countdown.count(edit self, happened: Event) {
  if edit @writes_left is some(left) {
    // A new page counts twice, as if it went to the data file at once and not at a checkpoint.
    if happened is :wrote(write, _) and write is not :page(_, :checkpoint) { left -= 1 }
    if logged_page(happened) is not none { left -= 1 }
  } else if logged_page(happened) is some(number) {
    @unwritten.add(number)
  } else if happened is :emptied(:log) {
    @unwritten.clear()
  }
}

fn logged_page(happened: Event) -> page.Number? {
  if happened is :wrote(:log(entry), _) and entry.kind is :new_page(number) { number } else { none }
}

fn Countdown.may_have_struck(self, memory: Int) -> Bool {
  @writes_left is some(left) and left <= min(memory, @unwritten.size)
}
