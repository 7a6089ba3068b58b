// Finds the least memory with which a policy would refuse none of a script, if no kill at a write
// stopped it. That's the most pages that it would have to hold at once.
import ./folder
import ./policy { Policy }
import ./script { Script }
import ./session { Step }
import ./store { Store }

// `steps` are those of a run with any memory. A further run keeps its store at `scratch`.
pub fn pages_needed(scratch: Path, policy: Policy, script: Script, steps: [Step]) -> Int {
  // The script is run once more at most.
  claim Store.open.calls.size <= 1

  // With steal, one page is enough for any script, and a run has used one before it writes.
  if policy.steals or not steps.any(leaves_lines_out) { return most_pages(steps) }
  most_pages(run_unlimited(scratch, policy, script.without_kill_at_write()))
}

// Whether the step kept later lines from showing what they need. A plain `kill` ends the script.
fn leaves_lines_out(step: Step) -> Bool {
  step.outcome is :refused(_)
    or (step.outcome is :killed and step.line is some(line) and line.statement is not :kill)
}

fn most_pages(steps: [Step]) -> Int { steps.last()?.pages_needed else 0 }

fn run_unlimited(scratch: Path, policy: Policy, script: Script) -> List<Step> {
  folder.create(scratch, policy)
  var steps = List<Step>()
  _ = session.run(Store.open(scratch, Int.max_value()), script, step => steps.push(step))
  steps
}
