// Finds the least memory with which a policy would refuse none of a script, if no kill at a write
// stopped it. That's the most pages that it would have to hold at once.
import ./folder
import ./policy { Policy, redo_log }
import ./script { Script }
import ./session { Summary }
import ./store { Store }

// `run` is a run with any memory. A further one keeps its store at `scratch`.
pub fn memory_needed(scratch: Path, policy: Policy, script: Script, run: Summary) -> Int {
  // The script is run once more at most.
  claim Store.open.calls.size <= 1

  // With steal, one page is enough for any script, and a run has used one before it writes.
  if policy.steals { return run.peak_pages }

  // Lines that were skipped or never reached haven't shown what they need.
  if run.refusals.is_empty() and not run.is_cut_short { return run.peak_pages }

  // Without steal, force doesn't change which pages are held, and a run is far quicker without it.
  folder.create(scratch, redo_log)
  unlimited = Store.open(scratch, Int.max_value())
  session.run(unlimited, script.without_kill_at_write(), _ => {}).peak_pages
}
