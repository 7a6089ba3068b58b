// What the commands print about one store.
import ./event { Event }
import ./policy { Policy }
import ./session { Step }

pub fn heading(policy: Policy) -> Text { "{policy.protection().title} ({policy.switches()})" }

fn indented(events: [Event]) -> Text { events.map(each => "  {each.describe()}\n").join("") }

pub fn recovery(policy: Policy, steps: [Event]) -> Text {
  "recovery: {heading(policy)}\n"
    + if steps.is_empty() { "  nothing to do\n" } else { indented(steps) }
}

pub fn record(key: Str, value: Str) -> Text { "{key} = {value}\n" }

// The line that the step has to tell the user. It's empty if there's nothing to tell.
fn message(step: Step) -> Text {
  match step.answer {
    :done | :skipped => ""
    :found(key, some(value)) => record(key, value)
    :found(key, none) => "{key} is absent\n"
    :committed(transaction) => "T{transaction} committed\n"
    :aborted(transaction) => "T{transaction} aborted\n"
    :refused(refusal) => "{refusal.explain()}\n"
    :killed => if step.line is some(line) {
      "killed at line {line.number}\n"
    } else {
      "killed at the end\n"
    }
  }
}

pub fn step(done: Step, is_traced: Bool) -> Text {
  var text = ""
  if is_traced {
    text.add(if done.line is some(line) { "{line.number}: {line.text}\n" } else { "end\n" })
    if done.answer is :skipped { text.add("  skipped\n") }
    text.add(indented(done.events))
  }

  text + message(done)
}
