// What a store should hold, worked out from nothing but a script's lines and the answers to them.
import ./script { Line }
import ./session { Step }

pub type Records = Map<Text, Text>

pub type Model {
  committed: Records = Map(),
  pending: Records = Map(),   // As the open transaction sees them.
  is_in_doubt: Bool = false,  // The last run stopped inside a commit.
}

pub fn Model.new() -> Model { Model {} }

// Takes in a step, and checks its answer.
pub fn Model.follow(edit self, step: Step) {
  match step.answer {
    :done => match step.line?.statement {
      some(:put(key, value)) => @pending[key] = value
      some(:delete(key)) => _ = @pending.swap_remove(key)
      else => {}
    }
    :found(key, value) => expect value == @pending.get(key)
    :committed(_) => @committed = @pending
    :aborted(_) | :refused(_) => @pending = @committed
    :skipped => {}
    :killed => @stop_at(step.line)
  }
}

// The run was stopped during that line.
pub fn Model.stop_at(edit self, line: Line?) { @is_in_doubt = line?.statement is some(:commit) }

// Checks what a recovery found. A commit that was in doubt may go either way, but only once.
pub fn Model.expect_recovered(edit self, found: Records) {
  if @is_in_doubt and found == @pending { @committed = @pending }
  expect found == @committed
  (@pending, @is_in_doubt) = (@committed, false)
}
