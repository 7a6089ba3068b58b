// Runs a script on a store, and says what each line did.
import ./drive { FileChange, Killed }
import ./event { Event }
import ./interrupt
import ./page
import ./pager { Refused }
import ./script { Line, Script, Statement }
import ./store { Store }

pub data Refusal { transaction: Int, line: Int, wanted: page.Number, held: List<page.Number> }

// What a line of the script came to.
pub type Answer =
  | done
  | found(key: Text, value: Text?)
  | committed(transaction: Int)
  | aborted(transaction: Int)
  | refused(Refusal)
  | skipped  // The line belongs to a transaction that was refused.
  | killed

// The step after the script's last line has no `line`. There are only `changes` if the store keeps
// them.
pub data Step { line: Line?, events: List<Event>, changes: List<FileChange> = [], answer: Answer }

pub data Summary {
  refusals: List<Refusal>,
  peak_pages: Int,     // The most pages that had to be in memory at once in this run.
  is_cut_short: Bool,  // A kill at a write struck.
}

type Phase = idle | open | skipping

type Session {
  store: Store,
  transaction: Int = 0,
  phase: Phase = :idle,
  is_doomed: Bool = false,  // A kill is waiting for its write.
}

// Passes on each step as soon as it's done. After a kill, the store's files are left as they are.
pub fn run<E>(take store: Store, script: Script, report: fn(Step) fails E) -> Summary {
  var session = Session { store }, refusals = List<Refusal>()
  for line in script.lines {
    interrupt.stop_if_canceled()
    answer = session.run_line(line)
    if answer is :refused(refusal) { refusals.push(refusal) }
    report(session.step(line, answer))
    if answer is :killed {
      return session.summary(refusals, is_cut_short: line.statement is not :kill)
    }
  }

  answer = session.finish()
  report(session.step(none, answer))
  session.summary(refusals, is_cut_short: false)
}

fn Session.step(edit self, line: Line?, answer: Answer) -> Step {
  Step { line, events: @store.take_events(), changes: @store.take_changes(), answer }
}

fn Session.summary(self, take refusals: List<Refusal>, is_cut_short: Bool) -> Summary {
  Summary { refusals, peak_pages: @store.peak_pages(), is_cut_short }
}

fn Session.run_line(edit self, line: Line) -> Answer {
  // A transaction is only acknowledged once its commit has returned.
  claim if succeeds and result is :committed(_) { Store.commit returned _ }

  if @phase is :skipping and line.statement is not (:kill | :kill_later(_)) {
    if line.statement is :commit | :abort { @phase = :idle }
    return :skipped
  }

  (@perform(line.statement) catch Killed(_) { :killed }) catch Refused(refused) {
    @phase = :skipping
    :refused(Refusal {
      transaction: @transaction,
      line: line.number,
      wanted: refused.wanted,
      held: refused.held,
    })
  }
}

fn Session.perform(edit self, statement: Statement) -> Answer {
  match statement {
    :begin => {
      @transaction = @store.begin()
      @phase = :open
    }
    :put(key, value) => @store.put(key, value)
    :get(key) => return :found(key, @store.get(key))
    :delete(key) => @store.delete(key)
    :commit => {
      @store.commit()
      @phase = :idle
      return :committed(@transaction)
    }
    :abort => {
      @store.abort()
      @phase = :idle
      return :aborted(@transaction)
    }
    :checkpoint => @store.checkpoint()
    :flush(some(number)) => @store.flush(number)
    :flush(none) => {}
    :kill => return :killed
    :kill_later(kill) => {
      @store.arm(kill)
      @is_doomed = true
    }
  }

  :done
}

// Shuts down cleanly, unless a kill is still waiting for a write that this policy never made.
fn Session.finish(edit self) -> Answer {
  if @is_doomed { return :killed }
  answer: Answer = if @phase is :open { @perform(:abort) } else { :done }
  @store.checkpoint()
  answer
}

pub fn Refusal.explain(self) -> Text {
  pages = @held.map(number => "{number}").join(", ")
  noun = if @held.size == 1 { "page" } else { "pages" }
  "T{@transaction} refused at line {@line}: no room for page {@wanted}, "
    + "as no-steal can't release {noun} {pages}"
}
