// Works out whether the redo log would refuse a script with some size of memory, before a kill at a
// write stops it. It follows the pager's rules with no files and no images, so thousands of sizes
// can be tried. Its tests compare it with real runs.
import ./drive { WriteCount }
import ./page
import ./pool { Capacity }
import ./session { Step }

type Action = read(page.Number) | change(page.Number) | commit | abort | checkpoint | arm

pub type Rehearsal { actions: List<Action>, fatal_write: WriteCount }

// The steps are those of a run that nothing refused or stopped.
pub fn Rehearsal.new(steps: [Step], fatal_write: WriteCount) -> Rehearsal {
  var actions = List<Action>()
  for step in steps {
    line = step.line else break
    match line.statement {
      :get(_) => for number in step.pages_used { actions.push(:read(number)) }
      :put(_, _) | :delete(_) => for number in step.pages_used { actions.push(:change(number)) }
      :commit => actions.push(:commit)
      :abort => actions.push(:abort)
      :checkpoint => actions.push(:checkpoint)
      :kill_later(_) => actions.push(:arm)
      :begin | :kill => {}
    }
  }

  actions.dedup()
  Rehearsal { actions, fatal_write }
}

pub fn Rehearsal.refuses(self, capacity: Capacity) -> Bool {
  var memory = Memory { capacity }, killed_at: Int? = none
  for action in @actions {
    match action {
      :read(number) => if not memory.fetch(number, is_change: false) { return true }
      :change(number) => if not memory.fetch(number, is_change: true) { return true }
      :commit => memory.commit()
      :abort => memory.abort()
      :checkpoint => memory.checkpoint()
      :arm => killed_at = memory.writes.checked_add(@fatal_write)
    }

    if killed_at is some(write) and memory.writes >= write { break }
  }

  false
}

data Frame { last_used: Int = 0, is_unfinished: Bool = false }
data Use { time: Int, number: page.Number }

fn is_earlier(a: Use, b: Use) -> Bool { a.time < b.time }

type Memory {
  capacity: Capacity,
  frames: Map<page.Number, Frame> = Map(),
  changed: List<page.Number> = [],
  logged: Set<page.Number> = Set(),  // The pages whose committed version is only in the log.
  uses: Heap<Use> = Heap(),  // This has the last use of each page that may leave, and stale ones.
  time: Int = 0,
  writes: Int = 0,
}

// Returns false if there's no room for the page.
fn Memory.fetch(edit self, number: page.Number, is_change: Bool) -> Bool {
  is_full = @frames.size == @capacity
  if is_full and not @frames.has(number) and not @release_oldest() { return false }

  @time += 1
  edit frame = @frames.get_or_insert(number, Frame {})
  frame.last_used = @time
  if frame.is_unfinished { return true }
  frame.is_unfinished = is_change
  if is_change {
    @changed.push(number)
  } else {
    @uses.push(Use { time: @time, number }, is_earlier)
  }

  true
}

fn Memory.release_oldest(edit self) -> Bool {
  while @uses.pop(is_earlier) is some(use) {
    if @frames.get(use.number)?.last_used != use.time { continue }
    @frames.swap_remove(use.number)
    if @logged.swap_remove(use.number) { @writes += 1 }
    return true
  }

  false
}

fn Memory.commit(edit self) {
  if @changed.is_empty() { return }
  @writes += @changed.size + 1
  for number in replace(edit @changed, []) {
    @logged.add(number)
    @let_go(number)
  }
}

// A page that only the log has is reloaded from there, and the others are dropped.
fn Memory.abort(edit self) {
  for number in replace(edit @changed, []) {
    if @logged.has(number) { @let_go(number) } else { @frames.swap_remove(number) }
  }
}

fn Memory.let_go(edit self, number: page.Number) {
  edit frame = @frames.get(number) else panic("an unfinished page stays in memory")
  frame.is_unfinished = false
  @uses.push(Use { time: frame.last_used, number }, is_earlier)
}

fn Memory.checkpoint(edit self) {
  @writes += @logged.size
  @logged = Set()
}
