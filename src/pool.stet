// The buffer pool: the pages that are in memory, and the choice of which one has to leave.
import ./page
import ./policy { Policy }

pub type Capacity = Int where it >= 1

pub type State =
  // The data file has the same image.
  | saved
  // The image is committed, and only the log has it, at this position.
  | logged(at: Size)
  // The open transaction has changed the page. If it was `logged` before, that position is kept,
  // since a rollback can't get the committed image from the data file.
  | unfinished(logged_at: Size?)

pub data Frame { image: page.Image, state: State, last_used: Int }

pub type Pool {
  pub readonly capacity: Capacity,
  pub readonly frames: Map<page.Number, Frame> = Map(),
  uses: Int = 0,
}
  // The engine never holds more pages than it was allowed.
  claim @frames.size <= @capacity

// How to make room for one more page.
pub type Room = free | release(page.Number) | stuck(pages: List<page.Number>)

pub fn Pool.new(capacity: Capacity) -> Pool { Pool { capacity } }

pub fn Pool.is_full(self) -> Bool { @frames.size == @capacity }

pub spec fn Pool.is_unfinished(self, number: page.Number) -> Bool {
  @frames.get(number) is some(frame) and frame.state is :unfinished(_)
}

// Whether every unfinished page is among those.
pub spec fn Pool.lists_unfinished(self, numbers: [page.Number]) -> Bool {
  every number, frame in @frames { frame.state is not :unfinished(_) or numbers.has(number) }
}

// Whether the two hold the same pages, whatever their states.
pub spec fn Pool.has_images_of(self, other: Pool) -> Bool {
  every number: page.Number {
    @frames.get(number)?.image == other.frames.get(number)?.image
  }
}

// Whether every page but that one is just as it was `before`, in memory or not.
pub spec fn Pool.is_same_besides(self, number: page.Number, before: Pool) -> Bool {
  every other: page.Number {
    other == number or @frames.get(other) == before.frames.get(other)
  }
}

// Chooses the least recently used page that the policy lets go.
pub fn Pool.find_room(self, policy: Policy) -> Room {
  claim (result is :free) == (@frames.size < @capacity)

  // Without steal, an unfinished change never leaves memory.
  claim if result is :release(number) {
    @frames.has(number) and (policy.steals or @frames[number].state is not :unfinished(_))
  }

  // It's stuck only if no page may leave, and then it names exactly the pages that it holds.
  claim if result is :stuck(pages) {
    not policy.steals
      and every number, frame in @frames { frame.state is :unfinished(_) and pages.has(number) }
      and every number in pages { @frames.has(number) }
  }

  if not @is_full() { return :free }
  var oldest: (page.Number, Int)? = none
  for number, frame in @frames {
    invariant oldest is not none or every held, other in @frames {
      _rest.has(held) or (other.state is :unfinished(_) and not policy.steals)
    }

    if frame.state is :unfinished(_) and not policy.steals { continue }
    if oldest is some((_, last_used)) and last_used <= frame.last_used { continue }
    oldest = (number, frame.last_used)
  }

  if oldest is some((number, _)) { :release(number) } else { :stuck(@frames.keys().sorted()) }
}

// Puts in a page that was just read from the data file.
pub fn Pool.add(edit self, number: page.Number, take image: page.Image) {
  require @frames.size < @capacity

  @frames[number] = Frame { image, state: :saved, last_used: @uses }
}

pub fn Pool.remove(edit self, number: page.Number) { @frames.swap_remove(number) }

pub fn Pool.touch(edit self, number: page.Number) {
  @uses += 1
  edit frame = @frames.get(number) else panic("the page is in memory")
  frame.last_used = @uses
}

pub fn Pool.set_state(edit self, number: page.Number, state: State) {
  edit frame = @frames.get(number) else panic("the page is in memory")
  frame.state = state
}

pub fn Pool.replace(edit self, number: page.Number, take image: page.Image, state: State) {
  claim @frames.get(number) is some(now) and now.image == old image and now.state == state
  claim @is_same_besides(number, old self)

  edit frame = @frames.get(number) else panic("the page is in memory")
  frame.image = image
  frame.state = state
}
