const steal = Policy { steals: true, forces: true }
const no_steal = Policy { steals: false, forces: true }

// A full pool whose pages were used in this order.
fn pool_of(pages: [(page.Number, State)]) -> Pool {
  var pool = Pool.new(pages.size)
  for (number, state) in pages {
    pool.add(number, [])
    pool.set_state(number, state)
    pool.touch(number)
  }

  pool
}

test "nothing leaves while there's room" { expect Pool.new(1).find_room(no_steal) == :free }

test "the least recently used page leaves" {
  var pool = pool_of([(5, :saved), (3, :logged(0)), (4, :saved)])
  expect pool.find_room(no_steal) == :release(5)
  pool.touch(5)
  expect pool.find_room(no_steal) == :release(3)
}

test "only steal lets an unfinished page go" {
  pool = pool_of([(5, :unfinished(none)), (3, :saved)])
  expect pool.find_room(steal) == :release(5)
  expect pool.find_room(no_steal) == :release(3)
}

test "a pool that's full of unfinished pages names them" {
  pool = pool_of([(5, :unfinished(none)), (3, :unfinished(0))])
  expect pool.find_room(no_steal) == :stuck([3, 5])
}
