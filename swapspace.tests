import sim
import ./tests/helpers { Machine }

// A test can't read a List's capacity, but an empty one that has none must allocate to grow.
fn SwapSpace.has_freed_reserved_list(edit self) -> Bool {
  bytes = sim.bytes_allocated(() => @reserved.reserve_exact(1))
  @reserved.shrink_to_fit()
  @reserved.is_empty() and bytes > 0
}

test "the list of reserved frames is freed when a fault takes the last of them" {
  var machine = Machine.new(100, [(100, 0)])
  var pages = machine.swapped_table(100)
  expect machine.space.has_freed_reserved_list()
  machine.retire(0)
  _ = machine.load_all(edit pages)
  expect machine.step(0) == 0
  machine.space.remove_device(0)
  expect machine.space.has_freed_reserved_list()
}

type Call = step | fault | discard | add_device

test "the list of reserved frames is freed whichever call takes the last" (calls: List<Call>) {
  var machine = Machine.new(each(4, 8), [(4, 0)])
  var pages = machine.swapped_table(4)
  machine.retire(0)
  for call in calls {
    at = pages.find_last_where(page => page.is_swapped()) else break
    match call {
      :step => machine.step(0, budget: 1)
      :fault => machine.fault(edit pages, at, limit: 1)
      :discard => machine.discard(edit pages[at..at + 1])
      :add_device => if machine.space.room() == 0 { _ = machine.space.add_device(1, speed: 0) }
    }

    if machine.space.reserved.is_empty() { expect machine.space.has_freed_reserved_list() }
  }
}
