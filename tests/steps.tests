import swapspace { Entry }
import ./helpers { Machine, numbers }

// Retires a device, and returns what each step does.
fn Machine.steps_to_empty(edit self, device: u8, budget: Size) -> List<Int> {
  @retire(device)
  var results = List<Int>()
  while results.last() != 0 { results.push(@step(device, budget)) }
  results
}

test "a step uses its whole budget on single pages that go to single slots" {
  var machine = Machine.new(8192, [])
  machine.add_worn(slots: 8192, gap: 1, stride: 2)
  fast = machine.space.add_device(4096, speed: 9)
  var pages = machine.batched_table(List.filled(4096, 1))
  expect machine.steps_to_empty(fast, budget: 16) == List.filled_by(256, i => 4080 - 16 * i)
  expect machine.load_all(edit pages) == numbers(0, 4096)
}

test "a step uses its whole budget on a batch that no gap holds" {
  (size, results) = each((64, [48, 32, 16, 0][..]), (17, [1, 0][..]))
  var machine = Machine.new(128, [])
  machine.add_worn(slots: 128, gap: 1, stride: 2)
  fast = machine.space.add_device(64, speed: 9)
  var pages = machine.swapped_table(size)
  expect machine.steps_to_empty(fast, budget: 16) == results
  expect machine.load_all(edit pages) == numbers(0, size)
}

test "a step uses its whole budget on batches that no budget holds" {
  var machine = Machine.new(128, [(128, 9), (128, 1)])
  _ = machine.swapped_table(128)
  expect machine.steps_to_empty(0, budget: 40) == [88, 48, 8, 0]
}

test "a step uses its whole budget on single pages that stay in their frames and take no request" {
  var machine = Machine.new(12, [(64, 0)])
  var pages = machine.batched_table(List.filled(12, 1))
  machine.discard(edit pages[3..4])
  _ = machine.read_all(edit pages[..3]) + machine.read_all(edit pages[4..])
  expect machine.steps_to_empty(0, budget: 8) == [3, 0]
}

test "a step doesn't stop short for a batch that the gaps would part anyway" {
  var machine = Machine.new(64, [])
  machine.add_worn(slots: 64, gap: 1, stride: 2)
  fast = machine.space.add_device(64, speed: 9)
  _ = machine.batched_table([4, 8])
  expect machine.steps_to_empty(fast, budget: 8) == [4, 0]
}

test "a step stops short for single pages that the next can move in one request" {
  var machine =
    Machine.new(12, if each(true, false) { [(64, 9), (64, 1)][..] } else { [(64, 9)][..] })
  var pages = machine.batched_table(List.filled(12, 1))
  machine.discard(edit pages[3..4])
  expect machine.steps_to_empty(0, budget: 8) == [8, 0] and machine.traffic(0).reads == 2
}

// Returns a table in these batches, on a retiring device. One page is clean, and the only other
// device has a slot for each of the rest.
fn retiring_table(edit machine: Machine, batches: [Int], clean: Size) -> List<Entry> {
  source = machine.space.add_device(64, speed: 5)
  var pages = machine.batched_table(batches)
  machine.read_fault(edit pages, clean, limit: 1)
  _ = machine.space.add_device(pages.size - 1, speed: 1)
  machine.retire(source)
  pages
}

test "a step that parts a batch at a clean page leaves that page in its frame" {
  (batches, budget, left) = each(([8, 8][..], 8, 8), ([16][..], 12, 11))
  var machine = Machine.new(100, [])
  var pages = retiring_table(edit machine, batches, clean: 4)
  frame = pages[4].frame()
  expect machine.step(0, budget) == left and machine.space.info(1).pages == 15 - left
  expect pages[4].is_clean() and pages[4].frame() == frame

  fastest = machine.space.add_device(64, speed: 9)
  expect machine.step(0, budget) == 0 and machine.space.info(fastest).pages == left
  expect machine.read_all(edit pages) == numbers(0, 16)
}

test "a step that runs out of slots at a batch's clean page leaves that page in its frame" {
  var machine = Machine.new(100, [(64, 9), (2, 1)])
  var pages = machine.swapped_table(10)
  machine.read_fault(edit pages, 2, limit: 1)
  expect machine.steps_to_empty(0, budget: 8) == [2, 0]
}

test "a step doesn't begin a batch with a clean page that only the next step could finish" {
  var machine = Machine.new(100, [])
  var pages = retiring_table(edit machine, [4, 8], clean: 8)
  expect machine.step(0, budget: 8) == 8
  fastest = machine.space.add_device(64, speed: 9)
  expect machine.step(0, budget: 8) == 0
  machine.evict(edit pages)
  expect machine.read_all(edit pages[4..]) == numbers(4, 12) and machine.traffic(fastest).reads == 1
  expect machine.traffic(1).reads == 0
}

test "a step that can finish a batch moves the pages before its clean one in one request" {
  var machine = Machine.new(100, [])
  _ = retiring_table(edit machine, [4, 8], clean: 8)
  expect machine.step(0, budget: 12) == 0 and machine.traffic(1).writes == 2
}

test "a step doesn't wait for a request that ends in a batch which the next couldn't finish" {
  var machine = Machine.new(100, [])
  var pages = retiring_table(edit machine, [4, 4, 8], clean: 12)
  machine.fault(edit pages, 3, limit: 1)
  machine.evict(edit pages[3..4])
  expect machine.step(0, budget: 8) == 8
}
