import swapspace { Entry, Frame, Memory, SwapSpace }

// A kernel's own memory, with pages of one byte. Unlike Ram, it lets several entries map a frame,
// and panics if a frame is touched while it's free.
type CountedMemory { bytes: List<u8>, users: List<Size> }

fn CountedMemory.new(frames: Size) -> CountedMemory {
  CountedMemory { bytes: List.filled(frames, 0), users: List.filled(frames, 0) }
}

CountedMemory is Memory {
  fn page_size(self) -> Size { 1 }

  fn free_frames(self) -> Size { @users.count(users => users == 0) }

  fn allocate(edit self) -> Frame {
    frame = @users.find(0) else panic("no frame is free")
    @users[frame] = 1
    u32(frame)
  }

  fn release(edit self, frame: Frame) { @users[frame] -= 1 }

  fn page(self, frame: Frame) -> [u8] {
    if @users[frame] == 0 { panic("a free frame was read") }
    @bytes.chunk(frame, 1)
  }

  fn fill(edit self, frame: Frame, page: [u8]) {
    if @users[frame] != 1 { panic("a free or shared frame was filled") }
    @bytes[frame] = page[0]
  }
}

test "a frame that two entries map is evicted, parked and relinked, and no free frame is touched" {
  var memory = CountedMemory.new(2), space = SwapSpace.new(page_size: 1)
  device = space.add_device(1, speed: 0)
  mapped = memory.allocate()
  memory.fill(mapped, "x")
  memory.users[mapped] = 2
  var entries: List<Entry> = [Entry.resident(mapped, flags: 1), Entry.resident(mapped, flags: 2)]

  // These are the steps that README.md gives.
  space.evict(edit memory, edit entries[..1])
  flags = entries[1].flags()
  space.discard(edit memory, edit entries[1..])
  entries[1] = space.share(entries[0])
  entries[1].set_flags(flags)
  expect memory.free_frames() == 2

  space.retire(edit memory, device)
  expect space.retire_step(edit memory, device) == 0
  if each(true, false) { _ = space.add_device(1, speed: 0) }
  space.relink(edit memory, edit entries)
  for at in 0..2 {
    space.fault(edit memory, edit entries, at)
    expect entries[at].frame() is some(frame) and memory.page(frame) == "x".bytes
    expect entries[at].flags() == at + 1
  }

  space.discard(edit memory, edit entries)
  expect memory.free_frames() == 2
}

test "a frame with one user is copied before it's released" {
  var memory = CountedMemory.new(1), space = SwapSpace.new(page_size: 1)
  _ = space.add_device(1, speed: 0)
  var entries: List<Entry> = [Entry.resident(memory.allocate())]
  expect space.evict(edit memory, edit entries) == 1 and memory.free_frames() == 1
}

test "clean entries are one user of their frame between them" {
  var memory = CountedMemory.new(2), space = SwapSpace.new(page_size: 1)
  device = space.add_device(1, speed: 0)
  frame = memory.allocate()
  memory.fill(frame, "x")
  var entries: List<Entry> = [Entry.resident(frame)]
  space.evict(edit memory, edit entries)
  space.read_fault(edit memory, edit entries, 0)
  for _ in 0..2 { entries.push(space.share(entries[0])) }
  expect memory.users.sum() == 1

  space.retire(edit memory, device)
  expect space.retire_step(edit memory, device) == 0
  _ = space.add_device(1, speed: 0)
  space.relink(edit memory, edit entries)
  space.make_private(edit memory, edit entries[1])
  expect entries.all(entry => entry.frame() is some(own) and memory.page(own) == "x".bytes)
  space.discard(edit memory, edit entries)
  expect memory.users == [0, 0]
}

test "a step doesn't fill a frame that has clean entries" {
  var memory = CountedMemory.new(2), space = SwapSpace.new(page_size: 1)
  device = space.add_device(2, speed: 0)
  var entries = List.filled_by(2, _ => Entry.resident(memory.allocate()))
  space.evict(edit memory, edit entries)
  space.read_fault(edit memory, edit entries, 0, limit: 1)

  // The kernel has pinned it.
  memory.users[entries[0].frame() else panic("the page was read")] += 1
  space.retire(edit memory, device)
  expect space.retire_step(edit memory, device) == 0
}

test "a regrouping writes a frame for each of its entries before it gives up their use of it" {
  var memory = CountedMemory.new(2), space = SwapSpace.new(page_size: 1)
  _ = space.add_device(4, speed: 0)
  var entries: List<Entry> = [Entry.resident(memory.allocate())]
  space.evict(edit memory, edit entries)
  space.read_fault(edit memory, edit entries, 0)
  entries.push(space.share(entries[0]))

  // Two private entries map the other frame.
  mapped = memory.allocate()
  memory.users[mapped] = 2
  for _ in 0..2 { entries.push(Entry.resident(mapped)) }
  expect space.evict(edit memory, edit entries, regroup: true) == 4 and memory.users == [0, 0]
}
