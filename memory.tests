test "each frame has its own bytes, and can be used again once it's released" {
  var ram = Ram.new(2, page_size: 3)
  first = ram.allocate()
  second = ram.allocate()
  ram.fill(first, "one")
  ram.fill(second, "two")
  expect ram.free_frames() == 0 and ram.page(first) == "one".bytes
  ram.release(first)
  expect ram.free_frames() == 1 and ram.allocate() == first
}
