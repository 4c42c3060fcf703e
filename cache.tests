test "a frame leads to its slot until its last clean entry leaves" (frame: Frame, slot: Slot) {
  var cache = Cache.new()
  cache.add(frame, slot)
  cache.join(frame)
  expect cache.entries(frame) == 2 and cache.entries(frame +% 1) == 0
  expect not cache.leave(frame) and cache.slot(frame) == slot
  expect cache.leave(frame) and cache.is_empty()
}
