test "a frame leads to its slot until its last clean entry leaves" (frame: Frame, slot: Slot) {
  var slots = SlotsByFrame.new()
  slots.add(frame, slot)
  slots.join(frame)
  expect slots.entries(frame) == 2 and slots.entries(frame +% 1) == 0
  expect not slots.leave(frame) and slots.slot(frame) == slot
  expect slots.leave(frame) and slots.is_empty()
}
