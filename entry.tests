test "entries have the layout that's documented" {
  expect Entry.empty().bits == 0
  expect Entry.resident(0xabcde, 0x3ff).bits == 0xabcde_ffd
  expect Entry.clean(0xabcde, 0x3ff).bits == 0x1_00_000a_bcde_ffd
  expect Entry.swapped(Slot { device: 0x12, offset: 0x3456_789a }, 1).bits == 0x12_3456_789a_006
}

test "the first slot of the first device isn't mistaken for an empty entry" {
  entry = Entry.swapped(Slot { device: 0, offset: 0 }, 0)
  expect entry.is_swapped() and not entry.is_resident()
  expect Entry.empty_table(3).all(other => not other.is_swapped() and not other.is_resident())
}

test "changing the flags leaves the address alone" (slot: Slot, before: Flags, after: Flags) {
  var entry = Entry.swapped(slot, before)
  entry.set_flags(after)
  expect entry.slot() == slot and entry.flags() == after
}

test "a clean entry is resident but not private, whatever its flags" (frame: Frame, flags: Flags) {
  var entry = Entry.clean(frame, 0)
  entry.set_flags(flags)
  expect entry.is_clean() and entry.frame() == frame and entry.flags() == flags
  expect not entry.is_private() and not entry.is_swapped()
  expect Entry.resident(frame, flags).is_private() and not Entry.resident(frame, flags).is_clean()
}
