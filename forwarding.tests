test "the largest addresses read back, and leave their neighbors alone" {
  number: u32 = each(0, 1 << 24, 0x1234_5678, 0xffff_ffff)
  to = if each(true, false) {
    Destination.frame(number)
  } else {
    Destination.slot(Slot { device: each(0, 254), offset: number })
  }

  var forwarding = Forwarding.new()
  forwarding.pass_to(3)
  forwarding.set(0, :frame(1))
  forwarding.set(2, :frame(2))
  forwarding.set(1, to)
  expect forwarding.get(1) == to and forwarding.get(3) is none
  expect forwarding.get(0) == :frame(1) and forwarding.get(2) == :frame(2)
}
