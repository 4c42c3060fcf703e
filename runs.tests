test longest_span {
  0                     => Span { start: 0, size: 0 }
  0b1011_1001           => Span { start: 3, size: 3 }
  0b0110_0110           => Span { start: 1, size: 2 }
  0x8000_0000_0000_0000 => Span { start: 63, size: 1 }
  0xffff_ffff_ffff_fffe => Span { start: 1, size: 63 }
  0xffff_ffff_ffff_ffff => Span { start: 0, size: 64 }
}

test "a run's bits are counted from the start of its cluster" {
  run = Run { first: 130, size: 3 }
  expect run.cluster() == 2 and run.bits() == 0b11100
  expect Run { first: 64, size: 64 }.bits() == u64.max_value()
}
