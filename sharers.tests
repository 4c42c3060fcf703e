import sim

test "only the slots that lose their last sharer are reported" {
  var sharers = Sharers.new(128)
  run = Run { first: 65, size: 3 }
  sharers.start(run)
  sharers.add(66)
  expect sharers.remove(run) == 0b1010
  expect sharers.remove(Run { first: 66, size: 1 }) == 0b100
}

test "a count goes past 16 bits and back, and then needs no extra memory" {
  var sharers = Sharers.new(64)
  run = Run { first: 7, size: 1 }
  sharers.start(run)
  for _ in 1..70_000 { sharers.add(7) }
  expect sharers.count(7) == 70_000
  for _ in 1..70_000 { expect sharers.remove(run) == 0 }
  expect sharers.excess.is_empty() and sharers.remove(run) == 1 << 7

  // A table that had kept its memory wouldn't have to allocate.
  expect sim.bytes_allocated(() => sharers.excess.reserve(1)) > 0
}

test "a cluster's extra memory goes as soon as it isn't needed, while others keep theirs" {
  var sharers = Sharers.new(128)
  for offset in [1, 65] {
    sharers.start(Run { first: offset, size: 1 })
    sharers.add(offset, more: 255)
  }

  expect sharers.remove(Run { first: 1, size: 1 }) == 0 and sharers.excess.keys() == [1]
}

// Two of these are in one cluster, and the third has the first one's position in another.
table Place | offset: Size {
  first     | 1
  neighbor  | 2
  far       | 65
}

data Change { place: Place, is_added: Bool, times: u8 }

test "counts of sharers agree with plain numbers on both sides of 255" (changes: List<Change>) {
  var sharers = Sharers.new(128), model = [0; 3]
  for place in Place.all {
    sharers.start(Run { first: place.offset, size: 1 })
    for _ in 1..254 { sharers.add(place.offset) }
    model[Int(place)] = 254
  }

  for change in changes {
    edit expected = model[Int(change.place)]
    for _ in 0..change.times {
      if change.is_added {
        sharers.add(change.place.offset)
        expected += 1
      } else if expected > 1 {
        expect sharers.remove(Run { first: change.place.offset, size: 1 }) == 0
        expected -= 1
      }
    }

    expect Place.all.all(place => sharers.count(place.offset) == model[Int(place)])
  }
}
