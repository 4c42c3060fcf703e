fn Batches.joined_slots(self) -> List<Int> {
  List.filled_by(@joins.size * cluster_size, offset => offset).filter(offset => @is_joined(offset))
}

test "a new batch is parted from both sides of an older one" {
  var batches = Batches.new(128)
  batches.start(Run { first: 120, size: 8 })
  batches.start(Run { first: 122, size: 3 })
  expect batches.joined_slots() == [121, 123, 124, 126, 127]
}

test "batches keep their sizes at another place in a cluster" {
  var source = Batches.new(64), target = Batches.new(128)
  source.start(Run { first: 59, size: 2 })
  source.start(Run { first: 61, size: 3 })
  target.start(Run { first: 70, size: 2 })
  run = Run { first: 65, size: 5 }
  target.start(run)
  target.divide_like(run, source, from: 59)
  expect target.joined_slots() == [66, 68, 69, 71]
}

test "a run is shortened to whole batches, unless the first is too large" {
  var batches = Batches.new(64)
  run = Run { first: 57, size: 7 }
  batches.start(run)
  batches.cut_before(59)
  batches.cut_before(62)
  expect [1, 2, 3, 4, 5, 6, 7, 8].map(most => batches.fit(run, most).size)
    == [1, 2, 2, 2, 5, 5, 7, 7]
}
