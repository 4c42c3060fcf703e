// A device is divided into clusters of 64 slots, so that one word has a bit for each slot of a
// cluster. A run is some consecutive slots of one cluster, and is what one request reads or writes.

part proofs/runs

pub const cluster_size = 64

// The slots from `first` up to `first + size`, counted from the start of their device.
pub data Run { first: Size, size: Size }

pub fn Run.end(self) -> Size { @first + @size }

pub spec fn Run.has(self, offset: Int) -> Bool { @first <= offset < @first + @size }

pub fn Run.cluster(self) -> Size { @first / cluster_size }

// Returns the run's bits in its cluster's word.
pub fn Run.bits(self) -> u64 { bit_range(@first % cluster_size, @size) }

pub fn bit_range(start: Size, size: Size) -> u64 {
  require start + size <= cluster_size
  claim every i in 0..64 { has_bit(result, i) == (start <= i < start + size) }
  claim result.count_ones() == size

  if size == 0 { 0 } else { (u64.max_value() >> (cluster_size - size)) <<% start }
}

// Some consecutive bits of a word.
pub data Span { start: u8, size: u8 }

// Finds the longest span of set bits, and the lowest one if there's a tie.
pub fn longest_span(word: u64) -> Span {
  claim has_span(word, result.start, result.size)
  claim every start in 0..64 { not has_span(word, start, result.size + 1) }

  if word == u64.max_value() { return Span { start: 0, size: cluster_size } }

  // Bit i of `fours` is set if four set bits start at i, and so on.
  twos = word & (word >> 1)
  fours = twos & (twos >> 2)
  eights = fours & (fours >> 4)
  sixteens = eights & (eights >> 8)
  thirty_twos = sixteens & (sixteens >> 16)

  // Each of those joins two spans of half its size.
  proof {
    spans_join(word, word, 1, word, 1)
    spans_join(word, twos, 2, twos, 2)
    spans_join(word, fours, 4, fours, 4)
    spans_join(word, eights, 8, eights, 8)
    spans_join(word, sixteens, 16, sixteens, 16)
  }

  // This is a binary search for the size. Each step halves the range that it may be in.
  var search = Search { starts: u64.max_value(), size: 0 }
  proof search_narrows(search, word, thirty_twos, 32)
  search = search.extended(thirty_twos, 32)
  proof search_narrows(search, word, sixteens, 16)
  search = search.extended(sixteens, 16)
  proof search_narrows(search, word, eights, 8)
  search = search.extended(eights, 8)
  proof search_narrows(search, word, fours, 4)
  search = search.extended(fours, 4)
  proof search_narrows(search, word, twos, 2)
  search = search.extended(twos, 2)
  proof search_narrows(search, word, word, 1)
  search = search.extended(word, 1)
  Span { start: u8(search.starts.trailing_zeros()), size: search.size }
}

// `starts` has a bit for each place where `size` set bits start.
data Search { starts: u64, size: u8 }

// Lengthens the spans by `more` if any can be, given the places where that many set bits start.
inline fn Search.extended(self, starts_of_more: u64, more: u8) -> Search {
  starts = @starts & (starts_of_more >> @size)
  if starts != 0 { Search { starts, size: @size + more } } else { self }
}

pub spec fn has_span(word: u64, start: Int, size: Int) -> Bool {
  start + size <= 64 and every i in 0..64 {
    if start <= i < start + size { has_bit(word, i) }
  }
}
