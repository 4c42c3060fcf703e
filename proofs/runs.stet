part of runs

// Whether `starts` has a bit for just the places where `size` set bits of `word` start.
spec fn marks_spans(word: u64, starts: u64, size: Int) -> Bool {
  every start in 0..64 { has_bit(starts, start) == has_span(word, start, size) }
}

proof fn spans_join(word: u64, first: u64, size: Int, second: u64, more: Int) {
  require 0 <= size < 64, more > 0
  require marks_spans(word, first, size), marks_spans(word, second, more)
  claim marks_spans(word, first & (second >> size), size + more)
}

// Whether the search is right so far, and the longest span is less than `more` bits longer.
spec fn Search.is_within(self, word: u64, more: Int) -> Bool {
  @size + more <= 64
    and @starts != 0
    and marks_spans(word, @starts, @size)
    and every start in 0..64 { not has_span(word, start, @size + more) }
}

proof fn search_narrows(search: Search, word: u64, starts_of_more: u64, more: u8) {
  require more > 0, search.is_within(word, 2 * more), marks_spans(word, starts_of_more, more)
  claim search.extended(starts_of_more, more).is_within(word, more)

  spans_join(word, search.starts, search.size, starts_of_more, more)
}

pub proof fn width_is_last_bit(word: u64) {
  claim word == 0 or has_bit(word, word.bit_width() - 1)
  claim every i in 0..64 {
    if has_bit(word, i) { i < word.bit_width() }
  }
}
