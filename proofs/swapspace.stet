part of swapspace

proof fn resident_between(entries: [Entry], from: Int, to: Int) {
  require 0 <= from <= to <= entries.size, every at in from..to { entries[at].is_resident() }

  spec through = entries[..to].count(entry => entry.is_resident())
  claim through == entries[..from].count(entry => entry.is_resident()) + to - from
  claim through <= entries.count(entry => entry.is_resident())
}
