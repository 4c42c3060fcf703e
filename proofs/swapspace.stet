part of swapspace

proof fn private_between(entries: [Entry], from: Int, to: Int) {
  require 0 <= from <= to <= entries.size, every at in from..to { entries[at].is_private() }

  spec through = entries[..to].count(entry => entry.is_private())
  claim through == entries[..from].count(entry => entry.is_private()) + to - from
  claim through <= entries.count(entry => entry.is_private())
}

proof fn resident_is_private_or_clean(entries: [Entry]) {
  claim entries.count(entry => entry.is_resident())
    == entries.count(entry => entry.is_private()) + entries.count(entry => entry.is_clean())
}

// Whether some entries name the slots of a run, in order.
spec fn are_swapped_to_run(entries: [Entry], device: u8, run: Run) -> Bool {
  entries.size == run.size and every i, entry in entries {
    entry.slot() is some(slot) and slot.device == device and slot.offset == run.first + i
  }
}

proof fn run_is_named_once(entries: [Entry], device: u8, run: Run) {
  require are_swapped_to_run(entries, device, run)
  claim every named: Name { naming(entries, named) == Int(is_in_run(named, device, run)) } by {
    prove every end in 0..=entries.size {
      naming(entries[..end], named) == Int(is_in_run(named, device, Run { ..run, size: end }))
    }
  }
}

spec fn is_in_run(name: Name, device: u8, run: Run) -> Bool {
  name is :slot(slot) and slot.device == device and run.has(slot.offset)
}

proof fn one_is_clean(entries: [Entry], frame: Frame) {
  require entries.size == 1, entries[0].clean_frame() == frame
  claim every named: Name { naming(entries, named) == Int(named == :frame(frame)) }
}

proof fn none_are_named(entries: [Entry]) {
  require every entry in entries { entry.is_private() }
  claim every named: Name { naming(entries, named) == 0 }
}

internal proof fn piece_changes(before: [Entry], after: [Entry], from: Int, to: Int) {
  require before.size == after.size, 0 <= from <= to <= before.size
  require every at in 0..before.size { from <= at < to or identical(after[at], before[at]) }
  claim every named: Name {
    naming(after, named) - naming(after[from..to], named)
      == naming(before, named) - naming(before[from..to], named)
  }

  prove identical(after[..from], before[..from]) and identical(after[to..], before[to..])
}

// What one device adds to the number of entries that name a slot.
spec fn share_of(device: Device, number: Int, slot: Slot) -> Int {
  (if slot.device == number { device.sharers_of(slot.offset) } else { 0 })
    - device.forwarded_to(slot)
}

proof fn device_changes(before: [Device], after: [Device], number: Int) {
  require 0 <= number < before.size, before.size == after.size
  require every other in 0..before.size {
    other == number or identical(after[other], before[other])
  }

  claim every slot: Slot {
    names_in(after, slot) - share_of(after[number], number, slot)
      == names_in(before, slot) - share_of(before[number], number, slot)
  }

  prove identical(after, before.with_item_at(number, after[number]))
}

proof fn hand_over_keeps_names(before: [Device], after: [Device], source: Int, target: Int) {
  require 0 <= source < before.size, 0 <= target < before.size, source != target
  require before.size == after.size
  require every other in 0..before.size {
    other == source or other == target or identical(after[other], before[other])
  }

  // What the target gains is just what the source forwards to it.
  require every slot: Slot {
    share_of(after[source], source, slot) + share_of(after[target], target, slot)
      == share_of(before[source], source, slot) + share_of(before[target], target, slot)
  }

  claim every slot: Slot { names_in(after, slot) == names_in(before, slot) }

  // Change one device, and then the other.
  between = before.with_item_at(source, after[source])
  device_changes(before, between, source)
  device_changes(between, after, target)
}
