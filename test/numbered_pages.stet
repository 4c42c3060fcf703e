// Makes pages of 4 bytes that each hold a number, and checks that they still do.
import swapspace { Entry, Memory, Ram }

// Returns a private entry for a new page.
pub fn numbered_page(edit ram: Ram, number: Int) -> Entry {
  frame = ram.allocate()
  ram.fill(frame, u32(number).le_bytes())
  Entry.resident(frame)
}

pub fn check_page(ram: Ram, entry: Entry, number: Int) {
  frame = entry.frame() else panic("a page isn't resident")
  if ram.page(frame).load_le32(0) != number { panic("a page came back with other bytes") }
}
