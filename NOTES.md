# Notes
README.md explains the terms.

## Open questions
None.

## Rules that always hold
1. A page comes back with the bytes that it left with, wherever it has been moved since.
2. A slot is never reused while any entry, clean or swapped, still leads to it, and is free once none
   does.
3. A slower device is chosen only when every faster one is full or retiring, even if that parts a batch.
4. Retirement is refused if the remaining memory and devices can't hold the pages. One that's
   accepted can always finish, in small steps of any budget, whatever is read, written or evicted
   meanwhile.
5. Neighbors that were written or regrouped together come back in one read, wherever they've been
   moved and whatever lay beside them, if each device that took them had a gap for them at that moment
   and no step's budget was smaller than they are. A clean page parts such a batch only if it's left in
   its frame. A batch that's been parted, or that some pages have left, is a batch for each piece, and
   pages that later take the freed slots are another.
6. Bookkeeping stays near a few bytes for each slot, counting those of removed devices that an entry
   still leads through, and a few dozen for each frame with clean entries, at their peak.
7. A write through one entry is never lost, and is never seen through another.
8. An eviction that fails changes nothing, whether or not it regroups.
9. An empty device takes a table in as few writes and reads as a new one of its size, whatever it held
   before.
10. A step stops short of its budget only when the device is empty, or to leave something whole for the
    next step. That's a batch, or pages that would go in one write or one read into memory, that fit a
    whole budget but not the rest of this one. It doesn't stop for a batch that the gap would part anyway.

## Other rules
- **Placement.** Among devices of one speed, pages go to the lowest-numbered that keeps the most of them
  together. Each stretch of neighbors is placed in table order, with no looking ahead, so it may use up the
  only gap for a later one.
- **Shared memory.** Memory that several processes write needs one entry, in a table that they all use.
- **Faults.** A page that's in memory comes alone and takes no read, and for reading it takes no free
  frame. No read reaches back to a neighbor that a step has passed, even one that's in memory.
- **Neighbors for reading.** One that's in memory uses that frame, and doesn't end the read. If its entry
  is clean already, it counts toward the limit but not in the result.
- **Neighbors for writing.** They're read from the device, even those that are in memory. The read stops
  at any whose entry is resident, clean or private.
- **Making an entry private.** It keeps its frame, unless another clean entry uses it or a retirement
  needs it for the other sharers. Then it gets a copy, in a free frame or a spare one.
- **Evicting a clean entry.** It counts in the result. The frame goes back with the last clean entry,
  unless it holds the page's only copy, or a retirement needs it and so reserves it. The pages that an
  eviction writes get their slots before any is held back for such a page.
- **Regrouping.** All of its clean entries give up their places first, and are then placed as private
  ones, even if they were side by side already. Each gets a slot of its own, even if two shared a page.
  Other sharers keep the old slot, and the frame if they're clean. Swapped and empty entries are left
  alone, and end a stretch of neighbors. It needs no free frame. It can use the slots whose sharers are all
  clean entries that it was given, on devices that aren't retiring, even if a retirement is short of slots.
- **Retirement.** It can't be canceled, and several can run at once. No eviction can have the slots that
  it needs.
- **Reserved frames.** A retirement may reserve every frame that the kernel says is free, so a kernel
  that wants headroom should report fewer. With no free frame, a fault for reading from a retiring device
  may use a reserved one. Any other fault may only if its page is unshared, and the entry then comes back
  private. Neither brings neighbors. Spare frames go back with later calls: up to its budget in a step, one
  for each entry that's discarded or made private, and at most twice its limit in a fault.
- **Steps.** Passing a cluster's free end, or leaving a page in its frame, costs one page of the budget.
  No slot or frame is held back for a page with clean entries. A step moves it if there's a slot to spare,
  and otherwise leaves it in its frame. Its entries keep the frame either way. If that parts its batch, the
  same step has to leave it there. So a batch that fits a whole budget, but not the rest of this one, waits
  for the next step, which may have a slot to spare.
- **Relinking.** A page that was moved to memory keeps a swapped entry until it faults or is relinked.
  `relink` makes an unshared one private in its frame, and it then counts as having left its batch. It puts
  a shared one back on a device if there's room. Any one entry brings back the whole batch, or as much as
  `room()` covers. A clean entry is treated like any other sharer, but stays in its frame, and isn't counted
  in the result.
- **Batches that lie side by side** in a cluster move in one write, and stay side by side, when the budget
  and one gap hold them all. For `relink`, their entries have to be consecutive too.
