# Notes

## Open questions
None.

## Rules that always hold
1. A page comes back with the bytes that it left with, wherever it has been moved since.
2. A slot is never reused while any entry, clean or swapped, still leads to it, and is free once none
   does.
3. A slower device is chosen only when every faster one is full or retiring.
4. Retirement is refused if the remaining memory and devices can't hold the pages. One that's
   accepted can always finish, in small steps of any budget, whatever is read, written or evicted
   meanwhile.
5. Neighbors that were written or regrouped together come back in one read, wherever they've been
   moved, if each device that took them had a gap for them and no step's budget was smaller than they
   are. A clean page parts them only if it's left in its frame.
6. Bookkeeping stays near a few bytes for each slot, counting those of removed devices that an entry
   still leads through. It takes a few dozen for each frame with clean entries, and that part can stay
   near its peak.
7. A write through one entry is never lost, and is never seen through another.
8. An eviction that fails changes nothing, whether or not it regroups.
9. An empty device takes a table in as few writes and reads as a new one of its size, whatever it held
   before.
10. A step stops short of its budget only when the device is empty, or to leave something whole for the
    next step.

## Other rules
- The kernel owns the page tables and the memory, and lends them to each call. A device is emptied
  and removed without the tables, but the records of where its pages went are kept until the entries
  fault, are discarded or are passed to `relink`.
- "Remaining memory" is every frame that the kernel says is free. A kernel that wants some headroom
  should report fewer.
- A sharer that faults for writing gets a private copy. Memory that several processes write needs one
  entry, in a table that they all use.
- A fault for reading leaves its entry *clean*: resident, and still a sharer. A page's clean entries all
  use one frame. Its slot counts as used, and it keeps its place and its batch.
- A fault on a page that's in memory takes no device read and brings no neighbors. One for reading takes
  no free frame either.
- Otherwise a read's neighbors are clean too. One that's in memory uses that frame and doesn't end the
  read. If its entry is clean already, it counts toward the limit but not in the result.
- No read reaches back to a neighbor that a step has passed, even if that one is in memory.
- A clean entry that's made private keeps its frame, unless another clean entry uses it or a retirement
  needs it for the other sharers. Then it gets a copy, in a free frame or a reserved one that's spare.
- Unless the eviction regroups, evicting a clean entry writes nothing and needs no room, but counts in
  the result. Either way, the frame goes back with the last clean entry, unless it holds the page's only
  copy or a retirement needs it. One that a retirement keeps is an ordinary reserved frame from then on.
  So evicting a clean page that's on no device frees no frame, even if a device has room.
- An eviction that *regroups* writes its clean entries along with its private ones, and places them all
  as private pages, even if they were side by side already. It needs no free frame. Swapped and empty
  entries are left alone, and end a stretch of neighbors.
- Each regrouped entry gets a slot of its own, and shares its page no longer, even with another entry of
  the same eviction. The page's other sharers keep its old slot, and its frame if they're clean.
- All of a regrouping's clean entries give up their places before any page is placed. It can use
  `room()`, and each slot of an active device whose sharers are all clean entries that it was given.
  It keeps the slots that it frees even when a retirement is short of slots, whose frames stay borrowed.
- A dropped entry, one from another `SwapSpace`, or a write through a clean one is the kernel's mistake
  and needn't be caught.
- Neighbors are consecutive entries of one table. A gap for them lies within one cluster of 64 slots.
- Pages always go at the start of a gap, and so never cut one in two. Those that are evicted one at a
  time still end up side by side.
- Whether a device had a gap for a stretch of neighbors is judged as that stretch is placed, in table
  order. No placement looks ahead.
- A batch is the neighbors that one eviction wrote side by side in one request. If some of its pages
  have left, each stretch that remains is a batch, and pages that later take those slots are another.
  It stays a batch through any number of moves. One that had to be parted is a batch for each piece.
- A retirement keeps a batch side by side if the device that it goes to has a gap for it at that
  moment, whatever lies beside it. One that fits no gap is moved in pieces.
- So does `relink`, for a shared batch in memory that `room()` covers. Any one of its entries brings
  the whole batch back. A page that isn't shared stays in memory, and counts as having left. If
  `room()` covers only part of a batch, `relink` puts back what fits.
- A step's budget only parts a batch that's larger than the whole budget. What a step leaves whole is a
  batch, or pages that would go in one request, that fit a whole budget but not the rest of this one.
  It doesn't stop for a batch that the gap would part anyway. One read into memory is a request too.
- Passing a cluster's free end, or leaving a page in its frame, costs one page of a step's budget.
- Batches that lie side by side in a cluster move in one request, and stay side by side, when the
  budget and one gap hold them all. For `relink`, their entries have to be consecutive too.
- Speed comes before keeping neighbors together, so a faster device's last free slot splits a batch.
- Among devices of one speed, pages go to the lowest-numbered that keeps the most of them together.
- An eviction that doesn't all fit evicts nothing. It can't have the slots that a retirement needs.
  The pages that it writes get their slots before any is held back for a page whose clean entries it
  evicts.
- A retirement moves pages to other devices first, and to memory only when those are full. It takes
  the frames at the start, in one call that may be long. It can't be canceled. Several can run at once.
- A page with a clean entry doesn't count against a retirement, and no slot is held back for it. A step
  moves it if there's a slot to spare, and otherwise leaves it in its frame. Its entries keep the frame.
- A step that parts a batch at such a page leaves that page in its frame. If the batch fits a whole
  budget but not the rest of this one, it waits for the next step, which may have a slot to spare.
- Frames that a retirement stops needing go back a few at a time, with each step, fault and discard, and
  each entry that's made private. A frame with clean entries never counts as borrowed.
- A page that was moved to memory keeps a swapped entry until it faults or is relinked. If it's
  shared, `relink` puts it back on a device when there's room, and otherwise leaves it.
- `relink` treats a clean entry like any other sharer, but leaves it in its frame. It becomes private
  only if its page is unshared and on no device, and isn't counted in the result, as it was resident.
- A fault for writing reads its neighbors from the device, even those that are in memory. It stops at
  any neighbor whose entry is resident, clean or private.
- With no free frame, a read from a retiring device may use a reserved one. Any other fault may only if
  its page is unshared, and the entry then comes back private. Neither brings neighbors.
- A removed device's number goes to a new device only once no entry leads through it. One entry that's
  never relinked keeps the records and the number of every removed device that it leads through.
- Simulated devices never fail.
