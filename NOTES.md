# Notes

## Open questions
- **May a retirement part neighbors that a gap could have held?** Here it may. Nothing records where
  a batch ends, so two of 32 that lie side by side in a cluster are moved into gaps of 40 as 40 and 24.
  The alternative costs one more bit for each slot.

## Rules that always hold
1. A page comes back with the bytes that it left with, wherever it has been moved since.
2. A slot is never reused while any page table still names it, and is free once none does.
3. A slower device is chosen only when every faster one is full or retiring.
4. Retirement is refused if the remaining memory and devices can't hold the pages. One that's
   accepted can always finish, in small steps, whatever the programs do meanwhile.
5. Neighbors that leave together come back in one read, if their device had a gap for them. When
   they're moved, that gap has to hold the pages beside them in their cluster too, and a step's budget
   has to be at least 64.
6. Bookkeeping stays near a few bytes for each slot.

## Other rules
- The kernel owns the page tables and the memory, and lends them to each call. A device is emptied
  and removed without the tables, but the records of where its pages went are kept until the entries
  fault, are discarded or are passed to `relink`.
- "Remaining memory" is every frame that the kernel says is free. A kernel that wants some headroom
  should report fewer.
- A sharer that faults gets a private copy. Memory that several processes write needs one entry, in a
  table that they all use.
- A dropped entry, or one from another `SwapSpace`, is the kernel's mistake and needn't be caught.
- Neighbors are consecutive entries of one table. A gap for them lies within one cluster of 64 slots.
- Speed comes before keeping neighbors together, so a faster device's last free slot splits a batch.
- Among devices of one speed, pages go to the lowest-numbered that keeps the most of them together.
- An eviction that doesn't all fit evicts nothing. It can't have the slots that a retirement needs.
- A retirement moves pages to other devices first, and to memory only when those are full. It takes
  the frames at the start, in one call that may be long. It can't be canceled. Several can run at once.
- Frames that a retirement stops needing go back a few at a time, with each step, fault and discard.
- A page that was moved to memory keeps a swapped entry until it faults or is relinked. If it's
  shared, `relink` puts it back on a device when there's room, and otherwise leaves it.
- A fault with no free frame may use a frame that a retirement holds, unless the page is shared.
- A removed device's number goes to a new device only once no entry leads through it.
- Simulated devices never fail.
