# Notes

## Open questions
- **Should `relink` leave a batch in memory if `room()` only covers part of it?** Here it puts back what
  fits, which frees frames but parts the batch. That's so even if the device has a longer gap, whose
  other slots a retirement needs. Leaving it would keep it whole, and hold all of its frames.

## Rules that always hold
1. A page comes back with the bytes that it left with, wherever it has been moved since.
2. A slot is never reused while any page table still names it, and is free once none does.
3. A slower device is chosen only when every faster one is full or retiring.
4. Retirement is refused if the remaining memory and devices can't hold the pages. One that's
   accepted can always finish, in small steps of any budget, whatever the programs do meanwhile.
5. Neighbors that leave together come back in one read, wherever they've been moved, if each device
   that took them had a gap for them and no step's budget was smaller than they are.
6. Bookkeeping stays near a few bytes for each slot.

## Other rules
- The kernel owns the page tables and the memory, and lends them to each call. A device is emptied
  and removed without the tables, but the records of where its pages went are kept until the entries
  fault, are discarded or are passed to `relink`.
- "Remaining memory" is every frame that the kernel says is free. A kernel that wants some headroom
  should report fewer.
- A sharer that faults gets a private copy. Memory that several processes write needs one entry, in a
  table that they all use.
- A dropped entry, or one from another `SwapSpace`, is the kernel's mistake and needn't be caught.
- Neighbors are consecutive entries of one table. A gap for them lies within one cluster of 64 slots.
- A batch is the neighbors that one eviction wrote side by side in one request. If some of its pages
  have left, each stretch that remains is a batch, and pages that later take those slots are another.
  It stays a batch through any number of moves. One that had to be parted is a batch for each piece.
- A retirement keeps a batch side by side if the device that it goes to has a gap for it at that
  moment, whatever lies beside it. One that fits no gap is moved in pieces.
- So does `relink`, for a shared batch in memory that `room()` covers. Any one of its entries brings
  the whole batch back. A page that isn't shared stays in memory, and counts as having left.
- A step's budget only parts a batch that's larger than the whole budget, so a step may stop short.
- Batches that lie side by side in a cluster move in one request, and stay side by side, when the
  budget and one gap hold them all. For `relink`, their entries have to be consecutive too.
- Speed comes before keeping neighbors together, so a faster device's last free slot splits a batch.
- Among devices of one speed, pages go to the lowest-numbered that keeps the most of them together.
- An eviction that doesn't all fit evicts nothing. It can't have the slots that a retirement needs.
- A retirement moves pages to other devices first, and to memory only when those are full. It takes
  the frames at the start, in one call that may be long. It can't be canceled. Several can run at once.
- Frames that a retirement stops needing go back a few at a time, with each step, fault and discard.
- A page that was moved to memory keeps a swapped entry until it faults or is relinked. If it's
  shared, `relink` puts it back on a device when there's room, and otherwise leaves it.
- A fault with no free frame may use a frame that a retirement holds, unless the page is shared.
- A removed device's number goes to a new device only once no entry leads through it.
- Simulated devices never fail.
