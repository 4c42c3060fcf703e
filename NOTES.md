# Notes

## Open questions
- **Who owns the page tables and the memory?** SPEC.md doesn't say. Here the kernel does, and lends
  them to each call. A device is emptied and removed without them, but the records of where its
  pages went are kept until the entries fault, are discarded or are passed to `relink`.
- **Does a shared page stay shared when it comes back?** Here it doesn't. Each sharer that faults
  gets a private copy, as suits `fork`. Memory that several processes write needs one entry, in a
  table that they all use.
- **What is "remaining memory"?** Here it's every frame that the kernel says is free. A kernel that
  wants some headroom should report fewer.

## Rules that always hold
1. A page comes back with the bytes that it left with, wherever it has been moved since.
2. A slot is never reused while any page table still names it, and is free once none does.
3. A slower device is chosen only when every faster one is full or retiring.
4. Retirement is refused if the remaining memory and devices can't hold the pages. One that's
   accepted can always finish, in small steps, whatever the programs do meanwhile.
5. Neighbors that leave together come back in one read, if their device had a gap for them.
6. Bookkeeping stays near a few bytes for each slot.
