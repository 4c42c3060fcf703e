# swapspace
This package is a swap layer for a teaching kernel. It writes pages to simulated devices when the kernel
runs short of memory, and brings them back when a program needs them. It prefers faster devices, keeps
neighboring pages together so that they return in one read, and can empty a device while programs keep
running.

## Pages and entries
A *frame* holds one page in memory, and a *slot* holds one on a device. The kernel owns its memory, which
is any type with the `Memory` trait. `Ram` is a simple one to start with.

The kernel also owns its page tables, which are lists of `Entry`. Consecutive entries of a table are
*neighbors*. An entry is one 64-bit word, with ten flag bits for the kernel, and it can't be copied or
forged. Unless it's empty, it's one of three kinds:
- A *private* entry has a frame that the program may write to. `Entry.resident` makes one.
- A *swapped* entry names the slot that its page was written to.
- A *clean* entry has a frame that the program may only read. Its page was read back, and keeps its slot.

Private and clean entries are both *resident*. The swapped and clean entries that lead to one page are its
*sharers*. A page's clean entries all use one frame, and the `Memory` sees them as one user of it.

## An example
Add the package to a project with `stet add PATH/TO/THIS/FOLDER local/swapspace`. This program swaps a
process out, forks it, pulls out a device, and brings the child's pages back.

```stet
import local/swapspace { Entry, Memory, Ram, SwapSpace }

fn main() {
  var ram = Ram.new(frames: 8), space = SwapSpace.new()
  ssd = space.add_device(slots: 1024, speed: 100)
  _ = space.add_device(slots: 4096, speed: 1)

  var parent = List.filled_by(8, _ => Entry.resident(ram.allocate()))
  space.evict(edit ram, edit parent)                   // One write, to the SSD.
  var child = parent.map(entry => space.share(entry))  // A fork.

  space.retire(edit ram, ssd)
  while space.retire_step(edit ram, ssd) > 0 {}  // Anything may run between steps.
  space.remove_device(ssd)
  space.relink(edit ram, edit parent)
  space.relink(edit ram, edit child)

  pages = space.read_fault(edit ram, edit child, 3)
  Console.print("{pages} pages came back in one read")  // It prints 8.
  space.make_private(edit ram, edit child[3])           // Now the child may write to it.
  space.discard(edit ram, edit parent)                  // An exit.
}
```

demo/main.stet is a longer example. Build it with `stet build demo/main.stet -o tmp/demo`.

## Which call to make
The kernel makes one `SwapSpace`, and calls `add_device` for each device. A higher speed is preferred.
NOTES.md has the finer rules for the calls below.

**When it runs short of memory,** it calls `evict` on a table, or on part of one. That makes the resident
entries swapped, and releases the frames that nothing else needs. Only private pages are written, and
`room()` says how many of those fit. If they don't all fit, it fails with `:swap_full`.

**When it takes a fault** on a swapped entry, it calls `read_fault` if the program is reading, and `fault`
if it's writing. Either brings back the page and its neighbors in one read, up to a `limit` of at most 64
pages. `read_fault` leaves them clean, and `fault` gives them private copies. Before a write through an
entry that `is_clean()`, the kernel calls `make_private`. All three fail with `:out_of_memory` if they
can't get a frame that they need.

**When a process forks,** it calls `share` on each swapped or clean entry, which returns one for the child.
Private entries are the kernel's to copy, or to evict first. If it lets several of them map one frame, it
evicts one, and then discards each of the others and replaces it with a `share` of the first. That has the
first one's flags, so it restores them with `set_flags`, as tests/own_memory.tests does.

**When a process exits,** it calls `discard` on its table, which lets go of its slots and frames.

**When it pulls a device,** it *retires* it with four calls:
1. `retire` stops the device from taking pages, and *reserves* a frame for each page that won't fit on
   the other devices. If too few frames are free, it fails with `:pages_wont_fit`.
2. `retire_step` moves at most a *budget* of pages, which is 64 by default, and returns how many are left.
   The kernel calls it until none are. It passes the slots in order, and needs no page tables, since each
   one that it empties is *forwarded* to the page's new slot or frame.
3. `remove_device` unplugs the empty device.
4. `relink` points a table's entries at where their pages went. Call it on every table, since the
   forwarding records are kept until each entry has faulted, or been discarded or relinked.

A retirement can leave a page in memory and on no device. Evicting its clean entries then frees no frame,
even if a device has room by now. So `relink` those entries and `evict` them again, which frees the frame
if `room()` covers the page and no other clean entry uses it.

**When a table has become scattered,** it calls `evict` with `regroup: true`. Clean pages keep their slots
and written ones get new slots, so after ten trips in and out, with a tenth changed each time, 256
neighbors can take over 200 reads. *Regrouping* writes every resident page side by side again, which makes
that 4. It's worth doing while most of a table is resident, if it's likely to be read in order. If it
fails with `:swap_full`, an ordinary eviction may still fit.

**To see what's in use,** it calls `info`, `sharers`, `borrowed_frames` and `forwarded_slots`. A frame is
*borrowed* while it's reserved, or holds a page that's on no device and has no clean entries.

## Limits, and mistakes that aren't caught
There can be 255 devices of 2^32 slots each, and simulated devices never fail. A call panics past about
2^32 sharers of one page. A `SwapSpace` must always be given the same memory. It has no lock, so a kernel
with tasks keeps it behind one, as tests/tasks.tests does.

Three of a kernel's mistakes aren't caught:
- A write through a clean entry is seen by the page's other clean entries, and may be lost.
- A swapped or clean entry that's dropped, and not discarded, keeps its page's slot or frame for good.
  If its device is removed, that device's records and number are kept too.
- An entry from another `SwapSpace` is taken to name this one's slot. It can bring back the wrong page,
  or free a slot that's still named, so that another page overwrites it. If that slot is free or
  doesn't exist, the call may panic.

## What it costs
A device is divided into *clusters* of 64 slots, and each read or write stays within one of them.

| Bytes for each slot | When they're needed |
|-|-|
| 1.5 | Always. The simulated disk's own index adds 0.4. |
| 5 more | From when a retirement passes the slot until the device is removed and nothing names it |
| 5.2 more | In a cluster where a slot has over 255 sharers. A small part stays until no slot of the device has. |

One entry that's never relinked keeps the records and the number of every removed device that it leads
through. Replacing a device 10 times then took 67 bytes for each slot of the one that was left, and after
254 times `add_device` fails.

A reserved frame takes 4 bytes, until no frame is reserved any more. A frame with clean entries took 38
bytes when a million were read at random, and 26 when they were read in order. That memory can stay near
its peak, and the time for each frame grows with their number.

Regrouping takes a write for each 64 neighbors, or more on a fragmented device. It also ends their sharing,
so a table that was just forked then takes twice the slots, and twice the frames once both copies are read.
A clean page takes up to twice as long as it does to evict. The call needs 4 bytes for each frame, and up
to about 50 if the pages outnumber `room()`.

Three calls aren't small steps. `retire` takes time for each frame that it reserves, and `add_device`
and `remove_device` for each cluster. With 2^32 slots, those two took 1.2 s and 0.2 s.

bench/main.stet times the calls on 16 million pages of 8 bytes. On one server core, a page took about 17 ns
to evict, 8 to share, 7 to discard, 10 to move and 30 to relink. A random fault and its eviction took about
600 ns, or 80 ns a page with neighbors. With a million clean pages, one took about 100 ns to read and 250 to
evict in order, and about 1,000 for each at random. With 4 KiB pages, copying takes most of the time.

## What's proved
These rules hold for any order of calls that return or fail. They're about the records that a `SwapSpace`
keeps, and not the bytes of its pages. They're proved with `Ram` as the memory, so run `stet prove` on a
kernel that has its own.

**Slots**
- A slot is never reused while any entry, clean or swapped, still leads to it. proved.stet shows this for
  a kernel that makes the real calls on any part of its tables, and makes none of the mistakes above.
- A slot is free just when it has no sharers. Their count is exact, and so are a device's tallies of pages
  and room.
- An entry or a forwarding record gives back exactly what was packed into it.
- A device's number only goes to another once it's removed and has no slot in use. A new device is refused
  just when no number is free.

**Placement.** A *gap* is free slots that lie side by side in one cluster. A *batch* is the neighbors that
one eviction wrote side by side in one write.
- A slower device is chosen only when every faster one is full or retiring. That's proved of the one
  function that hands out slots.
- Up to 64 pages get slots side by side if the chosen device has a gap for them, and otherwise get its
  longest gap. They always go at the start of a gap.
- Pages that a step moves at once, or that `relink` puts back at once, get slots that are side by side.
- When a budget or a gap can't hold them all, a step cuts them after the last batch that fits, and only
  parts a batch that's too long by itself. It waits for the next step if a whole budget and the gap would
  hold that batch. That's proved of the functions that decide, for the batches as they're recorded. A clean
  page with no slot to spare can still part a batch of any size.

**Evictions and faults**
- An ordinary eviction is refused just when its private pages outnumber `room()`. A regrouping is refused
  just when its resident entries outnumber `room()` and the slots that it would free on devices that aren't
  retiring. A refusal changes nothing, and a success leaves none of the entries resident.
- A fault is refused only when the kernel has no free frame. Otherwise its entry becomes resident, and
  private if the fault is for writing.
- `make_private` is refused only when no frame is free or *spare*, which means reserved but no longer
  needed, and then changes no entry or record. Otherwise the entry is private. If it needs no copy, it
  keeps its frame, and no clean entry has that any more.

**Retirement.** The pages that have to move are those on retiring devices, except any that are recorded as
having clean entries.
- A retirement is refused for lack of room just when those pages would outnumber the other devices' free
  slots and the frames that are free or reserved. A refusal changes nothing in the `SwapSpace`.
- After every later call, the free slots and reserved frames still cover every page that has to move.
- A step on a retiring device is never refused, and ends if the kernel's `Memory` calls do. It moves at
  most its budget of pages, and passes at most that many clusters.
- The steps finish. Until the device is empty, each moves a page or passes a cluster, and no other call
  adds to what's left.
- Spare frames go back a few at a time, and none is still reserved once the retiring devices are empty.
- A device can be removed just when it's retiring and has no pages.

Three things are **checked on every call**, which panics if they're false. An entry that's shared or let go
names a slot in use. No slot is freed twice, or while its device has a frame recorded for it. No frame has
clean entries for two pages.

## What's only tested
- An entry leads to its own page, with the same bytes and flags. A write through one entry is never lost
  or seen through another, and a regrouping writes each page before its frame goes back.
- Calls don't panic, though finding and taking slots is proved not to.
- Each frame goes back to the kernel exactly once. Pages go to memory only when the devices are full, and
  stay there only when there's no slot to spare.
- Forwarded slots never form a loop, so a slot is freed once no entry leads through it.
- A page's clean entries use one frame, which is the one that its device has recorded. Pages in memory
  take no read, and clean ones take no write unless they're regrouped.
- The right entries become clean, get a copy from `make_private`, or are left alone by a regrouping.
- The function that hands out slots is shown every device, and picks the right gap and the right one of
  two devices with one speed.
- Neighbors ask for their slots together and come back in one read, even if they were evicted one at a
  time. An empty device takes a table in as few writes and reads as a new one.
- The recorded batches are the real ones, and `relink` picks whole ones. A step takes as much as the gap
  and its budget allow, and only stops short to leave something whole. If it parts a batch at a clean page,
  it leaves that page in its frame.
- `info`, `sharers`, `borrowed_frames` and `forwarded_slots` report the right numbers.
- The bookkeeping stays small. The scripts in test/ measure it on up to 16 million slots.

Besides plain cases, tests/model.tests and tests/batch_model.tests compare random work with a simple
account of the pages and of the batches.
