# swapspace
A swap layer for a teaching kernel. It puts evicted pages on simulated devices, fastest first and
with neighbors side by side. It packs each slot's address into the page's table entry, counts the
entries that share it, and can empty a device in small steps while programs keep running. A page
that's only read stays shared, and keeps its slot, until it's written.

Add it to a project with `stet add PATH/TO/THIS/FOLDER local/swapspace`.

```stet
import local/swapspace { Entry, Memory, Ram, SwapSpace }

fn main() {
  var ram = Ram.new(frames: 8), space = SwapSpace.new()
  ssd = space.add_device(slots: 1024, speed: 100)
  _ = space.add_device(slots: 4096, speed: 1)

  var parent = List.filled_by(8, _ => Entry.resident(ram.allocate()))
  space.evict(edit ram, edit parent)                   // One write, to the SSD.
  var child = parent.map(entry => space.share(entry))  // A fork.

  space.retire(edit ram, ssd)
  while space.retire_step(edit ram, ssd) > 0 {}  // Anything may run between steps.
  space.remove_device(ssd)

  pages = space.read_fault(edit ram, edit child, 3)
  Console.print("{pages} pages came back in one read")  // It prints 8.
  space.make_private(edit ram, edit child[3])           // Now the child may write to it.
  space.discard(edit ram, edit parent)                  // An exit.
}
```

demo/main.stet is a longer example. Build it with `stet build demo/main.stet -o tmp/demo`.

## Using it
The kernel keeps its own page tables, which are lists of `Entry`, and its own memory, which is any
type with the `Memory` trait. `Ram` is a simple one to start with. An `Entry` is one 64-bit word
with ten flag bits for the kernel. It can't be copied or forged, so a kernel can't name a slot without
being counted.

A resident entry is either *private* or *clean*. A clean one still shares its page, which keeps its
slot, and a page's clean entries all use one frame. The kernel must never write through one, so it
checks `is_clean()` and calls `make_private` first. The `Memory` sees one user of that frame.

| Call | What it does |
|-|-|
| `add_device(slots, speed)` | Adds a device and returns its number. A higher speed is preferred. |
| `evict(memory, entries)` | Swaps out the resident entries, and releases the frames that nothing else needs. It writes only the private pages, or fails with `:swap_full`. `room()` says how many of those fit. |
| `evict(memory, entries, regroup: true)` | The same, but it writes the clean pages too, to put neighbors side by side again. See Regrouping, below. |
| `read_fault(memory, entries, at, limit)` | Brings back a page, and up to 63 neighbors in the same read, as clean entries, or fails with `:out_of_memory`. A page that's in memory comes alone, and takes no read or frame. |
| `fault(memory, entries, at, limit)` | The same for writing, with private copies. A page that's in memory is copied alone, with no read. The read stops at any resident neighbor, clean or private. |
| `make_private(memory, entry)` | Takes a clean entry from its page's sharers. It gets a copy if its frame is still needed, or fails with `:out_of_memory`. |
| `share(entry)`, `sharers(entry)` | Make another entry like a swapped or clean one, and count a page's sharers. |
| `discard(memory, entries)` | Lets go of their slots and frames. |
| `retire(memory, device)` | Starts a retirement, or fails with `:pages_wont_fit`. |
| `retire_step(memory, device, budget)` | Moves at most `budget` pages (64 by default), and returns how many are left. Passing a cluster's free end, or leaving a page in its frame, counts as one. It only stops short to leave something whole for the next step: a batch, or pages that would go in one request, that fit a whole budget but not the rest of this one. |
| `remove_device(device)` | Unplugs a device once it's empty. |
| `relink(memory, entries)` | Points entries at where their pages went, so that a retirement's records can be freed. |
| `info(device)`, `borrowed_frames()`, `forwarded_slots()` | Report use and traffic. |

A *batch* is the neighbors that one eviction wrote side by side in one request. Wherever it's moved, it
still comes back in one read, if each device that took it had a gap for it and no step's budget was
smaller than it. `relink` puts a shared batch back from memory when it's given any of its entries,
and keeps it whole if there's a gap and `room()` covers it. NOTES.md has the exact rules.

Pages always go at the start of a gap, so an empty device takes a table just as a new one would. But no
placement looks ahead. Whether a device "had a gap" is judged as each stretch of neighbors is placed, in
table order, so an earlier stretch may use up part of the only gap that would have held a later one.

A page with a clean entry doesn't count against a retirement. A step moves it if there's a slot to
spare, and otherwise leaves it in its frame. It parts its batch only if it's left there. When a
retirement has the last frames, `read_fault` may bring back an unshared page of another device as private.

A page that was left in its frame is on no device, so evicting its clean entries frees no frame, even
if a device has room by then. A kernel that's short of memory should `relink` those entries and `evict`
them again, which frees the frame if `room()` covers the page and no other clean entry uses it. While
they're still clean and have no other sharers, evicting them with `regroup: true` does that in one call.

To evict a frame that several private entries map, evict one of them, and then discard each of the others and
replace it with a `share` of the first. That has the first one's flags, so restore its own with
`set_flags`, as tests/own_memory.tests does.

Always give a `SwapSpace` the same memory, and no swapped or clean entries but its own. It has no
lock, so a kernel with tasks keeps it behind one, as tests/tasks.tests does.

Three of a kernel's mistakes aren't caught:
- A write through a clean entry is seen by the page's other clean entries, and may be lost.
- A swapped or clean entry that's dropped, and not discarded, keeps its page's slot or frame for good.
  If its device is removed, that device's records and number are kept too.
- An entry from another `SwapSpace` is taken to name this one's slot. It can bring back the wrong page,
  or free a slot that's still named, so that another page overwrites it. If that slot is free or
  doesn't exist, the call may panic.

There can be 255 devices of 2^32 slots each. It panics past about 2^32 sharers of one page.

## Regrouping
Clean pages keep their slots and written ones get new slots, so a table that's partly written gets
scattered. After ten trips in and out, with a tenth changed each time, 256 neighbors can take over 200
reads to come back. An eviction with `regroup: true` makes that 4 again. Its clean entries give up their
places, and are written with the private ones as new batches. It needs no free frame, and can use the
slots that it frees, so it works on a device that the table fills.

Use it when a table's faults bring back few pages each, and the table is likely to be read in order
again. The pages go to the fastest device that has room by now, wherever they were. Swapped and empty
entries are left alone and end a stretch of neighbors, so regroup while most of the table is resident.

It has a price, and the kernel decides when that's worth paying:
- **Writes.** Every resident page is written, even one that was already beside its neighbors. That's one
  request for each 64 neighbors, or more if the device has no gaps that long.
- **Sharing.** Each entry gets a slot of its own, while the page's other sharers keep the old one. So a
  table that was just forked then takes twice the slots, and twice the frames once both copies are read.
- **Room.** It fails with `:swap_full`, and changes nothing, if its pages outnumber `room()` and the slots
  that it frees. A slot that another sharer keeps, or that's on a retiring device, makes no room. An
  ordinary eviction may still fit, so try that next.
- **Time and memory.** A clean page takes up to twice as long as it does to evict, before any copying.
  The call keeps a list of 4 bytes for each frame. If the pages outnumber `room()`, it also counts the
  entries of frames that have several clean ones, which takes up to about 50 bytes a frame.

## What it costs
| Bytes for each slot | When |
|-|-|
| 1.5 | Always. One bit of it says where batches end. The simulated disk's own index adds 0.4. |
| 5 more | From when retirement passes the slot until the device is removed and nothing names it |
| 5.2 more | In a cluster of 64 slots where one has over 255 sharers |

A small part of that last row is only freed once no slot of the device has so many sharers. Each frame
that's reserved for a retirement takes 4 bytes, until no frame is reserved any more.

Removed devices count too. One entry that's never relinked keeps the records and the number of every
removed device that it leads through. Replacing a device 10 times then took 67 bytes for each slot of the
one that was left, and after 254 times `add_device` fails. So `relink` every table after a retirement.

A frame with clean entries takes 38 bytes, however many entries or slots there are. That was measured
on a million frames read in a random order, and it's 26 if they're read in order. That memory can stay
near its peak after the frames have gone back. The time for each frame also grows with their number.

Three calls aren't small steps. `retire` takes time for each frame that it reserves, and `add_device`
and `remove_device` for each cluster. With 2^32 slots, those two took 1.2 s and 0.2 s.

bench/main.stet times the calls on 16 million pages of 8 bytes, so that copying hardly counts. On one
server core, a page took about 17 ns to evict, 8 to share, 7 to discard, 10 to move and 30 to relink.
A random fault and its eviction took about 600 ns, mostly in cache misses, or 80 ns a page with
neighbors. With 4 KiB pages, copying takes most of the time. With a million clean pages, one took
about 100 ns to read and 250 to evict if they were read in order, and about 1,000 for each if at random.

## What's proved
These hold for any order of calls, as long as they return or fail. They don't say that no call panics.
They're about the records that a `SwapSpace` keeps. That pages keep their bytes, and that the frames which
it lets go of really reach the kernel, is only tested. They're proved here with `Ram` as the memory, so
run `stet prove` on a kernel that has its own.

**Slots**
- A slot is never reused while any entry, clean or swapped, still leads to it. Only a slot with no
  sharers is handed out. A slot has sharers just when a swapped entry names it, it's recorded for a
  clean entry's frame, or a slot with sharers is *forwarded* to it, because a retirement moved the page.
  A frame has that record just while it has clean entries. proved.stet shows this for a kernel that
  makes the real calls on any part of its tables, with no swapped or clean entries but this space's own.
- A device's free slots are just those with no sharers, and its tallies of pages and room are right.
  A slot's count of sharers is exact, even past 255.
- An entry gives back exactly the frame or slot and the flags that were packed into it. A forwarding
  address gives back exactly its frame or slot.
- A device's number only goes to another once it's removed and has no slot in use. By then nothing is
  recorded about its slots. A new device is refused just when no number is free.

**Placement**

A *gap* is free slots that lie side by side within one cluster of 64.
- A slower device is chosen only when every faster one is full or retiring. That's proved of the one
  function that hands out slots. That its callers show it every device is only tested.
- A request for up to 64 slots gets them side by side if the chosen device has such a gap at that moment,
  and otherwise gets its longest gap. They're always at the start of a gap, so none is cut in two.
  Nothing is proved about which gap it takes.
- When a step can't take all of the pages that lie side by side, it cuts them after the last batch that
  fits the gap and the rest of its budget, and only parts a batch that's too long by itself. It waits for
  the next step if a whole budget and the gap would hold that batch. That's proved of the two functions
  that decide, for the batches as they're recorded. A clean page with no slot to spare can still part a
  batch of any size.
- Each piece that a step moves, or that `relink` puts back, gets slots that are side by side.
- An ordinary eviction is refused just when its private pages outnumber `room()`. One that regroups is
  refused just when its resident entries outnumber `room()` and the slots of active devices whose only
  sharers are clean entries among them. Otherwise its pages all find slots.
- An eviction that's refused changes no entry, slot or frame, whether or not it regroups. Otherwise it
  leaves none of its entries resident, and counts the clean ones too.
- A fault is refused only when the kernel has no free frame. Otherwise its entry becomes resident, and
  private if the fault is for writing.
- `make_private` is refused only when no frame is free or spare, and then changes no entry or record.
  Otherwise the entry is private, and is no longer counted. If it needs no copy, it keeps its frame,
  and no clean entry has that any more. Whether it needs a copy is only tested.

**Retirement**

Here the pages that have to move are those on retiring devices that aren't recorded as having a frame.
- An active device's retirement is refused just when the pages that would then have to move outnumber
  the other devices' free slots and the frames that are free or reserved. A refusal changes nothing in
  the `SwapSpace`.
- After every later call, the free slots and reserved frames still cover every page that has to move.
- Spare frames go back a few at a time: up to `budget` in a step, one for each entry in a discard, and
  at most twice its `limit` in a fault. None is still reserved once the retiring devices are empty.
- A step on a retiring device is never refused, and ends if the kernel's `Memory` calls do. It moves at
  most `budget` pages, and passes at most `budget` clusters.
- The steps finish. Until the device is empty, each moves a page or passes a cluster, and no other call
  adds to what's left.
- A device can be removed just when it's retiring and has no pages.

**Checked on every call:** that an entry which is shared or let go names a slot in use, that no slot is
freed twice or while its device has a frame recorded for it, and that no frame has clean entries for two
pages.

## What's only tested
- That an entry leads to its own page, with the same bytes and flags. The proofs count pages and
  sharers, and say nothing about what's on a disk or in a frame.
- That a write through one entry is never lost or seen through another, and that a page's clean entries
  use one frame, which is the one that its device has recorded.
- Which reads leave an entry clean, that pages in memory take no device read, and that evicting a clean
  entry writes nothing unless it's regrouped.
- That a regrouping writes each resident page before its frame goes back, and leaves the other entries
  alone.
- That forwarding addresses never form a loop. So following them ends, and a slot is freed once no
  entry leads through it.
- That calls don't panic, except that finding and taking slots is proved not to.
- That each frame goes back to the kernel exactly once, and that pages go to memory only when the
  devices are full, or stay there only when there's no slot to spare.
- That neighbors ask for their slots together and come back in one read, whether or not they were
  regrouped, and which of two devices with one speed is chosen.
- That an empty device takes a table in as few writes and reads as a new one, and that pages which are
  evicted one at a time end up side by side.
- That a step only stops short to leave something whole for the next, and that one which parts a batch
  at a clean page leaves that page in its frame.
- That the recorded batches are the real ones after any evictions and moves, that a step cuts a run to
  no less than the gap and its budget allow, and that `relink` picks whole batches.
- What `info`, `sharers`, `borrowed_frames` and `forwarded_slots` report.
- The memory that the bookkeeping takes. test/large.stet measures it for 16 million slots, through a
  retirement and after it, test/busy.stet with over 255 sharers in every cluster, and test/cached.stet
  for a million frames with clean entries. swapspace.tests checks that the list of reserved frames is freed.

tests/model.tests compares random work with a plain account of the pages, on roomy devices and on
cramped ones, with and without faults for reading and regrouping. tests/batch_model.tests does that for
batches, and test/worn.stet moves half a million of them. test/regrouped.stet regroups a million pages.
