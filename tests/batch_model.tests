// Moves random batches between worn devices, and keeps a plain account of which pages belong
// together. Whenever a batch is parted, there has to be a reason that the rules allow.
import random
import swapspace { Entry, Slot }
import ./helpers { Machine, numbers }

type Place = gone | parked | on_disk(Slot)

// The pages from `first` up to `end`.
data Batch { first: Int, end: Int }

// Pages are numbered as they're evicted, and each holds its number. The lists are in that order.
data World {
  machine: Machine,
  active: List<u8> = [],
  retiring: List<u8> = [],
  parent: List<Entry> = [],
  child: List<Entry> = [],
  places: List<Place> = [],
  // Whether each page is in one batch with the page before it.
  is_joined: List<Bool> = [],
  // Whether the child reads pages, and so has clean entries. The parent never does.
  has_reads: Bool,
  rng: random.Rng,
}

fn World.act(edit self) {
  match @rng.below(if @has_reads { 19 } else { 16 }) {
    0..=4 => @evict(min(1 + @rng.below(40), @machine.space.room()))
    5..=7 => for page in @some_pages(most: 30) { @discard(page) }
    8..=9 => if @active.size < 3 {
      @active.push(@machine.space.add_device(1 + @rng.below(200), speed: @rng.below(2)))
    }
    10 => if not @active.is_empty() { @retire(@active.remove(@rng.below(@active.size))) }
    11..=13 => if @rng.choice(@retiring) is some(device) { @step(device, 1 + @rng.below(100)) }
    14..=15 => @relink(@some_pages(most: 200))
    16..=17 => for page in @some_pages(most: 30) {
      if @child[page].is_swapped() { @machine.read_fault(edit @child, page, 1 + @rng.below(4)) }
    }
    else => for page in @some_pages(most: 30) { @machine.evict(edit @child[page..page + 1]) }
  }
}

// Returns the pages in a random range that aren't gone.
fn World.some_pages(edit self, most: Int) -> List<Int> {
  first = @rng.below(@places.size + 1)
  end = min(first + 1 + @rng.below(most), @places.size)
  numbers(first, end).filter(page => @places[page] is not :gone)
}

fn World.evict(edit self, pages: Size) {
  entries = @machine.swapped_table(pages, first: @places.size)
  for i, entry in entries {
    place = Place.on_disk(entry.slot() else panic("the page was evicted"))
    @is_joined.push(i > 0 and are_side_by_side(@places[@places.size - 1], place))
    @places.push(place)
  }

  @child.append(@machine.fork(entries))
  @parent.append(entries)
}

fn World.discard(edit self, page: Int) {
  @machine.discard(edit @parent[page..page + 1])
  @machine.discard(edit @child[page..page + 1])
  @places[page] = :gone
  @is_joined[page..].first_items(2).fill(false)
}

fn World.retire(edit self, device: u8) {
  @machine.retire(device)
  @retiring.push(device)
}

fn World.step(edit self, device: u8, budget: Size) {
  waiting = numbers(0, @places.size)
    .filter(page => @places[page] is :on_disk(slot) and slot.device == device)
    .sorted_by(page => if @places[page] is :on_disk(slot) { slot.offset } else { 0 })
  left = @machine.step(device, budget)

  // With no slot to spare, a page with a clean entry may be parted from neighbors that move.
  may_stay = @machine.space.room() == 0 and @active.any(other => @has_gap(other, 1))
  clean = Set.of(waiting.filter(page => may_stay and @child[page].is_clean()))
  @check_moves(waiting[..waiting.size - left], clean, _ => budget)
  if left == 0 {
    @machine.space.remove_device(device)
    @retiring.retain(other => other != device)
  }
}

// Relinks a new table of some pages, which may have them in any order.
fn World.relink(edit self, take pages: List<Int>) {
  if @rng.below(2) == 0 { @rng.shuffle(edit pages) }
  var entries = pages.map(page => {
    @machine.space.share(if @child[page].is_clean() { @child[page] } else { @parent[page] })
  })

  room = @machine.space.room()
  @machine.relink(edit entries)
  @machine.discard(edit entries)

  parked = Set.of(pages + numbers(0, @places.size)).keys().filter(page => @places[page] is :parked)
  @check_moves(parked.filter(page => @find(page) is :on_disk(_)), Set(), placed => room - placed)
  expect @machine.space.room() == 0 or pages.all(page => @places[page] is not :parked)
}

// Returns the place of a page that's either parked or on an active device.
fn World.find(edit self, page: Int) -> Place {
  var probe = @machine.fork(@parent[page..page + 1])
  slot = probe[0].slot() else panic("a sharer is swapped")
  @machine.discard(edit probe)
  if @active.has(slot.device) { :on_disk(slot) } else { :parked }
}

// Records the moves of one call, in the order that it came to their batches. `limit` gives the
// largest batch that it has to keep whole, once it has placed some number of pages. A batch with
// one of the `excused` pages needn't be.
fn World.check_moves(edit self, moved: [Int], excused: Set<Int>, limit: fn(Int) -> Int) {
  var placed = 0
  for batch in Set.of(moved.map(page => @batch_of(page))) {
    pages = moved.filter(page => batch.first <= page < batch.end)
    size = batch.end - batch.first
    var fits = if @find(pages[0]) is :on_disk(slot) { @has_gap(slot.device, size) } else { true }
    for page in pages { @places[page] = @find(page) }
    for page in batch.first + 1..batch.end {
      @is_joined[page] = are_side_by_side(@places[page - 1], @places[page])
    }

    if numbers(batch.first, batch.end).any(page => excused.has(page)) { fits = false }
    if fits and size <= limit(placed) { expect @batch_of(batch.first) == batch }
    placed += pages.size
  }
}

fn World.batch_of(self, page: Int) -> Batch {
  var first = page, end = page + 1
  while @is_joined[first] { first -= 1 }
  while @is_joined.get(end) == true { end += 1 }
  Batch { first, end }
}

fn World.has_gap(self, device: u8, size: Int) -> Bool {
  var is_used = List.filled(@machine.space.info(device).slots, false)
  for place in @places {
    if place is :on_disk(slot) and slot.device == device { is_used[slot.offset] = true }
  }

  is_used.chunks(64).any(cluster => cluster.split_where(used => used).any(gap => gap.size >= size))
}

fn are_side_by_side(a: Place, b: Place) -> Bool {
  if a is :on_disk(left) and b is :on_disk(right) {
    left.device == right.device and left.offset + 1 == right.offset and right.offset % 64 != 0
  } else {
    a is :parked and b is :parked
  }
}

// Reads every page back. A batch that's on a device has to come in one fault.
fn World.finish(edit self) {
  @machine.evict(edit @child)
  for page, place in copy @places {
    if place is :gone or @is_joined[page] { continue }
    end = @batch_of(page).end
    if place is :on_disk(_) {
      expect @machine.fault(edit @parent[page..end], 0, limit: 64) == end - page
    }

    expect @machine.load_all(edit @parent[page..end]) == numbers(page, end)
  }
}

fn work_at_random(seed: u32, has_reads: Bool = false) {
  var world = World { machine: Machine.new(20_000, []), has_reads, rng: random.new(seed) }
  for _ in 0..200 { world.act() }
  world.finish()
}

test "a batch is only parted if it's larger than the gap, the budget or the room" (seed: u32) {
  set_time_limit(120s)
  work_at_random(seed)
}

test "that holds in two rare runs, which relink a shuffled table when there's little room" {
  work_at_random(each(656_167_039, 1_079_167_559))
}

test "clean pages keep their batches too, unless there's no slot to spare for one" (seed: u32) {
  set_time_limit(120s)
  work_at_random(seed, has_reads: true)
}
