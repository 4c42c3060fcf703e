// Moves random batches between worn devices, and keeps a plain account of which pages belong
// together. Whenever a batch is parted or a step stops short, there has to be a reason that the
// rules allow.
import random
import swapspace { Entry, Slot }
import ./helpers { Machine, numbers }

type Place = gone | parked | on_disk(Slot)

// The pages from `first` up to `end`.
data Batch { first: Int, end: Int }

// Pages are numbered as they're evicted, and each holds its number. The lists are in that order.
data World {
  machine: Machine,
  active: List<u8> = [],
  retiring: List<u8> = [],
  // The first slot of each retiring device that its steps haven't passed.
  passed: Map<u8, Int> = Map(),
  parent: List<Entry> = [],
  child: List<Entry> = [],
  places: List<Place> = [],
  // Whether each page is in one batch with the page before it.
  is_joined: List<Bool> = [],
  // Whether the child reads pages, and so has clean entries. The parent never does.
  has_reads: Bool,
  rng: random.Rng,
}

fn World.act(edit self) {
  match @rng.below(if @has_reads { 19 } else { 16 }) {
    0..=4 => @evict(min(1 + @rng.below(40), @machine.space.room()))
    5..=7 => for page in @some_pages(most: 30) { @discard(page) }
    8..=9 => if @active.size < 3 {
      @active.push(@machine.space.add_device(1 + @rng.below(200), speed: @rng.below(2)))
    }
    10 => if not @active.is_empty() { @retire(@active.remove(@rng.below(@active.size))) }
    11..=13 => if @rng.choice(@retiring) is some(device) { @step(device, 1 + @rng.below(100)) }
    14..=15 => @relink(@some_pages(most: 200))
    16..=17 => for page in @some_pages(most: 30) {
      if @child[page].is_swapped() { @machine.read_fault(edit @child, page, 1 + @rng.below(4)) }
    }
    else => for page in @some_pages(most: 30) { @machine.evict(edit @child[page..page + 1]) }
  }
}

// Returns the pages in a random range that aren't gone.
fn World.some_pages(edit self, most: Int) -> List<Int> {
  first = @rng.below(@places.size + 1)
  end = min(first + 1 + @rng.below(most), @places.size)
  numbers(first, end).filter(page => @places[page] is not :gone)
}

fn World.evict(edit self, pages: Size) {
  entries = @machine.swapped_table(pages, first: @places.size)
  for i, entry in entries {
    place = Place.on_disk(entry.slot() else panic("the page was evicted"))
    @is_joined.push(i > 0 and are_side_by_side(@places[@places.size - 1], place))
    @places.push(place)
  }

  @child.append(@machine.fork(entries))
  @parent.append(entries)
}

fn World.discard(edit self, page: Int) {
  @machine.discard(edit @parent[page..page + 1])
  @machine.discard(edit @child[page..page + 1])
  @places[page] = :gone
  @is_joined[page..].first_items(2).fill(false)
}

fn World.retire(edit self, device: u8) {
  @machine.retire(device)
  @retiring.push(device)
  @passed[device] = 0
}

fn World.step(edit self, device: u8, budget: Size) {
  waiting = numbers(0, @places.size)
    .filter(page => @places[page] is :on_disk(slot) and slot.device == device)
    .sorted_by(page => @offset_of(page))
  left = @machine.step(device, budget)
  moved = waiting.size - left
  rest = @spend(device, budget, waiting.first_items(moved + 1), moved)

  // A step only ends inside a batch at a page that would stay in its frame if its budget runs out.
  has_no_room = @machine.space.room() == 0
  if moved > 0 and left > 0 and has_no_room and @child[waiting[moved]].is_clean() {
    batch = @batch_of(waiting[moved])
    expect batch.first == waiting[moved] or (rest == 0 and batch.end - batch.first > budget)
  }

  // A page that's left in its frame may be parted from neighbors that move.
  may_stay = has_no_room and @fastest_gap() > 0
  stayed = waiting[..moved].filter(page => {
    may_stay and @child[page].is_clean() and @find(page) is :parked
  })

  @check_moves(waiting[..moved], Set.of(stayed), _ => budget)
  if left == 0 {
    @machine.space.remove_device(device)
    @retiring.retain(other => other != device)
  } else if rest > 0 {
    expect @whole_sizes(waiting[moved..]).any(size => rest < size <= budget)
  }
}

fn World.offset_of(self, page: Int) -> Int {
  if @places[page] is :on_disk(slot) { slot.offset } else { panic("the page is on a device") }
}

// Returns what's left of a step's budget, once it has moved the first of some pages and gone on
// toward the next.
fn World.spend(edit self, device: u8, budget: Int, pages: [Int], moved: Int) -> Int {
  var rest = budget, passed = @passed[device]
  for i, page in pages {
    while rest > 0 and passed / 64 < @offset_of(page) / 64 {
      passed = (passed + 1).round_up(64)
      rest -= 1
    }

    if i < moved {
      passed = @offset_of(page) + 1
      rest -= 1
    }
  }

  expect rest >= 0
  @passed[device] = passed
  rest
}

// Returns the sizes of whatever a step could keep whole, at the start of the pages that wait.
fn World.whole_sizes(self, waiting: [Int]) -> List<Int> {
  var run = [waiting[0]].list()
  while waiting.get(run.size) is some(next)
      and are_side_by_side(@places[waiting[run.size - 1]], @places[next]) {
    run.push(next)
  }

  batch = @batch_of(run[0]).end - run[0]
  clean = numbers(0, run.size).filter(i => @child[run[i]].is_clean())
  gap = @fastest_gap()

  // With no free slot, one read takes the run to memory, unless it's all there already.
  if gap == 0 {
    return if clean.size < run.size { [batch, run.size] } else { [batch] }
  }

  // A request ends at a clean page with no slot to spare, or else with the last batch that fits.
  movable = clean.get(@machine.space.room()) else run.size
  ends = numbers(1, movable + 1).filter(size => size == movable or not @is_joined[run[size]])
  request = ends.last_where(size => size <= gap) else min(gap, movable)
  if gap >= min(batch, movable) { [batch, request] } else { [request] }
}

// Returns the longest gap of the fastest devices that have room.
fn World.fastest_gap(self) -> Int {
  open = @active.filter(device => @longest_gap(device) > 0)
  ranks = open.map(device => (@machine.space.info(device).speed, @longest_gap(device)))
  (ranks.max() else (0, 0)).1
}

// Relinks a new table of some pages, which may have them in any order.
fn World.relink(edit self, take pages: List<Int>) {
  if @rng.below(2) == 0 { @rng.shuffle(edit pages) }
  var entries = pages.map(page => {
    @machine.space.share(if @child[page].is_clean() { @child[page] } else { @parent[page] })
  })

  room = @machine.space.room()
  @machine.relink(edit entries)
  @machine.discard(edit entries)

  parked = Set.of(pages + numbers(0, @places.size)).keys().filter(page => @places[page] is :parked)
  @check_moves(parked.filter(page => @find(page) is :on_disk(_)), Set(), placed => room - placed)
  expect @machine.space.room() == 0 or pages.all(page => @places[page] is not :parked)
}

// Returns the place of a page that's either parked or on an active device.
fn World.find(edit self, page: Int) -> Place {
  var probe = @machine.fork(@parent[page..page + 1])
  slot = probe[0].slot() else panic("a sharer is swapped")
  @machine.discard(edit probe)
  if @active.has(slot.device) { :on_disk(slot) } else { :parked }
}

// Records the moves of one call, in the order that it came to their batches. `limit` gives the
// largest batch that it has to keep whole, once it has placed some number of pages. A batch with
// one of the `excused` pages needn't be.
fn World.check_moves(edit self, moved: [Int], excused: Set<Int>, limit: fn(Int) -> Int) {
  var placed = 0
  for batch in Set.of(moved.map(page => @batch_of(page))) {
    pages = moved.filter(page => batch.first <= page < batch.end)
    size = batch.end - batch.first
    var fits = @find(pages[0]) is not :on_disk(slot) or size <= @longest_gap(slot.device)
    for page in pages { @places[page] = @find(page) }
    for page in batch.first + 1..batch.end {
      @is_joined[page] = are_side_by_side(@places[page - 1], @places[page])
    }

    if numbers(batch.first, batch.end).any(page => excused.has(page)) { fits = false }
    if fits and size <= limit(placed) { expect @batch_of(batch.first) == batch }
    placed += pages.size
  }
}

fn World.batch_of(self, page: Int) -> Batch {
  var first = page, end = page + 1
  while @is_joined[first] { first -= 1 }
  while @is_joined.get(end) == true { end += 1 }
  Batch { first, end }
}

fn World.longest_gap(self, device: u8) -> Int {
  var is_used = List.filled(@machine.space.info(device).slots, false)
  for place in @places {
    if place is :on_disk(slot) and slot.device == device { is_used[slot.offset] = true }
  }

  gaps = is_used.chunks(64)
    .list()
    .flat_map(cluster => { cluster.split_where(used => used).map(gap => gap.size) })

  gaps.max() else 0
}

fn are_side_by_side(a: Place, b: Place) -> Bool {
  if a is :on_disk(left) and b is :on_disk(right) {
    left.device == right.device and left.offset + 1 == right.offset and right.offset % 64 != 0
  } else {
    a is :parked and b is :parked
  }
}

// Reads every page back. A batch that's on a device has to come in one fault.
fn World.finish(edit self) {
  @machine.evict(edit @child)
  for page, place in copy @places {
    if place is :gone or @is_joined[page] { continue }
    end = @batch_of(page).end
    if place is :on_disk(_) {
      expect @machine.fault(edit @parent[page..end], 0, limit: 64) == end - page
    }

    expect @machine.load_all(edit @parent[page..end]) == numbers(page, end)
  }
}

fn work_at_random(seed: u32, has_reads: Bool = false) {
  var world = World { machine: Machine.new(20_000, []), has_reads, rng: random.new(seed) }
  for _ in 0..200 { world.act() }
  world.finish()
}

test "a batch is only parted if it's larger than the gap, the budget or the room" (seed: u32) {
  set_time_limit(120s)
  work_at_random(seed)
}

test "batches stay whole in two rare runs, which relink a shuffled table with little room" {
  work_at_random(each(656_167_039, 1_079_167_559))
}

test "clean pages keep their batches, unless one is left in its frame" (seed: u32) {
  set_time_limit(120s)
  work_at_random(seed, has_reads: true)
}

// Retires a device of small batches and clean pages, onto one with small gaps and hardly any room.
fn retire_with_little_room(seed: u32) {
  var world = World { machine: Machine.new(2000, []), has_reads: true, rng: random.new(seed) }
  world.active.push(world.machine.space.add_device(200, speed: 0))
  world.evict(200)
  most = [1, 4, 12, 64][world.rng.below(4)]
  for first in 0..200 by most + 1 {
    for page in first..min(first + 1 + world.rng.below(most), 200) { world.discard(page) }
  }

  source = world.machine.space.add_device(300, speed: 1)
  pages = max(world.machine.space.room() - 300 - 5 + world.rng.below(15), 1)
  longest = [1, 6, 20][world.rng.below(3)]
  while world.places.size < 200 + pages { world.evict(1 + world.rng.below(longest)) }
  for _ in 0..world.rng.below(8) {
    page = 200 + world.rng.below(pages)
    if world.child[page].is_swapped() {
      world.machine.read_fault(edit world.child, page, 1 + world.rng.below(4))
    }
  }

  world.retire(source)
  budget = 1 + world.rng.below(24)
  while not world.retiring.is_empty() {
    world.step(source, budget)
    if world.rng.below(20) == 0 {
      world.active.push(world.machine.space.add_device(1 + world.rng.below(20), speed: 2))
    }
  }

  world.finish()
}

test "small steps onto a worn device have a reason for each stop and each batch they part" (
  seed: u32,
) {
  set_time_limit(120s)
  retire_with_little_room(seed)
}
