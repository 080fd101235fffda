// Runs random programs on a heap and on a plain model, in which an array is a list and nothing is
// ever reused. The model takes its numbers from README.md, and calls nothing of the package's.

import arraylets { Array, Heap, Kind, OutOfSpace, PastMaximum, Space }
import random

// A link is its target's position in `World.arrays` plus one, or 0 for none.
data ModelArray {
  handle: Array,
  kind: Kind,
  elements: List<Int>,
  holds: Int,
  has_spine: Bool,
  maximum: Size?,
}

fn ModelArray.spine_entries(self) -> Int {
  if @has_spine { pieces_in(@maximum else @elements.size) } else { 0 }
}

fn pieces_in(length: Int) -> Int {
  if length == 0 { 1 } else { (length + 31) / 32 }
}

// What a program does besides allocating, writing, holding, releasing and stepping. With `growth`
// it gives some of its arrays a maximum, and resizes, appends to and finishes those.
type Feature = growth | copies

data World {
  heap: Heap,
  rng: random.Rng,
  features: List<Feature> = [],
  arrays: List<ModelArray> = [],
  // The arrays that the heap still has, which may include some that can't be reached.
  alive: List<Int> = [],
  // The most work that the cycle under way may still take.
  units_left: Int = 0,
  // The arrays that were garbage when that cycle began, and that the program hasn't taken back.
  doomed: Set<Int> = Set(),
  // The spine entries that finished arrays have given up since that cycle began.
  spare_entries: Int = 0,
}

fn World.reachable(self) -> Set<Int> { @reachable_from(@alive.filter(id => @arrays[id].holds > 0)) }

fn World.reachable_from(self, roots: [Int]) -> Set<Int> {
  var pending = copy roots, found = Set<Int>()
  while pending.pop() is some(id) {
    if found.has(id) { continue }
    found.add(id)
    if @arrays[id].kind == :links {
      for link in @arrays[id].elements {
        if link != 0 { pending.push(link - 1) }
      }
    }
  }

  found
}

// Holding a dropped array, or linking to it, spares it and all that it leads to.
fn World.take_back(edit self, id: Int) {
  if @doomed.has(id) { @doomed = @doomed.difference(@reachable_from([id])) }
}

fn World.allocate(edit self) {
  length = @rng.below(if @rng.below(3) == 0 { 260 } else { 40 })
  kind = if @rng.below(2) == 0 { Kind.numbers } else { Kind.links }
  pieces = pieces_in(length)
  maximum: Size? = if @features.has(:growth) and @rng.below(3) != 0 {
    length + @rng.below(if @rng.below(3) == 0 { 10 } else { 200 })
  } else {
    none
  }

  entries = pieces_in(maximum else length)
  before = @heap.free_space()
  handle = @heap.allocate(length, kind, maximum) catch _ {
    expect pieces > before.pieces or (entries > 1 and entries > before.spine_entries)
    expect @heap.free_space() == before
    return
  }

  has_spine = not @heap.is_contiguous(handle)
  if maximum is some(most) { expect has_spine == (most > 32) }
  after = @heap.free_space()
  expect before.pieces - after.pieces == pieces
  expect before.spine_entries - after.spine_entries == if has_spine { entries } else { 0 }
  @alive.push(@arrays.size)
  @arrays.push(ModelArray {
    handle,
    kind,
    elements: List.filled(length, 0),
    holds: 1,
    has_spine,
    maximum,
  })
}

fn World.expect_element(self, id: Int, index: Int) {
  array = @arrays[id]
  element = array.elements[index]
  match array.kind {
    :numbers => expect @heap.get(array.handle, index) == element
    :links => expect @heap.get_link(array.handle, index) == @arrays.get(element - 1)?.handle
  }
}

fn World.pick_link(edit self) -> Int {
  if @rng.below(3) == 0 { 0 } else { @alive[@rng.below(@alive.size)] + 1 }
}

fn World.overwrite(edit self, id: Int) {
  handle = @arrays[id].handle
  length = @arrays[id].elements.size
  if length == 0 { return }

  // Favoring one index makes links replace each other.
  index = if @rng.below(2) == 0 { length - 1 } else { @rng.below(length) }
  @expect_element(id, index)
  if @arrays[id].kind == :numbers {
    value = @rng.below(2000) - 1000
    if @rng.below(2) == 0 {
      @heap.set(handle, index, value)
    } else {
      @heap.slice_from(handle, index)[0] = value
    }

    @arrays[id].elements[index] = value
  } else {
    link = @pick_link()
    @heap.set_link(handle, index, @arrays.get(link - 1)?.handle)
    @arrays[id].elements[index] = link
    if link != 0 { @take_back(link - 1) }
  }
}

fn World.expect_array(self, id: Int) {
  array = @arrays[id]
  expect @heap.length(array.handle) == array.elements.size
  expect @heap.maximum(array.handle) == array.maximum
  expect @heap.is_contiguous(array.handle) == not array.has_spine
  for index in 0..array.elements.size { @expect_element(id, index) }
}

// Makes a call that should give an array this length, and returns whether it did.
fn World.change_length(
  edit self,
  id: Int,
  length: Int,
  call: fn(edit Heap) fails PastMaximum | OutOfSpace,
) -> Bool {
  maximum = @arrays[id].maximum else panic("only an array with a maximum is resized")
  had = @arrays[id].elements.size
  extra = pieces_in(length) - pieces_in(had)
  before = @heap.free_space()
  call(edit @heap) catch e {
    match e {
      PastMaximum(past) => expect length > maximum and past == PastMaximum { length, maximum }
      OutOfSpace(short) => {
        expect length <= maximum and extra > before.pieces
        expect short.needed == Space { pieces: extra, spine_entries: 0 } and short.free == before
      }
    }

    expect @heap.free_space() == before
    return false
  }

  expect length <= maximum
  expect @heap.free_space() == Space { ..before, pieces: before.pieces - extra }
  @arrays[id].elements.truncate(length)
  @arrays[id].elements.grow_to(length, 0)
  @units_left += max(extra, 0)
  if @arrays[id].kind == :links { @units_left += max(length - had, 0) }
  true
}

fn World.append(edit self, id: Int) {
  handle = @arrays[id].handle
  index = @arrays[id].elements.size
  if @arrays[id].kind == :numbers {
    value = @rng.below(2000) - 1000
    if @change_length(id, index + 1, (edit heap) => heap.append(handle, value)) {
      @arrays[id].elements[index] = value
    }
  } else {
    link = @pick_link()
    target = @arrays.get(link - 1)?.handle
    if @change_length(id, index + 1, (edit heap) => heap.append_link(handle, target)) {
      @arrays[id].elements[index] = link
      if link != 0 { @take_back(link - 1) }
    }
  }
}

fn World.finish(edit self, id: Int) {
  edit array = @arrays[id]
  had = array.spine_entries()
  @heap.finish(array.handle)
  array.maximum = none
  array.has_spine = array.elements.size > 32
  @spare_entries += had - array.spine_entries()
}

fn World.reshape(edit self, id: Int, maximum: Size) {
  handle = @arrays[id].handle
  match @rng.below(8) {
    0 => @finish(id)
    1..=3 => @append(id)
    else => {
      // A full last piece makes the next append take another.
      length = if @rng.below(3) == 0 { 32 * @rng.below(5) } else { @rng.below(maximum + 3) }
      _ = @change_length(id, length, (edit heap) => heap.resize(handle, length))
    }
  }

  @expect_array(id)
}

// Returns where a stretch starts in an array of each length, and its count.
fn World.pick_stretches(edit self, source_length: Size, target_length: Size) -> (Int, Int, Int) {
  count = @rng.below(min(source_length, target_length) + 1)
  (@rng.below(source_length - count + 1), @rng.below(target_length - count + 1), count)
}

// What a copy has to do, given the stretch that was set aside before it.
fn World.paste(edit self, id: Int, to: Int, stretch: [Int]) {
  for at, element in stretch {
    @arrays[id].elements[to + at] = element
    if @arrays[id].kind == :links and element != 0 { @take_back(element - 1) }
  }

  @expect_array(id)
}

fn World.copy_to(edit self, id: Int) {
  alike = @alive.filter(other => @arrays[other].kind == @arrays[id].kind)
  source = if @rng.below(2) == 0 { id } else { alike[@rng.below(alike.size)] }
  (from, to, count) = @pick_stretches(@arrays[source].elements.size, @arrays[id].elements.size)
  stretch = copy @arrays[source].elements[from..from + count]
  before = (@heap.free_space(), @heap.phase())
  @heap.copy_elements(@arrays[source].handle, from, @arrays[id].handle, to, count)
  expect (@heap.free_space(), @heap.phase()) == before
  @paste(id, to, stretch)
  @expect_array(source)
}

fn World.copy_from_other(edit self, other: World) {
  if @alive.is_empty() or other.alive.is_empty() { return }
  id = @alive[@rng.below(@alive.size)]
  source = other.arrays[other.alive[@rng.below(other.alive.size)]]
  if source.kind != @arrays[id].kind { return }
  (from, to, count) = @pick_stretches(source.elements.size, @arrays[id].elements.size)
  stretch = source.elements[from..from + count]

  // A link to an array in another heap is misuse.
  if source.kind == :links and stretch.any(link => link != 0) { return }
  before = (@heap.free_space(), @heap.phase())
  @heap.copy_elements(source.handle, from, @arrays[id].handle, to, count, other.heap)
  expect (@heap.free_space(), @heap.phase()) == before
  @paste(id, to, stretch)
}

fn World.note_deaths(edit self) {
  if @alive.all(id => @heap.has(@arrays[id].handle)) { return }
  for id in @reachable() { expect @heap.has(@arrays[id].handle) }
  @alive.retain(id => @heap.has(@arrays[id].handle))
}

fn World.step(edit self, budget: Size) {
  if @heap.phase() == :idle {
    links = @alive.sum(id => if @arrays[id].kind == :links { @arrays[id].elements.size } else { 0 })
    @units_left = 4 * @heap.capacity.pieces + links + 3
    @doomed = Set.of(@alive).difference(@reachable())
    @spare_entries = 0
  }

  before = @heap.free_space().pieces
  has_ended = @heap.step(budget)
  @units_left -= budget
  expect has_ended or @units_left > 0
  expect before <= @heap.free_space().pieces <= before + budget
  if has_ended { expect not @doomed.any(id => @heap.has(@arrays[id].handle)) }
  @note_deaths()
  if has_ended {
    unused = @heap.capacity.spine_entries - @alive.sum(id => @arrays[id].spine_entries())
    expect unused - @spare_entries <= @heap.free_space().spine_entries <= unused
  }
}

fn World.act(edit self, budget: Size) {
  if @alive.is_empty() { return @allocate() }
  id = @alive[@rng.below(@alive.size)]
  if @arrays[id].maximum is some(maximum) and @rng.below(3) == 0 { return @reshape(id, maximum) }
  if @features.has(:copies) and @rng.below(5) == 0 { return @copy_to(id) }
  match @rng.below(20) {
    0..=2 => @allocate()
    3..=7 => @overwrite(id)
    8 => {
      @heap.hold(@arrays[id].handle)
      @arrays[id].holds += 1
      @take_back(id)
    }
    9..=14 => if @arrays[id].holds > 0 {
      @heap.release(@arrays[id].handle)
      @arrays[id].holds -= 1
    }
    else => @step(budget)
  }
}

// After a full collection, the heap has exactly what can be reached, and all other space is free.
fn World.collect_and_compare(edit self) {
  @heap.collect()
  reachable = @reachable()
  @note_deaths()
  var pieces = 0, spine_entries = 0
  for id, array in @arrays {
    expect @heap.has(array.handle) == reachable.has(id)
    if not reachable.has(id) { continue }
    @expect_array(id)
    pieces += pieces_in(array.elements.size)
    spine_entries += array.spine_entries()
  }

  expect @heap.free_space().pieces == @heap.capacity.pieces - pieces
  expect @heap.free_space().spine_entries == @heap.capacity.spine_entries - spine_entries
}

fn run_program(
  pieces: Size,
  spine_entries: Size,
  budget: Size,
  seed: u64,
  take features: List<Feature> = [],
) {
  heap = Heap.new(pieces, spine_entries, id: 0)
  var world = World { heap, rng: random.new(seed), features }
  for _ in 0..3 {
    for _ in 0..700 { world.act(budget) }
    world.collect_and_compare()
  }
}

type Budget = Int where 1 <= it <= 100

test "a heap agrees with the model" (pieces: u8, spine_entries: u8, budget: Budget, seed: u64) {
  run_program(pieces, spine_entries, budget, seed)
}

test "a crowded heap agrees with the model" {
  run_program(each(24, 70), each(6, 70), each(3, 40), u64(each(0..8)))
}

test "arrays that grow agree with the model" (pieces: u8, entries: u8, budget: Budget, seed: u64) {
  run_program(pieces, entries, budget, seed, features: [:growth])
}

// Short steps leave the collector in the middle of the array that's resized more often.
test "arrays that grow in a crowded heap agree with the model" {
  run_program(each(10, 24, 70), each(12, 70), each(1, 3, 40), u64(each(0..8)), features: [:growth])
}

test "copies agree with the model" (pieces: u8, entries: u8, budget: Budget, seed: u64) {
  run_program(pieces, entries, budget, seed, features: [:growth, :copies])
}

test "copies in a crowded heap agree with the model" {
  features: List<Feature> = each([:copies], [:growth, :copies])
  run_program(each(10, 24, 70), 70, each(1, 3, 40), u64(each(0..8)), features)
}

test "copies between two heaps agree with the model" (seed: u64) {
  var x = World { heap: Heap.new(24, id: 1), rng: random.new(seed), features: [:growth] }
  var y = World { heap: Heap.new(40, id: 2), rng: random.new(seed +% 1) }
  for _ in 0..300 {
    x.act(3)
    y.act(3)
    x.copy_from_other(y)
    y.copy_from_other(x)
  }

  x.collect_and_compare()
  y.collect_and_compare()
}

// With one seed, the heaps make the same arrays in the same places, so only their ids differ.
test "twin heaps each agree with the model, and have none of the other's arrays" (seed: u64) {
  var x = World { heap: Heap.new(24, id: 1), rng: random.new(seed) }
  var y = World { heap: Heap.new(24, id: 2), rng: random.new(seed) }
  for _ in 0..200 {
    x.act(3)
    y.act(3)
    for at, array in x.arrays {
      twin = y.arrays[at].handle
      expect array.handle != twin and not x.heap.has(twin) and not y.heap.has(array.handle)
    }
  }

  x.collect_and_compare()
  y.collect_and_compare()
}
