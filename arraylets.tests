import sim
import tasks

test space_needed {
  0      => Space { pieces: 1, spine_entries: 0 }
  32     => Space { pieces: 1, spine_entries: 0 }
  33     => Space { pieces: 2, spine_entries: 2 }
  64     => Space { pieces: 2, spine_entries: 2 }
  86_400 => Space { pieces: 2700, spine_entries: 2700 }
}

expect space_needed(1 << 56) == Space { pieces: 1 << 51, spine_entries: 1 << 51 }
expect "{space_needed(1)}" == "1 piece and 0 spine entries"

// Gives each element a value that no other element of any array has.
fn Heap.stamp(edit self, array: Array) {
  for index in 0..@length(array) { @set(array, index, array.serial * 1_000_000 + index) }
}

fn Heap.expect_stamped(self, array: Array) {
  for index in 0..@length(array) {
    expect @get(array, index) == array.serial * 1_000_000 + index
  }
}

// A heap has no `==`, since code can't compare its proof-only fields. These are all the others.
fn Heap.expect_same_as(self, other: Heap) {
  expect @capacity == other.capacity and @words == other.words and @headers == other.headers
  expect @first_pieces == other.first_pieces and @free_pieces == other.free_pieces
  expect @spines == other.spines and @collector == other.collector
  expect @id == other.id and @last_serial == other.last_serial
}

test "neighboring arrays keep their own elements" {
  var heap = Heap.new(8, id: 0)
  arrays = [0, 1, 32, 33, 96].map(length => heap.allocate(length))
  for array in arrays { heap.stamp(array) }
  for array in arrays { heap.expect_stamped(array) }
  expect arrays.map(array => heap.length(array)) == [0, 1, 32, 33, 96]
  expect heap.free_space().pieces == 0
}

test "an array that's too long is refused, and nothing changes" {
  var heap = Heap.new(each(0, 4), id: 0)
  length = each(129, 1 << 56)
  before = copy heap
  expect heap.allocate(length) fails OutOfSpace { .. }
  heap.expect_same_as(before)
}

test "a refusal says what was needed, and what was free" {
  var heap = Heap.new(8, id: 0)
  expect heap.allocate(257) fails refusal
    and "{refusal}"
      == "the array needs 9 pieces and 9 spine entries, "
        + "but the heap has 8 pieces and 8 spine entries free"
}

// A heap in which just these pieces are free.
fn heap_with_holes(pieces: Capacity, holes: [Int], spine_entries: Capacity? = none) -> Heap {
  var heap = Heap.new(pieces, spine_entries, id: 0)
  singles = List.filled_by(pieces, _ => heap.allocate(32))
  for array in singles { heap.slice_from(array, 0).fill(-1) }
  for piece in holes { heap.release(singles[piece]) }
  heap.collect()
  heap
}

test "one array can use all the free pieces, for every way of scattering them" {
  for pattern in 1..256 {
    holes = List.filled_by(8, piece => piece).filter(piece => ((pattern >> piece) & 1) == 1)
    var heap = heap_with_holes(8, holes)
    array = heap.allocate(holes.size * 32)
    is_one_run = holes[holes.size - 1] - holes[0] == holes.size - 1
    expect heap.is_contiguous(array) == is_one_run
    expect heap.free_space().pieces == 0
    expect heap.free_space().spine_entries == if is_one_run { 8 } else { 8 - holes.size }

    for index in 0..holes.size * 32 { expect heap.get(array, index) == 0 }
    heap.stamp(array)
    heap.expect_stamped(array)
    expect heap.words.count(word => word == -1) == (8 - holes.size) * 32
  }
}

test "a full spine area refuses only an array that needs a spine" {
  var heap = heap_with_holes(16, [0, 2, 4, 6, 8, 10, 14, 15], spine_entries: 3)
  before = copy heap
  expect heap.allocate(97) fails OutOfSpace {
    needed: Space { pieces: 4, spine_entries: 4 },
    free: Space { pieces: 8, spine_entries: 3 },
  }

  heap.expect_same_as(before)
  expect not heap.is_contiguous(heap.allocate(96))
  expect heap.free_space().spine_entries == 0
  expect heap.is_contiguous(heap.allocate(64))
}

test "links start as none, and can lead to any array" {
  var heap = heap_with_holes(8, [0, 2, 4])
  numbers = heap.allocate(1)
  links = heap.allocate(40, :links)
  for index in 0..40 { expect heap.get_link(links, index) is none }
  heap.set_link(links, 0, links)
  heap.set_link(links, 39, numbers)
  expect heap.get_link(links, 0) == links and heap.get_link(links, 39) == numbers
  heap.set_link(links, 39, none)
  expect heap.get_link(links, 39) is none
}

test "a bad index, kind or handle panics, and doesn't reach another array" {
  sim.allow_panics(1)
  misuse = each(0..12)
  expect tasks.isolated(() => {
    var heap = Heap.new(4, id: 0)
    links = heap.allocate(5, :links)
    numbers = heap.allocate(5)
    stale = heap.allocate(5)
    heap.release(stale)
    heap.collect()
    _ = heap.allocate(5)
    match misuse {
      0 => _ = heap.get(numbers, 5)
      1 => heap.set(numbers, -1, 7)
      2 => _ = heap.get_link(links, 5)
      3 => heap.set_link(links, 32, none)
      4 => _ = heap.get(links, 0)
      5 => heap.set(links, 0, 7)
      6 => _ = heap.get_link(numbers, 0)
      7 => heap.set_link(numbers, 0, links)
      8 => heap.set(stale, 0, 7)
      9 => heap.set_link(links, 0, stale)
      10 => heap.hold(stale)
      else => for _ in 0..2 { heap.release(numbers) }
    }
  }) fails tasks.StopReport { .. }
}

// Steps until just this many entries of a spine have been copied.
fn Heap.step_into_copy(edit self, copied: Size) {
  while not (@collector.job.task is :copy_spine_to(_) and @collector.job.done == copied) {
    expect not @step(1)
  }
}

test "reads and writes are right at every point in a spine's copy" {
  var heap = heap_with_holes(12, [1, 3, 5, 7, 9, 11])
  array = heap.allocate(190)
  heap.stamp(array)
  heap.step_into_copy(each(0..=6))
  heap.expect_stamped(array)

  for index in 0..190 { heap.set(array, index, -index) }
  words = copy heap.words
  heap.collect()
  for index in 0..190 { expect heap.get(array, index) == -index }
  expect heap.words == words
}

test "a dead spine's space can be used while a live one is half copied" {
  var heap = heap_with_holes(20, List.filled_by(10, n => 2 * n), spine_entries: 6)
  heap.release(heap.allocate(64))
  survivor = heap.allocate(128)
  heap.stamp(survivor)
  expect heap.allocate(64) fails OutOfSpace { .. }

  heap.step_into_copy(2)
  expect heap.allocate(65) fails OutOfSpace { .. }
  newcomer = heap.allocate(64)
  heap.stamp(newcomer)
  for _ in 0..3 {
    heap.finish_cycle()
    heap.expect_stamped(survivor)
    heap.expect_stamped(newcomer)
    expect heap.free_space().spine_entries == 0
  }
}

test "an array can be resized to any length at every point in its spine's copy" {
  var heap = heap_with_holes(12, [1, 3, 5, 7, 9, 11])
  array = heap.allocate(100, maximum: 190)
  heap.stamp(array)
  heap.step_into_copy(each(0..=4))
  length = each(0, 32, 33, 64, 96, 99, 128, 129, 190)
  heap.resize(array, length)
  for index in 100..length {
    expect heap.get(array, index) == 0
    heap.set(array, index, array.serial * 1_000_000 + index)
  }

  for _ in 0..3 {
    heap.expect_stamped(array)
    heap.finish_cycle()
  }

  expect heap.free_space() == Space { pieces: 6 - pieces_for(length), spine_entries: 6 }
}

test "growth that's refused changes nothing, at any point in a cycle" {
  var heap = Heap.new(3, 8, id: 0)
  array = heap.allocate(40, each(Kind.all), maximum: 200)
  _ = heap.step(each(0..60))
  before = copy heap
  expect heap.resize(array, 97) fails OutOfSpace { .. }
  expect heap.resize(array, 201) fails PastMaximum { .. }
  heap.expect_same_as(before)
}

test "a link that can't be appended doesn't mark its target" {
  var heap = Heap.new(2, id: 0)
  links = heap.allocate(32, :links, maximum: each(32, 33))
  target = heap.allocate(1)
  _ = heap.step(1)
  before = copy heap
  heap.append_link(links, target) catch _ {}
  heap.expect_same_as(before)
}

test "only a contiguous array is lent as one slice" {
  var heap = heap_with_holes(9, [0, 2, 3, 5, 7])
  whole = heap.allocate(50)
  if edit heap.as_slice(whole) is some(elements) { elements.fill(7) }
  expect heap.get(whole, 0) == 7 and heap.get(whole, 49) == 7
  expect heap.words.count(word => word == 7) == 50
  expect heap.as_slice(heap.allocate(50)) is none
  expect heap.as_slice(heap.allocate(0))?.size == 0
}

test "a slice runs to the end of its piece, or of a contiguous array" {
  second_hole = each(2, 3)
  var heap = heap_with_holes(4, [1, second_hole])
  array = heap.allocate(50)
  heap.stamp(array)
  for index in 0..50 {
    slice = heap.slice_from(array, index)
    expect index + slice.size == if second_hole == 3 and index < 32 { 32 } else { 50 }
    for offset, element in slice { expect element == heap.get(array, index + offset) }
  }

  heap.slice_from(array, 40).fill(7)
  expect heap.get(array, 49) == 7
}

test "a step copies just the entries that its budget covers" {
  var heap = heap_with_holes(24, List.filled_by(12, n => 2 * n + 1))
  array = heap.allocate(12 * 32)
  original = heap.headers[array.piece].spine
  done = each(0..12)
  budget = each(1..=12 - done)
  heap.step_into_copy(done)
  :copy_spine_to(to) = heap.collector.job.task else panic("a copy is under way")

  // The array doesn't have piece 0, so clearing the new spine shows which entries the step writes.
  _ = heap.spines.continue_copy(from: original + 12, to, 12, 0, 12)
  _ = heap.step(budget)
  for position in 0..12 {
    expected = if done <= position < done + budget {
      heap.spines.piece(original, position)
    } else {
      0
    }

    expect heap.spines.piece(to, position) == expected
  }
}

test "a step follows just the links that its budget covers" {
  var heap = Heap.new(13, id: 0)
  links = heap.allocate(12, :links)
  targets = List.filled_by(12, _ => heap.allocate(1))
  for target in targets { heap.release(target) }
  done = each(0..12)
  budget = each(1..=12 - done)
  while not (heap.collector.job.size == 12 and heap.collector.job.done == done) { _ = heap.step(1) }

  // These links get past `set_link`, so a target is only marked if the step follows its link.
  for index, target in targets {
    heap.words[heap.address(links.piece, index)] = encode_link(target.piece)
  }

  _ = heap.step(budget)
  for index, target in targets {
    expect (heap.headers[target.piece].mark == heap.collector.mark)
      == (done <= index < done + budget)
  }
}

test "the last of a heap's allocations is made, and the next panics" {
  expect Heap.new(8, id: 0).allocations_left() == 1 << 56
  expect left_after_allocating(1) == 0
  sim.allow_panics(1)
  expect tasks.isolated(() => left_after_allocating(2)) fails tasks.StopReport {
    reason: :panic,
    ..,
  }
}

// Starts with one allocation left.
fn left_after_allocating(count: Int) -> Int {
  var heap = Heap.new(8, id: 0)
  heap.last_serial = (1 << 56) - 1
  expect heap.allocate(1000) fails OutOfSpace { .. }
  for _ in 0..count { expect heap.has(heap.allocate(100)) }
  heap.allocations_left()
}

test "with no allocations left, an array that couldn't fit panics too" {
  sim.allow_panics(1)
  expect tasks.isolated(() => {
    var heap = Heap.new(8, id: 0)
    heap.last_serial = 1 << 56
    _ = heap.allocate(1000) catch _ {}
  }) fails tasks.StopReport { reason: :panic, .. }
}

test "the last of an array's holds is added, and the next panics" {
  expect left_after_holding(0) == 1 and left_after_holding(1) == 0
  sim.allow_panics(1)
  expect tasks.isolated(() => left_after_holding(2)) fails tasks.StopReport { reason: :panic, .. }
}

// Starts with one hold left.
fn left_after_holding(count: Int) -> Int {
  var heap = Heap.new(8, id: 0)
  array = heap.allocate(1)
  expect heap.holds_left(array) == (1 << 56) - 1
  heap.headers[array.piece].holds = 1 << 56
  heap.release(array)
  for _ in 0..count { heap.hold(array) }
  heap.holds_left(array)
}
