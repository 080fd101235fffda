// Copies of a stretch of elements.

import arraylets { Array, Heap }
import sim
import tasks
import ./helpers { space }

// Allocates an array that reads i + 1 at each element i.
fn counting_up(edit heap: Heap, length: Size, maximum: Size? = none) -> Array {
  array = heap.allocate(length, :numbers, maximum)
  for index in 0..length { heap.set(array, index, index + 1) }
  array
}

fn numbers_of(heap: Heap, array: Array) -> List<Int> {
  List.filled_by(heap.length(array), index => heap.get(array, index))
}

fn links_of(heap: Heap, array: Array) -> List<Array?> {
  List.filled_by(heap.length(array), index => heap.get_link(array, index))
}

fn counting(first: Int, last: Int) -> List<Int> {
  List.filled_by(last - first + 1, at => first + at)
}

fn zeros(count: Size) -> List<Int> { List.filled(count, 0) }

test "a copy changes just the target's stretch, and takes no space" {
  var heap = Heap.new(8, id: 0)
  a = counting_up(edit heap, 100)
  b = heap.allocate(70)
  expect heap.free_space() == space(1, 8)
  heap.copy_elements(a, 30, b, 25, 40)
  expect numbers_of(heap, b) == zeros(25) + counting(31, 70) + zeros(5)
  expect numbers_of(heap, a) == counting(1, 100) and heap.free_space() == space(1, 8)
}

fn after_copy_within(from: Int, to: Int, count: Int, maximum: Size?) -> List<Int> {
  var heap = Heap.new(8, id: 0)
  a = counting_up(edit heap, 100, maximum)
  expect heap.is_contiguous(a) == (maximum is none)
  heap.copy_elements(a, from, a, to, count)
  numbers_of(heap, a)
}

test "stretches may overlap in either direction" {
  maximum = each(none, 100)
  expect after_copy_within(0, 10, 90, maximum) == counting(1, 10) + counting(1, 90)
  expect after_copy_within(10, 0, 90, maximum) == counting(11, 100) + counting(91, 100)
  expect after_copy_within(0, 0, 100, maximum) == counting(1, 100)
}

// The array's pieces are the last two of the heap and then the first two.
test "an overlap is copied right when the array's pieces are out of order" {
  var heap = Heap.new(4, id: 0)
  blocker = heap.allocate(64)
  a = heap.allocate(64, maximum: 128)
  heap.release(blocker)
  heap.collect()
  heap.resize(a, 128)

  edges = [0, 1, 31, 32, 33, 63, 64, 65, 127, 128]
  from = edges[each(0..edges.size)]
  for to in edges {
    for count in 0..=128 - max(from, to) {
      for index in 0..128 { heap.set(a, index, index + 1) }
      heap.copy_elements(a, from, a, to, count)
      expect numbers_of(heap, a)
        == counting(1, to) + counting(from + 1, from + count) + counting(to + count + 1, 128)
    }
  }
}

test "a log keeps just its last hour" {
  var heap = Heap.new(4096, id: 0)
  log = heap.allocate(0, maximum: 86_400)
  for second in 0..10_000 { heap.append(log, second) }
  heap.copy_elements(log, 6400, log, 0, 3600)
  heap.resize(log, 3600)
  expect numbers_of(heap, log) == counting(6400, 9999) and heap.free_space() == space(3983, 1396)
}

test "a copy works at any point in a cycle" {
  var heap = Heap.new(16, id: 0)
  a = counting_up(edit heap, 100, 320)
  b = heap.allocate(100, maximum: 100)
  for _ in 0..each(0..=60) { _ = heap.step(1) }
  heap.copy_elements(a, 1, b, 0, 99)
  expect numbers_of(heap, b) == counting(2, 100) + [0]
  for _ in 0..100 {
    _ = heap.step(1)
    expect numbers_of(heap, b) == counting(2, 100) + [0] and heap.free_space() == space(8, 2)
  }
}

test "a copied link keeps its target alive, and an overwritten one doesn't" {
  var heap = Heap.new(8, id: 0)
  s = heap.allocate(3, :links)
  t = heap.allocate(3, :links)
  a = heap.allocate(4)
  b = heap.allocate(4)
  heap.set_link(s, 0, a)
  for index in 0..3 { heap.set_link(t, index, b) }
  heap.release(a)
  heap.release(b)
  heap.copy_elements(s, 0, t, 1, 2)
  expect links_of(heap, t) == [b, a, none]

  heap.set_link(t, 0, none)
  heap.release(s)
  heap.collect()
  expect heap.has(t) and heap.has(a) and not heap.has(s) and not heap.has(b)
  expect heap.free_space() == space(6, 8)
}

// Allocates an array of links, each of which is all that keeps its target alive.
fn only_links(edit heap: Heap, length: Size, maximum: Size?) -> Array {
  array = heap.allocate(length, :links, maximum)
  for index in 0..length {
    target = heap.allocate(1)
    heap.set_link(array, index, target)
    heap.release(target)
  }

  array
}

test "links that move to an array that marking has passed stay alive" {
  var heap = Heap.new(48, id: 0)
  target = heap.allocate(40, :links)
  source = only_links(edit heap, 40, each(none, 40))
  links = links_of(heap, source)
  _ = heap.step(each(0..=200))
  heap.copy_elements(source, 0, target, 0, 40)
  heap.release(source)
  for index in 0..40 { heap.set_link(source, index, none) }
  heap.collect()
  expect links_of(heap, target) == links and not heap.has(source)
}

test "links that move within an array that's half scanned stay alive" {
  var heap = Heap.new(48, id: 0)
  array = only_links(edit heap, 40, each(none, 40))
  links = links_of(heap, array)
  (from, to, count) = each((0, 5, 35), (5, 0, 35), (30, 0, 10))
  _ = heap.step(each(0..=60))
  heap.copy_elements(array, from, array, to, count)
  kept = copy links[from..from + count]
  expect links_of(heap, array) == links[..to] + kept + links[to + count..]

  for index in 0..40 {
    if not to <= index < to + count { heap.set_link(array, index, none) }
  }

  heap.collect()
  expect links_of(heap, array)[to..to + count] == kept
  expect heap.free_space().pieces == 48 - 2 - count
}

test "a copy from a dropped array spares only what the copied links lead to" {
  var heap = Heap.new(8, id: 0)
  target = heap.allocate(1, :links)
  source = only_links(edit heap, 2, none)
  [some(copied), some(other)] = links_of(heap, source) else panic("it has two links")
  heap.release(source)
  _ = heap.step(each(0..=4))
  heap.copy_elements(source, 0, target, 0, 1)
  while not heap.step(1) {}
  expect heap.has(copied) and not heap.has(other) and not heap.has(source)
}

test "a link that's copied onto itself spares its target for one cycle, but not its own array" {
  var heap = Heap.new(8, id: 0)
  s = heap.allocate(1, :links)
  a = heap.allocate(4)
  heap.set_link(s, 0, a)
  for array in [s, a] { heap.release(array) }
  _ = heap.step(1)
  if each(true, false) {
    heap.copy_elements(s, 0, s, 0, 1)
    expect heap.step(1000)
    expect heap.has(a) and not heap.has(s) and heap.free_space() == space(7, 8)
  }

  expect heap.step(1000)
  expect not heap.has(a) and not heap.has(s) and heap.free_space() == space(8, 8)
}

test "a count of 0 does nothing, even at the end of an array" {
  var heap = Heap.new(8, id: 0)
  a = counting_up(edit heap, 40, 200)
  b = heap.allocate(40)
  empty = heap.allocate(0)
  heap.copy_elements(a, 40, b, 40, 0)
  heap.copy_elements(a, 0, b, 0, 0)
  heap.copy_elements(empty, 0, empty, 0, 0)
  expect numbers_of(heap, a) == counting(1, 40) and numbers_of(heap, b) == zeros(40)
}

test "numbers are copied from another heap, which is left as it was" {
  var first = Heap.new(8, id: 1), second = Heap.new(8, id: 2)
  log = counting_up(edit first, 70, 256)
  b = second.allocate(100)
  second.copy_elements(log, 0, b, 30, 70, source_heap: first)
  expect numbers_of(second, b) == zeros(30) + counting(1, 70)
  expect numbers_of(first, log) == counting(1, 70)
  expect first.free_space() == space(5, 0) and second.free_space() == space(4, 8)
}

// The two arrays are equal, since they have the same place in heaps with the same id.
test "the source is read in the heap that's given for it, even if the ids are the same" {
  var first = Heap.new(8, id: 0), second = Heap.new(8, id: 0)
  a = counting_up(edit first, 100, each(none, 100))
  b = second.allocate(100, maximum: each(none, 100))
  expect a == b
  second.copy_elements(a, 3, b, 10, 80, source_heap: first)
  expect numbers_of(second, b) == zeros(10) + counting(4, 83) + zeros(10)
}

// Returns the target's links before and after. Only the source's third link isn't none.
fn copy_foreign_links(from: Int, count: Int, id: Int) -> (List<Array?>, List<Array?>) {
  var first = Heap.new(8, id: id), second = Heap.new(8, id: 2)
  source = first.allocate(5, :links)
  first.set_link(source, 2, first.allocate(1))
  target = only_links(edit second, 5, none)
  links = links_of(second, target)
  second.copy_elements(source, from, target, 0, count, source_heap: first)
  (links, links_of(second, target))
}

test "links from another heap are copied if they're all none" {
  (from, count) = each((0, 2), (3, 2), (2, 0), (5, 0))
  (before, after) = copy_foreign_links(from, count, id: each(1, 2))
  expect after[..count].all(link => link is none) and after[count..] == before[count..]
}

test "a link to an array in another heap panics" {
  (from, count) = each((2, 1), (0, 3), (2, 3), (0, 5))
  id = each(1, 2)
  sim.allow_panics(1)
  expect tasks.isolated(() => copy_foreign_links(from, count, id)) fails tasks.StopReport {
    reason: :panic,
    ..,
  }
}

test "only the links in the stretch count, whatever the ids" {
  id = each(1, 2)
  _ = copy_foreign_links(1, 1, id)
  sim.allow_panics(1)
  expect tasks.isolated(() => copy_foreign_links(1, 3, id)) fails tasks.StopReport {
    reason: :panic,
    ..,
  }
}

type Misuse =
  | source_index_past_end
  | target_index_past_end
  | target_ends_past_length
  | source_ends_past_length
  | negative_count
  | negative_source_index
  | negative_target_index
  | largest_count
  | numbers_to_links
  | links_to_numbers
  | collected_source
  | collected_target

// Makes a copy that's wrong in this way, or else a right one.
fn copy_with_misuse(misuse: Misuse?) {
  var heap = Heap.new(8, id: 0)
  a = heap.allocate(40, maximum: 200)
  b = heap.allocate(40)
  links = heap.allocate(4, :links)
  gone = heap.allocate(4)
  heap.release(gone)
  heap.collect()
  match misuse else return heap.copy_elements(a, 38, b, 38, 2) {
    :source_index_past_end => heap.copy_elements(a, 41, b, 0, 0)
    :target_index_past_end => heap.copy_elements(b, 0, a, 41, 0)
    :target_ends_past_length => heap.copy_elements(b, 0, a, 39, 2)
    :source_ends_past_length => heap.copy_elements(a, 39, b, 0, 2)
    :negative_count => heap.copy_elements(a, 1, b, 1, -1)
    :negative_source_index => heap.copy_elements(a, -1, b, 0, 0)
    :negative_target_index => heap.copy_elements(a, 0, b, -1, 0)
    :largest_count => heap.copy_elements(a, 1, b, 1, Int.max_value())
    :numbers_to_links => heap.copy_elements(a, 0, links, 0, 1)
    :links_to_numbers => heap.copy_elements(links, 0, a, 0, 0)
    :collected_source => heap.copy_elements(gone, 0, b, 0, 0)
    :collected_target => heap.copy_elements(a, 0, gone, 0, 0)
  }
}

test "misuse panics" {
  copy_with_misuse(none)
  misuse = each(Misuse.all)
  sim.allow_panics(1)
  expect tasks.isolated(() => copy_with_misuse(misuse)) fails tasks.StopReport {
    reason: :panic,
    ..,
  }
}

type Mixup =
  | heap_left_out
  | source_in_this_heap
  | target_in_other_heap
  | source_ends_past_length
  | numbers_to_links
  | collected_source

// Makes a copy between heaps that's wrong in this way, or else a right one.
fn copy_with_mixup(mixup: Mixup?) {
  var first = Heap.new(8, id: 1), second = Heap.new(8, id: 2)
  log = first.allocate(70, maximum: 256)
  gone = first.allocate(4)
  first.release(gone)
  first.collect()
  b = second.allocate(100)
  links = second.allocate(4, :links)
  match mixup else return second.copy_elements(log, 0, b, 30, 70, first) {
    :heap_left_out => second.copy_elements(log, 0, b, 30, 70)
    :source_in_this_heap => second.copy_elements(b, 0, b, 30, 70, first)
    :target_in_other_heap => second.copy_elements(log, 0, log, 0, 70, first)
    :source_ends_past_length => second.copy_elements(log, 1, b, 30, 70, first)
    :numbers_to_links => second.copy_elements(log, 0, links, 0, 1, first)
    :collected_source => second.copy_elements(gone, 0, b, 0, 0, first)
  }
}

test "misuse of a copy between heaps panics" {
  copy_with_mixup(none)
  mixup = each(Mixup.all)
  sim.allow_panics(1)
  expect tasks.isolated(() => copy_with_mixup(mixup)) fails tasks.StopReport { reason: :panic, .. }
}
