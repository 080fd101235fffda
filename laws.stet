// The promises that fit on no method. Most are about `copy_elements`, `as_slice` and `slice_from`,
// which can't have claims. A function whose name begins with `law_` makes such a call just to carry
// its claims, and no program runs it.

import ./arraylets { Array, Heap }

// Between cycles, the doomed arrays are just those that can't be reached.
pub proof fn garbage_is_doomed(heap: Heap, array: Array) {
  require heap.phase() == :idle, heap.has(array)
  claim heap.is_doomed(array) == not heap.can_reach(array)
}

// No heap with another id ever has an array that this one gave out. `allocate` and `get_link` claim
// that a heap has what they return, so `x` can be the heap as it was then, and `y` at any time.
pub proof fn heaps_share_no_array(x: Heap, y: Heap, a: Array, b: Array) {
  require x.id != y.id, x.has(a)
  claim not y.has(a)
  claim if y.has(b) { a != b }
}

// Any copy that returns has done all that `has_copied`, in copying.stet, says.
pub fn law_copy_keeps_its_promises(
  edit heap: Heap,
  source: Array,
  from: Int,
  target: Array,
  to: Int,
  count: Int,
  source_heap: read Heap?,
) {
  claim heap.has_copied(old heap, source, from, target, to, count, source_heap)
  claim heap.keeps_all_shapes(old heap)

  // Like the heap's other methods, it takes away, moves and brings back no array.
  claim every array: Array {
    if (old heap).has(array) {
      heap.has_in_place(old heap, array) and heap.has_unmoved(old heap, array)
    }
  }

  claim every array: Array {
    if (old heap).has_collected(array) { heap.has_collected(array) }
  }

  heap.copy_elements(source, from, target, to, count, source_heap)
}

// A slice has the array's elements from `index`, up to the end of the array or of a piece.
pub fn law_reading_a_slice(heap: Heap, array: Array, index: Int) -> List<Int> {
  require heap.has(array), heap.kind(array) == :numbers, 0 <= index < heap.length(array)
  claim index + result.size
    == if heap.is_contiguous(array) {
      heap.length(array)
    } else {
      min(heap.length(array), (index / 32 + 1) * 32)
    }

  claim every at, element in result { element == heap.get(array, index + at) }
  claim never panics

  copy heap.slice_from(array, index)
}

// An array is lent whole if it's contiguous, and otherwise not at all.
pub fn law_reading_a_whole_array(heap: Heap, array: Array) -> List<Int>? {
  require heap.has(array), heap.kind(array) == :numbers
  claim (result is not none) == heap.is_contiguous(array)
  claim if result is some(elements) {
    elements.size == heap.length(array)
      and every at, element in elements { element == heap.get(array, at) }
  }

  claim never panics

  copy try heap.as_slice(array)
}

// A write anywhere in either slice does just what `set` would.
pub fn law_writing_in_a_slice(
  edit heap: Heap,
  array: Array,
  index: Int,
  at: Size,
  value: Int,
) -> Bool {
  require heap.has(array), heap.kind(array) == :numbers, 0 <= index < heap.length(array)
  claim result == (at < law_reading_a_slice(old heap, array, index).size)
  claim if result {
    heap.get(array, index + at) == value
      and heap.differs_only_in_stretch(old heap, array, index + at, 1)
  }

  claim heap.spares_only(old heap, none) and heap.has_added_no_work(old heap)
  claim heap.keeps_records(old heap)

  edit elements = heap.slice_from(array, index)
  if at >= elements.size { return false }
  elements[at] = value
  true
}

pub fn law_writing_in_a_whole_array(edit heap: Heap, array: Array, index: Int, value: Int) {
  require heap.has(array), heap.kind(array) == :numbers, 0 <= index < heap.length(array)
  require heap.is_contiguous(array)
  claim heap.get(array, index) == value
  claim heap.differs_only_in_stretch(old heap, array, index, 1)
  claim heap.spares_only(old heap, none) and heap.has_added_no_work(old heap)
  claim heap.keeps_records(old heap)

  if edit heap.as_slice(array) is some(elements) { elements[index] = value }
}
