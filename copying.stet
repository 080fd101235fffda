// Copies a stretch of elements from one array to another, or within one.

part of arraylets

// Makes the `count` elements of `target` from index `to` read as those of `source` from index
// `from` did. The stretches may overlap.
//
// If the source is in another heap, give that as `source_heap`. A link can't lead out of its heap,
// so any links in that stretch have to be none.
// allow(slow-guard): Checking those links takes no longer than copying them.
pub fn Heap.copy_elements(
  edit self,
  source: Array,
  from: Int,
  target: Array,
  to: Int,
  count: Int,
  source_heap: read Heap? = none,
) {
  require @has_stretch(target, to, count)
  require (source_heap else self).has_stretch(source, from, count)
  require (source_heap else self).kind(source) == @kind(target)
  require if source_heap is some(other) { not other.has_link_in(source, from, count) }

  // Marking may have passed a link's new place, and not yet its old one.
  if source_heap is none and @kind(source) == :links and @collector.phase == :marking {
    @keep_targets(source, from, count)
  }

  @copy_runs(source, from, target, to, count, source_heap)
}

fn Heap.has_stretch(self, array: Array, start: Int, count: Int) -> Bool {
  @has(array) and start >= 0 and 0 <= count <= @length(array) - start
}

// Whether any element of a stretch leads to an array.
fn Heap.has_link_in(self, array: Array, start: Size, count: Size) -> Bool {
  @kind(array) == :links
    and any index in start..start + count { @get_link(array, index) is not none }
}

fn Heap.keep_targets(edit self, array: Array, start: Size, count: Size) {
  for index in start..start + count {
    if decode_link(@words[@address(array.piece, index)]) is some(target) { @keep(target) }
  }
}

// Copies as many elements at a time as lie side by side in both arrays.
fn Heap.copy_runs(
  edit self,
  source: Array,
  from: Size,
  target: Array,
  to: Size,
  count: Size,
  source_heap: read Heap?,
) {
  // If the target overlaps further on, this reads each element before it's overwritten.
  is_backwards = source == target and from < to

  var left = count
  while left > 0 {
    origin = source_heap else self
    done = count - left
    size = if is_backwards {
      min(origin.last_run(source, from, left), @last_run(target, to, left))
    } else {
      min(origin.first_run(source, from + done, left), @first_run(target, to + done, left))
    }

    offset = if is_backwards { left - size } else { done }
    @copy_run(source, from + offset, target, to + offset, size, source_heap)
    left -= size
  }
}

fn Heap.copy_run(
  edit self,
  source: Array,
  from: Size,
  target: Array,
  to: Size,
  count: Size,
  source_heap: read Heap?,
) {
  start = @address(target.piece, to)
  if source_heap is some(other) {
    @words[start..][..count].copy_from(other.words[other.address(source.piece, from)..][..count])
  } else {
    @words.copy_items(@address(source.piece, from), start, count)
  }
}

// How many elements lie side by side at the start of a stretch.
fn Heap.first_run(self, array: Array, start: Size, count: Size) -> Size {
  if @headers[array.piece].is_contiguous { return count }
  min(count, piece_length - start % piece_length)
}

// How many lie side by side at its end.
fn Heap.last_run(self, array: Array, start: Size, count: Size) -> Size {
  if @headers[array.piece].is_contiguous { return count }
  min(count, (start + count - 1) % piece_length + 1)
}
