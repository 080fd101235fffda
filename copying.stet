// Copies a stretch of elements from one array to another, or within one.

part of arraylets

// Makes the `count` elements of `target` from index `to` read as those of `source` from index
// `from` did. The stretches may overlap.
//
// If the source is in another heap, give that as `source_heap`. A link can't lead out of its heap,
// so any links in that stretch have to be none.
pub fn Heap.copy_elements(
  edit self,
  source: Array,
  from: Int,
  target: Array,
  to: Int,
  count: Int,
  source_heap: read Heap? = none,
) {
  require @has_stretch(target, to, count)
  require (source_heap else self).has_stretch(source, from, count)
  require (source_heap else self).kind(source) == @kind(target)
  require if source_heap is some(other) { not other.has_link_in(source, from, count) }

  match (@kind(target), source_heap) {
    (:numbers, none) => @copy_numbers(source, from, target, to, count)
    (:numbers, some(other)) => @import_numbers(other, source, from, target, to, count)
    (:links, none) => @copy_links(source, from, target, to, count)
    (:links, some(_)) => for index in to..to + count { @set_link(target, index, none) }
  }
}

fn Heap.has_stretch(self, array: Array, start: Int, count: Int) -> Bool {
  @has(array) and start >= 0 and 0 <= count <= @length(array) - start
}

// Whether any element of a stretch leads to an array.
fn Heap.has_link_in(self, array: Array, start: Size, count: Size) -> Bool {
  @kind(array) == :links
    and any index in start..start + count { @get_link(array, index) is not none }
}

// Copies as many at a time as lie side by side in both arrays.
fn Heap.copy_numbers(edit self, source: Array, from: Size, target: Array, to: Size, count: Size) {
  var left = count
  while left > 0 {
    (offset, size) = if is_backwards(source, from, target, to) {
      size = min(@last_run(source, from, left), @last_run(target, to, left))
      (left - size, size)
    } else {
      done = count - left
      (done, min(@first_run(source, from + done, left), @first_run(target, to + done, left)))
    }

    start = @address(source.piece, from + offset)
    @words.copy_items(start, @address(target.piece, to + offset), size)
    left -= size
  }
}

fn Heap.import_numbers(
  edit self,
  other: Heap,
  source: Array,
  from: Size,
  target: Array,
  to: Size,
  count: Size,
) {
  var done = 0
  while done < count {
    left = count - done
    size = min(other.first_run(source, from + done, left), @first_run(target, to + done, left))
    numbers = other.words[other.address(source.piece, from + done)..][..size]
    @words[@address(target.piece, to + done)..][..size].copy_from(numbers)
    done += size
  }
}

// Each link goes through `set_link`, since marking may have passed its new place and not its old.
fn Heap.copy_links(edit self, source: Array, from: Size, target: Array, to: Size, count: Size) {
  for done in 0..count {
    offset = if is_backwards(source, from, target, to) { count - 1 - done } else { done }
    @set_link(target, to + offset, @get_link(source, from + offset))
  }
}

// Whether a copy has to begin at its end, so as to read each element before it's overwritten.
fn is_backwards(source: Array, from: Int, target: Array, to: Int) -> Bool {
  source == target and from < to
}

// How many elements lie side by side at the start of a stretch.
fn Heap.first_run(self, array: Array, start: Size, count: Size) -> Size {
  if @headers[array.piece].is_contiguous { return count }
  min(count, piece_length - start % piece_length)
}

// How many lie side by side at its end.
fn Heap.last_run(self, array: Array, start: Size, count: Size) -> Size {
  if @headers[array.piece].is_contiguous { return count }
  min(count, (start + count - 1) % piece_length + 1)
}
