// Copies a stretch of elements from one array to another, or within one.

part of arraylets

// Makes the `count` elements of `target` from index `to` read as those of `source` from index
// `from` did. The stretches may overlap.
pub fn Heap.copy_elements(edit self, source: Array, from: Int, target: Array, to: Int, count: Int) {
  require @has_stretch(source, from, count), @has_stretch(target, to, count)
  require @kind(source) == @kind(target)

  match @kind(target) {
    :numbers => @copy_numbers(source, from, target, to, count)
    :links => @copy_links(source, from, target, to, count)
  }
}

fn Heap.has_stretch(self, array: Array, start: Int, count: Int) -> Bool {
  @has(array) and start >= 0 and 0 <= count <= @length(array) - start
}

// Copies as many at a time as lie side by side in both arrays.
fn Heap.copy_numbers(edit self, source: Array, from: Size, target: Array, to: Size, count: Size) {
  var left = count
  while left > 0 {
    (offset, size) = if is_backwards(source, from, target, to) {
      size = min(@last_run(source, from, left), @last_run(target, to, left))
      (left - size, size)
    } else {
      done = count - left
      (done, min(@first_run(source, from + done, left), @first_run(target, to + done, left)))
    }

    start = @address(source.piece, from + offset)
    @words.copy_items(start, @address(target.piece, to + offset), size)
    left -= size
  }
}

// Each link goes through `set_link`, since marking may have passed its new place and not its old.
fn Heap.copy_links(edit self, source: Array, from: Size, target: Array, to: Size, count: Size) {
  for done in 0..count {
    offset = if is_backwards(source, from, target, to) { count - 1 - done } else { done }
    @set_link(target, to + offset, @get_link(source, from + offset))
  }
}

// Whether a copy has to begin at its end, so as to read each element before it's overwritten.
fn is_backwards(source: Array, from: Int, target: Array, to: Int) -> Bool {
  source == target and from < to
}

// How many elements lie side by side at the start of a stretch.
fn Heap.first_run(self, array: Array, start: Size, count: Size) -> Size {
  if @headers[array.piece].is_contiguous { return count }
  min(count, piece_length - start % piece_length)
}

// How many lie side by side at its end.
fn Heap.last_run(self, array: Array, start: Size, count: Size) -> Size {
  if @headers[array.piece].is_contiguous { return count }
  min(count, (start + count - 1) % piece_length + 1)
}
