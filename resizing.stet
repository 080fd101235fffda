// Arrays that grow and shrink in place. One with a maximum has had all the spine that it can need
// from the start, so only the entries at its end ever change.

part of arraylets

// Sets the length of an array that has a maximum. It takes or frees just the pieces that make the
// difference, and never collects. New elements are zeros, or links that are none.
pub fn Heap.resize(edit self, array: Array, length: Int) fails PastMaximum | OutOfSpace {
  require @has(array), @maximum(array) is not none, length >= 0

  header = @headers[array.piece]
  if length > header.room { fail PastMaximum { length, maximum: header.room } }

  size = pieces_for(header.length)
  extra = pieces_for(length) - size
  if extra > @free_pieces.count {
    fail OutOfSpace { needed: Space { pieces: extra, spine_entries: 0 }, free: @free_space() }
  }

  if extra < 0 { return @drop_pieces(array.piece, length) }
  @resize_last_piece(array.piece, min(length, size * piece_length))
  if extra > 0 { @add_pieces(array.piece, length) }
}

// Grows an array by one number, or fails as `resize` does.
pub fn Heap.append(edit self, array: Array, value: Int) fails PastMaximum | OutOfSpace {
  require @has(array), @kind(array) == :numbers, @maximum(array) is not none

  index = @length(array)
  @resize(array, index + 1)
  @set(array, index, value)
}

// Grows an array by one link, or fails as `resize` does.
pub fn Heap.append_link(edit self, array: Array, link: Array?) fails PastMaximum | OutOfSpace {
  require @has(array), @kind(array) == :links, @maximum(array) is not none
  require if link is some(target) { @has(target) }

  index = @length(array)
  @resize(array, index + 1)
  @set_link(array, index, link)
}

// Takes away an array's maximum, and leaves it as an ordinary array of its present length. The
// spine entries that it no longer needs are free by the time that marking next ends.
pub fn Heap.finish(edit self, array: Array) {
  require @has(array), @maximum(array) is not none

  header = @headers[array.piece]
  finished = Header {
    ..header,
    room: header.length,
    has_maximum: false,
    is_contiguous: header.length <= piece_length,
  }

  @headers[array.piece] = finished
  spare = header.spine_entries() - finished.spine_entries()
  if header.mark == @collector.mark { @collector.marked_spine_entries -= spare }

  // If the spine already has a place in the current half, the spare entries are a gap there until
  // the halves swap.
  if @collector.job.is_copying(array.piece) {
    if finished.is_contiguous { @collector.job = Job {} }
  } else if @spines.is_in_old_half(header.spine) {
    @spines.unreserve(spare)
  }
}

// Sets a length that needs the same number of pieces.
fn Heap.resize_last_piece(edit self, first: u32, length: Size) {
  // A shrink leaves the values that it cuts off, so they're cleared here.
  had = @headers[first].length
  if length > had {
    base = (pieces_for(had) - 1) * piece_length
    @words[@address(first, base) + had - base..][..length - had].fill(0)
  }

  @headers[first].length = length
  @collector.job.fit_to(first, edit @headers[first])
}

// Grows an array whose last piece is full.
fn Heap.add_pieces(edit self, first: u32, length: Size) {
  spine = @headers[first].spine
  from = pieces_for(@headers[first].length)
  to = pieces_for(length)
  @spines.fill(spine, from, to, (edit pieces) => @free_pieces.take_scattered(edit pieces))
  clear_scattered(edit @words, @spines.entries[spine + from..spine + to])

  @headers[first].length = length
  @collector.job.fit_to(first, edit @headers[first])
}

fn Heap.drop_pieces(edit self, first: u32, length: Size) {
  spine = @headers[first].spine
  from = pieces_for(length)
  to = pieces_for(@headers[first].length)
  @free_pieces.give_back_scattered(@spines.entries[spine + from..spine + to])

  @headers[first].length = length
  @collector.job.fit_to(first, edit @headers[first])
}
