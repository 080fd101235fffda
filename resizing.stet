// Arrays that grow and shrink in place. One with a maximum has had all the spine that it can need
// from the start, so only the entries at its end ever change.

part of arraylets

// Sets the length of an array that has a maximum. It takes or frees just the pieces that make the
// difference, and never collects. New elements are zeros, or links that are none.
pub fn Heap.resize(edit self, array: Array, length: Int) fails PastMaximum | OutOfSpace {
  require @has(array), @maximum(array) is not none, length >= 0
  claim succeeds == (old self).can_resize(array, length)
  claim if succeeds { @has_resized(old self, array, length) } else { identical(self, old self) }
  claim if fails PastMaximum(past) { (old self).is_past_maximum(array, length, past) }
  claim if fails OutOfSpace(short) { (old self).is_short_of_pieces(array, length, short) }
  claim if succeeds {
    @reshapes_only(old self, array, Shape { ..(old self).shape(array), length })
  } by {
    shapes_follow(self, old self)
  }

  claim @is_blank_from(array, (old self).length(array))
  claim @spares_only(old self, none)
  claim never allocates
  claim never panics
  claim terminates

  // This is for the proof of `append_link`.
  claim adds_only(@links, old @links, []) and @has_same_roots(old self)

  header = @headers[array.piece]
  if length > header.room { fail PastMaximum { length, maximum: header.room } }

  size = pieces_for(header.length)
  extra = pieces_for(length) - size
  if extra > @free_pieces.count {
    fail OutOfSpace { needed: Space { pieces: extra, spine_entries: 0 }, free: @free_space() }
  }

  if extra < 0 {
    @drop_pieces(array, length)
  } else {
    @resize_last_piece(array, min(length, size * piece_length))
    if extra > 0 { @add_pieces(array, length) }
  }

  proof unlinking_spares_nothing(self, old self)
}

// Grows an array by one number, or fails as `resize` does.
pub fn Heap.append(edit self, array: Array, value: Int) fails PastMaximum | OutOfSpace {
  require @has(array), @kind(array) == :numbers, @maximum(array) is not none
  spec length = (old self).length(array) + 1

  claim succeeds == (old self).can_resize(array, length)
  claim if succeeds { @has_resized(old self, array, length) } else { identical(self, old self) }
  claim if fails PastMaximum(past) { (old self).is_past_maximum(array, length, past) }
  claim if fails OutOfSpace(short) { (old self).is_short_of_pieces(array, length, short) }
  claim if succeeds {
    @reshapes_only(old self, array, Shape { ..(old self).shape(array), length })
  } by {
    shapes_follow(self, old self)
  }

  claim if succeeds { @get(array, length - 1) == value }
  claim never allocates
  claim never panics
  claim terminates

  index = @length(array)
  @resize(array, index + 1)
  @set(array, index, value)
}

// Grows an array by one link, or fails as `resize` does.
pub fn Heap.append_link(edit self, array: Array, link: Array?) fails PastMaximum | OutOfSpace {
  require @has(array), @kind(array) == :links, @maximum(array) is not none
  require if link is some(target) { @has(target) }
  spec length = (old self).length(array) + 1

  claim succeeds == (old self).can_resize(array, length)
  claim if succeeds { @has_resized(old self, array, length) } else { identical(self, old self) }
  claim if fails PastMaximum(past) { (old self).is_past_maximum(array, length, past) }
  claim if fails OutOfSpace(short) { (old self).is_short_of_pieces(array, length, short) }
  claim if succeeds {
    @reshapes_only(old self, array, Shape { ..(old self).shape(array), length })
  } by {
    shapes_follow(self, old self)
  }

  claim if succeeds { @get_link(array, length - 1) == link }
  claim @spares_only(old self, link)
  claim never allocates
  claim never panics
  claim terminates

  index = @length(array)
  @resize(array, index + 1)
  spec grown = self
  @set_link(array, index, link)
  proof appending_spares_only_target(self, grown, old self, link)
}

// Takes away an array's maximum, and leaves it as an ordinary array of its present length. The
// spine entries that it no longer needs are free by the time that marking next ends.
pub fn Heap.finish(edit self, array: Array) {
  require @has(array), @maximum(array) is not none
  spec length = (old self).length(array)
  spec given_up = space_needed(length, (old self).maximum(array)).spine_entries
    - space_needed(length).spine_entries

  claim @keeps_elements(old self, array) and @length(array) == length
  claim @maximum(array) is none and @is_contiguous(array) == (length <= 32)
  claim @free_space().pieces == (old self).free_space().pieces

  // Each entry that it gives up is free at once, or else is spare.
  claim @free_space().spine_entries >= (old self).free_space().spine_entries
  claim @free_space().spine_entries + @spare_entries
    == (old self).free_space().spine_entries + old @spare_entries + given_up
  claim @reshapes_only(old self, array, Shape {
    ..(old self).shape(array),
    has_maximum: false,
    room: length,
  }) by {
    shapes_follow(self, old self)
  }

  claim @has_added_no_work(old self)
  claim never allocates
  claim never panics
  claim terminates

  header = @headers[array.piece]
  finished = Header {
    ..header,
    room: header.length,
    has_maximum: false,
    is_contiguous: header.length <= piece_length,
  }

  prove spine_size(header) == space_needed(header.length, header.room).spine_entries
  prove spine_size(finished) == space_needed(header.length).spine_entries
  @headers[array.piece] = finished
  spare = header.spine_entries() - finished.spine_entries()
  if header.mark == @collector.mark { @collector.marked_spine_entries -= spare }

  // If the spine already has a place in the current half, the spare entries are a gap there until
  // the halves swap.
  job = @collector.job
  is_copying = job.task is :copy_spine_to(_) and job.first == array.piece and job.done < job.size
  if is_copying and finished.is_contiguous { @collector.job = Job {} }
  if is_copying or not @spines.is_in_old_half(header.spine) {
    @spare_entries = proof_only(@spare_entries + spare)
  } else {
    @spines.unreserve(spare)
  }

  proof totals_follow_header(old self, @headers, array.piece)
  proof finishing_keeps_claims(old self, array.piece, @headers, @spines, @collector)
  proof is_a_finish(self, old self, array)
}

// Sets a length that needs the same number of pieces.
fn Heap.resize_last_piece(edit self, array: Array, length: Size) {
  proved require @can_have_length(array, length) and @extra_pieces(array, length) == 0
  claim @has_done_part_of_resize(old self, array, length)
  claim never panics
  claim terminates

  first = array.piece

  // A shrink leaves the values that it cuts off, so they're cleared here.
  had = @headers[first].length
  if length > had {
    base = (pieces_for(had) - 1) * piece_length
    @words[@address(first, base) + had - base..][..length - had].fill(0)
  }

  // No element that an array already had was cleared.
  prove keeps_words(old self, first, length, @layout[first], @words)

  set_length(edit @headers[first], edit @collector.job, edit @links, first, length)
  proof resizing_keeps_claims(old self, first, @headers, @layout, @words, @spines, @collector)
  proof is_a_resize(self, old self, array)
}

// Grows an array whose last piece is full.
fn Heap.add_pieces(edit self, array: Array, length: Size) {
  proved require @can_have_length(array, length)
    and 0 < @extra_pieces(array, length) <= @free_pieces.count
  proved require @headers[array.piece].length > 0
    and @headers[array.piece].length % piece_length == 0
  claim @has_done_part_of_resize(old self, array, length)
  claim never panics
  claim terminates

  first = array.piece
  spine = @headers[first].spine
  from = pieces_for(@headers[first].length)
  to = pieces_for(length)
  spec was_free = @free_pieces.is_free
  fill_spine(edit @spines, edit @free_pieces, edit @words, spine, from, to)
  spec taken = @spines.entries[spine + from..spine + to]
  proof layout.takes_more(@layout, first, taken, was_free, @free_pieces.is_free)
  @layout = proof_only(@layout.with_item_at(first, @layout[first] + taken.map(piece => Int(piece))))

  // The spine leads to the new pieces too, and they're blank.
  prove finds(@headers[first], first, @spines.entries, 0, @layout[first])
  prove every index in from * piece_length..to * piece_length {
    @words[place_of(@layout[first], index)] == 0
  } by {
    prove @layout[first][index / piece_length] == taken[index / piece_length - from]
  }

  proof growing_keeps_words(old self, first, length, @layout[first], @words)

  set_length(edit @headers[first], edit @collector.job, edit @links, first, length)
  proof resizing_keeps_claims(old self, first, @headers, @layout, @words, @spines, @collector)
  proof is_a_resize(self, old self, array)
}

fn Heap.drop_pieces(edit self, array: Array, length: Size) {
  proved require @can_have_length(array, length) and @extra_pieces(array, length) < 0
  claim @has_done_part_of_resize(old self, array, length)
  claim never panics
  claim terminates

  first = array.piece
  spine = @headers[first].spine
  from = pieces_for(length)
  to = pieces_for(@headers[first].length)
  spec was_free = @free_pieces.is_free
  spec rest = @spines.entries[spine + from..spine + to]
  @free_pieces.give_back_scattered(@spines.entries[spine + from..spine + to])
  proof layout.keeps_first(@layout, first, from, rest, was_free, @free_pieces.is_free)
  @layout = proof_only(@layout.with_item_at(first, @layout[first][..from]))
  prove finds(@headers[first], first, @spines.entries, 0, @layout[first])

  set_length(edit @headers[first], edit @collector.job, edit @links, first, length)
  proof resizing_keeps_claims(old self, first, @headers, @layout, @words, @spines, @collector)
  proof is_a_resize(self, old self, array)
}

// Records an array's new length, once it has the pieces for that. It can't be a method, since the
// heap's claims don't hold until it's done.
inline fn set_length(
  edit header: Header,
  edit job: Job,
  edit links: ProofOnly<List<List<u32?>>>,
  first: u32,
  length: Size,
) {
  proved require job.done <= job.size and first < links.size

  header.length = length
  job.fit_to(first, edit header)
  links = proof_only(links.with_item_at(first, resized_links(links[first], header)))
}
