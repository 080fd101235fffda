// The two ways to make an array: in one run of pieces, or in any pieces with a spine.

part of arraylets

// Returns none, and changes nothing, if no free run is long enough.
fn Heap.allocate_run(edit self, length: Size, kind: Kind, maximum: Size?) -> Array? {
  proved require @last_serial < max_count
  proved require if maximum is some(most) { length <= most <= piece_length }
  claim (result is not none) == (old self).has_free_run(pieces_for(length))
  claim if result is some(array) {
    @has_only_added(old self, array, length, kind)
      and @differs_only_in_new(old self, array.piece)
      and @maximum(array) == maximum
      and @is_contiguous(array)
      and @free_pieces.count == old @free_pieces.count - pieces_for(length)
      and @spines.free() == (old @spines).free()
      and @last_serial == old @last_serial + 1
  } else {
    identical(self, old self) and (length > piece_length or @free_pieces.count == 0)
  }

  claim @has_added_no_work(old self)
  claim never panics
  claim terminates

  size = pieces_for(length)
  spec was_free = @free_pieces.is_free
  first = try @free_pieces.take_run(size)

  spec pieces = range_list(first, first + size)
  prove not is_array(@headers, first)
  proof layout.takes(@layout, first, pieces, was_free, @free_pieces.is_free)
  @layout = proof_only(@layout.with_item_at(first, pieces))
  clear_pieces(edit @words, first, size)

  @last_serial += 1
  header = new_header(@last_serial, @collector.mark, length, kind, maximum)
  proof adding_keeps_claims(old self, u32(first), header, pieces, @words, @spines, @collector)
  @has_had_maximum = proof_only(@has_had_maximum or header.has_maximum)
  array = add_array(edit @headers, edit @first_pieces, edit @links, @id, u32(first), header)
  proof is_an_allocation(self, old self, array)
  array
}

fn Heap.allocate_scattered(edit self, length: Size, kind: Kind, maximum: Size?) -> Array {
  proved require @last_serial < max_count
  proved require piece_count(length) <= @free_pieces.count and (maximum else length) > piece_length
  proved require length <= (maximum else length)
    and piece_count(maximum else length) <= @spines.capacity - @spines.used - @spines.reserved
  claim @has_only_added(old self, result, length, kind) and not @is_contiguous(result)
  claim @differs_only_in_new(old self, result.piece) and @maximum(result) == maximum
  claim @free_pieces.count == old @free_pieces.count - pieces_for(length)
  claim @last_serial == old @last_serial + 1
  claim @spines.free() == (old @spines).free() - pieces_for(maximum else length)
  claim @has_added_no_work(old self)
  claim never panics
  claim terminates

  size = pieces_for(length)
  room = maximum else length
  spec was_free = @free_pieces.is_free
  spine = @spines.add(pieces_for(room))
  fill_spine(edit @spines, edit @free_pieces, edit @words, spine, 0, size)
  first = @spines.piece(spine, 0)

  spec taken = @spines.entries[spine..spine + size]
  spec pieces = taken.map(piece => Int(piece))
  prove first == pieces[0] and not is_array(@headers, first)
  proof layout.takes_scattered(@layout, first, taken, was_free, @free_pieces.is_free)
  prove size == piece_count(length) and pieces_for(room) == piece_count(room)
  @layout = proof_only(@layout.with_item_at(first, pieces))

  // A new array is born marked.
  @collector.marked_spine_entries += pieces_for(room)
  @last_serial += 1
  header = Header {
    ..new_header(@last_serial, @collector.mark, length, kind, maximum),
    is_contiguous: false,
    spine,
  }

  // The new spine leads to the pieces that were taken, and they're blank.
  prove size_of(header) == size and spine_size(header) == pieces_for(room)
  prove finds(header, first, @spines.entries, 0, pieces)
  prove every index in 0..size * piece_length { @words[place_of(pieces, index)] == 0 } by {
    prove pieces[index / piece_length] == @spines.entries[spine + index / piece_length]
  }

  proof adding_keeps_claims(old self, first, header, pieces, @words, @spines, @collector)
  @has_had_maximum = proof_only(@has_had_maximum or header.has_maximum)
  array = add_array(edit @headers, edit @first_pieces, edit @links, @id, first, header)
  proof is_an_allocation(self, old self, array)
  array
}

// The header of a new array that's contiguous.
fn new_header(serial: Int, mark: Bool, length: Size, kind: Kind, maximum: Size?) -> Header {
  Header {
    serial,
    length,
    room: maximum else length,
    kind,
    holds: 1,
    mark,
    has_maximum: maximum is not none,
  }
}

fn add_array(
  edit headers: [Header],
  edit first_pieces: [u64],
  edit links: ProofOnly<List<List<u32?>>>,
  heap_id: HeapId,
  first: u32,
  header: Header,
) -> Array {
  proved require header.serial >= 1 and headers.size <= first_pieces.size * word_bits
  proved require first < headers.size == links.size and arrays_are_listed(headers, first_pieces)
  claim headers == (old headers).with_item_at(first, header)
  claim links == (old links).with_item_at(first, no_links(link_count(header)))
  claim arrays_are_listed(headers, first_pieces)
  claim result.heap_id == heap_id and result.piece == first and result.serial == header.serial
  claim never panics

  headers[first] = header
  set_bit(edit first_pieces, first, true)
  links = proof_only(links.with_item_at(first, no_links(link_count(header))))
  Array { heap_id: u32(heap_id), piece: first, serial: header.serial }
}

// Takes free pieces, wherever they are, clears them, and lists them in the entries from..to of a
// spine.
fn fill_spine(
  edit spines: SpineArea,
  edit free_pieces: FreeMap,
  edit words: [Int],
  spine: u32,
  from: Size,
  to: Size,
) {
  proved require from <= to <= from + free_pieces.count and spine + to <= spines.entries.size
  proved require words.size == free_pieces.is_free.size * piece_length
  spec was_free = old free_pieces.is_free

  claim spines.differs_only_in(old spines, spine + from, spine + to)
  claim free_map.were_taken(spines.entries[spine + from..spine + to], was_free, free_pieces.is_free)
  claim free_pieces.count == old free_pieces.count - (to - from)
  claim every at in 0..words.size { was_free[at / piece_length] or words[at] == (old words)[at] }
  claim every index in from * piece_length..to * piece_length {
    words[spines.entries[spine + index / piece_length] * piece_length + index % piece_length] == 0
  }

  claim never panics
  claim terminates

  spines.fill(spine, from, to, (edit pieces) => free_pieces.take_scattered(edit pieces))
  clear_scattered(edit words, spines.entries[spine + from..spine + to])
}

fn clear_pieces(edit words: [Int], first: Size, count: Size) {
  claim every at in 0..words.size {
    words[at] == if first <= at / piece_length < first + count { 0 } else { (old words)[at] }
  }

  words[first * piece_length..][..count * piece_length].fill(0)
}

fn clear_scattered(edit words: [Int], pieces: [u32]) {
  proved require every piece in pieces { (piece + 1) * piece_length <= words.size }
  claim has_cleared(words, old words, pieces)
  claim never panics

  for piece in pieces { clear_pieces(edit words, piece, 1) }
}

spec fn has_cleared(words: [Int], before: [Int], pieces: [u32]) -> Bool {
  words.size == before.size and every at in 0..words.size {
    words[at] == if any piece in pieces { piece == at / piece_length } { 0 } else { before[at] }
  }
}
