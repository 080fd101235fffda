// A garbage-collected heap in which fragmentation can never block a large allocation.

pub module

part allocation
part collector
part copying
part invariants
part promises
part resizing
part shapes
part work
part proofs/adding
part proofs/common
part proofs/copying
part proofs/lengths
part proofs/linking
part proofs/reaching
part proofs/shapes
part proofs/sweeping
part proofs/work

import ./heap/bits { is_set, next_set_bit, set_bit, word_bits }
import ./heap/free_map { FreeMap, has_free_run }
import ./heap/layout { are_apart, place_of }
import ./heap/memory { written_list }
import ./heap/space { pieces_for }
import ./heap/spines { SpineArea }

// The number of elements in a piece. An element takes eight bytes.
pub const piece_length = space.piece_length

// The most allocations in a heap's life, and the most holds on one array.
const max_count = 1 << 56

// A number of `pieces` and a number of `spine_entries`.
pub type Space = space.Space

// How many pieces or spine entries a heap can have, which is up to 2^31 - 1.
pub type Capacity = space.Capacity

// Tells a heap from the others in its program. It's from 0 to 2^32 - 1.
pub type HeapId = Int where 0 <= it < 1 << 32

// Refers to an array, but doesn't keep it alive. It has the id of the heap that made it, and a heap
// with another id refuses it.
pub type Array { heap_id: u32, piece: u32, serial: Int }
  claim @serial >= 1

Array is Equal

// An array's elements are all Ints, or all links. A link is another array, or none.
pub type Kind = numbers | links

// There was no room to allocate an array, or to grow one. `needed` is `space_needed` of a new
// array, or just the extra pieces for one that grows.
pub data OutOfSpace { needed: Space, free: Space }

OutOfSpace is Shown {
  fn text(self) -> Text { "the array needs {@needed}, but the heap has {@free} free" }
}

// An array couldn't grow to `length`, however much space was free.
pub data PastMaximum { length: Int, maximum: Size }

PastMaximum is Shown {
  fn text(self) -> Text {
    "a length of {@length.with_commas()} is past the array's maximum of {@maximum.with_commas()}"
  }
}

// Describes the array that starts at a piece.
data Header {
  // No two of a heap's arrays ever share a serial number. It's 0 if no array starts here.
  serial: Int = 0,
  length: Size = 0,
  // The most elements that it may have, which is its length unless it has a maximum.
  room: Size = 0,
  holds: Size = 0,
  kind: Kind = :numbers,
  mark: Bool = false,
  is_contiguous: Bool = true,
  // An optional maximum would make every header eight bytes longer.
  has_maximum: Bool = false,
  // Where its spine starts, unless it's contiguous.
  spine: u32 = 0,
}

// The spine entries that an array takes. It has yet to grow into any beyond those for its pieces.
fn Header.spine_entries(self) -> Size {
  claim if @serial != 0 { result == spine_size(self) }

  if @is_contiguous { 0 } else { pieces_for(@room) }
}

// A heap can be lent or moved but never copied, since a copy would take all its memory again, and
// miss every later write. README.md says where Stet may still copy its memory.
pub unique type Heap {
  pub readonly id: HeapId,
  pub readonly capacity: Space,
  // The elements of all the pieces, end to end.
  words: List<Int>,
  // Every piece has one, so an allocation can't run out of headers.
  headers: List<Header>,
  // A bit for each piece, which is set if an array starts there.
  first_pieces: List<u64>,
  free_pieces: FreeMap,
  spines: SpineArea,
  collector: Collector,
  last_serial: Size = 0,
  // The pieces of the array that starts at each piece. One more list has those that a dead array
  // has yet to give back.
  layout: ProofOnly<List<List<Int>>>,
  // The links of the array that starts at each piece, or that last did, as their targets' pieces.
  links: ProofOnly<List<List<u32?>>>,
  // The spine entries that finished arrays have given up, and that aren't free yet.
  pub readonly spare_entries: ProofOnly<Int> = proof_only(0),
  pub readonly has_had_maximum: ProofOnly<Bool> = proof_only(false),
}
  // The lists' sizes follow from the capacity. invariants.stet has the words for the other claims.
  claim @headers.size == @capacity.pieces <= space.max_capacity
  claim @words.size == @headers.size * piece_length
  claim @first_pieces.size == (@headers.size + word_bits - 1) / word_bits
  claim @layout.size == @headers.size + 1 and @free_pieces.is_free.size == @headers.size
  claim @links.size == @headers.size and @collector.unscanned.size == @headers.size
  // The collector finds every array, and never leaves a held one unmarked.
  claim arrays_are_listed(@headers, @first_pieces)
  claim serials_are_spent(@headers, @last_serial)
  claim marks_follow_cursor(@headers, @collector.phase, @collector.mark, @collector.cursor)
  // An array is never longer than its maximum, and has all the spine that it can need.
  claim lengths_fit(@headers, @has_had_maximum)
  // Arrays never share a piece, and none of their pieces is free.
  claim are_apart(@layout, @free_pieces.is_free)
  // Every piece is free, or an array's, or being freed.
  claim @free_pieces.count + pieces_in(@headers) + @layout[@headers.size].size == @capacity.pieces
  // Headers and spines lead to those pieces, even while a spine is half copied.
  claim headers_lead_to_pieces(@headers, @spines.entries, @layout)
  claim spines_are_safe(@headers, @spines, @collector)
  claim spines_are_apart(@headers)
  claim job_is_sound(@headers, @spines, @collector, @layout)
  // The spine space that isn't free is exactly what the living arrays' spines need, and the spare.
  claim @spines.capacity == @capacity.spine_entries
  claim @collector.marked_spine_entries == marked_spines_in(@headers, @collector.mark)
  claim @spare_entries >= 0 and (@has_had_maximum or @spare_entries == 0)
  claim @spines.used + @spines.reserved - @spare_entries
    == if @collector.phase == :marking {
      spines_in(@headers)
    } else {
      @collector.marked_spine_entries
    }
  claim @spines.reserved + @collector.job.copy_room(@headers)
    == spines_to_copy(@headers, @collector.mark, @spines.start, @spines.capacity)
  // A living array never links to a dead one, since marking follows every link of a marked one.
  claim links_are_stored(@headers, @layout, @words, @links)
  claim links_lead_to_the_living(@headers, @links, @collector.phase, @collector.mark)
  claim marking_misses_no_link(@headers, @links, @collector)
  claim unscanned_are_marked(@headers, @collector)
  // The claims below leave out three calls, and laws.stet has theirs. `as_slice` and `slice_from`
  // lend elements that the caller writes to afterwards, so Stet lets no claim cover them.
  // `copy_elements` can't have one if a caller that must not panic is to use it.
  //
  // A heap keeps its id for life.
  claim every pub method except [as_slice, slice_from, copy_elements] { @id == old @id }
  // Only `allocate` uses up an allocation.
  claim every pub method except [as_slice, slice_from, copy_elements, allocate] {
    @allocations_left() == (old self).allocations_left()
  }
  // Only `allocate` brings in a maximum, and only `finish` leaves spare spine entries.
  claim every pub method except [as_slice, slice_from, copy_elements, allocate] {
    @has_had_maximum == old @has_had_maximum
  }
  claim every pub method except [as_slice, slice_from, copy_elements, finish] {
    @spare_entries <= old @spare_entries
  }
  // No call takes away or moves an array that can be reached, and only four change its shape.
  claim every pub method except [as_slice, slice_from, copy_elements] {
    every array: Array {
      if (old self).can_reach(array) { @has_unmoved(old self, array) }
    }
  }
  claim every pub method except [
    as_slice,
    slice_from,
    copy_elements,
    resize,
    append,
    append_link,
    finish,
  ] {
    every array: Array {
      if (old self).can_reach(array) { @has_in_place(old self, array) }
    }
  }
  // Only holding a doomed array or linking to it, or to one that leads to it, can spare it.
  claim every pub method except [as_slice, slice_from, hold, set_link, append_link, copy_elements] {
    @spares_only(old self, none)
  }
  // No call brings back an array that has been collected.
  claim every pub method except [as_slice, slice_from, copy_elements] {
    every array: Array {
      if (old self).has_collected(array) { @has_collected(array) }
    }
  }

// The space that an array of this length takes. If this much is free, allocating it succeeds. An
// array that turns out contiguous takes the same pieces, and no spine entries.
//
// An array with a maximum takes the spine entries for that length from the start.
pub fn space_needed(length: Size, maximum: Size? = none) -> Space {
  require length <= (maximum else length)
  spec longest = maximum else length

  claim result.pieces == max(1, (length + 31) / 32)
  claim result.spine_entries == if longest <= 32 { 0 } else { (longest + 31) / 32 }

  most_pieces = pieces_for(maximum else length)
  Space {
    pieces: pieces_for(length),
    spine_entries: if most_pieces == 1 { 0 } else { most_pieces },
  }
}

// Makes an empty heap, and takes all the memory that it will ever use. By default it has a spine
// entry for each piece, and then spine space never runs out before the pieces do, unless the heap
// has had an array with a maximum.
//
// Give each heap in a program its own `id`, including one that replaces another. Heaps with the
// same id can't tell their arrays apart.
pub fn Heap.new(pieces: Capacity, spine_entries: Capacity? = none, id: HeapId) -> Heap {
  claim result.free_space() == Space { pieces, spine_entries: spine_entries else pieces }
  claim result.capacity == result.free_space() and every array: Array { not result.has(array) }
  claim result.id == id and not result.has_had_maximum and result.allocations_left() == 1 << 56
  claim never panics

  entries = spine_entries else pieces
  Heap {
    id,
    capacity: Space { pieces, spine_entries: entries },
    words: written_list(pieces * piece_length, 0),
    headers: written_list(pieces, Header {}),
    first_pieces: written_list(pieces.ceil_div(word_bits), u64(0)),
    free_pieces: FreeMap.new(pieces),
    spines: SpineArea.new(entries),
    collector: Collector { unscanned: written_list(pieces, u32(0)) },
    layout: proof_only(range_list(0, pieces + 1).map(_ => List<Int>())),
    links: proof_only(range_list(0, pieces).map(_ => List<u32?>())),
  }
}

pub fn Heap.free_space(self) -> Space {
  // No free space is hidden, at any point in a cycle.
  claim result.pieces == @capacity.pieces - @pieces_in_use()
  claim result.spine_entries == @capacity.spine_entries - @spine_entries_in_use() - @spare_entries

  // With an entry for each piece, the pieces always run out first, until an array has a maximum.
  claim if @capacity.spine_entries >= @capacity.pieces and not @has_had_maximum {
    result.spine_entries >= result.pieces
  } by {
    spines_take_no_more_than_pieces(self)
  }

  Space { pieces: @free_pieces.count, spine_entries: @spines.free() }
}

// How many more arrays the heap can allocate in its life. It starts at 2^56.
pub fn Heap.allocations_left(self) -> Size {
  claim never panics

  max_count - @last_serial
}

// Allocates an array of zeros, or of links that are none. It's contiguous if a long enough run of
// pieces is free. With a `maximum` it can be resized, and is contiguous only if that's 32 or less.
//
// The array starts with one hold, so `release` it once it's linked to or no longer needed. This
// never collects, so after a failure it may be worth calling `collect` and asking again.
pub fn Heap.allocate(edit self, length: Size, kind: Kind = :numbers, maximum: Size? = none) -> Array
    fails OutOfSpace {
  require length <= (maximum else length), @allocations_left() > 0
  spec wanted = space_needed(length, maximum)
  spec gets_run = (maximum else 0) <= 32 and (old self).has_free_run(wanted.pieces)
  spec before = (old self).free_space()

  claim if wanted.pieces <= before.pieces and wanted.spine_entries <= before.spine_entries {
    succeeds
  }

  claim if fails { identical(self, old self) }
  claim if fails OutOfSpace { needed, free } { needed == wanted and free == before }
  claim if succeeds {
    @has_only_added(old self, result, length, kind) and @maximum(result) == maximum
  }

  claim if succeeds { @allocations_left() == (old self).allocations_left() - 1 }
  claim if maximum is none { @has_had_maximum == old @has_had_maximum }

  // If a long enough run is free, the array is contiguous, and needs no spine space, unless it has
  // a maximum above 32.
  claim if gets_run { succeeds }
  claim if succeeds { @is_contiguous(result) == gets_run }

  claim if succeeds { @free_space().pieces == before.pieces - wanted.pieces }
  claim if succeeds {
    @free_space().spine_entries
      == before.spine_entries - if @is_contiguous(result) { 0 } else { wanted.spine_entries }
  }

  claim if succeeds { @spares_only(old self, none) } by {
    adding_spares_nothing(self, old self, result.piece)
  }

  claim if succeeds {
    not (old self).shape(result).is_there and @reshapes_only(old self, result, Shape {
      is_there: true,
      length,
      kind,
      has_maximum: maximum is not none,
      room: maximum else length,
      holds: 1,
    })
  } by {
    adding_gives_shape(self, old self, result, length, kind)
  }

  claim @has_added_no_work(old self)
  claim never allocates
  claim never panics
  claim terminates

  needed = space_needed(length, maximum)
  free = @free_space()
  proof free_map.run_is_counted(@free_pieces.is_free, needed.pieces)
  if needed.pieces > free.pieces { fail OutOfSpace { needed, free } }

  // A run that grew past one piece might find the next one taken.
  if maximum is none or needed.spine_entries == 0 {
    if @allocate_run(length, kind, maximum) is some(array) { return array }
  }

  if needed.spine_entries > free.spine_entries { fail OutOfSpace { needed, free } }
  @allocate_scattered(length, kind, maximum)
}

// Whether the array was made by a heap with this id, and is still alive. Once it has been collected
// this is false for good, even if its pieces are reused.
pub fn Heap.has(self, array: Array) -> Bool {
  claim result == @shape(array).is_there
  claim never panics

  header = @headers.get(array.piece) else return false
  array.heap_id == @id and header.serial == array.serial and not @collector.is_dead(header)
}

// Keeps an array alive, with all that its links lead to, until a matching `release`.
pub fn Heap.hold(edit self, array: Array) {
  require @has(array), @holds_left(array) > 0
  claim @differs_only_in_holds(old self, array, 1)
  claim @spares_only(old self, array)
  claim @reshapes_only(old self, array, Shape {
    ..(old self).shape(array),
    holds: (old self).shape(array).holds + 1,
  }) by {
    shapes_follow(self, old self)
  }

  claim @has_added_no_work(old self)
  claim never panics

  @keep(array.piece)
  @headers[array.piece].holds += 1
}

// Gives up one hold. Any later step may collect an array that no held array leads to.
pub fn Heap.release(edit self, array: Array) {
  require @has(array), @is_held(array)
  claim @differs_only_in_holds(old self, array, -1)
  claim @reshapes_only(old self, array, Shape {
    ..(old self).shape(array),
    holds: (old self).shape(array).holds - 1,
  }) by {
    shapes_follow(self, old self)
  }

  claim @has_added_no_work(old self)
  claim never panics

  @headers[array.piece].holds -= 1
}

// How many more holds an array can have, out of 2^56.
pub fn Heap.holds_left(self, array: Array) -> Size {
  require @has(array)
  claim result == (1 << 56) - @shape(array).holds
  claim never panics

  max_count - @headers[array.piece].holds
}

pub fn Heap.is_held(self, array: Array) -> Bool {
  require @has(array)
  claim result == (@shape(array).holds > 0)
  claim never panics

  @headers[array.piece].holds > 0
}

pub fn Heap.length(self, array: Array) -> Size {
  require @has(array)
  claim result == @shape(array).length
  claim never panics

  @headers[array.piece].length
}

// The length that an array can grow to, or none if it can't be resized.
pub fn Heap.maximum(self, array: Array) -> Size? {
  require @has(array)
  claim if result is some(maximum) { @length(array) <= maximum }
  claim if result is some(maximum) {
    @shape(array).has_maximum and maximum == @shape(array).room
  } else {
    not @shape(array).has_maximum
  }

  claim never panics

  header = @headers[array.piece]
  if header.has_maximum { header.room } else { none }
}

pub fn Heap.kind(self, array: Array) -> Kind {
  require @has(array)
  claim result == @shape(array).kind
  claim never panics

  @headers[array.piece].kind
}

pub fn Heap.is_contiguous(self, array: Array) -> Bool {
  require @has(array)
  claim never panics

  @headers[array.piece].is_contiguous
}

pub fn Heap.get(self, array: Array, index: Int) -> Int {
  require @has(array), @kind(array) == :numbers, 0 <= index < @length(array)
  claim result == @words[place_of(@layout[array.piece], index)]
  claim never allocates
  claim never panics
  claim SpineArea.piece.calls.size <= 1

  @words[@address(array.piece, index)]
}

pub fn Heap.set(edit self, array: Array, index: Int, value: Int) {
  require @has(array), @kind(array) == :numbers, 0 <= index < @length(array)
  claim @get(array, index) == value
  claim @differs_only_in_stretch(old self, array, index, 1)
  claim @keeps_all_shapes(old self)
  claim @has_added_no_work(old self)
  claim never allocates
  claim never panics
  claim SpineArea.piece.calls.size <= 1

  @words[@address(array.piece, index)] = value
}

// The whole array, to read or edit in place, or none if it isn't contiguous.
pub fn Heap.as_slice(self, array: Array) -> edit [Int]? {
  require @has(array), @kind(array) == :numbers

  if not @is_contiguous(array) { return none }
  (start, size) = @side_by_side(array, 0)
  @words[start..][..size]
}

// The elements from `index` to the end of its piece, or to the end of the array if it's contiguous.
// They can be read or edited in place, which is the fastest way through an array of either layout.
pub fn Heap.slice_from(self, array: Array, index: Int) -> edit [Int] {
  require @has(array), @kind(array) == :numbers, 0 <= index < @length(array)

  (start, size) = @side_by_side(array, index)
  @words[start..][..size]
}

// Where an element is in `words`, and how many lie side by side from there.
fn Heap.side_by_side(self, array: Array, index: Size) -> (Int, Int) {
  proved require @is_there(array) and @headers[array.piece].kind == :numbers
  proved require index < @headers[array.piece].length or index == 0
  spec start = result.0
  spec size = result.1
  spec pieces = @layout[array.piece]

  // A slice has this array's elements in order, and nothing else.
  claim 0 <= result.0 <= result.0 + result.1 <= @words.size
  claim size <= @length(array) - index
  claim every at in start..start + size { place_of(pieces, index + at - start) == at }
  claim size == @length(array) - index
    or not @is_contiguous(array) and size > 0 and (index + size) % piece_length == 0
  claim every first in 0..@headers.size {
    every other in 0..@layout[first].size * piece_length {
      if start <= place_of(@layout[first], other) < start + size { first == array.piece }
    }
  }

  claim never panics

  rest = @length(array) - index
  from = @address(array.piece, index)
  count = if @is_contiguous(array) { rest } else { min(rest, piece_length - index % piece_length) }
  proof if count > 0 { run_is_apart(self, array, index, count) }

  // This can't fail. It stands in for the slice's own guard, which an importer couldn't prove.
  if not (0 <= from <= @words.size and 0 <= count <= @words.size - from) {
    panic("an array's elements are among the words")
  }

  (from, count)
}

pub fn Heap.get_link(self, array: Array, index: Int) -> Array? {
  require @has(array), @kind(array) == :links, 0 <= index < @length(array)
  claim result?.piece == @links[array.piece][index]
  claim if result is some(target) { @has(target) }
  claim never allocates
  claim never panics
  claim SpineArea.piece.calls.size <= 1

  piece = try decode_link(@words[@address(array.piece, index)])
  Array { heap_id: u32(@id), piece, serial: @headers[piece].serial }
}

pub fn Heap.set_link(edit self, array: Array, index: Int, link: Array?) {
  require @has(array), @kind(array) == :links, 0 <= index < @length(array)
  require if link is some(target) { @has(target) }
  claim @get_link(array, index) == link
  claim @differs_only_in_stretch(old self, array, index, 1)
  claim @spares_only(old self, link) by {
    relinking_adds_no_path(@links, old @links, [link?.piece])
  }

  claim @keeps_all_shapes(old self) by { marking_keeps_shapes(self, old self) }
  claim @has_added_no_work(old self)
  claim never allocates
  claim never panics
  claim SpineArea.piece.calls.size <= 1

  if link is some(target) { @keep(target.piece) }
  spec marked = self
  @words[@address(array.piece, index)] = encode_link(link?.piece)
  proof linking_keeps_links(marked, array.piece, index, link?.piece, @words)
  @links = proof_only(
    @links.with_item_at(array.piece, @links[array.piece].with_item_at(index, link?.piece))
  )
  proof relinking_adds_no_work(@collector, @links, old @links)
  proof others_are_left_alone(self, old self, array)
}

// A link is stored as its target's first piece plus one, so that a cleared word is none.
fn encode_link(piece: u32?) -> Int {
  claim decode_link(result) == piece

  if piece is some(first) { Int(first) + 1 } else { 0 }
}

fn decode_link(word: Int) -> u32? {
  if word == 0 { none } else { u32(word - 1) }
}

// Where an element is in `words`, for the array that starts at the piece `first`. Every access
// comes through here, so it mustn't loop or do any of the collector's work.
fn Heap.address(self, first: u32, index: Size) -> Int {
  proved require is_array(@headers, first) and (index == 0 or index < @headers[first].length)
  claim result == place_of(@layout[first], index)
  claim never panics

  header = @headers[first]
  if header.is_contiguous { return Int(first) * piece_length + index }
  Int(@spines.piece(header.spine, index / piece_length)) * piece_length + index % piece_length
}
