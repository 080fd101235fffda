// The words in which the public claims say what a call leaves alone.

part of arraylets

// Whether both heaps have the array, with the same length, maximum, kind and layout, in the same
// pieces.
pub spec fn Heap.has_in_place(self, before: Heap, array: Array) -> Bool {
  @has(array)
    and before.has(array)
    and @length(array) == before.length(array)
    and @maximum(array) == before.maximum(array)
    and @kind(array) == before.kind(array)
    and @is_contiguous(array) == before.is_contiguous(array)
    and @layout[array.piece] == before.layout[array.piece]
}

// Whether both heaps have the array, with the same kind, and each piece that it has kept is the
// same.
pub spec fn Heap.has_unmoved(self, before: Heap, array: Array) -> Bool {
  @has(array)
    and before.has(array)
    and @kind(array) == before.kind(array)
    and every at in 0..min(@layout[array.piece].size, before.layout[array.piece].size) {
      @layout[array.piece][at] == before.layout[array.piece][at]
    }
}

// Whether reading an element gives the answer that it gave before.
pub spec fn Heap.reads_alike(self, before: Heap, array: Array, index: Int) -> Bool {
  require @has(array), before.has(array), @kind(array) == before.kind(array)
  require 0 <= index < min(@length(array), before.length(array))

  match @kind(array) {
    :numbers => @get(array, index) == before.get(array, index)
    :links => @get_link(array, index) == before.get_link(array, index)
  }
}

pub spec fn Heap.has_intact(self, before: Heap, array: Array) -> Bool {
  @has_in_place(before, array)
    and every index in 0..@length(array) { @reads_alike(before, array, index) }
}

// Whether an array is just as it was: either intact and with the same holds, or still absent.
pub spec fn Heap.leaves_alone(self, before: Heap, array: Array) -> Bool {
  if not before.has(array) { return not @has(array) }
  @has_intact(before, array) and @shape(array).holds == before.shape(array).holds
}

// Whether all that has changed, in any array, is among the `count` elements from `start`.
pub spec fn Heap.differs_only_in_stretch(
  self,
  before: Heap,
  array: Array,
  start: Int,
  count: Int,
) -> Bool {
  @has_in_place(before, array)
    and @shape(array).holds == before.shape(array).holds
    and (every at in 0..@length(array) {
      start <= at < start + count or @reads_alike(before, array, at)
    })
    and every other: Array { other == array or @leaves_alone(before, other) }
}

// Whether a stretch of `target` reads as a stretch of `source` does in `origin`.
pub spec fn Heap.reads_as_stretch(
  self,
  origin: Heap,
  source: Array,
  from: Int,
  target: Array,
  to: Int,
  count: Int,
) -> Bool {
  origin.has(source)
    and 0 <= from
    and from + count <= origin.length(source)
    and @has(target)
    and 0 <= to
    and to + count <= @length(target)
    and @kind(target) == origin.kind(source)
    and every index in to..to + count {
      match @kind(target) {
        :numbers => @get(target, index) == origin.get(source, index - to + from)
        :links => @get_link(target, index) == origin.get_link(source, index - to + from)
      }
    }
}

// Whether a stretch is numbers, or links that are all none.
pub spec fn Heap.is_unlinked(self, array: Array, start: Int, count: Int) -> Bool {
  require @has(array), 0 <= start, start + count <= @length(array)

  @kind(array) == :numbers
    or every index in start..start + count { @get_link(array, index) is none }
}

// Whether the heap's id and its own counts are as they were.
pub spec fn Heap.keeps_records(self, before: Heap) -> Bool {
  @id == before.id
    and @last_serial == before.last_serial
    and @has_had_maximum == before.has_had_maximum
    and @spare_entries <= before.spare_entries
}

// Whether all that has changed, in any array, is the number of this one's holds.
pub spec fn Heap.differs_only_in_holds(self, before: Heap, array: Array, change: Int) -> Bool {
  @has_intact(before, array)
    and @shape(array).holds == before.shape(array).holds + change
    and every other: Array { other == array or @leaves_alone(before, other) }
}

// Whether no other array has changed, and this one has its holds and all the elements that its
// length still covers, where they were.
pub spec fn Heap.keeps_elements(self, before: Heap, array: Array) -> Bool {
  @has_unmoved(before, array)
    and @shape(array).holds == before.shape(array).holds
    and (every index in 0..min(@length(array), before.length(array)) {
      @reads_alike(before, array, index)
    })
    and every other: Array { other == array or @leaves_alone(before, other) }
}

// Whether all that has changed, in any array, is that this one now has this length.
pub spec fn Heap.differs_only_in_length(self, before: Heap, array: Array, length: Int) -> Bool {
  @keeps_elements(before, array)
    and @length(array) == length
    and @maximum(array) == before.maximum(array)
    and @is_contiguous(array) == before.is_contiguous(array)
}

// Whether an array's elements are zeros or none, from this index to its end.
pub spec fn Heap.is_blank_from(self, array: Array, start: Size) -> Bool {
  @has(array) and every index in start..@length(array) {
    match @kind(array) {
      :numbers => @get(array, index) == 0
      :links => @get_link(array, index) is none
    }
  }
}

// The pieces that hold this many elements. Even an empty array has one.
pub spec fn piece_count(length: Int) -> Int { max(1, (length + 31) / 32) }

// The pieces that an array needs for this length, less those that it has.
pub spec fn Heap.extra_pieces(self, array: Array, length: Int) -> Int {
  require @is_there(array)

  piece_count(length) - piece_count(@headers[array.piece].length)
}

// Whether this length is within an array's maximum, and the extra pieces are free.
pub spec fn Heap.can_resize(self, array: Array, length: Int) -> Bool {
  require @has(array)

  @maximum(array) is some(maximum)
    and length <= maximum
    and @extra_pieces(array, length) <= @free_space().pieces
}

// Whether this length is past an array's maximum, and the failure gives both.
pub spec fn Heap.is_past_maximum(self, array: Array, length: Int, failure: PastMaximum) -> Bool {
  require @has(array)

  @maximum(array) == failure.maximum and length == failure.length > failure.maximum
}

// Whether this length is within an array's maximum, and the failure gives the extra pieces and the
// free space.
pub spec fn Heap.is_short_of_pieces(self, array: Array, length: Int, failure: OutOfSpace) -> Bool {
  require @has(array)

  @maximum(array) is some(maximum)
    and length <= maximum
    and failure.needed.pieces == @extra_pieces(array, length)
    and failure.needed.spine_entries == 0
    and failure.free == @free_space()
}

// What `resize` and both appends do if they succeed, apart from what the new elements are.
pub spec fn Heap.has_resized(self, before: Heap, array: Array, length: Int) -> Bool {
  @differs_only_in_length(before, array, length)
    and @has_taken(before, before.extra_pieces(array, length))
    and @has_added_only_growth(before, array)
}

// Whether all that the free space has lost is this many pieces.
pub spec fn Heap.has_taken(self, before: Heap, pieces: Int) -> Bool {
  @free_space().pieces == before.free_space().pieces - pieces
    and @free_space().spine_entries == before.free_space().spine_entries
}

// Whether all that has changed, in any array, is that this one has been added. It has one hold, its
// elements are zeros or none, and no earlier array had its serial number.
pub spec fn Heap.has_only_added(self, before: Heap, array: Array, length: Int, kind: Kind) -> Bool {
  @has(array)
    and @length(array) == length
    and @kind(array) == kind
    and @shape(array).holds == 1
    and array.serial == @last_serial > before.last_serial
    and not before.has(array)
    and @is_blank_from(array, 0)
    and every other: Array { other == array or @leaves_alone(before, other) }
}

// Whether this many pieces in a row belong to no array, and aren't waiting to be swept.
pub spec fn Heap.has_free_run(self, size: Int) -> Bool { has_free_run(@free_pieces.is_free, size) }

// Whether at most this many links lead from one array to another.
spec fn leads_to(links: [List<u32?>], from: Int, to: Int, steps: Int) -> Bool {
  decreases steps

  from == to
    or steps > 0 and any via in 0..links.size {
      links_to(links[via], to) and leads_to(links, from, via, steps - 1)
    }
}

spec fn links_to(links: [u32?], to: Int) -> Bool {
  any link in links { link is some(target) and target == to }
}

spec data Steps { count: Int }

spec fn has_path(links: [List<u32?>], from: Int, to: Int) -> Bool {
  opaque
  any steps: Steps { leads_to(links, from, to, steps.count) }
}

spec fn Heap.reaches(self, first: Int) -> Bool {
  any root in 0..@headers.size { @headers[root].holds > 0 and has_path(@links, root, first) }
}

// Whether an array is held, or any chain of links leads to it from one that is.
pub spec fn Heap.can_reach(self, array: Array) -> Bool { @has(array) and @reaches(array.piece) }

spec fn Heap.is_root(self, first: Int) -> Bool {
  require 0 <= first < @headers.size

  @headers[first].holds > 0 or @phase() != :idle and is_marked(@headers, first, @collector.mark)
}

spec fn Heap.may_keep(self, first: Int) -> Bool {
  any root in 0..@headers.size { @is_root(root) and has_path(@links, root, first) }
}

// Whether an array is due to go in the cycle under way, or else the next, since nothing that's held
// or marked leads to it.
pub spec fn Heap.is_doomed(self, array: Array) -> Bool {
  @has(array) and not @may_keep(array.piece)
}

// The links in a stretch, as their targets' first pieces. A stretch of numbers has none.
pub spec fn Heap.links_in(self, array: Array, start: Int, count: Int) -> List<u32?> {
  if array.piece >= @links.size or not 0 <= start <= start + count <= @links[array.piece].size {
    return []
  }

  @links[array.piece][start..start + count]
}

// Whether each doomed array still is, or is gone, unless one of these links leads to it.
pub spec fn Heap.spares_only_targets(self, before: Heap, links: [u32?]) -> Bool {
  every array: Array {
    if before.is_doomed(array) and @has(array) and not @is_doomed(array) {
      any_leads_to(before.links, links, array.piece)
    }
  }
}

// The same for one link. It takes an `Array`, since an importer can't name an array's first piece.
pub spec fn Heap.spares_only(self, before: Heap, link: Array?) -> Bool {
  @spares_only_targets(before, [link?.piece])
}

spec fn any_leads_to(links: [List<u32?>], starts: [u32?], to: Int) -> Bool {
  any start in starts { start is some(first) and has_path(links, first, to) }
}

// Whether every array is just as it was, apart from some that couldn't be reached and are gone.
pub spec fn Heap.has_lost_only_garbage(self, before: Heap) -> Bool {
  every array: Array {
    @leaves_alone(before, array) or not @has(array) and not before.can_reach(array)
  }
}

// The pieces of the living arrays, and those of dead ones that the sweep has yet to free.
pub spec fn Heap.pieces_in_use(self) -> Int { pieces_in(@headers) + @layout[@headers.size].size }

// The spine entries of the living arrays. A dead one's are free as soon as marking ends.
pub spec fn Heap.spine_entries_in_use(self) -> Int {
  if @phase() == :sweeping {
    marked_spines_in(@headers, @collector.mark)
  } else {
    spines_in(@headers)
  }
}

// Whether all the space is free, apart from what the arrays that the heap has are using, and any
// spare spine entries.
pub spec fn Heap.wastes_no_space(self) -> Bool {
  @phase() == :idle
    and @free_space().pieces == @capacity.pieces - pieces_in(@headers)
    and @free_space().spine_entries
      == @capacity.spine_entries - spines_in(@headers) - @spare_entries
}

// Whether an array is gone, and its serial number has been used up.
pub spec fn Heap.has_collected(self, array: Array) -> Bool {
  array.serial <= @last_serial and not @has(array)
}
