// Copies a stretch of elements from one array to another, or within one.

part of arraylets

// Makes the `count` elements of `target` from index `to` read as those of `source` from index
// `from` did. The stretches may overlap.
//
// If the source is in another heap, give that as `source_heap`. A link can't lead out of its heap,
// so any links in that stretch have to be none.
//
// `has_copied`, below, is all that a copy promises.
pub inline fn Heap.copy_elements(
  edit self,
  source: Array,
  from: Int,
  target: Array,
  to: Int,
  count: Int,
  source_heap: read Heap? = none,
) {
  require @has_stretch(target, to, count)
  require (source_heap else self).has_stretch(source, from, count)
  require (source_heap else self).kind(source) == @kind(target)

  // A `require` that loops would get every importer a warning. A caller that must not panic can
  // still rule this out, so long as the function is `inline` and has no claims of its own. So a
  // caller's proof uses those of `try_copy`, and two laws state them of this function: the one
  // below, and `law_copy_keeps_its_promises` in laws.stet.
  if not @try_copy(source, from, target, to, count, source_heap) {
    panic("a link can't lead to another heap's array")
  }
}

// Whether the target's stretch now reads as the source's did, and nothing else has changed.
pub spec fn Heap.has_copied(
  self,
  before: Heap,
  source: Array,
  from: Int,
  target: Array,
  to: Int,
  count: Int,
  source_heap: read Heap?,
) -> Bool {
  // This is as it was before the call, so an overlap can't garble the copy.
  origin = source_heap else before

  @reads_as_stretch(origin, source, from, target, to, count)
    and @differs_only_in_stretch(before, target, to, count)
    and @has_taken(before, 0)
    and @keeps_records(before)
    and @has_added_no_work(before)
    and if source_heap is none {
      @spares_only_targets(before, before.links_in(source, from, count))
    } else {
      // No link to another heap's array gets through, whatever the ids.
      origin.is_unlinked(source, from, count) and @spares_only(before, none)
    }
}

// This is only here to carry its claims. It isn't in laws.stet because `must not panic` in this
// project would reject the panic in `copy_elements` if the module had no call of it.
fn law_correct_copy_never_panics(
  edit heap: Heap,
  source: Array,
  from: Int,
  target: Array,
  to: Int,
  count: Int,
  source_heap: read Heap?,
) {
  require heap.has_stretch(target, to, count)
  require (source_heap else heap).has_stretch(source, from, count)
  require (source_heap else heap).kind(source) == heap.kind(target)
  require if source_heap is some(other) { not other.has_link_in(source, from, count) }
  claim never allocates
  claim never panics
  claim terminates

  heap.copy_elements(source, from, target, to, count, source_heap)
}

// Does the copy. Returns false, and changes nothing, if the stretch has a link to another heap's
// array.
fn Heap.try_copy(
  edit self,
  source: Array,
  from: Int,
  target: Array,
  to: Int,
  count: Int,
  source_heap: read Heap?,
) -> Bool {
  require @has_stretch(target, to, count)
  require (source_heap else self).has_stretch(source, from, count)
  require (source_heap else self).kind(source) == @kind(target)
  spec origin = source_heap else old self

  claim result == (source_heap is none or origin.is_unlinked(source, from, count))
  claim if result {
    @has_copied(old self, source, from, target, to, count, source_heap)
  } else {
    identical(self, old self)
  }

  claim @keeps_all_shapes(old self) by { marking_keeps_shapes(self, old self) }
  claim never allocates
  claim never panics
  claim terminates

  if source_heap is some(other) and other.has_link_in(source, from, count) { return false }

  proof links_read_as_listed(origin, source, from, count)

  // Marking may have passed a link's new place, and not yet its old one.
  if source_heap is none and @kind(source) == :links and @collector.phase == :marking {
    @keep_targets(source, from, count)
  }

  spec marked = self
  spec copied = origin.links_in(source, from, count)
  prove @has_only_kept_targets(old self, copied)
  prove @can_store(copied)
  prove (source_heap else self).links_in(source, from, count) == copied
  @copy_runs(source, from, target, to, count, source_heap)
  prove @has_pasted(marked, origin, source, from, target, to, count)
  proof is_a_copy(self, marked, old self, source, from, target, to, count, source_heap)
  true
}

fn Heap.has_stretch(self, array: Array, start: Int, count: Int) -> Bool {
  claim result == (@has(array) and 0 <= start <= start + count <= @length(array))
  claim never panics

  @has(array) and start >= 0 and 0 <= count <= @length(array) - start
}

// Whether any element of a stretch leads to an array.
fn Heap.has_link_in(self, array: Array, start: Size, count: Size) -> Bool {
  require @has_stretch(array, start, count)
  claim result == not @is_unlinked(array, start, count)
  claim never panics

  @kind(array) == :links
    and any index in start..start + count { @get_link(array, index) is not none }
}

fn Heap.keep_targets(edit self, array: Array, start: Size, count: Size) {
  proved require @is_stretch(array, start, count) and @headers[array.piece].kind == :links
  proved require @collector.phase == :marking
  claim @can_store(@links_in(array, start, count))
  claim @has_only_kept_targets(old self, @links_in(array, start, count))
  claim @has_added_no_work(old self)
  claim never panics

  for index in start..start + count {
    invariant every at in start..index {
      if @links[array.piece][at] is some(target) { is_marked(@headers, target, @collector.mark) }
    }

    // Only marks change, and only those of this stretch's targets.
    invariant @has_only_kept_targets(old self, @links_in(array, start, count))
    invariant @has_added_no_work(old self)

    if decode_link(@words[@address(array.piece, index)]) is some(target) {
      prove @links[array.piece][index] == target
      prove @links_in(array, start, count)[index - start] == target
      @keep(target)
    }
  }

  prove every at, link in @links_in(array, start, count) { link == @links[array.piece][start + at] }
}

// Copies as many elements at a time as lie side by side in both arrays.
fn Heap.copy_runs(
  edit self,
  source: Array,
  from: Size,
  target: Array,
  to: Size,
  count: Size,
  source_heap: read Heap?,
) {
  proved require @can_copy(source_heap else self, source, from, target, to, count)
  spec original = source_heap else old self
  claim @has_pasted(old self, original, source, from, target, to, count)
  claim @has_added_no_work(old self)
  claim never panics
  claim terminates

  // If the target overlaps further on, this reads each element before it's overwritten.
  is_backwards = source == target and from < to

  var left = count
  while left > 0 {
    invariant 0 <= left <= count and @has_added_no_work(old self)
    invariant if is_backwards {
      @has_pasted(old self, original, source, from + left, target, to + left, count - left)
    } else {
      @has_pasted(old self, original, source, from, target, to, count - left)
    }

    decreases left

    origin = source_heap else self
    done = count - left
    size = if is_backwards {
      min(origin.last_run(source, from, left), @last_run(target, to, left))
    } else {
      min(origin.first_run(source, from + done, left), @first_run(target, to + done, left))
    }

    offset = if is_backwards { left - size } else { done }

    spec before = self
    spec (start, end) = if is_backwards { (left, count) } else { (0, done) }
    prove @has_pasted(old self, original, source, from + start, target, to + start, end - start)
    prove origin.is_run(source, from + offset, size) and @is_run(target, to + offset, size)

    // No part of this run has been overwritten yet.
    prove origin.has_stretch_of(original, source, from + offset, size)
    proof part_can_be_stored(old self, original, source, from, count, offset, size)
    prove @can_store(origin.links_in(source, from + offset, size))
    @copy_run(source, from + offset, target, to + offset, size, source_heap)
    spec now = source_heap else before
    proof pastes_join(
      self,
      before,
      old self,
      now,
      original,
      source,
      from,
      target,
      to,
      start,
      end,
      offset,
      size,
    )
    left -= size
  }
}

fn Heap.copy_run(
  edit self,
  source: Array,
  from: Size,
  target: Array,
  to: Size,
  count: Size,
  source_heap: read Heap?,
) {
  proved require @can_copy(source_heap else self, source, from, target, to, count)
  proved require count > 0 and @is_run(target, to, count)
  proved require (source_heap else self).is_run(source, from, count)
  spec origin = source_heap else old self
  claim @has_pasted(old self, origin, source, from, target, to, count)
  claim @has_added_no_work(old self)
  claim never panics

  start = @address(target.piece, to)
  proof run_is_apart(self, target, to, count)
  proof run_is_apart(origin, source, from, count)
  if source_heap is some(other) {
    @words[start..][..count].copy_from(other.words[other.address(source.piece, from)..][..count])
  } else {
    @words.copy_items(@address(source.piece, from), start, count)
  }

  prove pastes_words(old self, origin, source, from, target, to, count, @words)
  proof pasting_keeps_links(old self, origin, source, from, target, to, count, @words)
  spec links = pasted_links(@links[target.piece], to, origin.links_in(source, from, count))
  @links = proof_only(@links.with_item_at(target.piece, links))
  proof relinking_adds_no_work(@collector, @links, old @links)
  proof is_a_paste(self, old self, origin, source, from, target, to, count)
}

// How many elements lie side by side at the start of a stretch.
fn Heap.first_run(self, array: Array, start: Size, count: Size) -> Size {
  if @headers[array.piece].is_contiguous { return count }
  min(count, piece_length - start % piece_length)
}

// How many lie side by side at its end.
fn Heap.last_run(self, array: Array, start: Size, count: Size) -> Size {
  if @headers[array.piece].is_contiguous { return count }
  min(count, (start + count - 1) % piece_length + 1)
}
