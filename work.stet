// How much work a cycle has left. Each unit lowers it, and the program can only raise it by growing
// an array.

part of arraylets

// The most units that the cycle under way may still take, or else the next one.
pub spec fn Heap.work_left(self) -> Int {
  pieces = @headers.size
  walk = max(pieces - @collector.cursor, 0) + 1
  job = @collector.job.size - @collector.job.done

  // The sweep walks over every piece, and frees it or copies its spine entry at most once.
  whole_sweep = 2 * pieces + 1
  match @collector.phase {
    :idle => 1 + (pieces + 1) + (pieces + @link_elements()) + whole_sweep
    :marking => job
      + walk
      + unmarked_work(@headers, @collector.mark)
      + stack_work(@collector.unscanned, @collector.unscanned_count, @links)
      + whole_sweep
    :sweeping => job
      + walk
      + dead_pieces_in(@headers, @collector.mark)
      + entries_to_copy(@headers, @collector.mark, @spines.start, @spines.capacity)
      - if @collector.job.is_copying(@collector.job.first) { @collector.job.size } else { 0 }
  }
}

// The units that have been done since `before`, within one cycle: the visits, the links that were
// read, the pieces that were freed and the spine entries that were copied.
spec fn Heap.units_since(self, before: Heap) -> Int {
  has_swapped = before.phase() != :sweeping and @spines.start != before.spines.start

  Heap.mark_next.calls.size
    + Heap.sweep_next.calls.size
    + Heap.address.calls.size
    + (@free_pieces.count - before.free_pieces.count)
    + (@entries_in_place() - if has_swapped { 0 } else { before.entries_in_place() })
}

spec fn Heap.has_spines_of(self, before: Heap) -> Bool {
  @spines.start == before.spines.start and @entries_in_place() == before.entries_in_place()
}

spec fn size_in_place(header: Header, start: Int, size: Int) -> Int {
  if not header.is_contiguous and start <= header.spine < start + size {
    size_of(header)
  } else {
    0
  }
}

spec fn entries_in(headers: [Header], start: Int, size: Int) -> Int {
  headers.sum(header => size_in_place(header, start, size))
}

// The entries that have been written to the current half of the spine area.
spec fn Heap.entries_in_place(self) -> Int {
  job = @collector.job
  entries_in(@headers, @spines.start, @spines.capacity)
    + if job.is_copying(job.first) { job.done } else { 0 }
}

// The total length of the arrays of links.
pub spec fn Heap.link_elements(self) -> Int { @headers.sum(header => link_count(header)) }

spec fn scan_work(header: Header, mark: Bool) -> Int {
  if header.kind == :links and header.mark != mark { 1 + header.length } else { 0 }
}

spec fn unmarked_work(headers: [Header], mark: Bool) -> Int {
  claim result >= 0

  headers.sum(header => scan_work(header, mark))
}

spec fn stack_work(stack: [u32], count: Int, links: [List<u32?>]) -> Int {
  decreases count
  claim result >= 0

  if count <= 0 or count > stack.size { return 0 }
  top = stack[count - 1]
  stack_work(stack, count - 1, links) + 1 + if top < links.size { links[top].size } else { 0 }
}

spec fn dead_size(header: Header, mark: Bool) -> Int {
  if header.mark != mark { size_of(header) } else { 0 }
}

spec fn dead_pieces_in(headers: [Header], mark: Bool) -> Int {
  claim result >= 0

  headers.sum(header => dead_size(header, mark))
}

spec fn used_size_to_copy(header: Header, mark: Bool, start: Int, size: Int) -> Int {
  if size_to_copy(header, mark, start, size) > 0 { size_of(header) } else { 0 }
}

// Like `spines_to_copy`, but without the room that the arrays haven't grown into.
spec fn entries_to_copy(headers: [Header], mark: Bool, start: Int, size: Int) -> Int {
  claim result >= 0

  headers.sum(header => used_size_to_copy(header, mark, start, size))
}

// Whether a cycle that was under way is further from its end by no more than the pieces and the
// links that an array has gained.
pub spec fn Heap.has_added_only_growth(self, before: Heap, array: Array) -> Bool {
  require @has(array), before.has(array)

  pieces = max(before.extra_pieces(array, @length(array)), 0)
  links = if @kind(array) == :links { max(@length(array) - before.length(array), 0) } else { 0 }
  @phase() == before.phase()
    and (@phase() == :idle or @work_left() <= before.work_left() + pieces + links)
}

// Whether a cycle that was under way is no further from its end.
pub spec fn Heap.has_added_no_work(self, before: Heap) -> Bool {
  @phase() == before.phase() and (@phase() == :idle or @work_left() <= before.work_left())
}
