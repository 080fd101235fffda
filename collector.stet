// The incremental collector. A cycle marks the arrays that can be reached, and then sweeps. The
// sweep frees the pieces of each dead array, and copies the spine of each live one.
//
// While it marks, an array that's allocated, held or stored in a link is marked at once. So nothing
// that the collector has already passed can lead to an unmarked array. When marking ends, all the
// unmarked arrays die together, though the sweep frees their pieces later.

part of arraylets

pub type Phase = idle | marking | sweeping

type Collector {
  phase: Phase = :idle,
  // An array is marked if its header's mark equals this, so flipping it unmarks them all.
  mark: Bool = false,
  // Each phase walks over the arrays once, and has passed those that start before this piece.
  cursor: Size = 0,
  // A stack of marked arrays whose links haven't been followed. It has room for every array.
  unscanned: List<u32>,
  unscanned_count: Size = 0,
  // The total size of the marked arrays' spines.
  marked_spine_entries: Size = 0,
  job: Job = Job {},
}

type Task = scan_links | free_pieces | copy_spine_to(u32)

// Work on one array, which can stop after any of its `size` links, pieces or spine entries.
data Job {
  task: Task = :scan_links,
  first: u32 = 0,
  // This is a copy, since a dead array's first piece may be reused before its last is freed.
  header: Header = Header {},
  size: Size = 0,
  done: Size = 0,
}

// Moves the end of the job, if it's for an array that has just been resized.
fn Job.fit_to(edit self, first: u32, edit header: Header) {
  proved require @done <= @size
  claim is_fitted(self, header, old self, old header, first)

  if @first != first or @done == @size { return }
  match @task {
    // New links are none, and `set_link` marks any target, so there's no need to follow them.
    :scan_links => @size = min(@size, header.length)
    :copy_spine_to(to) => {
      @size = pieces_for(header.length)
      if @done >= @size { header.spine = to }
    }
    // That's for a dead array, which had the same first piece.
    :free_pieces => return
  }

  @done = min(@done, @size)
}

pub fn Heap.phase(self) -> Phase { @collector.phase }

// Does at most `budget` units of collection, and returns true if that ended a cycle. If no cycle is
// under way, it starts one. A unit visits one array, passes up to 64 pieces that start none,
// follows one link, frees one piece or copies one spine entry.
pub fn Heap.step(edit self, budget: Size) -> Bool {
  // Every array reads as it did, or else it couldn't be reached and is gone.
  claim @has_lost_only_garbage(old self) by { collecting_takes_only_garbage(self, old self) }

  // The collector never writes to a piece, so it can't move or damage one.
  claim @words == old @words
  claim @free_space().pieces <= (old self).free_space().pieces + budget

  // The visits, links, pieces and spine entries add up to no more than the budget.
  claim @units_since(old self) <= budget

  // The result says whether a cycle ended, and then no space is still on its way back.
  claim if budget > 0 {
    result == (@phase() == :idle)
  } else {
    not result and identical(self, old self)
  }

  claim if result { @wastes_no_space() } by { idle_wastes_no_space(self) }

  // The spine entries that finished arrays gave up are free once marking ends.
  claim if (old self).phase() != :sweeping and (result or @phase() == :sweeping) {
    @spare_entries == 0
  }

  // No doomed array outlasts the cycle.
  claim every array: Array {
    if result and (old self).is_doomed(array) { not @has(array) }
  }

  // A cycle ends by the time that the budgets add up to `work_left`.
  claim result or 0 < @work_left() <= (old self).work_left() - budget by { some_work_is_left(self) }
  claim if (old self).phase() == :idle {
    (old self).work_left() == 4 * @capacity.pieces + 3 + (old self).link_elements()
  }

  claim @keeps_surviving_shapes(old self) by { collecting_keeps_shapes(self, old self) }
  claim never allocates
  claim never panics
  claim terminates

  // These are for the proof of `collect`.
  claim @has_only_collected(old self) and @keeps_no_more(old self)
  claim if result { @has_only_kept(old self) }

  var left = budget
  while left > 0 {
    invariant @has_only_collected(old self) and 0 <= left <= budget
    invariant @work_left() <= (old self).work_left() - (budget - left)
    invariant @units_since(old self) <= budget - left
    invariant if @phase() != :sweeping {
      @has_spines_of(old self) and (old self).phase() != :sweeping
    }

    invariant if @phase() == :sweeping and (old self).phase() != :sweeping { @spare_entries == 0 }
    invariant @free_pieces.count <= old @free_pieces.count + (budget - left)
    invariant if left == budget { identical(self, old self) } else { @collector.phase != :idle }
    invariant @keeps_no_more(old self)

    units = min(left, @collector.job.size - @collector.job.done)
    if units > 0 {
      @continue_job(units)
      left -= units
      continue
    }

    left -= 1
    match @collector.phase {
      :idle => @start_marking()
      :marking => @mark_next()
      :sweeping => @sweep_next()
    }

    if @collector.phase == :idle { return true }
  }

  false
}

// Reclaims every array that can't be reached, in one pause.
pub fn Heap.collect(edit self) {
  claim @has_lost_only_garbage(old self) by { collecting_takes_only_garbage(self, old self) }
  claim every array: Array { @has(array) == (old self).can_reach(array) }
  claim @wastes_no_space() and @spare_entries == 0
  claim @keeps_surviving_shapes(old self) by { collecting_keeps_shapes(self, old self) }
  claim never panics
  claim terminates

  // A cycle that's under way may have marked arrays that have been dropped since.
  if @collector.phase != :idle { @finish_cycle() }
  @finish_cycle()
}

fn Heap.finish_cycle(edit self) {
  claim @has_only_collected(old self)
  claim @wastes_no_space()
  claim if (old self).phase() == :idle { @spare_entries == 0 }
  claim @has_only_kept(old self)
  claim terminates

  while not @step(1 << 56) {
    invariant if (old self).phase() == :idle and @phase() == :sweeping { @spare_entries == 0 }
    decreases @work_left()
  }
}

fn Collector.is_dead(self, header: Header) -> Bool { @phase == :sweeping and header.mark != @mark }

fn Heap.start_marking(edit self) {
  proved require @collector.phase == :idle
  claim @has_only_collected(old self)
  claim @keeps_no_more(old self)
  claim @work_left() < (old self).work_left()

  @collector.phase = :marking
  @collector.mark = not @collector.mark
  proof whole_marking_is_bounded(@headers, @collector.mark)
  @collector.marked_spine_entries = 0
  @collector.cursor = 0
}

// Makes sure that an array outlives the marking that's under way, if any is.
fn Heap.keep(edit self, first: u32) {
  proved require @is_alive(first)
  claim if @collector.phase == :marking { is_marked(@headers, first, @collector.mark) }
  claim @has_only_marked(old self, first)
  claim never panics
  claim @has_added_no_work(old self)

  if @collector.phase != :marking { return }
  edit header = @headers[first]
  if header.mark == @collector.mark { return }

  spec marked = marked_count(old @headers, @collector.mark)
  header.mark = @collector.mark

  // This array wasn't marked, so the stack has room for it.
  prove marked_count(@headers, @collector.mark) == marked + 1 <= @headers.size
  @collector.marked_spine_entries += header.spine_entries()
  if header.kind == :links {
    @collector.unscanned[@collector.unscanned_count] = first
    proof same_stack_work(
      @collector.unscanned,
      old @collector.unscanned,
      @collector.unscanned_count,
      @links,
      @links,
    )
    @collector.unscanned_count += 1
  }
}

fn Heap.mark_next(edit self) {
  proved require @collector.phase == :marking and not @collector.job.is_under_way()
  claim never panics
  claim @has_only_collected(old self)
  claim @keeps_no_more(old self)
  claim @work_left() < (old self).work_left()

  // It visits one array at most, and leaves any work on it to a job.
  claim next_set_bit.calls.size
      + max(old @collector.unscanned_count - @collector.unscanned_count, 0)
    <= 1

  claim if @phase() == :marking {
    @has_spines_of(old self)
  } else {
    @phase() == :sweeping and @entries_in_place() == 0 and @spare_entries == 0
  }

  if @collector.unscanned_count > 0 {
    @collector.unscanned_count -= 1
    first = @collector.unscanned[@collector.unscanned_count]
    header = @headers[first]
    @collector.job = Job { task: :scan_links, first, header, size: header.length }
  } else if @collector.cursor >= @capacity.pieces {
    @start_sweeping()
  } else {
    var cursor = @collector.cursor
    if next_set_bit(@first_pieces, edit cursor) is some(first) and @headers[first].holds > 0 {
      @keep(u32(first))
    }

    @collector.cursor = cursor
  }
}

fn Heap.start_sweeping(edit self) {
  proved require @collector.phase == :marking and @collector.cursor >= @capacity.pieces
  proved require not @collector.job.is_under_way() and @collector.unscanned_count == 0
  claim never panics
  claim @has_only_collected(old self)
  claim @keeps_no_more(old self)
  claim @work_left() < (old self).work_left()

  @spines.swap_halves(@collector.marked_spine_entries)
  proof whole_sweep_is_bounded(@headers, @collector.mark, @spines.start, @spines.capacity)
  @spare_entries = proof_only(0)
  @collector.phase = :sweeping
  @collector.cursor = 0
  prove @spines.reserved
    == spines_to_copy(@headers, @collector.mark, @spines.start, @spines.capacity)
  prove spines_are_safe(@headers, @spines, @collector)
  prove links_lead_to_the_living(@headers, @links, @collector.phase, @collector.mark)
}

fn Heap.sweep_next(edit self) {
  proved require @collector.phase == :sweeping and not @collector.job.is_under_way()
  claim never panics
  claim @has_only_collected(old self)
  claim @keeps_no_more(old self)
  claim @phase() == :idle or @work_left() < (old self).work_left()
  claim @has_only_kept(old self) by { survivors_are_kept(old self) }

  // It visits one array at most, and leaves any work on it to a job.
  claim next_set_bit.calls.size <= 1
  claim @entries_in_place() == (old self).entries_in_place() and @spines.start == old @spines.start

  if @collector.cursor >= @capacity.pieces {
    @collector.phase = :idle
    return
  }

  first = u32(next_set_bit(@first_pieces, edit @collector.cursor) else return)
  prove is_array(@headers, first)
  prove every other in old @collector.cursor..first { not is_array(@headers, other) }
  header = @headers[first]
  size = pieces_for(header.length)
  if @collector.is_dead(header) {
    @collector.job = Job { task: :free_pieces, first, header, size }
    proof layout.hands_over(@layout, first, @headers.size, @free_pieces.is_free)
    @layout =
      proof_only(@layout.with_item_at(first, []).with_item_at(@headers.size, @layout[first]))
    @headers[first] = Header {}
    set_bit(edit @first_pieces, first, false)
    proof totals_follow_header(old self, @headers, first)
    prove arrays_are_listed(@headers, @first_pieces)
    proof removing_keeps_claims(old self, first, @headers, @layout, @collector)
    proof removing_only_collects(self, old self, first)
    return
  }

  if not header.is_contiguous and @spines.is_in_old_half(header.spine) {
    // The new spine has the same room, but only the entries that are in use are copied.
    to = @spines.place_survivor(header.spine_entries())
    @collector.job = Job { task: :copy_spine_to(to), first, header, size }
    prove job_is_sound(@headers, @spines, @collector, @layout)
  }
}

fn Heap.continue_job(edit self, units: Size) {
  proved require 1 <= units <= @collector.job.size - @collector.job.done
  claim never panics
  claim @has_only_collected(old self)
  claim @keeps_no_more(old self)
  claim @collector.phase == old @collector.phase
  claim @work_left() <= (old self).work_left() - units
  claim @free_pieces.count <= old @free_pieces.count + units
  claim @units_since(old self) <= units and @spines.start == old @spines.start
  claim @phase() == :sweeping or @has_spines_of(old self)

  job = @collector.job
  match job.task {
    :scan_links => @scan_links(units)
    :free_pieces if job.header.is_contiguous => @free_run(job.first + job.done, units)
    :free_pieces => for position in job.done..job.done + units {
      invariant @collector.job == Job { ..job, done: position } and @has_only_collected(old self)

      // Each pass is one unit, which frees one piece.
      invariant @has_spines_of(old self)
      invariant @free_pieces.count == old @free_pieces.count + position - job.done

      prove @layout[@headers.size][0] == @spines.piece(job.header.spine, position)
      @free_run(@spines.piece(job.header.spine, position), 1)
    }
    :copy_spine_to(to) => @copy_spine(to, units)
  }
}

fn Heap.scan_links(edit self, units: Size) {
  proved require @collector.job.task == :scan_links
    and 1 <= units <= @collector.job.size - @collector.job.done
  claim never panics
  claim @has_only_collected(old self)
  claim @keeps_no_more(old self)
  claim @work_left() <= (old self).work_left() - units

  claim @has_spines_of(old self) and @free_pieces.count == old @free_pieces.count

  // It really reads no more links than the units that it's given.
  claim Heap.address.calls.size <= units

  job = @collector.job
  for index in job.done..job.done + units {
    // Following a link only marks its target.
    invariant @collector.job == job
      and @has_only_collected(old self)
      and @has_added_no_work(old self)
    invariant @keeps_no_more(old self) and @has_spines_of(old self)
    invariant every at in job.done..index {
      if @links[job.first][at] is some(target) { is_marked(@headers, target, @collector.mark) }
    }

    if decode_link(@words[@address(job.first, index)]) is some(target) {
      prove @links[job.first][index] == target
      spec before = self
      @keep(target)
      proof keeping_adds_no_array(self, before, job.first, target)
    }
  }

  @collector.job.done += units
}

// Frees the dead array's next few pieces, which lie side by side.
fn Heap.free_run(edit self, start: Size, size: Size) {
  proved require @collector.job.task == :free_pieces and 1 <= size <= @layout[@headers.size].size
  proved require every at in 0..size { @layout[@headers.size][at] == start + at }
  claim @collector.job == Job { ..old @collector.job, done: old @collector.job.done + size }
  claim never panics
  claim @has_only_collected(old self)
  claim @keeps_no_more(old self)
  claim @work_left() <= (old self).work_left() - size
  claim @has_spines_of(old self) and @free_pieces.count == old @free_pieces.count + size

  proof layout.gives_back(@layout, @headers.size, start, size, @free_pieces.is_free)
  @free_pieces.give_back(start, size)
  @layout = proof_only(@layout.with_item_at(@headers.size, @layout[@headers.size][size..]))
  @collector.job.done += size
}

fn Heap.copy_spine(edit self, to: u32, units: Size) {
  proved require @collector.job.task == :copy_spine_to(to)
    and 1 <= units <= @collector.job.size - @collector.job.done
  claim never panics
  claim @has_only_collected(old self)
  claim @keeps_no_more(old self)
  claim @work_left() <= (old self).work_left() - units

  // It really copies no more entries than the units that it's given.
  claim @entries_in_place() == (old self).entries_in_place() + units
  claim SpineArea.continue_copy.calls.size <= 1
  claim before SpineArea.continue_copy(_, _, _, _, done, end) { end - done <= units }

  job = @collector.job
  @collector.job.done += units
  @headers[job.first].spine =
    @spines.continue_copy(job.header.spine, to, job.size, job.done, job.done + units)
}
