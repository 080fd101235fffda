// Why the heap's claims still hold as the sweep takes out dead arrays.

part of arraylets

proof fn idle_wastes_no_space(heap: Heap) {
  require heap.phase() == :idle
  claim heap.wastes_no_space()
}

// The sweep takes out a dead array, and makes a job of freeing its pieces.
proof fn removing_keeps_claims(
  heap: Heap,
  first: u32,
  headers: [Header],
  layout: [List<Int>],
  collector: Collector,
) {
  require is_array(heap.headers, first), not heap.is_alive(first)
  require not heap.collector.job.is_under_way()

  spec header = heap.headers[first]
  spec mark = heap.collector.mark
  spec start = heap.spines.start
  spec size = heap.spines.capacity

  require headers == heap.headers.with_item_at(first, Header {})
  require layout
    == heap.layout.with_item_at(first, []).with_item_at(headers.size, heap.layout[first])
  require collector.job
    == Job { task: :free_pieces, first, header, size: pieces_for(header.length) }
  require collector.phase == :sweeping, collector.mark == mark, collector.cursor == first + 1
  require every other in heap.collector.cursor..first { not is_array(heap.headers, other) }

  claim serials_are_spent(headers, heap.last_serial) and lengths_fit(headers, heap.has_had_maximum)
  claim marks_follow_cursor(headers, :sweeping, mark, collector.cursor)
  claim spines_are_safe(headers, heap.spines, collector)
  claim job_is_sound(headers, heap.spines, collector, layout)
  claim headers_lead_to_pieces(headers, heap.spines.entries, layout)
  claim spines_are_apart(headers)
  claim links_are_stored(headers, layout, heap.words, heap.links)
  claim links_lead_to_the_living(headers, heap.links, :sweeping, mark)
  claim dead_pieces_in(headers, mark) == dead_pieces_in(heap.headers, mark) - size_of(header)
  claim entries_to_copy(headers, mark, start, size)
    == entries_to_copy(heap.headers, mark, start, size)
  claim entries_in(headers, start, size) == entries_in(heap.headers, start, size)
}

proof fn removing_only_collects(after: Heap, before: Heap, first: u32) {
  require is_array(before.headers, first), not before.is_alive(first)
  require after.headers == before.headers.with_item_at(first, Header {})
  require after.collector.phase == :sweeping, after.collector.mark == before.collector.mark
  require after.links == before.links
  claim after.keeps_no_more(before)
  claim every other in 0..after.headers.size {
    after.is_alive(other) == before.is_alive(other)
      and after.headers[other].holds == before.headers[other].holds
  }
}
