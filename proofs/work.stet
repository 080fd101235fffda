// What each kind of change does to the work that a cycle has left, which work.stet defines.

part of arraylets

proof fn same_stack_work(a: [u32], b: [u32], count: Int, links: [List<u32?>], other: [List<u32?>]) {
  require 0 <= count <= a.size == b.size, links.size == other.size
  require every at in 0..count {
    a[at] == b[at] and a[at] < links.size and links[a[at]].size == other[a[at]].size
  }

  decreases count
  claim stack_work(a, count, links) == stack_work(b, count, other)

  if count > 0 { same_stack_work(a, b, count - 1, links, other) }
}

proof fn relinking_adds_no_work(collector: Collector, links: [List<u32?>], before: [List<u32?>]) {
  spec stack = collector.unscanned
  spec count = collector.unscanned_count

  require count <= stack.size, links.size == before.size
  require every at in 0..count {
    stack[at] < links.size and links[stack[at]].size == before[stack[at]].size
  }

  claim stack_work(stack, count, links) == stack_work(stack, count, before)
}

// An array is on the stack once at most, so each link that it gains adds one unit at most.
proof fn resizing_adds_its_links(
  stack: [u32],
  count: Int,
  links: List<List<u32?>>,
  first: u32,
  resized: List<u32?>,
) {
  require 0 <= count <= stack.size, first < links.size
  require every at in 0..count {
    every below in 0..at { stack[below] != stack[at] }
  }

  decreases count

  spec is_stacked = any at in 0..count { stack[at] == first }
  claim stack_work(stack, count, links.with_item_at(first, resized))
    == stack_work(stack, count, links)
      + if is_stacked { resized.size - links[first].size } else { 0 }

  if count > 0 {
    resizing_adds_its_links(stack, count - 1, links, first, resized)
  }
}

// What a new length does to each part of the work that's left.
proof fn resizing_adds_its_work(heap: Heap, first: u32, header: Header, links: List<u32?>) {
  require heap.is_alive(first)

  spec was = heap.headers[first]
  spec headers = heap.headers.with_item_at(first, header)
  spec mark = heap.collector.mark
  spec stack = heap.collector.unscanned
  spec count = heap.collector.unscanned_count
  spec start = heap.spines.start
  spec size = heap.spines.capacity

  require header == Header { ..was, length: header.length, spine: header.spine }
  require links.size == link_count(header)

  claim unmarked_work(headers, mark)
      + stack_work(stack, count, heap.links.with_item_at(first, links))
    <= unmarked_work(heap.headers, mark)
      + stack_work(stack, count, heap.links)
      + max(links.size - link_count(was), 0)
  claim if heap.phase() == :sweeping {
    dead_pieces_in(headers, mark) == dead_pieces_in(heap.headers, mark)
  }

  claim entries_to_copy(headers, mark, start, size) - used_size_to_copy(header, mark, start, size)
    == entries_to_copy(heap.headers, mark, start, size) - used_size_to_copy(was, mark, start, size)

  resizing_adds_its_links(stack, count, heap.links, first, links)
}

proof fn whole_marking_is_bounded(headers: [Header], mark: Bool) {
  claim unmarked_work(headers, mark) <= headers.size + headers.sum(header => link_count(header))
}

proof fn whole_sweep_is_bounded(headers: [Header], mark: Bool, start: Int, size: Int) {
  claim dead_pieces_in(headers, mark) + entries_to_copy(headers, mark, start, size)
    <= pieces_in(headers)
}

proof fn some_work_is_left(heap: Heap) {
  claim heap.work_left() > 0

  prove heap.collector.job.done <= heap.collector.job.size
}
