// Why the heap's claims still hold when an array's length changes.

part of arraylets

// Whether a job has been fitted to an array's length, and its header to the job.
spec fn is_fitted(job: Job, header: Header, before: Job, was: Header, first: u32) -> Bool {
  if before.first != first or not before.is_under_way() or before.task == :free_pieces {
    return job == before and header == was
  }

  job.task == before.task
    and job.first == first
    and job.header == before.header
    and job.done == min(before.done, job.size)
    and if before.task is :copy_spine_to(to) {
      job.size == pieces_for(was.length)
        and header == Header { ..was, spine: if job.is_under_way() { was.spine } else { to } }
    } else {
      job.size == min(before.size, was.length) and header == was
    }
}

// Whether these differ from the heap's own only as a new length for one array calls for.
spec fn has_new_length(
  heap: Heap,
  first: u32,
  headers: [Header],
  layout: [List<Int>],
  collector: Collector,
) -> Bool {
  if not heap.is_alive(first)
      or headers.size != heap.headers.size
      or layout.size != heap.layout.size {
    return false
  }

  header = headers[first]
  resized = Header { ..heap.headers[first], length: header.length }
  headers == heap.headers.with_item_at(first, header)
    and resized.has_maximum
    and resized.length <= resized.room
    and is_fitted(collector.job, header, heap.collector.job, resized, first)
    and collector.has_place_of(heap.collector)
    and layout == heap.layout.with_item_at(first, layout[first])
    and layout[first].size == size_of(header)
    and every at in 0..min(layout[first].size, heap.layout[first].size) {
      layout[first][at] == heap.layout[first][at]
    }
}

// Whether every array's elements are in these words still, and any that one has gained are zeros.
spec fn keeps_words(heap: Heap, first: u32, length: Int, pieces: [Int], words: [Int]) -> Bool {
  first < heap.headers.size
    and words.size == heap.words.size
    and length <= pieces.size * piece_length
    and (every other in 0..heap.headers.size {
      every index in 0..heap.headers[other].length {
        words[place_of(heap.layout[other], index)] == heap.word(other, index)
      }
    })
    and every index in heap.headers[first].length..length {
      0 <= place_of(pieces, index) < words.size and words[place_of(pieces, index)] == 0
    }
}

// Pieces that were free hold none of any array's elements.
proof fn growing_keeps_words(heap: Heap, first: u32, length: Size, pieces: [Int], words: [Int]) {
  require first < heap.headers.size, words.size == heap.words.size
  require length <= pieces.size * piece_length
  require every piece in pieces { 0 <= piece < heap.headers.size }
  require every at in 0..words.size {
    heap.free_pieces.is_free[at / piece_length] or words[at] == heap.words[at]
  }

  require every index in heap.headers[first].length..length { words[place_of(pieces, index)] == 0 }
  claim keeps_words(heap, first, length, pieces, words)
}

// A spine changes only in the room at its end, which is in the way of no other, and of no copy. The
// links that an array keeps stay where they are, and new ones are none.
proof fn resizing_keeps_claims(
  heap: Heap,
  first: u32,
  headers: [Header],
  layout: [List<Int>],
  words: [Int],
  spines: SpineArea,
  collector: Collector,
) {
  require has_new_length(heap, first, headers, layout, collector)

  spec was = heap.headers[first]
  spec header = headers[first]
  spec job = heap.collector.job
  spec mark = collector.mark
  spec links = heap.links.with_item_at(first, resized_links(heap.links[first], header))

  require spines.differs_only_in(heap.spines, was.spine + size_of(was), was.spine + size_of(header))
  require finds(was, first, spines.entries, 0, layout[first])
  require keeps_words(heap, first, header.length, layout[first], words)

  claim headers_lead_to_pieces(headers, spines.entries, layout)
  claim spines_are_safe(headers, spines, collector)
  claim spines_are_apart(headers)
  claim job_is_sound(headers, spines, collector, layout)
  claim pieces_in(headers) - layout[first].size == pieces_in(heap.headers) - heap.layout[first].size
  claim spines_in(headers) == spines_in(heap.headers)
  claim marked_spines_in(headers, mark) == marked_spines_in(heap.headers, mark)
  claim spines.reserved + collector.job.copy_room(headers)
    == spines_to_copy(headers, mark, spines.start, spines.capacity)
  claim links_are_sound(headers, layout, words, links, collector) by {
    resizing_keeps_links(heap, first, headers, layout, words, collector)
  }

  totals_follow_header(heap, headers, first)
  unfold job_is_sound(heap.headers, heap.spines, heap.collector, heap.layout)
  prove spine_size(header) == spine_size(was)
  prove if was.is_contiguous {
    size_of(header) == size_of(was)
  } else {
    size_of(header) <= spine_size(was)
  }

  if job.is_under_way() and job.task is :copy_spine_to(to) {
    room = spine_size(heap.headers[job.first])
    prove is_clear_of(was, to, room)
    prove job.first == first or is_clear_of(was, job.header.spine, room)
    prove spines.spines_agree(job.header.spine, to, job.done)
  }

  prove every other in 0..headers.size {
    if other != first and is_array(headers, other) {
      finds(headers[other], other, spines.entries, 0, layout[other])
    }
  } by {
    prove was.is_contiguous or is_clear_of(headers[other], was.spine, spine_size(was))
  }
}

proof fn resizing_keeps_links(
  heap: Heap,
  first: u32,
  headers: [Header],
  layout: [List<Int>],
  words: [Int],
  collector: Collector,
) {
  require has_new_length(heap, first, headers, layout, collector)
  require keeps_words(heap, first, headers[first].length, layout[first], words)

  spec links = heap.links.with_item_at(first, resized_links(heap.links[first], headers[first]))

  claim links_are_sound(headers, layout, words, links, collector)

  prove every index in 0..min(headers[first].length, heap.headers[first].length) {
    place_of(layout[first], index) == place_of(heap.layout[first], index)
  }
}

// What a caller sees of a new length.
proof fn is_a_resize(after: Heap, before: Heap, array: Array) {
  spec first = array.piece
  spec length = after.headers[first].length

  require before.has(array), after.id == before.id
  require after.spines.start == before.spines.start, after.spines.capacity == before.spines.capacity
  require has_new_length(before, first, after.headers, after.layout, after.collector)
  require keeps_words(before, first, length, after.layout[first], after.words)
  require after.links
    == before.links.with_item_at(first, resized_links(before.links[first], after.headers[first]))

  claim after.differs_only_in_length(before, array, length)
  claim after.is_blank_from(array, before.length(array))
  claim after.has_added_only_growth(before, array)
  claim after.has_same_roots(before) and adds_only(after.links, before.links, [])

  resizing_adds_only_growth(after, before, array)
  prove every index in 0..min(length, before.length(array)) {
    after.word(first, index) == before.word(first, index)
  }

  others_are_left_alone(after, before, array)
  prove every index in 0..min(length, before.length(array)) {
    after.reads_alike(before, array, index)
  }
}

proof fn resizing_adds_only_growth(after: Heap, before: Heap, array: Array) {
  spec first = array.piece
  spec length = after.headers[first].length

  require before.has(array), after.has(array)
  require after.spines.start == before.spines.start, after.spines.capacity == before.spines.capacity
  require has_new_length(before, first, after.headers, after.layout, after.collector)
  require after.links == before.links.with_item_at(first, after.links[first])

  claim after.has_added_only_growth(before, array)

  resizing_adds_its_work(before, first, after.headers[first], after.links[first])
  prove before.extra_pieces(array, length)
    == size_of(after.headers[first]) - size_of(before.headers[first])
  prove if after.phase() == :marking { after.has_added_only_growth(before, array) }
  prove if after.phase() == :sweeping { after.has_added_only_growth(before, array) }
}

// Whether these differ from the heap's own only as finishing one array calls for.
spec fn is_finished(
  heap: Heap,
  first: u32,
  headers: [Header],
  spines: SpineArea,
  collector: Collector,
) -> Bool {
  if not heap.is_alive(first) or not heap.headers[first].has_maximum { return false }

  was = heap.headers[first]
  is_contiguous = was.length <= piece_length
  job = heap.collector.job
  headers == heap.headers.with_item_at(first, Header {
    ..was,
    room: was.length,
    has_maximum: false,
    is_contiguous,
  })
    and collector.job == (if job.is_copying(first) and is_contiguous { Job {} } else { job })
    and collector.has_place_of(heap.collector)
    and spines.capacity == heap.spines.capacity
    and spines.start == heap.spines.start
    and spines.used == heap.spines.used
    and spines.entries == heap.spines.entries
}

// An array that's finished has the same pieces and links, and no more spine than it had.
proof fn finishing_keeps_claims(
  heap: Heap,
  first: u32,
  headers: [Header],
  spines: SpineArea,
  collector: Collector,
) {
  require is_finished(heap, first, headers, spines, collector)
  claim headers_lead_to_pieces(headers, spines.entries, heap.layout)
  claim spines_are_safe(headers, spines, collector)
  claim spines_are_apart(headers)
  claim job_is_sound(headers, spines, collector, heap.layout)
  claim links_are_stored(headers, heap.layout, heap.words, heap.links)
  claim links_lead_to_the_living(headers, heap.links, collector.phase, collector.mark)
  claim marking_misses_no_link(headers, heap.links, collector)
  claim unscanned_are_marked(headers, collector)

  prove spine_size(headers[first]) <= spine_size(heap.headers[first])
}

// What a caller sees of finishing.
proof fn is_a_finish(after: Heap, before: Heap, array: Array) {
  spec first = array.piece
  spec mark = before.collector.mark
  spec start = before.spines.start
  spec size = before.spines.capacity

  require before.has(array),
    is_finished(before, first, after.headers, after.spines, after.collector)
  require after.id == before.id, after.words == before.words
  require after.layout == before.layout, after.links == before.links

  claim after.keeps_elements(before, array)
  claim after.has_added_no_work(before)
  claim after.spares_only(before, none)

  prove unmarked_work(after.headers, mark) == unmarked_work(before.headers, mark)
  prove dead_pieces_in(after.headers, mark) == dead_pieces_in(before.headers, mark)
  prove entries_to_copy(after.headers, mark, start, size)
      - used_size_to_copy(after.headers[first], mark, start, size)
    == entries_to_copy(before.headers, mark, start, size)
      - used_size_to_copy(before.headers[first], mark, start, size)
  prove after.has_same_roots(before)
  others_are_left_alone(after, before, array)
}
