// Why the heap's claims still hold when it has a new array.

part of arraylets

// Whether these pieces are blank in `words`, which differ from the heap's only in free pieces.
spec fn clears_only_free(heap: Heap, pieces: List<Int>, words: [Int]) -> Bool {
  words.size == heap.words.size
    and (every piece in pieces { 0 <= piece < heap.headers.size })
    and (every at in 0..words.size {
      heap.free_pieces.is_free[at / piece_length] or words[at] == heap.words[at]
    })
    and every index in 0..pieces.size * piece_length { words[place_of(pieces, index)] == 0 }
}

// Clearing free pieces for a new array gives it no links, and damages no other array's.
proof fn adding_keeps_links(
  heap: Heap,
  first: Int,
  header: Header,
  pieces: List<Int>,
  words: [Int],
) {
  require 0 <= first < heap.headers.size, link_count(header) <= pieces.size * piece_length
  require clears_only_free(heap, pieces, words)
  require not is_array(heap.headers, first), header.serial != 0, header.mark == heap.collector.mark

  spec headers = heap.headers.with_item_at(first, header)
  spec links = heap.links.with_item_at(first, no_links(link_count(header)))

  claim links_are_sound(
    headers,
    heap.layout.with_item_at(first, pieces),
    words,
    links,
    heap.collector,
  )
}

// A new spine is put after all the others, so it's in the way of none, and of no copy.
proof fn adding_keeps_claims(
  heap: Heap,
  first: u32,
  header: Header,
  pieces: List<Int>,
  words: [Int],
  spines: SpineArea,
  collector: Collector,
) {
  spec headers = heap.headers.with_item_at(first, header)
  spec layout = heap.layout.with_item_at(first, pieces)
  spec links = heap.links.with_item_at(first, no_links(link_count(header)))

  require first < heap.headers.size, not is_array(heap.headers, first)
  require header.serial > heap.last_serial, header.mark == heap.collector.mark
  require lengths_fit([header], true)
  require header.is_contiguous or header.spine == heap.spines.start + heap.spines.used
  require spines.capacity == heap.spines.capacity, spines.start == heap.spines.start
  require spines.used == heap.spines.used + spine_size(header)
  require spines.reserved == heap.spines.reserved
  require every at in 0..spines.entries.size {
    heap.spines.used <= at - spines.start < spines.used
      or spines.entries[at] == heap.spines.entries[at]
  }

  require pieces.size == size_of(header), pieces[0] == first
  require finds(header, first, spines.entries, 0, pieces)
  require collector.has_place_of(heap.collector), collector.job == heap.collector.job
  require clears_only_free(heap, pieces, words)

  claim links_are_sound(headers, layout, words, links, heap.collector) by {
    adding_keeps_links(heap, first, header, pieces, words)
  }

  claim stack_work(collector.unscanned, collector.unscanned_count, links)
    == stack_work(collector.unscanned, collector.unscanned_count, heap.links)

  claim headers_lead_to_pieces(headers, spines.entries, layout)
  claim spines_are_safe(headers, spines, collector) and spines_are_apart(headers)
  claim job_is_sound(headers, spines, collector, layout)
  claim serials_are_spent(headers, header.serial)
  claim lengths_fit(headers, heap.has_had_maximum or header.has_maximum)
  claim marks_follow_cursor(headers, collector.phase, collector.mark, collector.cursor)
  claim pieces_in(headers) == pieces_in(heap.headers) + pieces.size
  claim spines_in(headers) == spines_in(heap.headers) + spine_size(header)
  claim marked_spines_in(headers, collector.mark)
    == marked_spines_in(heap.headers, collector.mark) + spine_size(header)
  claim unmarked_work(headers, collector.mark) == unmarked_work(heap.headers, collector.mark)
  claim dead_pieces_in(headers, collector.mark) == dead_pieces_in(heap.headers, collector.mark)
  claim entries_to_copy(headers, collector.mark, spines.start, spines.capacity)
    == entries_to_copy(heap.headers, collector.mark, spines.start, spines.capacity)
  claim spines.reserved + collector.job.copy_room(headers)
    == spines_to_copy(headers, collector.mark, spines.start, spines.capacity)

  totals_follow_header(heap, headers, first)
  prove every other in heap.headers {
    header.is_contiguous or is_clear_of(other, header.spine, spine_size(header))
  }
}

// What a caller sees of a new array in cleared pieces.
proof fn is_an_allocation(after: Heap, before: Heap, array: Array) {
  spec first = array.piece
  spec header = after.headers[first]

  require after.is_there(array), after.differs_only_in_new(before, first), after.id == before.id
  require header.holds == 1, header.serial == after.last_serial > before.last_serial
  require after.layout == before.layout.with_item_at(first, after.layout[first])
  require every at in 0..after.words.size {
    before.free_pieces.is_free[at / piece_length] or after.words[at] == before.words[at]
  }

  require every index in 0..header.length { after.word(first, index) == 0 }

  claim after.has_only_added(before, array, header.length, header.kind)

  others_are_left_alone(after, before, array)
}

// Only an array with a maximum has more spine entries than pieces.
proof fn spines_take_no_more_than_pieces(heap: Heap) {
  claim heap.has_had_maximum or heap.spine_entries_in_use() <= pieces_in(heap.headers)
}
