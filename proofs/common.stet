// Lemmas that several features use.

part of arraylets

// A run's words are its own elements, in order, and no others of any array.
proof fn run_is_apart(heap: Heap, array: Array, start: Size, count: Size) {
  require heap.has_stretch(array, start, count), count > 0, heap.is_run(array, start, count)

  spec base = place_of(heap.layout[array.piece], start)

  claim 0 <= base <= heap.words.size - count
  claim every index in start..start + count {
    place_of(heap.layout[array.piece], index) == base + index - start
  }

  claim every first in 0..heap.headers.size {
    every index in 0..heap.layout[first].size * piece_length {
      if base <= place_of(heap.layout[first], index) < base + count {
        first == array.piece and start <= index < start + count
      }
    }
  } by {
    at = place_of(heap.layout[first], index)
    if base <= at < base + count {
      is_free = heap.free_pieces.is_free
      layout.places_differ(heap.layout, is_free, first, index, array.piece, start + at - base)
    }
  }

  element_is_in_words(heap, array.piece, start + count - 1)
}

proof fn element_is_in_words(heap: Heap, first: u32, index: Int) {
  require first < heap.headers.size, 0 <= index < heap.layout[first].size * piece_length
  claim 0 <= place_of(heap.layout[first], index) < heap.words.size
}

// An array that has the same header, pieces, words and links reads as it did.
proof fn others_are_left_alone(after: Heap, before: Heap, array: Array) {
  require after.id == before.id, after.headers.size == before.headers.size
  require after.is_there(array)
  require before.has(array) or not is_array(before.headers, array.piece)
  require every first in 0..after.headers.size {
    first == array.piece or after.is_alive(first) == before.is_alive(first)
  }

  require every first in 0..after.headers.size {
    if first != array.piece and before.is_alive(first) {
      is_same_array(after.headers[first], before.headers[first])
        and after.headers[first].holds == before.headers[first].holds
        and after.layout[first] == before.layout[first]
        and after.links[first] == before.links[first]
        and every index in 0..before.headers[first].length {
          after.word(first, index) == before.word(first, index)
        }
    }
  }

  claim every other: Array { other == array or after.has(other) == before.has(other) }
  claim every other: Array { other == array or after.leaves_alone(before, other) }

  prove every other: Array {
    if other != array and before.has(other) {
      other.piece != array.piece and after.has_in_place(before, other)
    }
  }
}

// What a change to one header does to the totals of pieces and spine entries.
proof fn totals_follow_header(heap: Heap, headers: [Header], first: u32) {
  require first < headers.size == heap.headers.size

  spec was = heap.headers[first]
  spec header = headers[first]
  spec mark = heap.collector.mark
  spec start = heap.spines.start
  spec size = heap.spines.capacity

  require headers == heap.headers.with_item_at(first, header)

  claim pieces_in(headers) - size_of(header) == pieces_in(heap.headers) - size_of(was)
  claim spines_in(headers) - spine_size(header) == spines_in(heap.headers) - spine_size(was)
  claim marked_spines_in(headers, mark) - marked_spine_size(header, mark)
    == marked_spines_in(heap.headers, mark) - marked_spine_size(was, mark)
  claim spines_to_copy(headers, mark, start, size) - size_to_copy(header, mark, start, size)
    == spines_to_copy(heap.headers, mark, start, size) - size_to_copy(was, mark, start, size)
}
