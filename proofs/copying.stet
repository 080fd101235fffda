// Why the heap's claims still hold when a stretch is copied, and why the copy is right.

part of arraylets

// Whether a stretch has the words and links that it has in another heap.
spec fn Heap.has_stretch_of(self, other: Heap, array: Array, start: Int, count: Int) -> Bool {
  @is_stretch(array, start, count)
    and other.is_stretch(array, start, count)
    and @headers[array.piece].kind == other.headers[array.piece].kind
    and @links_in(array, start, count) == other.links_in(array, start, count)
    and every index in start..start + count {
      @word(array.piece, index) == other.word(array.piece, index)
    }
}

proof fn part_can_be_stored(
  heap: Heap,
  origin: Heap,
  source: Array,
  from: Size,
  count: Size,
  offset: Int,
  size: Int,
) {
  spec whole = origin.links_in(source, from, count)
  spec part = origin.links_in(source, from + offset, size)

  require origin.is_stretch(source, from, count), 0 <= offset <= offset + size <= count
  require heap.can_store(whole)

  claim heap.can_store(part)
}

// Pasting start..end of a stretch, and then a run at either end of that, pastes both.
proof fn pastes_join(
  after: Heap,
  between: Heap,
  before: Heap,
  origin: Heap,
  original: Heap,
  source: Array,
  from: Int,
  target: Array,
  to: Int,
  start: Int,
  end: Int,
  offset: Int,
  size: Int,
) {
  spec low = min(start, offset)

  require 0 <= start <= end, offset == end or offset + size == start
  require original.is_stretch(source, from + start, end - start)
  require origin.has_stretch_of(original, source, from + offset, size)
  require between.has_pasted(
    before,
    original,
    source,
    from + start,
    target,
    to + start,
    end - start,
  )
  require after.has_pasted(between, origin, source, from + offset, target, to + offset, size)

  claim after.has_pasted(before, original, source, from + low, target, to + low, end - start + size)

  prove every index in from + offset..from + offset + size {
    if index < origin.links[source.piece].size {
      index < original.links[source.piece].size
        and origin.links[source.piece][index] == original.links[source.piece][index]
    }
  }
}

// Whether these words differ from the heap's elements only in a stretch, which has one of
// `origin`'s.
spec fn pastes_words(
  heap: Heap,
  origin: Heap,
  source: Array,
  from: Size,
  target: Array,
  to: Size,
  count: Size,
  words: [Int],
) -> Bool {
  require origin.has_stretch(source, from, count)

  words.size == heap.words.size and every first in 0..heap.headers.size {
    every index in 0..heap.layout[first].size * piece_length {
      words[place_of(heap.layout[first], index)]
        == if first == target.piece and to <= index < to + count {
          origin.word(source.piece, index - to + from)
        } else {
          heap.word(first, index)
        }
    }
  }
}

// The words that are pasted stand for the links that are, and the collector misses none of those.
proof fn pasting_keeps_links(
  heap: Heap,
  origin: Heap,
  source: Array,
  from: Size,
  target: Array,
  to: Size,
  count: Size,
  words: [Int],
) {
  require heap.can_copy(origin, source, from, target, to, count)
  require pastes_words(heap, origin, source, from, target, to, count, words)

  spec pasted = pasted_links(heap.links[target.piece], to, origin.links_in(source, from, count))
  spec links = heap.links.with_item_at(target.piece, pasted)

  claim links_are_stored(heap.headers, heap.layout, words, links)
  claim links_lead_to_the_living(heap.headers, links, heap.collector.phase, heap.collector.mark)
  claim marking_misses_no_link(heap.headers, links, heap.collector)

  prove every index, link in pasted {
    is_stored_as(link, words[place_of(heap.layout[target.piece], index)])
  } by {
    if to <= index < to + count {
      prove link == origin.links[source.piece][index - to + from]
      prove is_stored_as(link, origin.word(source.piece, index - to + from))
    } else {
      prove is_stored_as(link, heap.word(target.piece, index))
    }
  }
}

proof fn is_a_paste(
  after: Heap,
  before: Heap,
  origin: Heap,
  source: Array,
  from: Size,
  target: Array,
  to: Size,
  count: Size,
) {
  require before.can_copy(origin, source, from, target, to, count)
  require pastes_words(before, origin, source, from, target, to, count, after.words)

  spec pasted = pasted_links(before.links[target.piece], to, origin.links_in(source, from, count))

  require after.links == before.links.with_item_at(target.piece, pasted)
  require identical(after, Heap { ..before, words: after.words, links: after.links })

  claim after.has_pasted(before, origin, source, from, target, to, count)
}

proof fn links_read_as_listed(heap: Heap, array: Array, start: Size, count: Size) {
  require heap.has_stretch(array, start, count)
  claim every link in heap.links_in(array, start, count) {
    if link is some(target) {
      heap.is_alive(target) and not heap.is_unlinked(array, start, count)
    }
  }

  prove every at, link in heap.links_in(array, start, count) {
    link == heap.links[array.piece][start + at] and heap.get_link(array, start + at)?.piece == link
  }
}

// What a caller sees of the marking and the pasting together.
proof fn is_a_copy(
  after: Heap,
  marked: Heap,
  before: Heap,
  source: Array,
  from: Size,
  target: Array,
  to: Size,
  count: Size,
  source_heap: read Heap?,
) {
  spec origin = source_heap else before
  spec copied = origin.links_in(source, from, count)

  require origin.has_stretch(source, from, count), before.has_stretch(target, to, count)
  require origin.kind(source) == before.kind(target)
  require source_heap is none or origin.is_unlinked(source, from, count)
  require marked.has_only_kept_targets(before, copied), after.has_added_no_work(before)
  require after.has_pasted(marked, origin, source, from, target, to, count)

  claim after.has_copied(before, source, from, target, to, count, source_heap)

  prove after.reads_as_stretch(origin, source, from, target, to, count)
  prove after.has_taken(before, 0) and after.keeps_records(before)
  pasting_changes_only_stretch(after, marked, before, origin, source, from, target, to, count)
  if source_heap is not none {
    links_read_as_listed(origin, source, from, count)
    prove every link in copied { link is none }
    prove after.spares_only(before, none)
  }
}

proof fn pasting_changes_only_stretch(
  after: Heap,
  marked: Heap,
  before: Heap,
  origin: Heap,
  source: Array,
  from: Size,
  target: Array,
  to: Size,
  count: Size,
) {
  spec copied = origin.links_in(source, from, count)

  require origin.has_stretch(source, from, count), before.has_stretch(target, to, count)
  require origin.kind(source) == before.kind(target)
  require marked.has_only_kept_targets(before, copied)
  require after.has_pasted(marked, origin, source, from, target, to, count)

  claim after.differs_only_in_stretch(before, target, to, count)
  claim after.spares_only_targets(before, copied)

  prove every array: Array { after.has(array) == before.has(array) }
  others_are_left_alone(after, before, target)
  prove after.has_in_place(before, target)
  prove every at in 0..after.length(target) {
    to <= at < to + count or after.word(target.piece, at) == before.word(target.piece, at)
  }

  prove every at in 0..after.length(target) {
    to <= at < to + count or after.reads_alike(before, target, at)
  }

  prove after.links.size == before.links.size and marked.links == before.links
  pasting_adds_only_copies(after, marked, origin, source, from, target, to, count)
  relinking_adds_no_path(after.links, before.links, copied)
}

proof fn pasting_adds_only_copies(
  after: Heap,
  before: Heap,
  origin: Heap,
  source: Array,
  from: Size,
  target: Array,
  to: Size,
  count: Size,
) {
  spec copied = origin.links_in(source, from, count)

  require origin.has_stretch(source, from, count), before.has_stretch(target, to, count)
  require origin.kind(source) == before.kind(target)
  require after.has_pasted(before, origin, source, from, target, to, count)

  claim adds_only(after.links, before.links, copied)

  prove every at in to..to + count {
    if at < after.links[target.piece].size { after.links[target.piece][at] == copied[at - to] }
  }

  prove every first in 0..after.links.size {
    every at, link in after.links[first] {
      if first == target.piece and to <= at < to + count {
        link == copied[at - to]
      } else {
        link == before.links[first][at]
      }
    }
  }
}
