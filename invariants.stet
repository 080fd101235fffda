// The words in which Heap's claims are written. An array is known by its first piece, which is also
// its place among the headers.

part of arraylets

spec fn is_array(headers: [Header], first: Int) -> Bool {
  0 <= first < headers.size and headers[first].serial != 0
}

spec fn is_marked(headers: [Header], first: Int, mark: Bool) -> Bool {
  is_array(headers, first) and headers[first].mark == mark
}

// The collector's walks meet every array, and nothing else.
spec fn arrays_are_listed(headers: [Header], first_pieces: [u64]) -> Bool {
  opaque
  every piece in 0..first_pieces.size * word_bits {
    is_set(first_pieces, piece) == is_array(headers, piece)
  }
}

// No serial number is ahead of the count, and a piece that starts no array describes none.
spec fn serials_are_spent(headers: [Header], last_serial: Int) -> Bool {
  opaque
  every header in headers {
    0 <= header.serial <= last_serial and if header.serial == 0 { header == Header {} }
  }
}

// A held array is marked before marking passes it, and an unmarked one is gone once the sweep has.
spec fn marks_follow_cursor(headers: [Header], phase: Phase, mark: Bool, cursor: Int) -> Bool {
  opaque
  every first in 0..headers.size {
    if is_array(headers, first) and headers[first].mark != mark {
      match phase {
        :idle => false
        :marking => first >= cursor or headers[first].holds == 0
        :sweeping => first >= cursor and headers[first].holds == 0
      }
    }
  }
}

// An array without a maximum has no room to grow, and one with a maximum has a spine if it may come
// to need one.
spec fn lengths_fit(headers: [Header], has_had_maximum: Bool) -> Bool {
  opaque
  every header in headers {
    if header.has_maximum {
      has_had_maximum
        and header.length <= header.room
        and header.is_contiguous == (header.room <= piece_length)
    } else {
      header.length == header.room
    }
  }
}

// The number of pieces that a header's array has, and the number of spine entries.
spec fn size_of(header: Header) -> Int {
  if header.serial == 0 { 0 } else { piece_count(header.length) }
}

spec fn spine_size(header: Header) -> Int {
  if header.is_contiguous or header.serial == 0 { 0 } else { piece_count(header.room) }
}

// Whether an array's spine, with the room that it has to grow, is outside these entries.
spec fn is_clear_of(header: Header, start: Int, size: Int) -> Bool {
  header.is_contiguous or header.spine + spine_size(header) <= start or start + size <= header.spine
}

// No spine can grow into another.
spec fn spines_are_apart(headers: [Header]) -> Bool {
  opaque
  every a in 0..headers.size {
    every b in 0..headers.size {
      a == b
        or headers[a].is_contiguous
        or is_clear_of(headers[b], headers[a].spine, spine_size(headers[a]))
    }
  }
}

// Whether these are the pieces that a reader finds, after skipping some.
spec fn finds(header: Header, first: Int, entries: [u32], skipped: Int, pieces: [Int]) -> Bool {
  require skipped >= 0

  if header.is_contiguous {
    return every at in 0..pieces.size { pieces[at] == first + skipped + at }
  }

  header.spine + skipped + pieces.size <= entries.size
    and every at in 0..pieces.size { pieces[at] == entries[header.spine + skipped + at] }
}

spec fn headers_lead_to_pieces(headers: [Header], entries: [u32], layout: [List<Int>]) -> Bool {
  opaque
  layout.size > headers.size and every first in 0..headers.size {
    layout[first].size == size_of(headers[first])
      and if is_array(headers, first) {
        layout[first][0] == first and finds(headers[first], first, entries, 0, layout[first])
      }
  }
}

spec fn Job.is_under_way(self) -> Bool { @done < @size }

spec fn Job.is_copying(self, first: Int) -> Bool {
  @is_under_way() and @task is :copy_spine_to(_) and @first == first
}

// Nothing will overwrite a spine that's in use. A dead array's stays in the old half, and a live
// one's is out of it by the time that the sweep has finished with it.
spec fn spines_are_safe(headers: [Header], spines: SpineArea, collector: Collector) -> Bool {
  opaque
  every first, header in headers {
    if not header.is_contiguous {
      if spines.is_placed(header.spine, spine_size(header)) {
        collector.phase != :sweeping or header.mark == collector.mark
      } else {
        spines.is_left_behind(header.spine, spine_size(header))
          and collector.phase == :sweeping
          and (first >= collector.cursor or collector.job.is_copying(first))
      }
    }
  }
}

spec fn job_is_sound(
  headers: [Header],
  spines: SpineArea,
  collector: Collector,
  layout: [List<Int>],
) -> Bool {
  opaque
  job = collector.job
  if layout.size <= headers.size or job.done > job.size { return false }
  dying = layout[headers.size]
  if not job.is_under_way() { return dying.size == 0 }

  match job.task {
    :scan_links => dying.size == 0
      and collector.phase == :marking
      and is_marked(headers, job.first, collector.mark)
      and job.size <= link_count(headers[job.first])
    :free_pieces => collector.phase == :sweeping
      and dying.size == job.size - job.done
      and finds(job.header, job.first, spines.entries, job.done, dying)
      and (job.header.is_contiguous
        or spines.is_left_behind(job.header.spine, job.size)
          and every header in headers { is_clear_of(header, job.header.spine, job.size) })
    :copy_spine_to(to) => dying.size == 0
      and collector.phase == :sweeping
      and job.first < collector.cursor
      and is_marked(headers, job.first, collector.mark)
      and copy_is_sound(headers, spines, job, to)
  }
}

// The part that has been copied is intact, and no other spine is in the way of the rest.
spec fn copy_is_sound(headers: [Header], spines: SpineArea, job: Job, to: u32) -> Bool {
  require job.first < headers.size, job.done <= job.size

  from = job.header.spine
  room = spine_size(headers[job.first])
  headers[job.first].spine == from
    and not headers[job.first].is_contiguous
    and size_of(headers[job.first]) == job.size <= room
    and spines.is_left_behind(from, room)
    and spines.is_placed(to, room)
    and spines.spines_agree(from, to, job.done)
    and every header in headers { is_clear_of(header, to, room) }
}

spec fn pieces_in(headers: [Header]) -> Int { headers.sum(header => size_of(header)) }

spec fn spines_in(headers: [Header]) -> Int { headers.sum(header => spine_size(header)) }

spec fn marked_spine_size(header: Header, mark: Bool) -> Int {
  if header.mark == mark { spine_size(header) } else { 0 }
}

spec fn marked_spines_in(headers: [Header], mark: Bool) -> Int {
  headers.sum(header => marked_spine_size(header, mark))
}

spec fn size_to_copy(header: Header, mark: Bool, start: Int, size: Int) -> Int {
  if start <= header.spine < start + size { 0 } else { marked_spine_size(header, mark) }
}

// The total size of the marked arrays' spines that are outside the half at `start`.
spec fn spines_to_copy(headers: [Header], mark: Bool, start: Int, size: Int) -> Int {
  headers.sum(header => size_to_copy(header, mark, start, size))
}

spec fn Job.copy_room(self, headers: [Header]) -> Int {
  if @is_copying(@first) and @first < headers.size { spine_size(headers[@first]) } else { 0 }
}

spec fn link_count(header: Header) -> Int {
  if header.kind == :links { header.length } else { 0 }
}

spec fn no_links(count: Int) -> List<u32?> {
  claim result.size == max(count, 0) and every link in result { link is none }

  range_list(0, count).map(_ => none)
}

// The links that an array keeps when it's resized, and then any new ones.
spec fn resized_links(links: List<u32?>, header: Header) -> List<u32?> {
  claim result.size == link_count(header)
  claim every index, link in result {
    link == if index < links.size { links[index] } else { none }
  }

  range_list(0, link_count(header))
    .map(index => if index < links.size { links[index] } else { none })
}

spec fn is_stored_as(link: u32?, word: Int) -> Bool {
  word == if link is some(first) { first + 1 } else { 0 }
}

spec fn links_are_stored(
  headers: [Header],
  layout: [List<Int>],
  words: [Int],
  links: [List<u32?>],
) -> Bool {
  opaque
  links.size == headers.size < layout.size and every first in 0..headers.size {
    if is_array(headers, first) {
      links[first].size == link_count(headers[first]) <= layout[first].size * piece_length
        and every index in 0..links[first].size {
          0 <= place_of(layout[first], index) < words.size
            and is_stored_as(links[first][index], words[place_of(layout[first], index)])
        }
    }
  }
}

// Whether an array starts here that hasn't been found to be garbage.
spec fn is_alive(headers: [Header], first: Int, phase: Phase, mark: Bool) -> Bool {
  is_array(headers, first) and (phase != :sweeping or headers[first].mark == mark)
}

spec fn links_lead_to_the_living(
  headers: [Header],
  links: [List<u32?>],
  phase: Phase,
  mark: Bool,
) -> Bool {
  opaque
  every first in 0..links.size {
    every link in links[first] {
      if is_alive(headers, first, phase, mark) and link is some(target) {
        is_alive(headers, target, phase, mark)
      }
    }
  }
}

// Whether the collector is where it was in its cycle, apart from its job.
spec fn Collector.has_place_of(self, before: Collector) -> Bool {
  @phase == before.phase
    and @mark == before.mark
    and @cursor == before.cursor
    and @unscanned == before.unscanned
    and @unscanned_count == before.unscanned_count
}

spec fn Collector.will_scan(self, first: Int) -> Bool {
  any at in 0..min(@unscanned_count, @unscanned.size) { @unscanned[at] == first }
}

spec fn Job.will_follow(self, first: Int, index: Int) -> Bool {
  @task == :scan_links and @first == first and @done <= index < @size
}

// Each link of a marked array leads to a marked one, or is still to be followed.
spec fn marking_misses_no_link(
  headers: [Header],
  links: [List<u32?>],
  collector: Collector,
) -> Bool {
  opaque
  collector.phase != :marking or every first in 0..links.size {
    if is_marked(headers, first, collector.mark) and not collector.will_scan(first) {
      every index, link in links[first] {
        if link is some(target) {
          is_marked(headers, target, collector.mark) or collector.job.will_follow(first, index)
        }
      }
    }
  }
}

spec fn marked_count(headers: [Header], mark: Bool) -> Int {
  headers.count(header => header.serial != 0 and header.mark == mark)
}

// The stack has only marked arrays of links, once each, so it can't overflow.
spec fn unscanned_are_marked(headers: [Header], collector: Collector) -> Bool {
  opaque
  if collector.phase != :marking { return collector.unscanned_count == 0 }
  collector.unscanned_count <= min(marked_count(headers, collector.mark), collector.unscanned.size)
    and every at in 0..collector.unscanned_count {
      is_marked(headers, collector.unscanned[at], collector.mark)
        and headers[collector.unscanned[at]].kind == :links
        and every below in 0..at { collector.unscanned[below] != collector.unscanned[at] }
    }
}

// All four of the heap's claims about links.
spec fn links_are_sound(
  headers: [Header],
  layout: [List<Int>],
  words: [Int],
  links: [List<u32?>],
  collector: Collector,
) -> Bool {
  links_are_stored(headers, layout, words, links)
    and links_lead_to_the_living(headers, links, collector.phase, collector.mark)
    and marking_misses_no_link(headers, links, collector)
    and unscanned_are_marked(headers, collector)
}

spec fn Heap.is_alive(self, first: Int) -> Bool {
  is_alive(@headers, first, @collector.phase, @collector.mark)
}

// Whether all that has changed is the collector's own state, the places of spines, and that some
// arrays have died.
spec fn Heap.has_only_collected(self, before: Heap) -> Bool {
  @words == before.words
    and @links == before.links
    and @id == before.id
    and @capacity == before.capacity
    and @last_serial == before.last_serial
    and @has_had_maximum == before.has_had_maximum
    and @spare_entries <= before.spare_entries
    and every first in 0..@headers.size {
      @headers[first].holds == before.headers[first].holds
        and if @is_alive(first) {
          before.is_alive(first)
            and @layout[first] == before.layout[first]
            and is_same_array(@headers[first], before.headers[first])
        }
    }
}

spec fn is_same_array(a: Header, b: Header) -> Bool {
  a.serial == b.serial
    and a.length == b.length
    and a.room == b.room
    and a.has_maximum == b.has_maximum
    and a.kind == b.kind
    and a.is_contiguous == b.is_contiguous
}

// Whether the cycle under way, or else the next one, is set to keep no array that it wasn't before.
spec fn Heap.keeps_no_more(self, before: Heap) -> Bool {
  every first in 0..@headers.size {
    if @may_keep(first) { before.may_keep(first) }
  }
}

// Whether every array that's left is one that the collector was set to keep.
spec fn Heap.has_only_kept(self, before: Heap) -> Bool {
  every first in 0..@headers.size {
    if @is_alive(first) { before.may_keep(first) }
  }
}

// Whether the collector sees no change but a new array here, which has no links yet.
spec fn Heap.differs_only_in_new(self, before: Heap, first: u32) -> Bool {
  first < before.headers.size == @headers.size
    and not is_array(before.headers, first)
    and @headers == before.headers.with_item_at(first, @headers[first])
    and @links == before.links.with_item_at(first, no_links(link_count(@headers[first])))
    and @spare_entries == before.spare_entries
    and @has_had_maximum == (before.has_had_maximum or @headers[first].has_maximum)
    and @collector.phase == before.collector.phase
    and @collector.mark == before.collector.mark
}

// Whether no header has changed, except that marking may have marked this one.
spec fn Heap.has_only_marked(self, before: Heap, first: u32) -> Bool {
  first < before.headers.size == @headers.size
    and @headers == before.headers.with_item_at(first, Header {
      ..before.headers[first],
      mark: @headers[first].mark,
    })
    and @collector.phase == before.collector.phase
    and @collector.mark == before.collector.mark
    and (@headers[first].mark == before.headers[first].mark
      or @collector.phase == :marking and @headers[first].mark == @collector.mark)
}

// These two say what `has` and `has_stretch` do, but call none of the heap's code. An importer that
// says `must not panic` can't use a proof that rests on a `proved require` that does, so the words
// in one read only fields. `extra_pieces` is written that way too.
spec fn Heap.is_there(self, array: Array) -> Bool {
  array.heap_id == @id and @is_alive(array.piece) and @headers[array.piece].serial == array.serial
}

spec fn Heap.is_stretch(self, array: Array, start: Int, count: Int) -> Bool {
  @is_there(array) and 0 <= start <= start + count <= @headers[array.piece].length
}

spec fn Heap.can_have_length(self, array: Array, length: Int) -> Bool {
  @is_there(array) and @headers[array.piece].has_maximum and length <= @headers[array.piece].room
}

spec fn Heap.has_same_roots(self, before: Heap) -> Bool {
  @headers.size == before.headers.size
    and every first in 0..@headers.size { @is_root(first) == before.is_root(first) }
}

spec fn Heap.has_done_part_of_resize(self, before: Heap, array: Array, length: Int) -> Bool {
  @has_resized(before, array, length)
    and @is_blank_from(array, before.length(array))
    and @has_same_roots(before)
    and adds_only(@links, before.links, [])
}

// Whether a stretch lies side by side in `words`.
spec fn Heap.is_run(self, array: Array, start: Int, count: Int) -> Bool {
  array.piece < @headers.size
    and (@headers[array.piece].is_contiguous or start % piece_length + count <= piece_length)
}

spec fn pasted_links(links: List<u32?>, start: Int, stretch: List<u32?>) -> List<u32?> {
  claim result.size == links.size
  claim every index, link in result {
    link
      == if start <= index < start + stretch.size { stretch[index - start] } else { links[index] }
  }

  range_list(0, links.size).map(index => if start <= index < start + stretch.size {
    stretch[index - start]
  } else {
    links[index]
  })
}

// Whether these links can be stored anywhere, with no more marking.
spec fn Heap.can_store(self, links: [u32?]) -> Bool {
  every link in links {
    if link is some(target) {
      @is_alive(target)
        and (@collector.phase != :marking or is_marked(@headers, target, @collector.mark))
    }
  }
}

spec fn Heap.can_copy(
  self,
  origin: Heap,
  source: Array,
  from: Size,
  target: Array,
  to: Size,
  count: Size,
) -> Bool {
  origin.is_stretch(source, from, count)
    and @is_stretch(target, to, count)
    and origin.headers[source.piece].kind == @headers[target.piece].kind
    and @can_store(origin.links_in(source, from, count))
}

// Whether all that has changed is that marking has marked some of these links' targets.
spec fn Heap.has_only_kept_targets(self, before: Heap, links: [u32?]) -> Bool {
  @has_only_collected(before)
    and @has_taken(before, 0)
    and @collector.phase == before.collector.phase
    and @collector.mark == before.collector.mark
    and every first in 0..@headers.size {
      @headers[first] == Header { ..before.headers[first], mark: @headers[first].mark }
        and (@headers[first].mark == before.headers[first].mark
          or @headers[first].mark == @collector.mark and links_to(links, first))
    }
}

spec fn Heap.word(self, first: Int, index: Int) -> Int {
  require 0 <= first < @headers.size, 0 <= index < @layout[first].size * piece_length

  @words[place_of(@layout[first], index)]
}

// Whether all that has changed is that a stretch now has the words and links of one in `origin`.
spec fn Heap.has_pasted(
  self,
  before: Heap,
  origin: Heap,
  source: Array,
  from: Int,
  target: Array,
  to: Int,
  count: Int,
) -> Bool {
  require origin.has(source), 0 <= from, from + count <= origin.length(source)

  @id == before.id
    and @capacity == before.capacity
    and @headers == before.headers
    and @layout == before.layout
    and @last_serial == before.last_serial
    and @has_had_maximum == before.has_had_maximum
    and @spare_entries == before.spare_entries
    and @has_taken(before, 0)
    and @collector.phase == before.collector.phase
    and @collector.mark == before.collector.mark
    and (every first in 0..@headers.size {
      every index in 0..@layout[first].size * piece_length {
        @word(first, index)
          == if first == target.piece and to <= index < to + count {
            origin.word(source.piece, index - to + from)
          } else {
            before.word(first, index)
          }
      }
    })
    and every first in 0..@links.size {
      @links[first].size == before.links[first].size and every index, link in @links[first] {
        if first == target.piece and to <= index < to + count {
          index - to + from < origin.links[source.piece].size
            and link == origin.links[source.piece][index - to + from]
        } else {
          link == before.links[first][index]
        }
      }
    }
}
