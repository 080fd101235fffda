// Why the heap's claims still hold when a link is written.

part of arraylets

// The word that's written stands for the new link, and for no other element.
proof fn linking_keeps_links(heap: Heap, first: u32, index: Int, link: u32?, words: [Int]) {
  require heap.is_alive(first), 0 <= index < link_count(heap.headers[first]), heap.can_store([link])

  spec place = place_of(heap.layout[first], index)
  spec links = heap.links.with_item_at(first, heap.links[first].with_item_at(index, link))

  require 0 <= place < heap.words.size == words.size, is_stored_as(link, words[place])
  require every at in 0..words.size { at == place or words[at] == heap.words[at] }

  claim links_are_stored(heap.headers, heap.layout, words, links)
  claim links_lead_to_the_living(heap.headers, links, heap.collector.phase, heap.collector.mark)
  claim marking_misses_no_link(heap.headers, links, heap.collector)
  claim changes_one_element(heap, first, index, words)
}

spec fn changes_one_element(heap: Heap, first: u32, index: Int, words: [Int]) -> Bool {
  words.size == heap.words.size and every other in 0..heap.headers.size {
    every at in 0..heap.layout[other].size * piece_length {
      other == first and at == index
        or words[place_of(heap.layout[other], at)] == heap.word(other, at)
    }
  }
}
