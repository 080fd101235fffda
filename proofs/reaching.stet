// What follows from the heap's claims about the arrays that can be reached.

part of arraylets

proof fn path_stays_alive(heap: Heap, root: Int, first: Int, steps: Int) {
  require heap.is_alive(root), leads_to(heap.links, root, first, steps)
  decreases steps
  claim heap.is_alive(first)

  if root != first {
    prove every via in 0..heap.links.size {
      if leads_to(heap.links, root, via, steps - 1) { heap.is_alive(via) }
    } by {
      if steps > 0 { path_stays_alive(heap, root, via, steps - 1) }
    }
  }
}

proof fn reached_are_alive(heap: Heap) {
  claim every first in 0..heap.headers.size {
    if heap.reaches(first) { heap.is_alive(first) }
  }

  prove every root in 0..heap.headers.size {
    every first in 0..heap.headers.size {
      every steps: Steps {
        if heap.is_alive(root) and leads_to(heap.links, root, first, steps.count) {
          heap.is_alive(first)
        }
      }
    }
  } by {
    path_stays_alive(heap, root, first, steps.count)
  }
}

proof fn held_is_reached(heap: Heap, first: Int) {
  require 0 <= first < heap.headers.size, heap.headers[first].holds > 0
  claim heap.reaches(first)

  prove leads_to(heap.links, first, first, Steps { count: 0 }.count)
}

proof fn target_is_reached(heap: Heap, first: Int, target: Int) {
  require 0 <= first < heap.links.size, heap.reaches(first), links_to(heap.links[first], target)
  claim heap.reaches(target)

  prove every root in 0..heap.headers.size {
    every steps: Steps {
      if leads_to(heap.links, root, first, steps.count) { has_path(heap.links, root, target) }
    }
  } by {
    one_link_more(heap.links, root, first, target, steps)
  }
}

proof fn one_link_more(links: [List<u32?>], from: Int, via: Int, to: Int, steps: Steps) {
  require 0 <= via < links.size, links_to(links[via], to), leads_to(links, from, via, steps.count)
  claim has_path(links, from, to)

  more = Steps { count: max(steps.count, 0) + 1 }
  prove leads_to(links, from, via, more.count - 1)
  prove leads_to(links, from, to, more.count)
}

proof fn collecting_takes_only_garbage(after: Heap, before: Heap) {
  require after.has_only_collected(before)
  claim after.has_lost_only_garbage(before)

  reached_are_alive(after)
  prove every array: Array {
    if after.has(array) { after.leaves_alone(before, array) }
  }
}
