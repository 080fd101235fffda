// What follows from the heap's claims about the arrays that can be reached.

part of arraylets

proof fn path_stays_alive(heap: Heap, root: Int, first: Int, steps: Int) {
  require heap.is_alive(root), leads_to(heap.links, root, first, steps)
  decreases steps
  claim heap.is_alive(first)

  if root != first {
    prove every via in 0..heap.links.size {
      if leads_to(heap.links, root, via, steps - 1) { heap.is_alive(via) }
    } by {
      if steps > 0 { path_stays_alive(heap, root, via, steps - 1) }
    }
  }
}

proof fn reached_are_alive(heap: Heap) {
  claim every first in 0..heap.headers.size {
    if heap.reaches(first) { heap.is_alive(first) }
  }

  prove every root in 0..heap.headers.size {
    every first in 0..heap.headers.size {
      every steps: Steps {
        if heap.is_alive(root) and leads_to(heap.links, root, first, steps.count) {
          heap.is_alive(first)
        }
      }
    }
  } by {
    path_stays_alive(heap, root, first, steps.count)
  }
}

proof fn collecting_takes_only_garbage(after: Heap, before: Heap) {
  require after.has_only_collected(before)
  claim after.has_lost_only_garbage(before)

  reached_are_alive(after)
  prove every array: Array {
    if after.has(array) { after.leaves_alone(before, array) }
  }
}
