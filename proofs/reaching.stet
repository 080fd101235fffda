// What follows from the heap's claims about the arrays that can be reached.

part of arraylets

proof fn path_stays_alive(heap: Heap, root: Int, first: Int, steps: Int) {
  require heap.is_alive(root), leads_to(heap.links, root, first, steps)
  decreases steps
  claim heap.is_alive(first)

  if root != first {
    prove every via in 0..heap.links.size {
      if leads_to(heap.links, root, via, steps - 1) { heap.is_alive(via) }
    } by {
      if steps > 0 { path_stays_alive(heap, root, via, steps - 1) }
    }
  }
}

proof fn reached_are_alive(heap: Heap) {
  claim every first in 0..heap.headers.size {
    if heap.reaches(first) { heap.is_alive(first) }
  }

  prove every root in 0..heap.headers.size {
    every first in 0..heap.headers.size {
      every steps: Steps {
        if heap.is_alive(root) and leads_to(heap.links, root, first, steps.count) {
          heap.is_alive(first)
        }
      }
    }
  } by {
    path_stays_alive(heap, root, first, steps.count)
  }
}

proof fn survivors_are_kept(heap: Heap) {
  require heap.phase() == :sweeping
  claim heap.has_only_kept(heap)

  prove every first in 0..heap.headers.size { has_path(heap.links, first, first) } by {
    prove leads_to(heap.links, first, first, Steps { count: 0 }.count)
  }
}

// An array leads to all that one of its links does.
proof fn paths_go_on(links: [List<u32?>], from: Int, target: Int) {
  require 0 <= from < links.size, links_to(links[from], target)
  claim every to in 0..links.size {
    if has_path(links, target, to) { has_path(links, from, to) }
  }

  prove every to in 0..links.size {
    every steps: Steps {
      if leads_to(links, target, to, steps.count) { has_path(links, from, to) }
    }
  } by {
    one_link_before(links, from, target, to, steps.count)
  }
}

proof fn one_link_before(links: [List<u32?>], from: Int, target: Int, to: Int, steps: Int) {
  require 0 <= from < links.size, links_to(links[from], target)
  decreases steps
  claim if leads_to(links, target, to, steps) { leads_to(links, from, to, max(steps, 0) + 1) }

  if steps > 0 {
    prove every via in 0..links.size {
      if leads_to(links, target, via, steps - 1) { leads_to(links, from, via, steps) }
    } by {
      one_link_before(links, from, target, via, steps - 1)
    }
  }
}

// Whether each link was there before, or else is one of those that were `added`.
spec fn adds_only(links: [List<u32?>], before: [List<u32?>], added: [u32?]) -> Bool {
  links.size == before.size and every from in 0..links.size {
    every link in links[from] {
      if link is some(to) { links_to(added, to) or links_to(before[from], to) }
    }
  }
}

// Any new path ends in an old one, which starts where an added link leads.
proof fn relinking_adds_no_path(links: [List<u32?>], before: [List<u32?>], added: [u32?]) {
  require adds_only(links, before, added)
  claim every from in 0..links.size {
    every to in 0..links.size {
      if has_path(links, from, to) {
        has_path(before, from, to) or any_leads_to(before, added, to)
      }
    }
  }

  prove every from in 0..links.size {
    every to in 0..links.size {
      every steps: Steps {
        if leads_to(links, from, to, steps.count) {
          has_old_path(before, added, from, to, steps.count)
        }
      }
    }
  } by {
    path_was_there(links, before, added, from, to, steps.count)
  }
}

// Whether an old path leads to `to`, from `from` or from an added link's target.
spec fn has_old_path(before: [List<u32?>], added: [u32?], from: Int, to: Int, steps: Int) -> Bool {
  leads_to(before, from, to, steps)
    or any link in added { link is some(first) and leads_to(before, first, to, steps) }
}

proof fn path_was_there(
  links: [List<u32?>],
  before: [List<u32?>],
  added: [u32?],
  from: Int,
  to: Int,
  steps: Int,
) {
  require adds_only(links, before, added)
  decreases steps
  claim if leads_to(links, from, to, steps) { has_old_path(before, added, from, to, steps) }

  if steps > 0 {
    prove every via in 0..links.size {
      if leads_to(links, from, via, steps - 1) { has_old_path(before, added, from, via, steps - 1) }
    } by {
      path_was_there(links, before, added, from, via, steps - 1)
    }
  }
}

proof fn unlinking_spares_nothing(after: Heap, before: Heap) {
  require after.has_same_roots(before), adds_only(after.links, before.links, [])
  claim after.spares_only(before, none)

  relinking_adds_no_path(after.links, before.links, [])
}

// Growing an array adds no path, so the link that's then written leads nowhere that it didn't
// before.
proof fn appending_spares_only_target(after: Heap, grown: Heap, before: Heap, link: Array?) {
  require grown.spares_only(before, none), adds_only(grown.links, before.links, [])
  require after.spares_only(grown, link), after.keeps_all_shapes(grown)
  require if link is some(target) { grown.has(target) }
  claim after.spares_only(before, link)

  relinking_adds_no_path(grown.links, before.links, [])
}

proof fn path_stays_put(links: [List<u32?>], from: Int, to: Int, steps: Int) {
  require 0 <= from < links.size, every link in links[from] { link is none }
  decreases steps
  claim if leads_to(links, from, to, steps) { from == to }

  if steps > 0 {
    prove every via in 0..links.size {
      if leads_to(links, from, via, steps - 1) { from == via }
    } by {
      path_stays_put(links, from, via, steps - 1)
    }
  }
}

// A new array has no links, so it leads to no other.
proof fn adding_spares_nothing(after: Heap, before: Heap, first: u32) {
  require after.differs_only_in_new(before, first)
  claim after.spares_only(before, none)

  relinking_adds_no_path(after.links, before.links, [])
  prove every to in 0..after.links.size {
    every steps: Steps {
      if leads_to(after.links, first, to, steps.count) { first == to }
    }
  } by {
    path_stays_put(after.links, first, to, steps.count)
  }
}

proof fn collecting_takes_only_garbage(after: Heap, before: Heap) {
  require after.has_only_collected(before)
  claim after.has_lost_only_garbage(before)

  reached_are_alive(after)
  prove every array: Array {
    if after.has(array) { after.leaves_alone(before, array) }
  }
}

// Marking the target of a marked array's link keeps nothing that wasn't going to be kept.
proof fn keeping_adds_no_array(after: Heap, before: Heap, first: u32, target: u32) {
  require before.phase() == :marking, is_marked(before.headers, first, before.collector.mark)
  require links_to(before.links[first], target)
  require after.has_only_marked(before, target), after.links == before.links
  claim after.keeps_no_more(before)

  paths_go_on(before.links, first, target)
}
