// Programs with more than one heap.

import arraylets { Heap }
import sim
import tasks

test "a heap has the id that it's given" {
  plain = Heap.new(8, id: 0)
  expect plain.id == 0 and plain.capacity.spine_entries == 8
  with_spines = Heap.new(8, 3, id: 0)
  expect with_spines.id == 0 and with_spines.capacity.spine_entries == 3
  highest = Heap.new(8, id: 4_294_967_295)
  expect highest.id == 4_294_967_295 and highest.capacity.spine_entries == 8
}

test "an id that's out of range panics" {
  sim.allow_panics(1)
  id = each(-1, 4_294_967_296)
  expect tasks.isolated(() => Heap.new(8, id: id).id) fails tasks.StopReport { .. }
}

test "each heap has its own array, and not the other's" {
  (x_id, y_id) = each((1, 2), (4_294_967_295, 0), (1 << 31, 0))
  var x = Heap.new(8, id: x_id), y = Heap.new(8, id: y_id)
  a = x.allocate(4)
  b = y.allocate(4)
  expect a != b
  expect x.has(a) and y.has(b)
  expect not y.has(a) and not x.has(b)
}

test "a heap doesn't have the arrays of the one that it replaced" {
  var heap = Heap.new(8, id: 1)
  a = heap.allocate(4)
  heap = Heap.new(8, id: 2)
  _ = heap.allocate(4)
  expect not heap.has(a)
}

test "a link leads to an array of its own heap" {
  var x = Heap.new(8, id: 1), y = Heap.new(8, id: 2)
  _ = x.allocate(4)
  b = y.allocate(4)
  t = y.allocate(2, :links)
  y.set_link(t, 0, b)
  link = y.get_link(t, 0) else panic("it was linked to")
  expect link == b and y.has(link) and not x.has(link)
}

// Every place where a call other than `has` takes an array.
type Use =
  | get
  | set
  | as_slice
  | slice_from
  | hold
  | release
  | is_held
  | holds_left
  | length
  | maximum
  | kind
  | is_contiguous
  | get_link
  | set_link
  | link_to
  | resize
  | append
  | append_link
  | append_link_to
  | finish
  | copy_from
  | copy_to

// Gives a heap either its own array, or the one in the same place in another heap.
fn make_use(use: Use, is_own: Bool) {
  needs_maximum = use is :resize | :append | :append_link | :append_link_to | :finish
  maximum: Size? = if needs_maximum { 8 } else { none }
  var x = Heap.new(8, id: 1), y = Heap.new(8, id: 2)
  a = x.allocate(4, :numbers, maximum)
  b = y.allocate(4, :numbers, maximum)
  s = x.allocate(2, :links, maximum)
  t = y.allocate(2, :links, maximum)
  (numbers, links) = if is_own { (b, t) } else { (a, s) }
  match use {
    :get => _ = y.get(numbers, 0)
    :set => y.set(numbers, 0, 20)
    :as_slice => _ = y.as_slice(numbers)
    :slice_from => _ = y.slice_from(numbers, 0)
    :hold => y.hold(numbers)
    :release => y.release(numbers)
    :is_held => _ = y.is_held(numbers)
    :holds_left => _ = y.holds_left(numbers)
    :length => _ = y.length(numbers)
    :maximum => _ = y.maximum(numbers)
    :kind => _ = y.kind(numbers)
    :is_contiguous => _ = y.is_contiguous(numbers)
    :get_link => _ = y.get_link(links, 0)
    :set_link => y.set_link(links, 0, b)
    :link_to => y.set_link(t, 0, numbers)
    :resize => y.resize(numbers, 5)
    :append => y.append(numbers, 20)
    :append_link => y.append_link(links, b)
    :append_link_to => y.append_link(t, numbers)
    :finish => y.finish(numbers)
    :copy_from => y.copy_elements(numbers, 0, b, 1, 2)
    :copy_to => y.copy_elements(b, 0, numbers, 1, 2)
  }
}

test "every call takes its heap's own array, and panics for another's" {
  use = each(Use.all)
  make_use(use, is_own: true)
  sim.allow_panics(1)
  expect tasks.isolated(() => make_use(use, is_own: false)) fails tasks.StopReport {
    reason: :panic,
    ..,
  }
}
