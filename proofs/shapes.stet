// What each kind of change does to the shapes in shapes.stet.

part of arraylets

proof fn shapes_follow(after: Heap, before: Heap) {
  claim every array: Array {
    if after.leaves_alone(before, array) { after.shape(array) == before.shape(array) }
  }
}

proof fn collecting_keeps_shapes(after: Heap, before: Heap) {
  require after.has_only_collected(before)
  claim after.keeps_surviving_shapes(before)
}

proof fn marking_keeps_shapes(after: Heap, before: Heap) {
  require after.id == before.id, after.headers.size == before.headers.size
  require every first in 0..after.headers.size {
    after.is_alive(first) == before.is_alive(first)
      and after.headers[first]
        == Header { ..before.headers[first], mark: after.headers[first].mark }
  }

  claim after.keeps_all_shapes(before)
}

proof fn adding_gives_shape(after: Heap, before: Heap, array: Array, length: Int, kind: Kind) {
  require after.has_only_added(before, array, length, kind)
  claim not before.shape(array).is_there
  claim after.reshapes_only(before, array, after.shape(array))
}
