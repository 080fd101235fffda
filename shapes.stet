// All that a caller has to know of an array to show that a call on it is correct. promises.stet
// says as much and more, but a proof that follows an array through many calls gets lost in those
// words.

part of arraylets

pub spec data Shape {
  is_there: Bool,
  length: Int,
  kind: Kind,
  has_maximum: Bool,
  room: Int,
  holds: Int,
}

pub spec fn Heap.shape(self, array: Array) -> Shape {
  opaque
  if not @is_stretch(array, 0, 0) {
    return Shape {
      is_there: false,
      length: 0,
      kind: :numbers,
      has_maximum: false,
      room: 0,
      holds: 0,
    }
  }

  header = @headers[array.piece]
  Shape {
    is_there: true,
    length: header.length,
    kind: header.kind,
    has_maximum: header.has_maximum,
    room: header.room,
    holds: header.holds,
  }
}

pub spec fn Heap.has_shapes_of(self, before: Heap) -> Bool {
  every array: Array { @shape(array) == before.shape(array) }
}

// Whether one array now has this shape, and every other has the one that it had.
pub spec fn Heap.reshapes_only(self, before: Heap, array: Array, shape: Shape) -> Bool {
  every other: Array {
    @shape(other) == if other == array { shape } else { before.shape(other) }
  }
}

// Whether every array that was held is still there, and all that are have the shapes that they had.
pub spec fn Heap.keeps_shapes(self, before: Heap) -> Bool {
  every array: Array {
    if before.shape(array).holds > 0 or @shape(array).is_there {
      @shape(array) == before.shape(array)
    }
  }
}

proof fn shapes_follow(after: Heap, before: Heap) {
  claim every array: Array {
    if after.leaves_alone(before, array) { after.shape(array) == before.shape(array) }
  }
}

proof fn collecting_keeps_shapes(after: Heap, before: Heap) {
  require after.has_only_collected(before)
  claim after.keeps_shapes(before)
}

proof fn marking_keeps_shapes(after: Heap, before: Heap) {
  require after.id == before.id, after.headers.size == before.headers.size
  require every first in 0..after.headers.size {
    after.is_alive(first) == before.is_alive(first)
      and after.headers[first]
        == Header { ..before.headers[first], mark: after.headers[first].mark }
  }

  claim after.has_shapes_of(before)
}

proof fn adding_gives_shape(after: Heap, before: Heap, array: Array, length: Int, kind: Kind) {
  require after.has_only_added(before, array, length, kind)
  claim not before.shape(array).is_there
  claim after.reshapes_only(before, array, after.shape(array))
}
