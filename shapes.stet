// All that a caller has to know of an array to show that a call on it is correct. promises.stet
// says as much and more, but a proof that follows an array through many calls gets lost in those
// words.

part of arraylets

pub spec data Shape {
  is_there: Bool,
  length: Int,
  kind: Kind,
  has_maximum: Bool,
  room: Int,
  holds: Int,
}

pub spec fn Heap.shape(self, array: Array) -> Shape {
  opaque
  if not @is_stretch(array, 0, 0) {
    return Shape {
      is_there: false,
      length: 0,
      kind: :numbers,
      has_maximum: false,
      room: 0,
      holds: 0,
    }
  }

  header = @headers[array.piece]
  Shape {
    is_there: true,
    length: header.length,
    kind: header.kind,
    has_maximum: header.has_maximum,
    room: header.room,
    holds: header.holds,
  }
}

pub spec fn Heap.has_shapes_of(self, before: Heap) -> Bool {
  every array: Array { @shape(array) == before.shape(array) }
}

// Whether one array now has this shape, and every other has the one that it had.
pub spec fn Heap.reshapes_only(self, before: Heap, array: Array, shape: Shape) -> Bool {
  every other: Array {
    @shape(other) == if other == array { shape } else { before.shape(other) }
  }
}

// Whether every array that was held is still there, and all that are have the shapes that they had.
pub spec fn Heap.keeps_shapes(self, before: Heap) -> Bool {
  every array: Array {
    if before.shape(array).holds > 0 or @shape(array).is_there {
      @shape(array) == before.shape(array)
    }
  }
}
