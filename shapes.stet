// All that a caller has to know of an array to show that a call on it is correct. The words in
// promises.stet say as much and more, so each call claims this twice on purpose. An importer's
// proof that follows an array through many calls gets lost in those words, and needs these small
// ones.

part of arraylets

pub spec data Shape {
  is_there: Bool,
  length: Int,
  kind: Kind,
  has_maximum: Bool,
  room: Int,
  holds: Int,
}

pub spec fn Heap.shape(self, array: Array) -> Shape {
  opaque
  if not @is_there(array) {
    return Shape {
      is_there: false,
      length: 0,
      kind: :numbers,
      has_maximum: false,
      room: 0,
      holds: 0,
    }
  }

  header = @headers[array.piece]
  Shape {
    is_there: true,
    length: header.length,
    kind: header.kind,
    has_maximum: header.has_maximum,
    room: header.room,
    holds: header.holds,
  }
}

// Whether no array has come, gone or changed its shape.
pub spec fn Heap.keeps_all_shapes(self, before: Heap) -> Bool {
  every array: Array { @shape(array) == before.shape(array) }
}

// The same, except that arrays with no hold may have gone.
pub spec fn Heap.keeps_surviving_shapes(self, before: Heap) -> Bool {
  every array: Array {
    if before.shape(array).holds > 0 or @shape(array).is_there {
      @shape(array) == before.shape(array)
    }
  }
}

// Whether one array now has this shape, and every other has the one that it had.
pub spec fn Heap.reshapes_only(self, before: Heap, array: Array, shape: Shape) -> Bool {
  every other: Array {
    @shape(other) == if other == array { shape } else { before.shape(other) }
  }
}
