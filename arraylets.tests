test space_needed {
  0      => Space { pieces: 1, spine_entries: 0 }
  32     => Space { pieces: 1, spine_entries: 0 }
  33     => Space { pieces: 2, spine_entries: 2 }
  64     => Space { pieces: 2, spine_entries: 2 }
  86_400 => Space { pieces: 2700, spine_entries: 2700 }
}

expect space_needed(1 << 56) == Space { pieces: 1 << 51, spine_entries: 1 << 51 }
expect "{space_needed(1)}" == "1 piece and 0 spine entries"

// Gives each element a value that no other element of any array has.
fn Heap.stamp(edit self, array: Array) {
  for index in 0..@length(array) { @set(array, index, array.serial * 1_000_000 + index) }
}

fn Heap.expect_stamped(self, array: Array) {
  for index in 0..@length(array) {
    expect @get(array, index) == array.serial * 1_000_000 + index
  }
}

test "neighboring arrays keep their own elements" {
  var heap = Heap.new(8)
  arrays = [0, 1, 32, 33, 96].map(length => heap.allocate(length))
  for array in arrays { heap.stamp(array) }
  for array in arrays { heap.expect_stamped(array) }
  expect arrays.map(array => heap.length(array)) == [0, 1, 32, 33, 96]
  expect heap.free_space().pieces == 0
}

test "an array that's too long is refused, and nothing changes" {
  var heap = Heap.new(each(0, 4))
  length = each(129, 1 << 56)
  before = copy heap
  expect heap.allocate(length) fails OutOfSpace { .. }
  expect heap == before
}
