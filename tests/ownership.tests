// What a program can do with a heap without copying it. test/heap_is_unique.py has what it can't.

import arraylets { Heap, Space }

data Controller { heap: Heap }

test "a heap that's moved into a record keeps its arrays" {
  var heap = Heap.new(8, id: 0)
  array = heap.allocate(100)
  heap.set(array, 99, 1180)

  var controller = Controller { heap }
  _ = controller.heap.step(3)
  controller.heap.collect()
  expect controller.heap.get(array, 99) == 1180
  expect controller.heap.free_space() == Space { pieces: 4, spine_entries: 8 }
}
