// A tunnel kiln's controller keeps records for a random sample of the cars that go through it. They
// end up all over its memory, and then it needs one long array for a day's temperatures.

import arraylets { Array, Heap, space_needed }
import random

const sample_size = 200
const cars = 100_000
const readings_in_a_day = 8640

// How much the collector may do in each pass of the control loop.
const budget = 40

// Records a car in place of an earlier one, whose record becomes garbage.
fn record_car(edit heap: Heap, sample: Array, slot: Int, car: Int) {
  record = heap.allocate(8 + car % 40)
  heap.set(record, 0, car)
  heap.set_link(sample, slot, record)
  heap.release(record)  // The link keeps it alive from here on.
}

fn main() {
  var heap = Heap.new(560, id: 1), rng = random.new(1)
  sample = heap.allocate(sample_size, :links)
  for car in 0..cars {
    record_car(edit heap, sample, rng.below(sample_size), car)
    _ = heap.step(budget)
  }

  // If there's no room, garbage may have it, so collect and ask once more.
  day = heap.allocate(readings_in_a_day) catch _ {
    heap.collect()
    heap.allocate(readings_in_a_day)
  }

  layout = if heap.is_contiguous(day) { "in one run" } else { "scattered among the records" }
  Console.print("A day's readings need {space_needed(readings_in_a_day)}.")
  Console.print("After {cars.with_commas()} cars they still fit, {layout}.")

  // The collector keeps copying the array's spine while the readings come in.
  for index in 0..readings_in_a_day {
    heap.set(day, index, 1150 + index % 61)
    _ = heap.step(budget)
  }

  var total = 0
  for index in 0..readings_in_a_day { total += heap.get(day, index) }
  Console.print("The mean was {total / readings_in_a_day} °C.")

  heap.release(day)
  heap.release(sample)
  heap.collect()
  Console.print("With everything released, {heap.free_space()} are free.")
}
