# arraylets
A garbage-collected heap for a program that runs for years, such as a kiln's controller, and now and
then needs a long array. Scattered free space can't deny it one.

All data is kept in equal pieces of 32 elements, which never move. An array gets a contiguous run of
pieces if there is one. Otherwise it gets any free pieces, and a *spine* that lists them. Pieces are
marked and swept, and spines are copied between the halves of a small area of their own, all in
steps as short as you like.

## Using it
Add the package with `stet add DIR kiln/arraylets`, where DIR is this folder.

```stet
import kiln/arraylets { Heap, space_needed }

fn main() {
  var heap = Heap.new(4096)  // 4,096 pieces hold 1 MiB.
  zones = heap.allocate(12, :links)  // A new array is held until you release it.

  readings = heap.allocate(86_400)
  heap.set_link(zones, 0, readings)
  heap.release(readings)  // The link keeps it alive now.

  for second in 0..86_400 {
    heap.set(readings, second, 1180)
    _ = heap.step(50)  // Collect a little in each pass of the control loop.
  }

  Console.print("{heap.get(readings, 86_399)}")  // 1180
  Console.print("{space_needed(86_400)}")  // 2,700 pieces and 2,700 spine entries

  heap.set_link(zones, 0, none)
  heap.collect()
  Console.print("{heap.has(readings)}")  // false
}
```

demo/main.stet fragments a heap, and then fits a long array into it. Build it with
`stet build demo/main.stet -o tmp/demo`, and run `tmp/demo`.

| Call | What it does |
|-|-|
| `Heap.new(pieces, spine_entries)` | Makes a heap. Leave out `spine_entries`, and they never run out before the pieces do. |
| `allocate(length, kind)` | Makes a held array of `:numbers` (Ints, the default) or `:links`, or fails with `OutOfSpace`. |
| `get`, `set`, `get_link`, `set_link` | Read or write one element. Numbers start as 0, and links as none. |
| `as_slice(array)` | Lends all its numbers, if it's contiguous. |
| `slice_from(array, index)` | Lends the numbers that lie side by side from that index, in any array of numbers. |
| `hold(array)`, `release(array)` | Add or remove a hold. Held arrays stay alive, with all that their links lead to. |
| `step(budget)` | Does at most that many units of collection, and returns true if a cycle ended. |
| `collect()` | Reclaims all garbage, in one pause. |
| `has`, `length`, `kind`, `is_contiguous`, `is_held` | Describe an array. |
| `free_space()`, `capacity`, `phase()` | Describe the heap. |

**An `Array` in a variable of yours doesn't keep it alive.** Hold it, or link to it, before the next
step. Use an `Array` only with the heap that made it, which isn't checked.

## Planning space and time
- **An array** of length n takes ⌈n / 32⌉ pieces, and at least one. If they're scattered, it also
  takes a spine entry for each. `space_needed(n)` gives both numbers.
- **A heap** takes about 293 bytes for each piece, of which 256 are elements, and 8 for each spine
  entry. It can have up to 2^31 - 1 of each.
- **Allocating** takes time to clear the pieces, and never collects. If it fails, garbage may have
  the space, so call `collect` and ask again, as the demo does.
- **A unit of collection** visits one array, follows one link, frees one piece or copies one spine
  entry. A cycle takes at most 4 × the heap's pieces + 3 units, and one more for each element of the
  link arrays that the heap had when it began. An array is reclaimed by the end of the first cycle
  that begins after it was dropped.

In bench/main.stet, on a heap of a million pieces, a read or write in a loop over one cached array
took about 0.7 ns if it was contiguous and 1 ns through a spine, against 0.6 ns for a List. Replacing
a one-piece array and doing 16 units of collection took 300 to 400 ns.

## What's proved, and what's tested
These are proved, for calls that return:
- An allocation succeeds if `free_space()` covers `space_needed(length)`, and one that fails changes
  nothing. One that succeeds lowers `free_space()` by exactly the amounts given above.
- A read just after a write finds what was written, in every state of the collector.
- A step of the collector never changes what any piece holds.
- Copying the next part of a spine leaves readers the same pieces, if the earlier parts are intact,
  and writes nothing outside the new spine. That they stay intact between steps, and that the
  collector copies the right spines, is only tested.
- `allocate`, `step`, and reading or writing an element never ask the system for memory.

These are only tested, mostly by running random programs beside a plain model:
- The pieces that are counted as free really are, so arrays never overlap, and an element keeps its
  value through other writes, allocations and collections.
- An array that can be reached is never collected, and all other space comes back.
- An array is contiguous whenever a long enough run is free.
- A step keeps to its budget, and a cycle to the limit above.
- Slices have the right elements, and correct use never panics.

Reading or writing an element has no loop: it finds the element by the array's header and at most
one spine entry. That's how it's built and was timed, but no claim states it.

These are checked on every call, and panic: an index out of range, an array that has been collected,
an array of the wrong kind, and a `release` without a hold.
