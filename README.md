# arraylets
This package is a garbage-collected heap for a program that runs for years, such as a kiln's
controller, and now and then needs a long array. If enough space is free you get your array, however
scattered that space is.

All data is kept in equal *pieces* of 32 elements, which never move. An array gets a contiguous run
of pieces if there is one. Otherwise it gets any free pieces, and a *spine* that has an entry for
each. The collector works in *cycles*, in steps as short as you like. A cycle first marks the arrays
that you can still reach. Then it sweeps up the pieces of the others, and packs the spines together
in a small area of their own.

## Making, using and dropping an array
Add the package to your project with `stet add DIR kiln/arraylets`, where DIR is this folder. Then
save this as src/main.stet, build it with `stet build`, and run `tmp/main`. It prints the three
answers in its comments.

```stet
import kiln/arraylets { Heap, space_needed }

fn main() {
  var heap = Heap.new(4096, id: 1)  // 4,096 pieces hold 1 MiB.
  zones = heap.allocate(12, :links)  // A new array is held until you release it.

  readings = heap.allocate(86_400)
  heap.set_link(zones, 0, readings)
  heap.release(readings)  // The link keeps it alive now.

  for second in 0..86_400 {
    heap.set(readings, second, 1180)
    _ = heap.step(50)  // Collect a little in each pass of the control loop.
  }

  Console.print("{heap.get(readings, 86_399)}")  // 1180
  Console.print("{space_needed(86_400)}")  // 2,700 pieces and 2,700 spine entries

  heap.set_link(zones, 0, none)
  heap.collect()
  Console.print("{heap.has(readings)}")  // false
}
```

An array holds either numbers, which are 64-bit Ints, or *links*, each of which is another array or
none. It stays alive while it's *held*, or while links lead to it from one that is. Holds are
counted, so an array needs one `release` for its allocation and one for each `hold`.

**An `Array` in a variable of yours doesn't keep it alive.** Hold it, or link to it, before the next
step.

demo/main.stet fragments a heap, and then fits a long array into it. Build it with
`stet build demo/main.stet -o tmp/demo`, and run `tmp/demo`.

## A log that grows
An array with a maximum grows and shrinks in place. It stays the same array, with its holds and the
links to it, and its elements are never copied.

```stet
import kiln/arraylets { Heap }

fn main() {
  var heap = Heap.new(4096, id: 1)
  log = heap.allocate(0, maximum: 86_400)  // It takes 1 piece and 2,700 spine entries.

  for second in 0..30_000 {
    heap.append(log, 20 + second / 25)  // It takes another piece for every 32 readings.
    _ = heap.step(50)
  }

  heap.resize(log, 29_000)  // The 31 pieces that it no longer needs are free at once.
  heap.finish(log)  // Now it's an ordinary array, of 907 pieces.
  heap.collect()  // Steps would do too, by the end of the next cycle to begin.

  Console.print("{heap.get(log, 28_999)}")  // 1179
  Console.print("{heap.free_space()}")  // 3,189 pieces and 3,189 spine entries
}
```

Growing needs only free pieces, wherever they are, and never collects. If there are too few,
`OutOfSpace` gives the extra pieces that it needs. New elements are zeros or none, and a link that's
cut off counts as one that was set to none.

An array with a maximum of 32 or less is contiguous. Any other has a spine from the start, and is
refused without the entries for it, even if a run is free. Once it's finished, it's contiguous if it
has just one piece.

**To work out the spine entries for several logs,** add up `space_needed(0, maximum).spine_entries`
for all that you'll have at once. Count a dropped log until it's collected, and a finished one until
the end of the first cycle that begins afterwards. Your other arrays never need more than an entry
for each piece, so add the heap's pieces to be sure. For three logs of up to 86,400 readings:

```stet
spine_entries = 3 * space_needed(0, 86_400).spine_entries + 4096  // 8,100 + 4,096
var heap = Heap.new(4096, spine_entries, id: 1)
```

## Copying a stretch
`copy_elements(source, from, target, to, count)` makes the `count` elements of `target` from index
`to` read as those of `source` from index `from` did before the call. This keeps only the last hour
of a log, and then files it in a second heap:

```stet
import kiln/arraylets { Heap }

const hour = 3600

fn main() {
  var heap = Heap.new(4096, id: 1), archive = Heap.new(4096, id: 2)
  log = heap.allocate(0, maximum: 86_400)
  for second in 0..10_000 { heap.append(log, second) }

  kept = min(heap.length(log), hour)
  heap.copy_elements(log, heap.length(log) - kept, log, 0, kept)
  heap.resize(log, kept)
  Console.print("{heap.get(log, 0)}")  // 6400

  firing = archive.allocate(kept)
  archive.copy_elements(log, 0, firing, 0, kept, source_heap: heap)  // Call the target's heap.
  Console.print("{archive.get(firing, kept - 1)}")  // 9999
}
```

Both arrays are numbers, or both are links, in any layout. They may be the same array, and the
stretches may overlap in either direction. Each stretch has to end within its array's present
length, since a copy never grows one. A count of 0 does nothing, and its index may equal the length.

A copy works at any point in a cycle. It takes no space, changes no length and no hold, and never
collects. Copying a link counts as linking to its target. A `source_heap` is only read.

**A link can't lead to another heap's array.** So a copy of links from another heap panics, unless
all those in the stretch are none.

## All the calls
| Call | What it does |
|-|-|
| `Heap.new(pieces, spine_entries, id)` | Makes a heap. Leave out `spine_entries`, and they never run out before the pieces do, unless the heap has had an array with a maximum. You have to give an `id`, from 0 to 2^32 - 1. |
| `allocate(length, kind, maximum)` | Makes a held array of `:numbers` (Ints, the default) or `:links`, or fails with `OutOfSpace`. Give it a `maximum` if it's to grow or shrink. |
| `resize(array, length)` | Sets the length of an array that has a maximum, or fails with `PastMaximum` or else `OutOfSpace`. |
| `append(array, number)`, `append_link(array, link)` | Grow it by one element and write there, or fail as `resize` does. |
| `finish(array)` | Takes away its maximum, in a fixed few steps. It can't fail. |
| `get`, `set`, `get_link`, `set_link` | Read or write one element. Numbers start as 0, and links as none. |
| `copy_elements(source, from, target, to, count, source_heap)` | Copies a stretch of elements. Give `source_heap` only if the source is in another heap. |
| `as_slice(array)` | Lends all its numbers, if it's contiguous. |
| `slice_from(array, index)` | Lends the numbers that lie side by side from that index, in any array of numbers. |
| `hold(array)`, `release(array)` | Add or remove a hold. Held arrays stay alive, with all that their links lead to. |
| `step(budget)` | Does at most that many units of collection, and returns true if a cycle ended. |
| `collect()` | Reclaims all garbage, in one pause. |
| `has`, `length`, `maximum`, `kind`, `is_contiguous`, `is_held` | Describe an array. |
| `allocations_left()`, `holds_left(array)` | Say how far the heap's allocations, or an array's holds, are from the limit of 2^56. |
| `free_space()`, `capacity`, `id`, `phase()` | Describe the heap. |

## Planning space and time
- **An array** of length n takes ⌈n / 32⌉ pieces, and at least one. If they're scattered, it also
  takes a spine entry for each. `space_needed(n)` gives both numbers.
- **An array with a maximum** of m takes the pieces for its present length. If m is above 32, it
  also takes ⌈m / 32⌉ spine entries. `space_needed(n, m)` gives both numbers.
- **A heap** takes about 301 bytes for each piece, of which 256 are elements, and 8 for each spine
  entry. It can have up to 2^31 - 1 of each. `Heap.new` takes all of that memory and writes to it,
  so a heap that's too large for the machine stops the program at the start.
- **Allocating** takes time to clear the pieces, and never collects. If it fails, garbage may have
  the space, so call `collect` and ask again, as the demo does.
- **Resizing and appending** take time for what's added or removed, and not for the rest of the
  array.
- **Copying** takes time for the count, and not for the rest of either array.
- **A unit of collection** visits one array, follows one link, frees one piece or copies one spine
  entry. A cycle takes at most 4 × the heap's pieces + 3 units, and one more for each element of the
  link arrays that the heap had when it began. Each piece and each link that growth adds during it
  may take one more, and room that an array hasn't grown into takes none. An array is reclaimed by
  the end of the first cycle that begins after it was dropped, unless you hold or link to it, or to
  one that leads to it, in the meantime.

## Limits, and mistakes to avoid
**A mistake in a call panics.** These are checked on every call that they apply to:
- An index is out of range, or a length or a count is negative.
- An array has been collected, is of the wrong kind, or is from a heap with another id.
- You release an array that has no hold, or allocate or hold with none of the 2^56 left.
- You allocate a length above the maximum, or resize, append to or finish an array that has none.
- A copy's stretch ends past its array's length or has a link to another heap's array, or its arrays
  are of different kinds. A copy checks everything before it writes anything.

**Give each heap in a program its own id,** including one that replaces another, as in
`Heap.new(4096, id: 2)`. A program that makes a heap without one doesn't build. `has` is false for
an array that was made by a heap with another id, and every other call panics if it's given one,
except as a copy's source along with its heap. Arrays from heaps with different ids are never equal.
Heaps with the same id can't be told apart, so one may take the other's array for its own.

**There's only ever one of each heap.** You can lend it, return it, move it into a record or replace
it with a new one. A program that would copy it, or anything that holds it, doesn't build. Stet
makes one exception, for a test that says `copy`. An `Array` can be copied and compared.

**Stet may copy a heap's memory when you give the heap away to be shared,** by freezing it or by
passing it through a `shared` or `locked` type's port, in either direction. That goes for anything
that holds a heap too. Your program still sees one heap and loses no write, but needs room for two.

To avoid it, leave the heap where it is. Lend it to the tasks that read it, or have the `shared` or
`locked` type hold it from the start, and pass only arrays and numbers through its port. If you do
freeze one, do that in `main`'s own task, and not in an isolated task, a worker's job or a request.

**Your first release takes up to about a minute,** since it proves again those of the package's
claims that your program depends on.

## A controller that must not panic
With `must not panic` at the top of your program, a release has to prove that each call is correct.
A heap can make 2^56 allocations in its life, and an array can have 2^56 holds, and one more panics.
So where Stet can't count them for itself, check `allocations_left()` or `holds_left(array)` first:

```stet
must not panic

import kiln/arraylets { Heap }

fn main() {
  passes = Env.args().first()?.to_int() else return Log.line("Give the number of passes.")
  var heap = Heap.new(8, id: 1)
  for _ in 0..passes {
    if heap.allocations_left() == 0 { return Log.line("It's time for a new heap.") }
    readings = heap.allocate(100)
    heap.hold(readings)  // A new array has just one hold, so this needs no check.
    heap.release(readings)
    heap.release(readings)
    heap.collect()
  }

  Console.print("{heap.free_space()}")  // 8 pieces and 8 spine entries
}
```

The same goes for `must only panic explicitly`. A program with neither line needs no such check.

Stet follows a held array, with its kind and length, from one call to the next. For one that only a
link keeps alive, test `has` after a step. Give a function of your own a `require` for what it needs
of its arrays, as test/controller.stet does. A loop that steps, or changes which arrays there are or
their lengths, has to say what stays true of an array from before it:

```stet
for second in 0..86_400 {
  invariant heap.has(readings), heap.is_held(readings)
  invariant heap.kind(readings) == :numbers, heap.length(readings) == 86_400

  heap.set(readings, second, 1180)
  _ = heap.step(50)
}
```

## What's proved
These promises are proved for a heap of any size, and in every state of the collector.

### You get the space that's free
- **You get your array.** If `free_space()` covers `space_needed(length, maximum)`, `allocate`
  returns one. It's contiguous exactly when a long enough run of pieces is free and it has no
  maximum above 32, and then needs no spine space. An allocation that fails changes nothing.
- **A new array takes the space that you worked out.** `free_space()` falls by exactly
  `space_needed`, or by just the pieces if the array is contiguous. It starts as zeros or as links
  that are none, and shares no piece with another array.
- **Your array grows.** `resize` and both appends succeed exactly when the new length is within the
  maximum and the extra pieces are free. They take or free just the pieces that make the difference,
  and no spine entries. A call that fails changes nothing, and gives the right reason and numbers.
- **Finishing** leaves an array with no maximum, which is contiguous exactly if it has one piece.
  The spine entries that it gives up are free by the time that marking next ends, and after
  `collect`.
- **No free space is hidden.** At any point in a cycle, `free_space()` is all that the arrays don't
  use, less the pieces that are waiting to be swept and the spine entries that finished arrays have
  just given up. `OutOfSpace` has the true numbers.
- **Pieces run out first,** if you leave out `spine_entries` and have never allocated an array with
  a maximum in that heap.

### Your elements are safe
- **You read what you last wrote.** A write changes that one element, and no other of any array.
  After an allocation, a hold, a release, a step or `collect`, `get` and `get_link` answer as they
  did before for every array that's still there, even while its spine is half copied.
- **Resizing, appending and finishing disturb nothing.** The array keeps its holds, and each element
  that it keeps has the same value in the same place. New ones are zeros or none, or what you
  appended. Every other array is as it was, with its links.
- **A copy gives you the source's stretch as it was,** even if the stretches overlap or the source
  is in another heap. It changes no element outside the target's stretch, and no length, hold or
  free space. It collects nothing, and keeps no garbage alive but what the copied links lead to.
  One from another heap never returns if a link in the stretch isn't none, whatever the ids.
- **A slice is the array's own elements,** in order, up to its end, or to the end of a piece if it's
  scattered. `as_slice` lends one exactly when the array is contiguous. A write through a slice
  changes that one element, as `set` does.
- **No array is in two heaps with different ids.** A heap keeps the id that you gave it. `has` is
  never true of an array that a heap with another id made, and their arrays are never equal. Heaps
  that you give the same id aren't protected: a copy between them that leaves out `source_heap` may
  silently read the wrong array.

### The collector takes all the garbage, and nothing else
- **An array that you can reach is never collected,** and its pieces never move. A link never leads
  to a collected array, and `has` never turns true again for one.
- **All other space comes back.** After `collect`, the heap has exactly the arrays that could be
  reached. Whenever a cycle ends, all the space that the remaining arrays don't use is free,
  apart from the spine entries of any that you finished during its sweep.
- **Steps alone reclaim garbage.** An array that can't be reached when a cycle begins is gone when
  it ends, whatever you do between the steps, unless you hold or link to it, or to one that leads to
  it. Copying a link counts as linking.
- **A cycle ends** once its steps' budgets add up to the limit under "Planning space and time". Only
  growing an array during the cycle can raise that limit.

### A correct program doesn't panic
- **Correct use never panics** in `Heap.new`, `allocate`, `hold`, `release`, `step`, `collect`,
  resizing, appending, finishing, copying, reading or writing an element, or lending a slice.
  Running out of memory in `Heap.new` isn't covered.
- **The limit of 2^56 can be checked for.** `allocations_left()` starts there, and falls by one for
  each array that's allocated, and for nothing else. `holds_left` is 2^56 less the array's holds.
  Allocating or holding is only correct use, here and above, while there's one left.

## What's only tested
These three promises are proved only in part:
- **The budget.** The arrays that a step visits, the links that it reads, the pieces that it frees
  and the spine entries that it copies add up to no more than its budget. That each of those takes a
  short time is only tested.
- **A fixed few steps for an access.** A read or a write makes at most one lookup in a spine. That
  it does nothing else that takes long is only tested.
- **No more memory.** `allocate`, `step`, resizing, appending, finishing, copying, and reading or
  writing an element never call the system's allocator. That doesn't cover a JavaScript build. That
  the process doesn't grow after `Heap.new` is only tested, on Linux.

These aren't proved at all, and are only tested:
- Resizing, appending and copying take no time for the rest of the array, `finish` takes a fixed few
  steps, and unused room costs the collector no units.
- Each mistake in the list above panics. No proof shows that the checks catch every misuse.
- A program doesn't build if it would copy a heap, or make one without an id.
- The ways to share a heap that are advised above don't copy its memory. This is tested on Linux.
- A program that uses the package correctly can be released, with no warning.

## Working on the package
SPEC.md is the owner's brief, and NOTES.md has the rules that must always hold.

| Where | What's there |
|-|-|
| arraylets.stet | The types, the claims that always hold of a `Heap`, and the calls that allocate, hold, read and write. |
| allocation.stet, resizing.stet, copying.stet, collector.stet | One feature each. A call's claims are at its top, and a copy's are in `has_copied`. |
| heap/ | The map of free pieces, the spine area and the other modules that the heap is built from. |
| promises.stet, shapes.stet, work.stet | The words in the claims that callers rely on. |
| invariants.stet | The words in the other claims. |
| laws.stet | The promises that fit on no method, such as those about slices. |
| proofs/ | The heap's lemmas, by feature. common.stet has those that several use, and found/ is Stet's. |
| arraylets.tests, tests/ | Tests in Stet. The first sees private fields, and tests/model.tests runs random programs beside a plain model. |
| test/, slow/ | Scripts that build programs and run them. Each says at its top what it checks. |
| bench/, demo/ | Benchmarks, and the demo. |

Before a change lands, it has to pass `stet prove --thorough` and `stet test --thorough --scripts`.
`stet prove --list-claims` lists the claims. test/memory.stet and test/peaks.py are skipped except
on Linux, and test/work.py is skipped without valgrind.

**Run slow/releases.py after any change to a claim or a proof,** or to a program in this file. It
takes about 11 minutes, so those two commands only run it for test/controller.stet. It releases this
file's programs, and others that make each kind of call, with and without `must not panic`. Each is
in a new project, where Stet searches for the package's proofs afresh. It fails if there's a warning
or a long search, and the cure for a long search is a lemma. For the same reason, keep the older
steps that `stet prove --prune` would remove, unless slow/releases.py passes without them.

### How fast it is
In bench/main.stet, on a heap of a million pieces, a read or write in a loop over one cached array
took about 0.7 ns if it was contiguous and 1 ns through a spine, against 0.6 ns for a List.
Replacing a one-piece array and doing 16 units of collection took 300 to 400 ns. Appending a number
took about 10 ns, and resizing about 11 ns for each piece that it added and 45 ns for each it freed.
Copying a long stretch in the cache took about 0.1 ns a number if it was contiguous and 0.5 ns if it
was scattered, against 0.6 and 1.3 ns for a loop of `get` and `set`. For 256 MiB it took 0.35 to
0.65 ns. Links take as long, and more while the collector is marking.

test/work.py counts the instructions in each access and step of an optimized build, on arrays of up
to 2^17 pieces or links. It allows up to twice today's, which is 100 for an access, and 120 for a
unit of collection, or 1,500 in a cycle that frees pieces. It allows 300 for `finish` or an append,
and 2,500 for a call that takes or frees a piece. A copy of 1,000 elements may take 20 for each
number, or 100 for each link.
