# Reviews

## 2027-01-09, at 2150ce8
I found one bug, in using the package from another project. No call gave a wrong answer.

### Bug: a program that imports the package can't be released
**Input.** In an empty folder, run `stet new . tool` and `stet add DIR kiln/arraylets`, as README.md
says. Delete the starter's files in src/ and test/, save one of README.md's three programs as
src/main.stet, and run `stet release`.

**The right answer** is a release in out/. SPEC.md asks for "a package that other programs import",
these are its own examples, and `stet release` is how a Stet program ships.

**What it did.** Each exits with 1 and "The release wasn't built", because some of the package's
claims aren't proved there ("The search reached its limit"):

| Program in README.md | Claims that aren't proved, in deps/kiln.arraylets |
|-|-|
| Using it | heap/layout.stet:102 |
| A log that grows | heap/layout.stet:102, arraylets.stet:121, resizing.stet:193 |
| Copying a stretch | arraylets.stet:121, resizing.stet:193 |

`stet release --fresh` gives the same three results. A program that only calls `Heap.new(8)`,
`allocate`, `set`, `collect` and `get` fails as the first does, in `stet prove --thorough` too.
Copying this project's proofs/found/ into the caller's didn't help it.

`stet build` works for all three. `stet prove deps` passes in the small caller, and `stet release`
passes here, both for the package and for demo/main.stet. So only an importer sees the failure.

### Known gaps, for the owner to decide
1. **With the default ids, forgetting `source_heap` files the wrong numbers, silently.** Make `live`
   and `archive` by `Heap.new(8)`. The first array in `live` is `log`, which reads 1180, 1181, 1182.
   The first in `archive` reads 900, 901, 902, and its second is `firing`.
   `archive.copy_elements(log, 0, firing, 0, 3)` returns, and `firing` reads 900, 901, 902. Calling
   the source's heap by mistake can overwrite the log instead. README.md says to give each heap its
   own id, but the ticket says that such a copy panics, and it's now an easy slip. Should `id` be
   required?
2. **A heap that crosses a `locked` type's port needs room for two.** One of 309 MiB, passed from an
   isolated task, peaked at 619 MiB. NOTES.md has this as the limit of rule 8.
3. **Links can't be filed in an archive.** A copy from another heap panics if one link in the
   stretch isn't none. This is the open question in NOTES.md, and refusing looks right to me.
4. **A default heap can refuse a log while it's nearly empty.** `Heap.new(4096)` refuses a second
   empty log with a maximum of 86,400, though 4,095 pieces are free. The failure gives the true
   numbers, and README.md shows how to plan for it.

### What else I tried, from another project and in optimized builds
- README.md's three programs, which print what it says, and the demo. The third gets a `slow-guard`
  warning for its copy from another heap, though a copy of numbers has no links to check.
- 3,000 random programs on pairs of heaps beside a model of my own, with every element compared
  after each action. They had 0 to 129 pieces and spine entries, and favored the edges of pieces.
  They made 2.8 million copies, 1.2 million of them during marking, among resizes, finishes and
  dropped arrays. Nothing differed, nothing reachable was lost, and all garbage went on time.
- The least and greatest Ints as indexes and counts, lengths and budgets of 2^56 and beyond, and a
  collected array whose pieces had been reused. Each was answered, refused or panicked as it should.
- A heap with 2^31 - 1 spine entries (16 GiB), all in use, while copying, resizing and stepping. The
  most pieces that a heap allows don't fit this machine.
- Copies of up to 2^24 elements in both directions, contiguous, scattered and in shuffled pieces.
  Numbers always beat the loop, by 2.3 times or more, and 40 of them took under 25 ns at any size.
- Four tasks that copy, write and step through one `locked` heap. No write was lost.

## 2027-01-09, at ab9f726
A second review, of what the first didn't try: other kinds of build, slices, other ways to own a
heap, and long runs. I found one small bug, and no call gave a wrong answer. The first review's bug
is still there, and is the worse of the two.

### Bug: `Frozen.of` copies a whole heap in an isolated task or a worker
**Input.** Save this as src/main.stet in a project that has added the package, run `stet build`, and
measure the peak memory of tmp/main. `Frozen.of` is how Stet shares a large value that no longer
changes, such as a finished archive.

```stet
import kiln/arraylets { Heap }
import tasks

fn job() -> Int {
  var heap = Heap.new(1 << 20)
  log = heap.allocate(100)
  heap.set(log, 7, 1180)
  archive = Frozen.of(heap)
  archive.get(log, 7)
}

fn main() { Console.print("{tasks.isolated(job)}") }
```

**The right answer** is a peak of about 310 MiB, or a program that doesn't build. Rule 8 in NOTES.md
says that a heap never needs more memory once it's made, and README.md says that a program that
would copy one doesn't build. Both allow for a `shared` or `locked` type's port, but no heap crosses
one here.

**What it did.** It built with no warning, printed 1180, and peaked at 619 MiB. With 2^22 pieces it
peaked at 2,470 MiB, which is again twice the heap. With 2^20, `Frozen.of` took 76 to 383 ms. The
memory doubles too in a job of `tasks.workers`, and for a record that holds the heap. It stays at
310 MiB without `Frozen.of`, or if `main` calls `job` itself. So a controller with room for just one
heap could run out when it freezes it.

### A known gap, for the owner to decide
The first review's four still stand. This is a fifth:

5. **A controller that says `must not panic` can't be released,** even if it uses the heap
   correctly. I tried one that calls only `Heap.new`, `allocate`, `set`, `step` and `get`, in a
   subfolder of a scratch clone, where the first review's bug doesn't get in the way. `stet prove`
   proved the caller's own guards and claim, but said that a release rejects three of the package's:
   the count of 2^56 allocations or holds (allocation.stet:102), and two in the check for another
   heap's links (copying.stet:68 and 69). README.md names both gaps, but not this effect.

### What else I tried, from another project
- 300 random programs of 2,000 actions beside a model of my own, each built four ways: optimized,
  `--dev`, JavaScript and Wasm. They wrote, sorted and reversed through slices in mid-cycle, with
  numbers near 2^53 and both ends of Int. All four matched the model and each other, and got all
  their space back.
- Sixteen kinds of call on small and large heaps, from JavaScript and Wasm, and on a large one from
  Python. None took longer for the heap's size, and the Python process didn't grow.
- Keeping a slice across a collection, writing through a read-only or frozen heap, forging an
  `Array`, and giving a list's heap as its own `source_heap`. None of them builds. Copies between
  two heaps in one list or record, or from an optional one, were right.
- Peak memory with a heap in a Box or a failure, read from other cores, handed to a worker, folded
  over, or kept in a `shared` or `locked` type as README.md advises. None of those copied it.
- A link to another heap's array among 3 to 4 million nones, in development builds, which may skip
  long checks. The copy always panicked, even after many good ones.
- Ten years of daily logs, each appended to, cut to its last hour and finished, with README.md's
  plan for spine entries and only steps to collect. Nothing was refused, misread or leaked.
- A checkerboard heap, a ring of arrays and an array of 2^26 links, on up to 2^22 pieces. Time grew
  about in step with size, and the cycles that I counted kept to their limit. A log that's resized
  after every unit didn't stop a cycle from ending.
- `stet publish` passes, and bench/main.stet gives up to about twice README.md's times here.
