# Notes

## Open questions
- **Should a heap refuse another heap's array?** SPEC.md doesn't say, and here it can't tell. The
  first arrays of two new heaps are equal, so a write with one, through the other heap, silently
  changes that heap's array. To refuse it, each heap needs an id. Either the caller passes one to
  `Heap.new`, or the package gets a source of random numbers, which every user would have to grant.
- **Does a contiguous array use spine space?** SPEC.md says that the space follows exactly from the
  length, and also that an array may be contiguous. Here the pieces are the same either way, and a
  contiguous array has no spine. So it can be allocated even when the spine area is full.
- **Should an allocation collect when it finds no room?** Here it never does, since that would be a
  long pause at a time that the controller didn't choose. It fails, and the caller may collect and
  ask again. So garbage isn't "free" until the collector has reclaimed it.
- **What is an element, and how large is a piece?** SPEC.md doesn't say. Here an array holds either
  64-bit integers or links to other arrays, and a piece holds 32 elements.

## Rules that must always hold
1. If enough pieces and spine space are free, I get my array, however scattered the pieces are. If
   I'm refused, nothing has changed.
2. An array takes exactly the space that I worked out from its length.
3. I read what I last wrote, whatever the collector is doing, even while a spine is half copied.
4. An array that I can still reach is never collected, and its pieces never move.
5. All the space of an array that I can't reach comes back, so the heap can run for years.
6. If a long enough run of pieces is free, my array is contiguous.
7. A read or a write takes a fixed few steps, and the collector does no more work than I allow it.
8. Once I have my heap, it never needs more of the system's memory.
9. There's only ever one of each heap that I make, so a write can't go to a copy.

## Other rules
- Holds are counted, so an array needs one `release` for its allocation and one for each `hold`.
- A dropped array can still be used, held or linked to while `has` is true of it, and then all that
  it links to is alive too.
- When marking ends, `has` turns false for all dead arrays and their spine space is free. Their
  pieces come back as the sweep reaches them.
- An array keeps its layout for life. A scattered one never becomes contiguous.
- A step stops when its cycle ends, even with budget left. A budget of 0 does nothing.
