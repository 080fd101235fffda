# Notes

## Open questions
None.

## Rules that must always hold
1. Scattered space never denies me. If enough pieces and spine space are free, I get my array. If
   the extra pieces are free, it grows, up to its maximum, however full the spine area is. If I'm
   refused, nothing has changed.
2. An array takes exactly the space that I worked out from its length, and its maximum if it has
   one.
3. I read what I last wrote, whatever the collector is doing, even while a spine is half copied.
   Resizing, appending and finishing never change or move an element that the array keeps, or any
   other array's. A copy changes only the target's stretch, and even with an overlap, I get what I'd
   get if the source's stretch had first been set aside.
4. An array that I can still reach is never collected, and its pieces never move.
5. All the space of an array that I can't reach comes back, so the heap can run for years.
6. If a long enough run of pieces is free, my array is contiguous. This doesn't cover an array with
   a maximum above 32, which always has a spine.
7. A read or a write takes a fixed few steps, and the collector does no more work than I allow it.
8. Once I have my heap, it never needs more of the system's memory. The limit is that Stet may
   copy a heap's memory when I give it away to be shared, by freezing it or by passing it through a
   `shared` or `locked` type's port. I avoid that by lending it, by having that type hold it from
   the start, or by freezing it only in `main`'s own task.
9. There's only ever one of each heap that I make, so a write can't go to a copy.
10. My heaps stay apart. Each has the id that I chose, and an array from a heap with another id
    never reads, changes or keeps alive anything in this one. Whatever the ids, a copy from another
    heap panics if any link in the stretch isn't none.
11. A program that imports the package and uses it correctly can be released, with no warning.

## Other rules
- A dropped array can still be used, held or linked to while `has` is true of it, and then all that
  it links to is alive too.
- When marking ends, `has` turns false for all dead arrays and their spine space is free. Their
  pieces come back as the sweep reaches them.
- A step stops when its cycle ends, even with budget left. A budget of 0 does nothing.
- An array keeps its layout for life, except that one that's finished with one piece becomes
  contiguous.
- Growing past the maximum is a failure, and never a panic, however large the length is.
- A link that's copied onto itself still counts as linking to its target, and one that a copy
  overwrites counts as set to none. A copy doesn't keep its source or its target alive.
- Misuse panics even if the call would also have failed or done nothing. That covers appending a
  collected array to a full one, a copy of 0 elements, and asking for too long an array with no
  allocations left.
