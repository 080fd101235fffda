# Notes

## Open questions
None.

## Rules that must always hold
1. If enough pieces and spine space are free, I get my array, however scattered the pieces are. If
   I'm refused, nothing has changed.
2. An array takes exactly the space that I worked out from its length, and its maximum if it has
   one.
3. I read what I last wrote, whatever the collector is doing, even while a spine is half copied.
4. An array that I can still reach is never collected, and its pieces never move.
5. All the space of an array that I can't reach comes back, so the heap can run for years.
6. If a long enough run of pieces is free, my array is contiguous. This doesn't cover an array with
   a maximum above 32, which always has a spine.
7. A read or a write takes a fixed few steps, and the collector does no more work than I allow it.
8. Once I have my heap, it never needs more of the system's memory. The limit is that Stet may
   copy a heap's memory when I give it away to be shared, by freezing it or by passing it through a
   `shared` or `locked` type's port. I avoid that by lending it, by having that type hold it from
   the start, or by freezing it only in `main`'s own task.
9. There's only ever one of each heap that I make, so a write can't go to a copy.
10. An array from a heap with another id never reads, changes or keeps alive anything in this one.
11. Resizing, appending and finishing never change or move an element that the array keeps, or any
    other array's, whatever the collector is doing.
12. If the extra pieces are free, my array grows, up to its maximum, however scattered they are and
    however full the spine area is. If I'm refused, nothing has changed.
13. A copy changes no element outside the target's stretch.
14. An overlap never garbles a copy: I get what I'd get if the stretch had first been set aside.
15. No heap has an id that I didn't choose.
16. A program that imports the package and uses it correctly can be released.
17. A copy from another heap panics if any link in the stretch isn't none, whatever the ids.

## Other rules
- An array holds 64-bit integers or links, 32 to a piece.
- A contiguous array uses no spine space, so it can be allocated even when the spine area is full.
- An allocation never collects, so garbage isn't free space until the collector has reclaimed it.
- Holds are counted, so an array needs one `release` for its allocation and one for each `hold`.
- A dropped array can still be used, held or linked to while `has` is true of it, and then all that
  it links to is alive too.
- When marking ends, `has` turns false for all dead arrays and their spine space is free. Their
  pieces come back as the sweep reaches them.
- An array keeps its layout for life, except that one that's finished with one piece becomes
  contiguous.
- An array with a maximum takes the pieces for its length, and the spine entries for its maximum.
  The default number of spine entries only outlasts the pieces in a heap that has had no such array.
- Growing never collects, and adds zeros or none. Going past the maximum is checked before space,
  and is a failure however large the length is.
- Shrinking frees the spare pieces at once, and a link that's cut off counts as set to none.
- Finishing can't fail. Its spare spine entries are free by the time that marking next ends.
- Room that an array hasn't grown into costs the collector no units. Each piece and each link that
  growth adds during a cycle may cost it one.
- Misuse panics even if the call would also have failed, as when a collected array is appended to a
  full one.
- Copying a link counts as linking to its target, even onto itself, and one that's overwritten
  counts as set to none. A copy doesn't keep its source or its target alive.
- A copy of 0 elements is checked for misuse like any other.
- With no allocations left, `allocate` panics even if it would have been refused. A refused
  allocation doesn't use one up.
- A step stops when its cycle ends, even with budget left. A budget of 0 does nothing.
