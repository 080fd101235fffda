# Notes

## Open questions
- **Is a warning enough for a heap that's passed through a shared type's port?** Stet's runtime may
  copy the memory of such an argument or result, even a unique one. No write can go to the wrong
  copy, but the process needs room for both, against rule 8. Stet only refuses that for a type that
  holds a `check`, which no shared type could keep either. So here it builds, and README.md warns.

## Rules that must always hold
1. If enough pieces and spine space are free, I get my array, however scattered the pieces are. If
   I'm refused, nothing has changed.
2. An array takes exactly the space that I worked out from its length.
3. I read what I last wrote, whatever the collector is doing, even while a spine is half copied.
4. An array that I can still reach is never collected, and its pieces never move.
5. All the space of an array that I can't reach comes back, so the heap can run for years.
6. If a long enough run of pieces is free, my array is contiguous.
7. A read or a write takes a fixed few steps, and the collector does no more work than I allow it.
8. Once I have my heap, it never needs more of the system's memory.
9. There's only ever one of each heap that I make, so a write can't go to a copy.
10. An array from a heap with another id never reads, changes or keeps alive anything in this one.

## Other rules
- An array holds 64-bit integers or links, 32 to a piece.
- A contiguous array uses no spine space, so it can be allocated even when the spine area is full.
- An allocation never collects, so garbage isn't free space until the collector has reclaimed it.
- Holds are counted, so an array needs one `release` for its allocation and one for each `hold`.
- A dropped array can still be used, held or linked to while `has` is true of it, and then all that
  it links to is alive too.
- When marking ends, `has` turns false for all dead arrays and their spine space is free. Their
  pieces come back as the sweep reaches them.
- An array keeps its layout for life. A scattered one never becomes contiguous.
- A step stops when its cycle ends, even with budget left. A budget of 0 does nothing.
