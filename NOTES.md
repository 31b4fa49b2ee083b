# Notes

## Rules that must always hold
1. The same soundings, lines and limit give the same mesh or the same refusal, whatever the number
   of threads or their timing.
2. The triangles cover the water exactly once, and none is flat, covers land or crosses a line. With
   no shores, the water is the survey's convex hull. Only a limit leaves any water unmeshed.
3. No sounding is lost. Each one is exactly one of a corner in the mesh, a duplicate, ashore and
   stranded. None is ashore if it has water beside it, even on an edge of the hull, so none is
   ashore with no shores. With no limit, none is stranded.
4. With no lines, no sounding lies strictly inside any triangle's circumcircle, even on a regular
   grid. With lines, every piece with water on either side is an edge, unless a limit took the
   triangles beside it. Where two triangles share any other edge, neither's circumcircle strictly
   holds the other's third corner.
5. Rounding never changes a decision about a line, a circle or a length, and ties always go the
   same way.
6. Two million soundings mesh in seconds, and fifty million in minutes and several gigabytes, even
   with a million steps, thousands of islands and steps that run the survey's whole length, and
   wherever one sounding is moved. Moving one sounding of two long rows by a unit at most triples
   their time.
7. A limit only takes away the triangles that have an edge longer than it, and strands the soundings
   that lose all of theirs. It never adds, reshapes or reorders a triangle, or changes which
   soundings are ashore or duplicates.

## Other rules
- Reordering the soundings changes only their indexes: the triangles come in the same order, and
  start at the same corners. That order has no other meaning. It changes if a sounding or a line is
  added or the origin moves, and may change between versions, so compare two surveys' triangles as
  sets.
- A line that has both an index past the end and too few positions is refused for its first such
  index.
- A crossing names the earlier of its two steps first, taking shores before breaklines.
