# Notes

## Open questions
- **What should soundings with no area give?** If there are fewer than three distinct positions, or
  they all lie on one line, no triangles can use every position. SPEC.md is silent. The call fails,
  so that nobody takes an empty mesh for a finished one.
- **How large is the grid?** SPEC.md says only "an integer grid". A coordinate is any 32-bit signed
  integer, which spans 4,294 km in millimetres. Wider ones would double the memory for positions.
- **Must all of the rounds be on one triangulation?** SPEC.md asks for rounds of reservations across
  threads. Every insertion does claim its triangles, and retries if it loses. But most are in a tile
  that one thread owns, and only what the tiles leave is claimed from one thread to another. That's
  seven times as fast as sharing every round, in half the memory, and gives the same triangles.
- **May two winners border the same triangle?** SPEC.md has each insertion win all of its
  neighbours, as it does in the shared rounds. In a tile, two that only border the same triangle
  both go ahead, since they write different sides of it. Making one retry would give the same
  triangles in more rounds.

## Rules that must always hold
1. The same soundings give the same mesh, whatever the number of threads or their timing.
2. The triangles cover the survey's convex hull, with no gap, no overlap and no flat triangle.
3. No sounding is lost. Each one is a corner in the mesh, or is reported as a duplicate of a corner.
4. No sounding lies strictly inside any triangle's circumcircle, even on a regular grid.
5. Rounding never changes a decision about a line or a circle, and ties always go the same way.
6. Two million soundings mesh in seconds, and fifty million in minutes and several gigabytes.

## Other rules
- A sounding that lies on an edge of the hull is a corner too.
- Reordering the soundings changes only their indexes: the triangles come in the same order, and
  start at the same corners.
- That order has no other meaning. It changes if a sounding is added or the origin moves, and may
  change between versions, so compare two surveys' triangles as sets.
