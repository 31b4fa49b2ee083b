# estuary

A Stet package that turns soundings on an integer grid into their Delaunay triangulation, on all
cores. The same soundings give the same mesh on any number of threads.

## Using it

Add it to your program with `stet add PATH/TO/THIS/FOLDER survey/estuary`.

```stet
import survey/estuary { Point }

fn main() {
  soundings = [
    Point { x: 0, y: 0 },
    Point { x: 10, y: 0 },
    Point { x: 10, y: 10 },
    Point { x: 0, y: 10 },
    Point { x: 10, y: 0 },
  ]

  mesh = estuary.triangulate(soundings)
  for triangle in mesh.triangles { Console.print("corners {triangle}") }
  for duplicate in mesh.duplicates { Console.print("{duplicate.index} repeats {duplicate.first}") }
}
```
```text
corners [3, 1, 2]
corners [0, 1, 3]
4 repeats 1
```

- **Positions** can be any i32. Keep depths in a list of your own, in the same order.
- **A triangle** is three indexes into the soundings, counterclockwise when x points east and y north.
- **Duplicates.** The first sounding at a position is the one in the mesh. Each later one is listed
  in `mesh.duplicates`, in order, with the index of that first one.
- **Ties.** Where four or more soundings lie on an empty circle, the corner with the greatest x, and
  then the greatest y, is cut off first. So a grid's diagonals all run from north-west to south-east.
  Reordering the soundings or moving the origin gives the same triangles.
- **It fails** with `:no_area` unless there are three soundings that aren't on one line, and with
  `:too_many_soundings` if there are more than 536,870,912.

Set `STET_CORES` to limit the threads. The demo charts a small survey, and the benchmark meshes a
large one of a shape from checks/surveys.stet. With `--audit` it also checks the mesh.

    stet build demo/main.stet -o tmp/demo && tmp/demo > tmp/chart.svg
    stet build bench/main.stet -o tmp/bench && tmp/bench campaign 2000000 --audit

| Made-up survey of swaths, flats and lines | One thread | Four threads | Peak memory, with the input |
|-|-|-|-|
| 2 million soundings | 0.3 s | 0.11 s | 0.08 GB |
| 50 million | 6.8 s | 1.8 to 2.2 s | 1.65 GB |

The input and the result are 1.6 GB of that. The times are from a shared virtual machine with
AVX-512, and are about 1.6 times as long with only AVX2. Fifty million in a random order take 3.4 s
and 2.5 GB. Soundings that tiles can't help with, such as a few long lines or a thin scatter over
the whole grid, take 6 to 25 times as long as a survey, and 2 to 4 times the memory.

## How it works

Every sounding is inserted in rounds, by deterministic reservations. An insertion finds the
triangles that it would replace, and claims them and their neighbours with a fixed priority. Those
that win everywhere are applied, and the rest try again. The rounds come in two sizes.

- **Tiles.** The grid is halved until a cell has at most 16,380 soundings (regions.stet), which fit
  in one core's cache. One thread owns that cell's triangles, and runs up to 64 insertions in each
  round, side by side in vectors (tile_rounds.stet). A triangle whose circle stays inside the cell
  is finished, and is written straight into the result. The corners of the others, about one
  sounding in fourteen, are meshed again with those of the neighbouring cells.
- **Shared rounds.** What's left, about one in five hundred, goes into one triangulation that all
  threads share (rounds.stet). Each insertion posts its claims and edits to the owners of the
  triangles.

Both insert from coarse to fine along a Hilbert curve (curve.stet). The division of work depends on
the soundings' positions, and never on the threads. Tiles try each test in floats first, and accept
the answer only where rounding can't have changed it (rows.stet).

## What's proved, and what's tested

**Proved,** for all coordinates (geometry.stet):
- The integer orientation and in-circle tests agree with exact arithmetic, and never overflow.
- Their ties are consistent. Of a convex quadrilateral's two diagonals, the in-circle test accepts
  exactly one, whichever triangle it's asked about and whichever corner comes first.

The shared rounds use those for every decision, but tiles only for what floats can't settle.

**Only tested:**
- The tiles' tests in floats, which make most of the decisions, agree with the proved ones, ties
  included. Their test of whether a circle stays inside a cell agrees with one in big integers.
- The triangles cover the hull once, use every position and have empty circumcircles, and duplicates
  are reported rightly. An audit with its own arithmetic checks that on generated soundings, on ten
  shapes of survey, and on the full fifty million (test/full_estuary.sh).
- Tiles of any size give the same triangles and duplicates as the shared rounds alone.
- Ties go the way that's described above, compared with a brute-force model on small inputs.
- The output is identical on one to four threads (test/threads.sh). Many simultaneous insertions
  give the same triangles as one at a time, and the soundings' order and origin don't change them.

**Checked at run time:** indexes and sums outside geometry.stet that the compiler couldn't prove.
Time and memory are only measured.
