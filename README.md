# estuary

A Stet package that turns soundings on an integer grid into their Delaunay triangulation, on all
cores. The same soundings give the same mesh on any number of threads.

## Using it

Add it to your program with `stet add PATH/TO/THIS/FOLDER survey/estuary`.

```stet
import survey/estuary { Point }

fn main() {
  soundings = [
    Point { x: 0, y: 0 },
    Point { x: 10, y: 0 },
    Point { x: 10, y: 10 },
    Point { x: 0, y: 10 },
    Point { x: 10, y: 0 },
  ]

  mesh = estuary.triangulate(soundings)
  for triangle in mesh.triangles { Console.print("corners {triangle}") }
  for duplicate in mesh.duplicates { Console.print("{duplicate.index} repeats {duplicate.first}") }
}
```
```text
corners [3, 1, 2]
corners [0, 1, 3]
4 repeats 1
```

- **Positions** can be any i32. Keep depths in a list of your own, in the same order.
- **A triangle** is three indexes into the soundings, counterclockwise when x points east and y north.
- **Duplicates.** The first sounding at a position is the one in the mesh. Each later one is listed
  in `mesh.duplicates`, in order, with the index of that first one.
- **Ties.** Where four or more soundings lie on an empty circle, the corner with the greatest x, and
  then the greatest y, is cut off first. So a grid's diagonals all run from north-west to south-east.
  Reordering the soundings or moving the origin gives the same triangles.
- **It fails** with `:no_area` unless there are three soundings that aren't on one line, and with
  `:too_many_soundings` if there are more than 536,870,912.

Set `STET_CORES` to limit the threads. The demo charts a small survey, and the benchmark meshes a
large one of a shape from checks/surveys.stet. With `--audit` it also checks the mesh.

    stet build demo/main.stet -o tmp/demo && tmp/demo > tmp/chart.svg
    stet build bench/main.stet -o tmp/bench && tmp/bench estuary 2000000 --audit

| Made-up estuary | One thread | Four threads | Peak memory, with the input |
|-|-|-|-|
| 2 million soundings | 2.2 s | 0.7 s | 0.14 GB |
| 50 million | 70 s | 14 to 25 s | 3.4 GB |

Those are from a shared virtual machine. Soundings on a few long straight lines take up to three
times as long, and can take nearly twice the memory.

## How it works

The soundings are sorted along a Hilbert curve (curve.stet), and inserted from coarse to fine, about
a thousand in each round (rounds.stet). Each insertion finds the triangles that it would replace
(triangulation.stet), and posts its edits to the owners of those triangles and their neighbours. An
owner grants each triangle by a fixed priority. Insertions that win everywhere are applied, and the
rest try again. The division of work depends on the number of soundings, and never on the threads.

## What's proved, and what's tested

**Proved,** for all coordinates (geometry.stet):
- The orientation and in-circle tests agree with exact arithmetic, and never overflow.
- Ties are consistent. Of a convex quadrilateral's two diagonals, the in-circle test accepts exactly
  one, whichever triangle it's asked about and whichever corner comes first.

**Only tested:**
- The triangles cover the hull once, use every position and have empty circumcircles, and duplicates
  are reported rightly. An audit with its own arithmetic checks that on generated soundings, on nine
  shapes of survey, and on the full fifty million (slow/full_estuary.sh).
- Ties go the way that's described above, compared with a brute-force model on small inputs.
- The output is identical on one to four threads (test/threads.sh). Many simultaneous insertions
  give the same triangles as one at a time, and the soundings' order and origin don't change them.

**Checked at run time:** indexes and sums outside geometry.stet that the compiler couldn't prove.
Time and memory are only measured.
