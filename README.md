# estuary

A *sounding* is a measurement of the water's depth at one position. This Stet package joins a
survey's soundings into a mesh of triangles, from which a program can draw a chart or work out the
depth anywhere between them.

It's for hydrographers who compare surveys. If the same soundings could give two different meshes,
a change in the mesh might be mistaken for a change in the seabed. So the package uses all of a
machine's cores, but gives the same mesh every time, on any number of them. That mesh is the
*Delaunay triangulation*, in which no sounding lies inside the circle through any triangle's
corners. Two million soundings usually take under a second, and fifty million a few seconds.

It can mesh the soundings' *hull*, which is the smallest convex area that holds them all, or just
the water between shores. It can keep edges along *breaklines*, such as the side of a dredged
channel, and it can take a *limit* on an edge's length, to leave the survey's gaps unmeshed.

## What's proved, and what's only tested

That the mesh as a whole is right, and the same every time, is only tested. The tests check meshes
of up to fifty million soundings with an audit that does its own arithmetic.

| Promise | How it's known |
|-|-|
| The same input gives the same mesh on any number of threads. | It's only tested. |
| The triangles cover the water once, cover no land, and follow the shores and breaklines. | It's only tested. |
| The mesh is the Delaunay one, and repeated positions are reported rightly. | It's only tested. |
| Rounding never changes a decision about a line, a circle or a length. | It's proved of the arithmetic, under some conditions. The code that uses it is only tested. |
| A call that meshes the water lists each sounding that isn't a corner of its mesh. | It's proved, or with no shores and no limit, checked on every call. That those it calls ashore are on land is only tested. |
| A limit takes away just the triangles with a longer edge, and lists the soundings that lose all of theirs. | It's proved. |
| Too many soundings are refused, and so is a line with a bad index or too few positions. | It's proved. |
| Lines that cross between soundings are refused, and so is a survey with no area. | It's only tested. |
| A call ends without crashing, in about the time and memory given below. | It's only tested. |

[The last section](#the-proofs-and-tests-in-full) gives each proof's conditions.

## Meshing a survey

These commands make a new program and add this package to it. Adding it can take a couple of minutes
the first time.

    stet new charting tool empty
    cd charting
    stet add PATH/TO/THIS/FOLDER survey/estuary

Put this in src/main.stet, and `stet run` prints the lines that are shown under it. It meshes the
corners of a square, one of which was sounded twice.

```stet
import survey/estuary { Point }

fn main() {
  soundings = [
    Point { x: 0, y: 0 },
    Point { x: 10, y: 0 },
    Point { x: 10, y: 10 },
    Point { x: 0, y: 10 },
    Point { x: 10, y: 0 },
  ]

  mesh = estuary.triangulate(soundings)
  for triangle in mesh.triangles { Console.print("corners {triangle}") }
  for duplicate in mesh.duplicates { Console.print("{duplicate.index} repeats {duplicate.first}") }
}
```
```text
corners [1, 2, 3]
corners [0, 1, 3]
4 repeats 1
```

- **Positions** can be any i32. They're on a grid of whole numbers, in a unit that you choose,
  such as centimetres. Keep depths in a list of your own, in the same order.
- **A triangle** is three indexes into the soundings, counterclockwise when x points east and y north.
- **Duplicates.** The first sounding at a position is the one in the mesh. Each later one is listed
  in `mesh.duplicates`, in order, with the index of that first one.
- **Ties.** Where four or more soundings lie on an empty circle, the corner with the greatest x, and
  then the greatest y, is cut off first. So a grid's diagonals all run from north-west to south-east.
  Reordering the soundings or moving the origin gives the same triangles.
- **It fails** with `:no_area` unless there are three soundings that aren't on one line, and with
  `:too_many_soundings` if there are more than 536,870,912.
- **In a server's request,** Stet runs the call on one thread. The mesh is the same.

## Meshing only the water

`triangulate_water` also takes shores and breaklines. Each is a list of indexes into the soundings,
so add a shoreline's points to the soundings first. This lake has an island with a sounding on it.

```stet
import survey/estuary { Line, Point }

fn main() {
  lake = [Point { x: 0, y: 0 }, Point { x: 60, y: 0 }, Point { x: 30, y: 60 }]
  island = [Point { x: 15, y: 10 }, Point { x: 45, y: 10 }, Point { x: 30, y: 40 }]
  soundings = lake[..] + island + [Point { x: 30, y: 20 }]
  shores: List<Line> = [[0, 1, 2], [3, 4, 5]]
  breaklines: List<Line> = [[1, 3]]

  mesh = estuary.triangulate_water(soundings, shores, breaklines)
  Console.print("{mesh.triangles.size} triangles, and {mesh.ashore} ashore")
}
```
```text
6 triangles, and [6] ashore
```

- **A line** takes a straight *step* from each sounding to the next, and a shore also steps from its
  last to its first. A duplicate stands for the first sounding there, and a step of no length is
  ignored. A step is divided into *pieces* at each sounding that it passes exactly through. Lines
  may share pieces, and may touch or cross at a sounding. No point is added or moved.
- **Water** is wherever a ray crosses shores an odd number of times, counting a piece as often as
  shores run along it. So a shore inside another is an island, and one inside that is a pond. With
  no shores, it's the convex hull.
- **Edges.** Each piece with water on either side is an edge, and the others are left out. Across
  any other edge, no triangle's circumcircle strictly holds its neighbour's third corner, and ties
  go as above.
- **`mesh.ashore`** lists the soundings that are neither a corner nor a duplicate, in rising order.
  The duplicates are the same as `triangulate`'s, so one's `first` may be ashore.
- **Order.** Reordering or reversing lines, or starting a shore elsewhere, gives the same triangles.
  With no lines they're `triangulate`'s, in the same order.

It fails with the first of these that applies. Each is a `WaterError`, which prints as a sentence.
A line is named as `:shore(n)` or `:breakline(n)`. Lines and steps are counted from 0, and steps of
no length are counted too.

| Failure | When |
|-|-|
| `:too_many_soundings` | There are more than 536,870,912. |
| `:bad_line(BadLine { line, flaw })` | The flaw is `:index_past_end(index)`, or `:too_few_positions` if a shore has fewer than three distinct ones or a breakline fewer than two. It's the first such line, taking shores first. |
| `:no_area` | The soundings are all on one line. |
| `:crossing(Crossing { first, second })` | Two pieces cross between soundings, even on land. Each is named by its `Step { line, number }`. |
| `:no_area` | The shores enclose no water. |

## Leaving gaps unmeshed

Where the boat couldn't go, long triangles would show depths that nobody measured.
`triangulate_water_within` also takes a **limit**, the greatest length of an edge, as a whole number
of grid units that's zero or more. These two patches have a gap of 40 between them, and there's a
stray sounding far to the north.

```stet
import survey/estuary { Point }

fn main() {
  west = [(0, 0), (10, 0), (0, 30), (10, 30)]
  east = [(50, 0), (60, 0), (50, 30), (60, 30)]
  soundings = (west[..] + east + [(30, 90)]).map(((x, y)) => Point { x: i32(x), y: i32(y) })

  mesh = estuary.triangulate_water_within(soundings, shores: [], breaklines: [], limit: 32)
  for triangle in mesh.triangles { Console.print("corners {triangle}") }
  Console.print("{mesh.stranded} stranded")
}
```
```text
corners [1, 3, 2]
corners [0, 1, 2]
corners [6, 4, 5]
corners [6, 5, 7]
[8] stranded
```

- **The water is meshed as above,** and then each triangle with an edge longer than the limit is
  left out. Length is the straight distance, and an edge of exactly the limit is allowed. The
  triangles that stay keep their order, and start at the same corners.
- **A `Limit`** is an Int that can't be negative, so check one from outside with `Limit.of(n)`.
- **A piece of a line** is measured like any other edge, and goes when the triangles beside it go.
- **`mesh.stranded`** lists the soundings that are corners with no limit, and lose all of their
  triangles to it, in rising order. They're in the water or on its shore, and may be on a breakline.
  A duplicate is never stranded, though its `first` may be.
- **The answer is a `LimitedMesh`,** whose `duplicates` and `ashore` are the same as with no limit.
  So each sounding is exactly one of a corner, a duplicate, ashore and stranded.

It fails with a `WaterError` just as above, whatever the limit. After those, it fails with the
`LimitError` `:no_short_triangle` if every triangle has an edge that's longer than the limit. That
also prints as a sentence.

## Speed

The times here are from a good day on a shared virtual machine with AVX-512. On a busy machine they
were up to about three times as long, and the version before was no quicker there. With only AVX2,
they're about 1.6 times as long.

Set `STET_CORES` to limit the threads. The demo charts a small survey with a bending shore, an
island and a breakline. The benchmark meshes a large one, of a shape from checks/surveys.stet or a
layout of lines from checks/charts.stet. A layout can have a limit, as in `--limit 15`, and a shape
can have one sounding moved, as in `--move INDEX X Y`. With `--audit` it also checks the mesh.

    stet build demo/main.stet -o tmp/demo && tmp/demo > tmp/chart.svg
    stet build bench/main.stet -o tmp/bench && tmp/bench campaign 2000000 --audit

| Made-up survey of swaths, flats and lines | One thread | Four threads | Peak memory, with the input |
|-|-|-|-|
| 2 million soundings | 0.2 to 0.4 s | 0.08 s | 0.08 GB |
| 50 million | 6.2 s | 1.5 to 1.7 s | 1.65 GB |

The input and the result are 1.6 GB of that. Fifty million in a random order take 3.1 s and 2.5 GB.

Soundings that tiles can't help with, such as a few long lines or a thin scatter over the whole
grid, take 4 to 25 times as long as a survey, and 2 to 3 times the memory. Moving one sounding makes
little difference, even if it becomes a corner of millions of triangles. In some 500 random moves
among two million soundings of many shapes, none doubled the time.

| Made-up soundings, on four threads | 2 million | 50 million |
|-|-|-|
| `rows`, which is two straight rows a million apart | 0.75 s, 0.15 GB | 17 s, 3.6 GB |
| The same, with sounding 200,000 moved a unit south | 0.8 s | 18 s, 4.0 GB |
| `scatter`, over the whole grid | 0.6 s, 0.17 GB | 22 s, 3.6 GB |
| `tracks`, which is three long lines | 0.9 s, 0.17 GB | 34 s, 3.6 GB |

With lines, the extra work is nearly all on one thread, and needs about twice the memory.

| Made-up chart, on four threads | 2 million soundings | 50 million |
|-|-|-|
| `islands`, which at 50 million has a million steps and 5,041 islands | 0.55 s, 0.15 GB | 17 s, 3.5 GB |
| `canal`, whose one breakline cuts every triangle | 1.0 s, 0.18 GB | 30 s, 4.1 GB |
| `furrows`, with a breakline between each row and the next | 1.0 s, 0.15 GB | 34 s, 3.3 GB |
| `comb`, whose steps all run right across the survey, a million of them at 50 million | 5.6 s, 0.17 GB | 240 s, 3.6 GB |

Many long steps side by side are the slowest case that we know of, since the triangles between them
are replaced several times. A million of them through two million soundings take about 12 s.

A limit adds about 0.4 s and 0.05 GB to fifty million soundings, or 1.1 s if they're in a random
order. With the limit 15, the `gap` layout goes from 1.7 to 2.1 s, and from 1.62 to 1.67 GB. With
shores it takes one more pass over the triangles, and each stranded sounding takes four bytes. The
list of triangles keeps the room of those that were left out, since freeing it takes a copy.

## How it works

Every sounding is inserted in rounds, by deterministic reservations. An insertion finds the
triangles that it would replace, and claims them and their neighbours with a fixed priority. Those
that win everywhere are applied, and the rest try again. The rounds come in two sizes.

- **Tiles.** The grid is halved until a cell has at most 16,380 soundings (regions.stet), which fit
  in one core's cache. One thread owns that cell's triangles, and runs up to 64 insertions in each
  round, side by side in vectors (tile_rounds.stet). A triangle whose circle stays inside the cell
  is finished, and is written straight into the result. The corners of the others, about one
  sounding in fourteen, are meshed again with those of the neighbouring cells.
- **Shared rounds.** What's left, about one in five hundred, goes into one triangulation that all
  threads share (rounds.stet). Each insertion posts its claims and edits to the owners of the
  triangles. One that would replace more than 256 is set aside, and goes in alone at the end of the
  round, so that a large plan is never lost and made again.

Both insert from coarse to fine along a Hilbert curve (curve.stet). The shared rounds pick their
coarse soundings by a hash of all of their positions, so a slow order is very unlikely for any
survey. The division of work depends on the positions, and never on the threads. Tiles try each test
in floats first, and accept the answer only where rounding can't have changed it (rows.stet).

Lines are fitted into that finished mesh (water.stet), with exact tests only. Steps that run along
each other are merged (spans.stet), and go in one at a time, in an order drawn from a hash of their
positions. A piece removes the triangles that it cuts (pieces.stet), and the hole on each side is
meshed again (pocket.stet). Then a flood from outside the hull tells water from land. A limit
is applied after that (gaps.stet), and roles.stet lists the soundings that are ashore or stranded.
The words that these modules share are in mesh.stet.

To check a change, run `stet prove --thorough` and `stet test --thorough --scripts`, and then the
scripts in slow/. The audit, the models and the helpers of the tests and scripts are in checks/.

## The proofs and tests in full

The proofs cover some of the refusals, what a limit does to a mesh, and single decisions inside the
mesher. They don't show that a call ends, or that it never panics. The longer ones are in proofs/,
and none of them is compiled.

**Proved about a call's answer:**
- **Too many soundings.** Each call fails with `:too_many_soundings` exactly when there are more
  than 536,870,912.
- **Bad lines.** Otherwise, a call that takes lines fails with `:bad_line` exactly when one is bad.
  The search for it returns the first (lines.stet). Which flaw it names is only tested.
- **`ashore`,** with no limit, is exactly the soundings that are neither a corner nor a duplicate in
  the answer, in rising order. With no shores, that rests on a check that's made on every call, as
  listed below. That they're on land, and that no corner is also a duplicate, are only tested.
- **A limit** keeps exactly those of `triangulate_water`'s triangles that have no edge longer than
  it, in the same order and from the same corners. The duplicates and the soundings ashore are the
  same, and with no shores none is ashore.
- **`stranded`** is exactly the soundings that are corners with no limit and not with it, leaving
  aside duplicates, in rising order. Every sounding is a corner, a duplicate, ashore or stranded,
  and one that's ashore or stranded is nothing else. It follows that if no edge exceeds the limit,
  every triangle stays and nothing is stranded.
- **A limit's refusals.** Any refusal of `triangulate_water`'s comes first. Then the call fails with
  `:no_short_triangle` if no triangle stays, and otherwise it succeeds.

**Proved about single decisions.** The code that gathers their inputs and acts on their answers is
only tested. "How it works", above, describes tiles, cells and rounds.
- **The exact tests,** of which side of a line a point is on and whether it's inside a circle, agree
  with unbounded integers and never overflow (geometry.stet). The shared rounds use no floats.
- **Ties are never left open.** Of a convex quadrilateral's two diagonals, the circle test accepts
  exactly one, whichever triangle or corner it starts from. Which one it accepts in a tie is only
  tested.
- **Flipping an edge** that fails the circle test, between two counterclockwise triangles, gives two
  more that are counterclockwise.
- **Rounding doesn't change a tile's decisions** (proofs/tile_decisions.stet). Wherever a tile
  trusts floats, they agree with exact arithmetic on whether a new sounding replaces a triangle,
  ties included, and on whether a triangle's circle stays inside a cell. The search for a sounding's
  place only stops on a triangle that it replaces. These proofs suppose that the floats start as
  exact differences between distinct positions, and the last two that the triangle runs
  counterclockwise.
- **Soundings outside a cell can't spoil its finished triangles** (cell.stet). The test of whether a
  tile's cell holds a circle is exact, and no position outside that cell is then in the circle or on
  it. Any larger tile's cell around that one holds the circle too. Halving a cell puts each of its
  positions in just one half.
- **Of two insertions that clash in a round, one loses.** In a shared round, they clash if they
  would write the same triangle. Each edit is posted to the owners of the two triangles that it
  names, and writes no others (rounds.stet). In a tile, they clash if one would replace a triangle
  that the other would replace or border (tile_claims.stet). That proof supposes that the round is
  new, the triangles exist and the soundings aren't in yet. It's only tested that losers write
  nothing, that somebody always wins, and that winners in a tile write different sides of a
  neighbour that they share.
- **Duplicates are found.** Sorting a tile's soundings, or those left for the shared rounds, keeps
  just one at each position, and lists the others as its duplicates (curve.stet). That it keeps the
  earliest, and that this one becomes a corner, are only tested.
- **Numbers fit their bits.** The indexes that are packed into 32-bit words come out as they went
  in, even in a full tile or with the greatest number of soundings.

**Only tested,** besides what's named above and what those proofs suppose:
- The triangles cover the hull once, use every position, have empty circumcircles and follow the
  rule for ties, and duplicates are reported rightly. An audit with its own arithmetic checks all of
  that, so only one mesh can pass. It runs on generated soundings, on sixteen shapes of survey with
  400,000 or more each (test/threads.sh), and on the full fifty million (test/full_estuary.sh).
  Three of the shapes are made of ties that are hard to round.
- The audit and the mesher agree with a brute-force model on small inputs.
- Each triangle at a seam between tiles is kept exactly once. Tiles of any size, and tiles that give
  up, lead to the same triangles and duplicates as the shared rounds alone.
- A tile's turn test finds no turn between three soundings that are exactly in line. A slip there
  could only cost time.
- The output is identical on one to four threads (test/threads.sh). Many simultaneous insertions
  give the same triangles as one at a time, and the soundings' order and origin don't change them.
- Soundings that are moved to fall in step with the shared rounds' order get another order.
- Moving one sounding of a generated survey of 20,000 at most doubles the shared rounds' work,
  counted as the steps of their walks and the borders of the holes that they plan to fill. For some
  chosen moves it at most triples the time, on up to four million (test/moved.sh) and fifty million
  (slow/moved_sizes.sh, which is run by hand).
- `:no_area` is given just when there's no area or no water, and the rounds and flips end.
- With lines, the triangles cover the water once and no land, have each piece beside water as an
  edge, and follow the rules for circles and ties. The audit checks that on generated charts, on
  eight layouts with 400,000 or more each (test/water.sh), and on fifty million
  (slow/full_water_audit.sh, which is run by hand). A brute-force model checks small charts, and
  that a crossing is refused and rightly named.
- With lines too, the output is identical on one to four threads (test/water.sh). The order of the
  soundings or the lines, a line's direction or start, and the origin don't change the triangles.
- With a limit, the output is identical on one to four threads, and the audit checks it on up to
  fifty million soundings (test/limit.sh). With no lines, leaving out the stranded soundings and
  their duplicates strands no others.
- This page's examples print what's shown (test/readme.sh), also in a program that adds the package
  (slow/readme_added.sh, which is run by hand).

**Checked at run time,** with a panic if it fails:
- The tiles finish as many triangles as Euler's formula calls for. That catches a seam's triangle
  that's lost or doubled, unless two such faults cancel. It takes the shared rounds' mesh on trust
  and comes before any lines, so it isn't a check of the finished mesh.
- With no shores, `triangulate_water` finds no sounding ashore. A call with a limit skips that
  check, and the proofs that compare the two suppose that it would pass. So with no shores, it's
  only tested that a stranded sounding wasn't lost by the mesher itself.
- As the hole beside a piece of a line is meshed, each corner that's added leaves only
  counterclockwise triangles.
- Of the two steps that a `:crossing` names, one has a piece that the other crosses.
- The indexes and sums that the compiler couldn't prove. Given their callers' conditions, there are
  none in geometry.stet or cell.stet. There are many elsewhere (`stet review --guards`).

No limit on time or memory is proved.
