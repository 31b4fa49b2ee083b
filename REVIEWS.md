# Reviews

## 2027-01-07, of c04e444

**No bug found.**

### For the owner to decide
Both come from the open question in NOTES.md. Take the soundings (0,0), (10,0), (0,10), (10,10) and
(100,5), and the limit 15.

1. **With shores, a sounding in the water is reported as ashore.** Add (200,0), (200,10) and
   (100,50), and the shore 0,5,6,2. `ashore` is [4, 5, 6, 7], though only 7 is on land: 4 is in
   mid-channel, and 5 and 6 are on the shore. Nothing in the answer tells them apart, so a caller
   who discards what's ashore would discard the only depth measured on a shoal. Finding those takes
   a second call with no limit.
2. **With no shores, one stray sounding refuses the whole survey.** The five soundings alone fail
   with `:stranded([4])`, where the ticket's rules give the square's two triangles. The message says
   to leave that sounding out, which renumbers any later ones, and isn't always enough:
   - If (100,5) is given twice, only the first is listed, so the next call is refused again.
   - A stranded sounding may be a breakline's end, as with the breakline 3,4, or one that's drawn
     right across a survey from outside it. Then the line has to be redrawn too.

### What was tried
All through a separate program that added the package. Meshes were judged by an exact checker in
C++, which shares no code with it.
- **2.3 million small charts,** with ties, duplicates, shores that touch, overlap or double back,
  bad lines, crossings, and positions at the grid's edges. Each was also shuffled, and given a limit
  (0, the greatest Int, or within 1 of a distance between two soundings). Every mesh and refusal
  followed README.md and NOTES.md.
- **15,000 mixed surveys** of grids, rows, circles and clusters, of up to a few hundred thousand
  soundings, half with lines. They ran on 1 to 7 threads, with and without AVX-512. Each mesh or
  refusal was right, and shuffling the soundings changed no triangle's place or first corner.
- **45 awkward layouts,** such as spirals, wheels, nested shores and fans of breaklines. Each was
  checked at 60,000 soundings and timed at two million, where the slowest took 17 s. Four were timed
  at fifty million, where the slowest, two crossing rows, took 81 s and 4.7 GB.
- **The greatest size.** A grid of 536,870,912 gave the right number of triangles, in 45 s and
  17 GB. One more sounding was refused.
- **Other callers.** One survey of 300,000 gave the same mesh from Python, JavaScript and Wasm, and
  simultaneous calls agreed with a single one.
- **README's examples.** The first showed `[3, 1, 2]` where every build prints `[1, 2, 3]`, which is
  the same triangle.

## 2027-01-07, second review, of 1402b9b

**One bug, of speed.** No wrong mesh, wrong refusal or panic was found.

### 1. Moving one sounding by one unit turns seconds into minutes
**Input.** Two straight rows with n soundings in all, and no lines or limit. List (i, 0) and then
(i, 1,000,000), for i from 0 to n/2 - 1. Then move sounding 200,000 to (200,000, -1).

**The right answer** is the mesh, in about the time that the unmoved rows take, since it has only
half as many triangles again. README.md says that "a few long lines" take 6 to 25 times as long as a
survey, which is at most 55 s for fifty million, and that "a slow order is very unlikely for any
survey".

**What it did,** in `triangulate_water` on four threads:

| n | Unmoved | With that sounding moved |
|-|-|-|
| 2,000,000 | 1.7 s | 9.2 s |
| 8,000,000 | 7.5 s | 77 and 87 s |
| 16,000,000 | 15 s | 308 s |
| 50,000,000 | 47 s, 3.6 GB | 773 s, 5.1 GB |

The fifty-million `campaign` took 2.1 to 2.4 s on this machine, so the last is over 300 times a
survey. The mesh of 8,000,000 was checked, and is right.
- **It isn't a rare draw,** though it depends on which sounding is moved. With n = 4,000,000, each
  of 100,000, 200,000 … 1,000,000 was moved in turn. Five took 29 to 37 s, against 3.8 s unmoved.
- **It happens at map coordinates too.** With that n, a spacing of 10 and the rows starting at
  (43,000,000, 570,000,000), three of the ten took 16 to 18 s, against 4.1 s.
- **Ordinary surveys didn't show it.** These rows are exactly straight and very far apart for their
  spacing. With a spacing of 10 and only 100,000 between the rows, the worst of the ten took 5.2 s,
  against 3.3 s.

### What was tried
All through separate programs that added the package. Meshes were judged by a new exact checker in
C++. Limits were hardly tried, as the first review covered them. Its two choices are still open.
- **A search for slow inputs.** 381 random mixtures of rows, arcs, rays and patches, with a million
  soundings each, and 175 of 300,000 with up to 150,000 breaklines. One stood out, and led to bug 1.
- **145,000 charts with long breaklines** that pass close to spikes of soundings and other lines.
- **14,500 surveys at a tile's limits,** with counts around 256 and 16,380, in cells of every size.
  They lay on a cell's rim or diagonals, on exact circles, or at one position.
- **31,000 charts of overlapping shores,** with up to 1,024 rectangles on one grid.
- **Other builds.** 420 more of those three kinds gave the same meshes in a development build,
  without AVX-512, as JavaScript and under Valgrind.
- **In a server's request,** the mesh was the same as in `main`, also with four callers at once.
  Calls that a CPU or memory limit stopped partway didn't affect later ones.
- **Fifty million that are refused or repeated:** all in line, with crossing breaklines, nearly all
  at one position, and one survey given fifty times. Each took under 10 s and at most 3.2 GB.
