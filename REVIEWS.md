# Reviews

## 2027-01-07, of c04e444

**No bug found.**

### For the owner to decide
Both come from the open question in NOTES.md. Take the soundings (0,0), (10,0), (0,10), (10,10) and
(100,5), and the limit 15.

1. **With shores, a sounding in the water is reported as ashore.** Add (200,0), (200,10) and
   (100,50), and the shore 0,5,6,2. `ashore` is [4, 5, 6, 7], though only 7 is on land: 4 is in
   mid-channel, and 5 and 6 are on the shore. Nothing in the answer tells them apart, so a caller
   who discards what's ashore would discard the only depth measured on a shoal. Finding those takes
   a second call with no limit.
2. **With no shores, one stray sounding refuses the whole survey.** The five soundings alone fail
   with `:stranded([4])`, where the ticket's rules give the square's two triangles. The message says
   to leave that sounding out, which renumbers any later ones, and isn't always enough:
   - If (100,5) is given twice, only the first is listed, so the next call is refused again.
   - A stranded sounding may be a breakline's end, as with the breakline 3,4, or one that's drawn
     right across a survey from outside it. Then the line has to be redrawn too.

### What was tried
All through a separate program that added the package. Meshes were judged by an exact checker in
C++, which shares no code with it.
- **2.3 million small charts,** with ties, duplicates, shores that touch, overlap or double back,
  bad lines, crossings, and positions at the grid's edges. Each was also shuffled, and given a limit
  (0, the greatest Int, or within 1 of a distance between two soundings). Every mesh and refusal
  followed README.md and NOTES.md.
- **15,000 mixed surveys** of grids, rows, circles and clusters, of up to a few hundred thousand
  soundings, half with lines. They ran on 1 to 7 threads, with and without AVX-512. Each mesh or
  refusal was right, and shuffling the soundings changed no triangle's place or first corner.
- **45 awkward layouts,** such as spirals, wheels, nested shores and fans of breaklines. Each was
  checked at 60,000 soundings and timed at two million, where the slowest took 17 s. Four were timed
  at fifty million, where the slowest, two crossing rows, took 81 s and 4.7 GB.
- **The greatest size.** A grid of 536,870,912 gave the right number of triangles, in 45 s and
  17 GB. One more sounding was refused.
- **Other callers.** One survey of 300,000 gave the same mesh from Python, JavaScript and Wasm, and
  simultaneous calls agreed with a single one.
- **README's examples.** The first showed `[3, 1, 2]` where every build prints `[1, 2, 3]`, which is
  the same triangle.
