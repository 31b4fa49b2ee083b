// Meshes a survey cell by cell, so that nearly all of the work is done in a core's own cache.
//
// The grid is halved until a cell's soundings fit in a tile. A tile's triangle is *closed* if its
// circle stays inside the cell, and then it belongs to the finished mesh. A site is *open* while
// it's a corner of any other triangle. The open sites of neighbouring cells are meshed together in
// a tile for the cell around them, and so on, and the few that stay open go to rounds.stet.
//
// Every missing triangle has only open corners, so it turns up when those are meshed. So do others,
// which cover the ground of the sites that were left out. But leaving out a site only makes circles
// within those of its own triangles. So the ones to drop are exactly those whose circles stay
// inside a cell that has been meshed already.

import parallel
import ./cell { Cell, Level, max_float_level }
import ./curve
import ./geometry { Point }
import ./mesh { Duplicate, Index, Triangle }
import ./rounds
import ./runs { Batch }
import ./tile { OpenSites }

// How many sites a tile is used for. It affects the triangles' order, but not which ones there are.
pub data TileSizes { fewest: Size, most: Size } where 1 <= fewest <= most <= tile.max_sites

fn TileSizes.can_hold(self, cell: Cell, count: Size) -> Bool {
  count <= @most and cell.level <= max_float_level
}

fn TileSizes.suit(self, cell: Cell, count: Size) -> Bool {
  count >= @fewest and @can_hold(cell, count)
}

// Below that many, setting up a tile takes longer than it saves.
pub const usual_sizes = TileSizes { fewest: 256, most: tile.max_sites }

// Returns the triangles and the duplicates, or none if the soundings have no area.
pub fn triangulate(soundings: [Point], sizes: TileSizes) -> (List<Triangle>, List<Duplicate>)? {
  var triangles = List.filled(2 * soundings.size, [u32(0); 3])
  Region { triangle_count, open, duplicates, .. } = mesh_grid(soundings, sizes, edit triangles)
  triangles.truncate(triangle_count)

  // If tiles closed little, or most soundings were repeats, the room isn't worth keeping.
  if triangle_count < soundings.size { triangles.shrink_to_fit() }
  closed_count = soundings.size - duplicates.size - open.size()
  var all_duplicates = duplicates
  Remainder { triangles: kept, dropped_count } =
    try mesh_remainder(soundings, open, edit all_duplicates)

  // Each site inside the hull adds two triangles to any mesh. So the tiles have to have closed two
  // for each site that they closed, and one for each that was dropped here. If they haven't, a
  // triangle or a sounding was lost or doubled, and stopping is better than charting that.
  if triangle_count != 2 * closed_count + dropped_count { panic("the seams don't add up") }

  var others = kept
  if others.size > triangles.size { swap(edit triangles, edit others) }
  triangles.append(others)
  parallel.sort_by_int(edit all_duplicates, duplicate => Int(duplicate.index))
  (triangles, all_duplicates)
}

// What's been done in a cell. Its triangles are at the start of its *room*, which is a part of the
// result with two places for each of its soundings.
type Region {
  triangle_count: Size = 0,
  open: OpenSites = OpenSites {},
  duplicates: List<Duplicate> = [],
  has_seams: Bool = false,  // Whether the open sites come from more than one tile.
}

// Adds a region whose room starts at `start`, and moves its last triangles into the gap before it.
fn Region.join(edit self, take other: Region, start: Size, edit room: [Triangle]) {
  moved = min(start - @triangle_count, other.triangle_count)
  room.copy_items(start + other.triangle_count - moved, @triangle_count, moved)
  @triangle_count += other.triangle_count
  @open.append(other.open)
  @duplicates.append(other.duplicates)
  @has_seams = true
}

// A cell's soundings, as runs that each stay in one cell of `run_level`.
type Part { cell: Cell, batches: List<Batch>, run_level: Level }

// Meshes parts one after another, on one thread.
type Worker { soundings: [Point], sizes: TileSizes, tiles: tile.Tiles = tile.Tiles.new() }

// A cell's halves go to workers of their own until they have about this share of the soundings.
const worker_shares = 256

fn mesh_grid(soundings: [Point], sizes: TileSizes, edit room: [Triangle]) -> Region {
  all = runs.covering(soundings.size)
  whole = Part { cell: cell.whole_grid, batches: all.map(batch => batch[..]), run_level: 64 }
  var worker = Worker { soundings, sizes }
  worker.mesh(whole, edit room)
}

// A cell that has too few soundings for a tile, or only one position, leaves them all open.
// allow(may-not-terminate): each halving lowers the cell's level, which starts at 64.
fn Worker.mesh(edit self, part: Part, edit room: [Triangle]) -> Region {
  count = room.size / 2
  is_tile = @sizes.suit(part.cell, count)
  if is_tile or count < @sizes.fewest or part.cell.level == 0 {
    var region = Region { open: sites_of(@soundings, part.batches, count) }
    if is_tile { @close(edit region, part.cell, edit room) }
    return region
  }

  if part.cell.level > part.run_level { return @mesh_halves(part, edit room) }

  // The runs may cross from one half to the other, so they have to be cut first.
  guess = runs.fitting_level(@soundings, part.batches, @sizes.most.ceil_div(4))
  run_level = min(guess, part.cell.level - 1)
  shorter = runs.cut(@soundings, part.batches, run_level)
  finer = Part { cell: part.cell, batches: shorter.map(batch => batch[..]), run_level }
  @mesh_halves(finer, edit room)
}

// allow(may-not-terminate): it only passes `mesh` a half of its own cell.
fn Worker.mesh_halves(edit self, part: Part, edit room: [Triangle]) -> Region {
  cells = part.cell.halves()
  (before, rest) = runs.split(part.batches, cells[1])
  halves = [
    Part { cell: cells[0], batches: before, run_level: part.run_level },
    Part { cell: cells[1], batches: rest, run_level: part.run_level },
  ]

  if halves[0].batches.is_empty() { return @mesh(halves[1], edit room) }
  if halves[1].batches.is_empty() { return @mesh(halves[0], edit room) }

  bounds = [0, 2 * runs.sounding_count(halves[0].batches), room.size]
  (soundings, sizes) = (@soundings, @sizes)
  var regions = if room.size / 2 > max(soundings.size / worker_shares, sizes.most) {
    parallel.map_parts(edit room, bounds, (k, edit own) => {
      var worker = Worker { soundings, sizes }
      worker.mesh(halves[k], edit own)
    })
  } else {
    List.filled_by(2, k => @mesh(halves[k], edit room[bounds[k]..bounds[k + 1]]))
  }

  // Seams wait until they'd no longer fit in one tile, so that each tile closes as many as it can.
  if not sizes.can_hold(part.cell, regions[0].open.size() + regions[1].open.size()) {
    for k, edit region in regions {
      if region.has_seams and sizes.suit(cells[k], region.open.size()) {
        @close(edit region, cells[k], edit room[bounds[k]..bounds[k + 1]])
      }
    }
  }

  second = regions.remove(1)
  regions[0].join(second, bounds[1], edit room)
  regions.remove(0)
}

// Meshes a region's open sites in a tile, and keeps those that are still open. If the tile gives
// up, they all stay open.
fn Worker.close(edit self, edit region: Region, cell: Cell, edit room: [Triangle]) {
  var repeats = List<Duplicate>()
  order = curve.by_level(curve.order_in(cell, region.open.points, edit repeats))
  region.duplicates.extend(by_source(repeats, region.open.sources))
  region.has_seams = false
  if @tiles.mesh(cell, region.open, order, edit room[region.triangle_count..]) is some(closing) {
    region.triangle_count += closing.triangle_count
    region.open = closing.open
  } else {
    region.open = region.open.chosen(order)
  }
}

fn sites_of(soundings: [Point], batches: [Batch], count: Size) -> OpenSites {
  var points = List<Point>(), sources = List<Index>()
  points.reserve_exact(count)
  sources.reserve_exact(count)
  all = batches.flat_map(batch => batch.list())
  for i, run in all {
    // Runs are far apart in memory, so the start of a later one is fetched ahead.
    if all.get(i + 4) is some(later) {
      for start in later.start..min(later.end(), later.start + 64) by 8 {
        soundings.prefetch(start)
      }
    }

    points.extend(soundings[run.start..run.end()])
    for source in run.start..run.end() { sources.push(u32(source)) }
  }

  OpenSites { points, sources, meshed: List.filled(count, 0) }
}

fn by_source(repeats: [Duplicate], sources: [Index]) -> List<Duplicate> {
  repeats.map(repeat => Duplicate { index: sources[repeat.index], first: sources[repeat.first] })
}

type Remainder { triangles: List<Triangle>, dropped_count: Int }

// Returns the triangles that no tile closed, or none if there's no area. The hull's corners are
// always open, so that's the same as for all of the soundings.
fn mesh_remainder(
  soundings: [Point],
  take open: OpenSites,
  edit duplicates: List<Duplicate>,
) -> Remainder? {
  OpenSites { points, sources, meshed } = take open
  sites = arranged(points)
  duplicates.append(by_source(sites.duplicates, sources))
  schedule = rounds.Schedule.for_size(sites.points.size)
  var triangles = try rounds.triangulate(take sites.points, take sites.sources, schedule)
  triangles.parallel_each((_, edit corners) => {
    level = meshed[corners[0]]
    corners = [sources[corners[0]], sources[corners[1]], sources[corners[2]]]
    if level > 0 and is_covered(corners, level, soundings) { corners = dropped }
  })

  count = triangles.size
  triangles.retain(corners => corners != dropped)
  Remainder { dropped_count: count - triangles.size, triangles }
}

// Takes the points so that they're freed before the rounds, which need the most memory.
fn arranged(take points: List<Point>) -> curve.Sites { curve.arrange(points) }

const dropped: Triangle = [0, 0, 0]

// Says whether a triangle is on ground that a tile has covered, given its first corner's `meshed`.
fn is_covered(corners: Triangle, level: Level, soundings: [Point]) -> Bool {
  (a, b, c) = (soundings[corners[0]], soundings[corners[1]], soundings[corners[2]])
  Cell.around(a, level).holds_circle(a, b, c)
}
