import ./checks/helpers { plain_triangulate, tidy }
import ./checks/surveys { at }
import ./curve
import ./mesh { Duplicate }

type Meshed { closed: List<Triangle>, open: OpenSites }

fn fresh(points: [Point]) -> OpenSites {
  sources = List.filled_by(points.size, i => u32(i))
  OpenSites { points, sources, meshed: List.filled(points.size, 0) }
}

fn run(edit tiles: Tiles, cell: Cell, sites: OpenSites) -> Meshed? {
  var repeats = List<Duplicate>()
  order = curve.by_level(curve.order_in(cell, sites.points, edit repeats))
  var closed = List.filled(2 * order.size, [u32(0); 3])
  closing = try tiles.mesh(cell, sites, order, edit closed)
  closed.truncate(closing.triangle_count)
  Meshed { closed, open: closing.open }
}

// The closed triangles have to be just those of the plain mesh whose circles the cell holds, and
// the corners of all the others have to be open.
fn expect_the_plain_mesh(cell: Cell, points: [Point]) {
  var tiles = Tiles.new()
  Meshed { closed, open } =
    run(edit tiles, cell, fresh(points)) else panic("these points aren't awkward")
  open_sources = Set.of(open.sources)
  (plain, _) = plain_triangulate(points) else ([], [])
  var expected = List<Triangle>()
  for corners in plain {
    if cell.holds_circle(points[corners[0]], points[corners[1]], points[corners[2]]) {
      expected.push(corners)
    } else {
      expect corners.all(corner => open_sources.has(corner))
    }
  }

  expect tidy(closed) == tidy(expected)

  // Meshing the open sites again finds only ground that's covered, and closes nothing more.
  again = run(edit tiles, cell, open) else panic("nor are these")
  expect again.closed.is_empty() and again.open.size() == open.size()
}

type FloatLevel = Int where 0 <= it <= max_float_level

test "any points of any cell give the plain mesh" (
  inside: Point,
  level: FloatLevel,
  others: List<(u32, u32)>,
) {
  cell = Cell.around(inside, level)
  points = others.map(((x, y)) => {
    at(cell.corner.x + Int(x) % cell.width(), cell.corner.y + Int(y) % cell.height())
  })

  expect_the_plain_mesh(cell, points + [inside])
}

test "each shape of survey gives the plain mesh" {
  shape = each(surveys.Shape.all)
  soundings = surveys.make(shape, 1500).map(p => {
    if shape is :scatter | :ring { at(p.x / 512, p.y / 512) } else { p }
  })

  cell = Cell.around(at(0, 0), max_float_level)
  middle = soundings[soundings.size / 2]
  moved = soundings.map(p => at(Int(p.x) - middle.x + (1 << 22), Int(p.y) - middle.y + (1 << 22)))
  expect_the_plain_mesh(cell, moved.filter(p => cell.has(p)))
}

test "a full tile on a grid closes all but its rim" {
  cell = Cell.around(at(0, 0), 14)
  points = List.filled_by(max_sites, i => at(i % 128, i / 128))
  var tiles = Tiles.new()
  meshed = run(edit tiles, cell, fresh(points)) else panic("a grid isn't awkward")
  open = Set.of(meshed.open.points)
  for point in points {
    if point.y < 120 {
      expect open.has(point) == (point.x == 0 or point.x == 127 or point.y == 0)
    }
  }
}

test "a tile gives up on a cavity that outgrows its queues" {
  // The last site goes in with the finest level, beside a long line that has nothing else near it.
  cell = Cell.around(at(0, 0), 40)
  sites = fresh(List.filled_by(3 * max_borders + 1, i => at(i, 0)) + [at(max_borders, 100)])
  line = curve.by_level(List.filled_by(sites.size() - 1, i => u16(i)))
  var room = List.filled(2 * sites.size(), [u32(0); 3]), tiles = Tiles.new()
  expect tiles.mesh(cell, sites, line, edit room) is not none
  expect tiles.mesh(cell, sites, line + [u16(line.size)], edit room) is none
  expect tiles.mesh(cell, sites, line, edit room) is not none
}

test "ties between points that are far apart go the plain mesh's way" {
  step = each(3000, 500_001)
  expect_the_plain_mesh(
    Cell.around(at(0, 0), max_float_level),
    List.filled_by(144, i => at(step * (2 + i % 12), step * (2 + i / 12))),
  )
}

test "of sites that want the same triangle, the highest goes in, and the others try again" {
  var tile = Box.of(Tile {})
  tile.place(Cell.around(at(0, 0), 10), fresh([at(9, 9), at(10, 9), at(9, 10)]), [0, 1, 2])
  for site in 0..3 { tile.start_lane(site, lane(site, site)) }
  for left in reverse 0..3 {
    expect tile.run_round(left + 1) == left
    waiting = tile.rounds.walking.lanes[..left].map(word => Int(site_of(word)))
    expect waiting.sorted() == List.filled_by(left, site => site)
  }
}

// The proofs in proofs/tile_decisions.stet suppose what the next three tests check.

const widest = 1 << (max_float_level / 2)

type Coordinate = Int where -1 <= it <= widest

fn is_exactly(x: F32, n: Int) -> Bool { F64(x).bits() == F64(n).bits() }

fn expect_an_exact_offset(from: Point, to: Point) {
  step = offset(spot_at(to.x, to.y), spot_at(from.x, from.y))
  expect is_exactly(step.x, to.x - from.x) and is_exactly(step.y, to.y - from.y)
}

test "the offset between any two spots is exact" (xs: [Coordinate; 2], ys: [Coordinate; 2]) {
  expect_an_exact_offset(at(xs[0], ys[0]), at(xs[1], ys[1]))
}

test "every coordinate of the widest tile is held exactly, and so is its offset from the frame" {
  set_time_limit(120s)
  for n in -1..=widest { expect_an_exact_offset(at(n, n), at(-1, widest)) }
}

test "the offsets to an earlier cell's sides are exact, at every level" (
  x: Coordinate,
  y: Coordinate,
) {
  for level in 0..=max_float_level {
    cell = Cell.around(at(x, y), level)
    (left, bottom) = (Int(cell.corner.x), Int(cell.corner.y))
    for point in [at(x, y), cell.corner, at(left + cell.width() - 1, bottom + cell.height() - 1)] {
      (low, high) = offsets_around(spot_at(point.x, point.y), u32(level))
      expect is_exactly(low.x, left - 1 - point.x) and is_exactly(low.y, bottom - 1 - point.y)
      expect is_exactly(high.x, left + cell.width() - point.x)
      expect is_exactly(high.y, bottom + cell.height() - point.y)
    }
  }
}

// Checks what the proof of `Tile.judge` supposes, for the first `count` of some queue.
fn expect_fair_bids(tile: Tile, links: [u32], sites: [u32], count: Size) {
  for i in 0..count {
    wanted = tile.words[slot_of(links[i]) * words_per_slot..][..words_per_slot]
    own = tile.words[2 * site_of(sites[i]) * words_per_slot..][..3]
    expect wanted[0] != wanted[1] and round_of(wanted[claim_word]) < tile.rounds.number
    expect own.all(word => word == 0)
  }
}

test "the winners of a crowded round never write the same word" (seed: u8) {
  soundings = surveys.make(each(surveys.Shape.grid, :fan, :crowd, :tracks), 200, seed)
  points = Set.of(soundings.map(p => at(p.x + 1000, p.y + 1000))).keys()
  var tile = Box.of(Tile {}), next = 0, busy = 0
  tile.place(Cell.around(at(0, 0), 40), fresh(points), List.filled_by(points.size, i => u16(i)))
  while next < points.size or busy > 0 {
    // Each site gets a lane as soon as there's room, however near it is to the others.
    while next < points.size and busy < 16 {
      tile.start_lane(busy, lane(next, next))
      (next, busy) = (next + 1, busy + 1)
    }

    tile.rounds.number += 1
    (walking, arrived) = tile.locate(busy)
    counts = tile.explore(arrived) else panic("sixteen cavities fit")
    expect_fair_bids(tile, tile.rounds.arrived.links, tile.rounds.arrived.lanes, arrived)
    expect_fair_bids(tile, tile.rounds.crossed.links, tile.rounds.crossed.sites, counts.crossed)
    expect_fair_bids(tile, tile.rounds.kept.links, tile.rounds.kept.sites, counts.kept)

    tile.judge(arrived, counts)
    winning = tile.rounds.kept.sites[..counts.kept].count(site => {
      round_of(tile.words[loss_word(site)]) != tile.rounds.number
    })

    expect (winning > 0) == (arrived > 0)
    tile.apply(counts.kept)
    written = tile.rounds.patches.flat_map(column => column[..winning].map(link => edge_of(link)))
    expect Set.of(written).size == 4 * winning
    busy = tile.move_lanes_on(walking, arrived)
  }
}
