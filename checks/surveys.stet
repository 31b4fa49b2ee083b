// Made-up soundings, for tests and timings. Most of the shapes are chosen to be awkward.

import math { tau }
import random
import ../geometry { Point }

pub fn at(x: Int, y: Int) -> Point { Point { x: i32(x), y: i32(y) } }

pub type Shape =
  | campaign  // Multibeam swaths, a grid over the flats and single-beam lines, with repeats.
  | estuary   // A boat's tracks across a winding channel that widens toward the sea.
  | scatter   // Spread evenly over the whole grid, so that the arithmetic is at its widest.
  | grid      // Every cell's four corners are on one circle.
  | strip     // Two diagonal rows, which the curve visits by turns.
  | crowd     // More soundings than positions, so there are many duplicates.
  | clusters  // Dense spots of very different sizes, with empty water between them.
  | tracks    // Three long straight lines, which make very thin triangles.
  | fan       // One line and a few points off it, each of which has a huge number of neighbours.
  | ring      // Nearly on one circle, with nothing inside.
  | plaid     // A tilted grid with uneven gaps, so its ties are of every size and get rounded.
  | kites     // Ties among three soundings that are close together and one that's very far.
  | hoops     // Exact circles that just touch, miss or cross the lines where tiles meet.
  | ambush    // Two rows, which coins from seed 0 would divide into a coarse one and a fine one.
  | rows      // Two straight rows that are a million apart, with a sounding at every unit.
  | map_rows  // The same at map coordinates, with a sounding at every tenth unit.

pub fn make(shape: Shape, count: Size, seed: Int = 1) -> List<Point> {
  var rng = random.new(seed)
  side = count.isqrt() + 1
  match shape {
    :campaign => campaign(count, edit rng)
    :estuary => List.filled_by(count, i => on_track(i, count, edit rng))
    :scatter =>
      List.filled_by(count, _ => Point { x: i32.wrap(rng.next()), y: i32.wrap(rng.next()) })
    :grid => List.filled_by(count, i => at(10 * (i % side), 10 * (i / side)))
    :strip => List.filled_by(count, i => at(i / 2 * 2, i / 2 * 2 + i % 2))
    :crowd => List.filled_by(count, _ => at(rng.below(side / 2 + 2), rng.below(side / 2 + 2)))
    :clusters => List.filled_by(count, _ => {
      cluster = rng.below(20)
      (x, y) = (rng.below(256 << cluster), rng.below(256 << cluster))
      at(x + cluster * 50_000_000, y + cluster * cluster % 7 * 100_000_000)
    })
    :tracks => List.filled_by(count, i => at(i / 3 * 5, i / 3 * 2 + i % 3 * 100_000))
    :fan => List.filled_by(count, i => {
      if i < 8 { at(rng.below(count), rng.between(-count, count)) } else { at(i, 0) }
    })
    :ring => List.filled_by(count, _ => {
      angle = tau * rng.float()
      rounded(2e9 * angle.cos(), 2e9 * angle.sin())
    })
    :plaid => plaid(count, edit rng)
    :kites => in_groups(count, i => kite(i, edit rng))
    :hoops => in_groups(count, i => hoop(i, edit rng))
    :ambush => ambush(count)
    :rows => two_rows(count, start: at(0, 0), spacing: 1, apart: 1_000_000)
    :map_rows => two_rows(count, start: at(43_000_000, 570_000_000), spacing: 10, apart: 1_000_000)
  }
}

pub fn two_rows(count: Size, start: Point, spacing: Int, apart: Int) -> List<Point> {
  per_row = count.ceil_div(2)
  List.filled_by(count, i => at(start.x + i % per_row * spacing, start.y + i / per_row * apart))
}

// The estuary is 30 km long, in centimetres.
const length = 3_000_000.0

fn on_track(i: Int, count: Size, edit rng: random.Rng) -> Point {
  per_track = count.isqrt() / 2 + 2
  track_count = F64(count.ceil_div(per_track))
  seaward = (F64(i / per_track) + 0.4 * rng.float()) / track_count
  across = (F64(i % per_track) + 0.4 * rng.float()) / F64(per_track) - 0.5
  middle = 0.09 * (1.1 - seaward) * (1.6 * tau * seaward).sin()
  width = 0.06 + 0.42 * seaward.powi(3)
  rounded(length * seaward, length * (middle + width * across))
}

fn rounded(x: F64, y: F64) -> Point {
  at(x.round().to_int() else panic("x is finite"), y.round().to_int() else panic("y is finite"))
}

// A whole survey in centimetres at map coordinates, in the order that it was taken. The channel's
// length goes with the count, and is 30 km for fifty million, so the spacing is always realistic.
fn campaign(count: Size, edit rng: random.Rng) -> List<Point> {
  reach = length * F64(count) / 50e6
  var soundings = List<Point>()
  soundings.reserve_exact(count)
  add_swaths(edit soundings, count * 4 / 5, reach, edit rng)
  add_flats(edit soundings, count * 19 / 100, reach)
  add_single_beams(edit soundings, count - soundings.size, reach, edit rng)
  for i in 1..count {
    if rng.chance(0.01) { soundings[i] = soundings[rng.below(i)] }
  }

  soundings
}

// The channel's middle line, as a distance north.
fn middle_at(east: F64) -> F64 {
  150_000.0 * (east / 130_000.0).sin() + 9000.0 * (east / 31_000.0).sin()
}

fn on_map(east: F64, north: F64) -> Point { rounded(43e6 + east, 570e6 + north) }

const beams = 256
const passes = 6

// The boat runs up and down the channel. A ping's beams are at equal angles, out to 65 degrees.
fn add_swaths(edit soundings: List<Point>, count: Size, reach: F64, edit rng: random.Rng) {
  slopes =
    List.filled_by(beams, beam => (130.0 * (F64(beam) / F64(beams - 1) - 0.5)).to_radians().tan())
  ping_count = count.ceil_div(beams)
  per_pass = ping_count.ceil_div(passes)
  for ping in 0..ping_count {
    pass = ping / per_pass
    progress = (F64(ping % per_pass) + 0.2 * rng.float()) / F64(per_pass)
    east = reach * if pass % 2 == 0 { progress } else { 1.0 - progress }
    course = (middle_at(east + 1.0) - middle_at(east)).atan()
    aside = 5000.0 * (F64(pass) - 2.5) + 300.0 * (east / 7000.0 + F64(pass)).sin()
    (x, y) = (east - aside * course.sin(), middle_at(east) + aside * course.cos())
    heading = course + 0.03 * (F64(ping) / 23.0).sin()
    (sine, cosine) = (heading.sin(), heading.cos())
    depth = 1600.0 + 300.0 * (east / 50_000.0 + F64(pass)).sin()
    for slope in slopes.first_items(count - ping * beams) {
      across = slope * (depth + 4.0 * rng.float())
      soundings.push(on_map(x - across * sine, y + across * cosine))
    }
  }
}

// A grid of 1 m covers the flats on both banks, a column at a time.
fn add_flats(edit soundings: List<Point>, count: Size, reach: F64) {
  columns = (reach / 100.0).to_int_clamped(1)
  rows = count.ceil_div(2 * columns)
  for i in 0..count {
    east = 100.0 * F64(i / rows % columns)
    bank = if i / rows < columns { 1.0 } else { -1.0 }
    north = 100.0 * ((middle_at(east) / 100.0).round() + bank * F64(200 + i % rows))
    soundings.push(on_map(east, north))
  }
}

// Four nearly straight lines run the estuary's length, and cross the channel's bends.
fn add_single_beams(edit soundings: List<Point>, count: Size, reach: F64, edit rng: random.Rng) {
  per_line = count.ceil_div(4)
  for i in 0..count {
    east = reach * F64(i % per_line) / F64(per_line)
    north = (F64(i / per_line) - 1.5) * (70_000.0 - 0.02 * east) + 200.0 * (east / 9000.0).sin()
    soundings.push(on_map(east, north + 6.0 * rng.float()))
  }
}

// The side of the largest cell that a tile is used for, which is where floats are least exact.
const widest_tile = 1 << 23

fn plaid(count: Size, edit rng: random.Rng) -> List<Point> {
  side = count.isqrt() + 1
  (across, along) = (uneven_marks(side, edit rng), uneven_marks(side, edit rng))
  (cosine, sine) = (rng.between(1, 3), rng.below(3))
  List.filled_by(count, i => {
    (x, y) = (across[i % side], along[i / side])
    at(widest_tile / 2 + cosine * x - sine * y, sine * x + cosine * y)
  })
}

fn uneven_marks(count: Size, edit rng: random.Rng) -> List<Int> {
  var mark = 0
  List.filled_by(count, _ => {
    mark += 1 + rng.below(1 << rng.below(19))
    mark
  })
}

fn in_groups(count: Size, group: fn(Int) -> List<Point>) -> List<Point> {
  var soundings = List<Point>(), i = 0
  while soundings.size < count {
    soundings.append(group(i))
    i += 1
  }

  soundings.truncate(count)
  soundings
}

// Groups come in *blocks*, which each have a widest tile to themselves.
fn corner_of(block: Int) -> (Int, Int) { (block % 64 * widest_tile, block / 64 * widest_tile) }

// Four soundings on one circle, which is too small to reach the next kite. The far one is only a
// step to the side of the second, so an order of positions that mixes x with y gets them wrong.
fn kite(i: Int, edit rng: random.Rng) -> List<Point> {
  (wing, hand, turns) = (rng.between(2, 500), 2 * rng.below(2) - 1, rng.below(4))
  (block, column, row) = (i / 256, i % 16, i / 16 % 16)
  (left, bottom) = corner_of(block)
  (x, y) = (left + ((2 * column + 1) << 18), bottom + ((2 * row + 1) << 18))
  [(0, 0), (hand, 0), (-hand * wing, 1), (0, wing * wing + wing + 1)].map(corner => {
    (east, north) = turned(corner, turns)
    at(x + east, y + north)
  })
}

// Six soundings on a circle in a square. A block has 8 by 8 squares of one size, from 32 to 2^20.
fn hoop(i: Int, edit rng: random.Rng) -> List<Point> {
  (block, column, row) = (i / 64, i % 8, i / 8 % 8)
  side = 1 << (20 - block % 16)
  var factors = List<(Int, Int)>(), product = 1
  for (a, b) in [(2, 1), (3, 2), (4, 1), (5, 2)] {
    if product * (a * a + b * b) > side / 4 { break }
    factors.push((a, b))
    product *= a * a + b * b
  }

  // The circle comes within one step of the first column or row outside its square, or both.
  scale = rng.between(1, side / 3 / product)
  radius = scale * product
  [x, y] = List.filled_by(2, _ => {
    [radius - 1, side / 2, side - radius][rng.below(3)] + rng.between(-1, 1)
  }) else panic("there are two")

  (left, bottom) = corner_of(block)
  List.filled_by(6, _ => {
    (east, north) = on_circle(factors, edit rng)
    at(left + column * side + x + scale * east, bottom + row * side + y + scale * north)
  })
}

// Returns a step whose length is exactly the product of the factors' a² + b². As a complex number,
// it has (a + bi)² or (a - bi)² from each.
fn on_circle(factors: [(Int, Int)], edit rng: random.Rng) -> (Int, Int) {
  var x = 1, y = 0
  for (a, b) in factors {
    (real, imaginary) = (a * a - b * b, if rng.chance(0.5) { 2 * a * b } else { -2 * a * b })
    (x, y) = (x * real - y * imaginary, x * imaginary + y * real)
  }

  turned((x, y), rng.below(4))
}

fn turned(step: (Int, Int), quarter_turns: Int) -> (Int, Int) {
  (x, y) = step
  [(x, y), (-y, x), (-x, -y), (y, -x)][quarter_turns]
}

// A coin puts one of each pair of neighbours in the upper row.
fn ambush(count: Size) -> List<Point> {
  var coins = random.new(0)
  in_groups(count, pair => {
    coin = Int(coins.next() >> 63)
    [at(20 * pair, coin), at(20 * pair + 10, 1 - coin)]
  })
}
