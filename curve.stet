// Puts soundings in order along a Hilbert curve, so that those which are near each other in the
// list are near each other on the grid. The order depends only on their positions.

part proofs/curve

import parallel
import random
import siphash
import cpu/simd
import cpu/simd512
import sorted/numbers
import ./cell { Cell, max_float_level }
import ./geometry { Point }
import ./mesh { Duplicate, Index }
import ./rows

pub data Sites {
  points: List<Point>,          // Each distinct position, in the curve's order.
  sources: List<Index>,         // For each of those, the index of the first sounding there.
  duplicates: List<Duplicate>,  // The other soundings, by rising index.
}

type Stop { distance: Int, source: Index }

pub fn arrange(soundings: [Point]) -> Sites {
  require soundings.size <= 1 << 32

  claim divides(soundings, result.sources, result.duplicates)
  claim result.points == result.sources.map(source => soundings[source])

  var stops = parallel.filled_by(soundings.size, i => {
    Stop { distance: distance_along(soundings[i]), source: u32(i) }
  })

  // The sort is stable, so the earliest sounding at each position comes first.
  parallel.sort_by_int(edit stops, stop => stop.distance)

  proof stops_are_in_order(soundings, stops)

  var sources = List<Index>(), duplicates = List<Duplicate>()
  sources.reserve_exact(stops.size)
  for i, stop in stops {
    invariant has_divided(soundings, stops, i, sources, duplicates)

    if i > 0 and stop.distance == stops[i - 1].distance {
      duplicates.push(Duplicate { index: stop.source, first: sources[sources.size - 1] })
    } else {
      sources.push(stop.source)
    }
  }

  parallel.sort_by_int(edit duplicates, duplicate => Int(duplicate.index))
  Sites { points: parallel.map(sources, source => soundings[source]), sources, duplicates }
}

// Orders some points of one cell along a curve through that cell, and returns the index of the
// first at each position. Adds each other index to `repeats`.
pub fn order_in(cell: Cell, points: [Point], edit repeats: List<Duplicate>) -> List<u16> {
  require points.size <= 1 << 16, cell.level <= max_float_level

  claim (old repeats).size <= repeats.size
  claim if every point in points { cell.has(point) } {
    divides(points, result.map(i => u32(i)), repeats[(old repeats).size..])
  }

  var keys = keys_in(cell, points)
  spec unsorted = keys
  numbers.sort_u64s(edit keys)
  spec stops = keys.map(key => stop_of(key))
  spec is_inside = every point in points { cell.has(point) }
  proof if is_inside { keys_are_in_order(cell, points, unsorted, keys) }

  var order = List.filled(keys.size, u16(0)), size = 0, previous = u64.max_value()
  spec var sites = List<u32>()
  spec var found = List<Duplicate>()
  for at, key in keys {
    invariant previous == if at == 0 { u64.max_value() } else { keys[at - 1] >> 16 }
    invariant if is_inside { has_divided(points, stops, at, sites, found) }

    if key >> 16 == previous {
      repeats.push(Duplicate { index: u16.wrap(key), first: order[size - 1] })
      spec found += [Duplicate { index: stops[at].source, first: sites[sites.size - 1] }]
    } else {
      order[size] = u16.wrap(key)
      size += 1
      spec sites += [stops[at].source]
    }

    previous = key >> 16
  }

  order.truncate(size)
  prove sites == order.map(i => u32(i)) and found == repeats[(old repeats).size..]
  proof if is_inside { all_stops_are_divided(points, stops, sites, found) }
  order
}

// A key is a point's distance along the curve, above its index.
simd fn keys_in(cell: Cell, points: [Point]) -> List<u64> {
  require cell.level <= max_float_level

  claim result.size == points.size
  claim every i in 0..points.size { is_key(result[i], cell, points[i], i) }

  simd.enable_gathers()
  simd512.enable()
  var keys = List.filled(points.size.round_up(rows.width), u64(0))
  whole = points.size.round_down(rows.width)
  for at in 0..whole by rows.width {
    invariant every i in 0..at { is_key(keys[i], cell, points[i], i) }

    write_keys(cell, points[at..][..rows.width], at, edit keys[at..][..rows.width])
  }

  if whole < points.size {
    var last = [cell.corner; rows.width]
    last[..points.size - whole].copy_from(points[whole..])
    write_keys(cell, last, whole, edit keys[whole..][..rows.width])
  }

  keys.truncate(points.size)
  keys
}

inline fn write_keys(cell: Cell, points: [Point], first_index: Size, edit keys: [u64]) {
  require points.size == rows.width, keys.size == rows.width, cell.level <= max_float_level

  claim every k in 0..rows.width { is_key(keys[k], cell, points[k], first_index + k) }

  // The top bits of a position are its cell's, and are shifted out. The cell then fills the height
  // of the curve's square, so the curve crosses a narrow one before it leaves for the other half.
  bits = (cell.level + 1) / 2
  (x_mask, spare) = (u32(cell.width() - 1), 31 - bits)
  var xs = rows.row(k => (u32.wrap(points[k].x) & x_mask) <<% spare <<% 1)
  var ys = rows.row(k => u32.wrap(points[k].y) <<% spare <<% 1)
  var step = [u32(0); rows.width], distances = [u64(0); rows.width]
  spec (all_xs, all_ys) = (xs, ys)
  for n in 0..bits.ceil_div(4) {
    invariant every k in 0..rows.width {
      has_walked(all_xs[k], all_ys[k], n, xs[k], ys[k], step[k], distances[k])
    }

    spec (turns, places) = (step, distances)
    step = rows.row(k => next_step(step[k], xs[k], ys[k]))
    for k in 0..rows.width {
      invariant every j in 0..rows.width {
        distances[j] == if j < k { places[j] <<% 8 | u64(step[j] & 255) } else { places[j] }
      }

      distances[k] = distances[k] << 8 | u64(step[k] & 255)
    }

    prove every k in 0..rows.width {
      has_walked(all_xs[k], all_ys[k], n + 1, xs[k] <<% 4, ys[k] <<% 4, step[k], distances[k])
    } by {
      one_more_step(all_xs[k], all_ys[k], n, xs[k], ys[k], turns[k], places[k])
    }

    (xs, ys) = (rows.row(k => xs[k] <<% 4), rows.row(k => ys[k] <<% 4))
  }

  prove every k in 0..rows.width {
    distances[k] == place_in(cell, points[k]) and distances[k] < 1 << 48
  }

  for k in 0..rows.width {
    invariant every j in 0..k { is_key(keys[j], cell, points[j], first_index + j) }

    keys[k] = distances[k] << 16 | u64(first_index + k)
  }
}

// Follows the curve into the square that the top four bits of x and y pick.
inline fn next_step(step: u32, x: u32, y: u32) -> u32 {
  steps[(step & 0x300) | (x >> 28) << 4 | y >> 28]
}

// Moves a random point of each block of 2, 4, 8… to the block's start, so that each level is a fair
// sample, though still close to the curve's order. Each source moves with its point.
//
// Without this, regular soundings can fall in step with the levels. If the coarse ones are all on
// one line, every later cavity spans the whole survey, and time and memory are at least quadratic.
// Soundings can be in step with any fixed coins too, so the coins come from the points themselves.
pub fn mix_levels(edit points: [Point], edit sources: [Index]) {
  require sources.size == points.size

  var rng = random.new(hash_of(points)), gap = 1
  while gap < points.size {
    for start in 0..points.size - gap by 2 * gap {
      chosen = start + gap * Int(rng.next() >> 63)
      points.swap(start, chosen)
      sources.swap(start, chosen)
    }

    gap *= 2
  }
}

// A hash that could be run backward would let one added point choose the result.
pub fn hash_of(points: [Point]) -> u64 {
  var hash: u64 = 0, bytes = List<u8>()
  for chunk in points.chunks(512) {
    bytes.clear()
    for point in chunk {
      bytes.put_le32(u32.wrap(point.x))
      bytes.put_le32(u32.wrap(point.y))
    }

    hash = siphash.siphash13([0; 16], hash, bytes)
  }

  hash
}

// Like `mix_levels`, but puts each level's items together, from the coarsest on. The finest is one
// of each pair, in the last half of the result, and the first half is the others, treated likewise.
//
// These coins are fixed, which saves hashing every sounding. That's safe for a tile, since it gives
// up on large cavities.
pub fn by_level(take items: List<u16>) -> List<u16> {
  var levels = List.filled(items.size, u16(0)), size = items.size
  var rng = random.new(0), coins: u64 = 0
  while size > 1 {
    coarser = size.ceil_div(2)
    for pair in 0..size / 2 {
      if pair % 64 == 0 { coins = rng.next() }
      coin = Int((coins >> (pair % 64)) & 1)
      levels[coarser + pair] = items[2 * pair + coin]
      items[pair] = items[2 * pair + 1 - coin]
    }

    if size % 2 == 1 { items[coarser - 1] = items[size - 1] }
    size = coarser
  }

  if size == 1 { levels[0] = items[0] }
  levels
}

// Returns how far along the curve a point is, counting from the least Int. The curve visits each
// position once, so only equal points have the same distance.
fn distance_along(point: Point) -> Int {
  claim result == place_after(point.x + (1 << 31), point.y + (1 << 31), 8) - (1 << 63)

  x = Int(point.x) - i32.min_value()
  y = Int(point.y) - i32.min_value()
  var distance: u64 = 0, turn = 0
  for nibble in reverse 0..8 {
    invariant distance == place_after(x, y, 8 - nibble) and turn == turn_after(x, y, 8 - nibble)

    shift = 4 * nibble
    step = steps[turn << 8 | ((x >> shift) & 15) << 4 | ((y >> shift) & 15)]
    distance = distance <<% 8 | u64(step & 255)
    turn = Int((step >> 8) & 3)
  }

  Int.wrap(distance ^ (1 << 63))
}

// A square's *turn* says how its piece of the curve is laid, with these two bits.
const transposed = 1
const inverted = 2

// The curve's way through a square of 16 by 16 cells. The index is the square's turn, a column and
// a row, and the entry is that cell's own turn, above a byte with its place in the order.
const steps: List<u32> = List.filled_by(1024, i => step_into(i >> 8, (i >> 4) & 15, i & 15))

fn step_into(square_turn: Int, column: Int, row: Int) -> u32 {
  var turn = square_turn, place = 0
  for bit in reverse 0..4 {
    var right = (column >> bit) & 1, upper = (row >> bit) & 1
    if (turn & inverted) != 0 { (right, upper) = (1 - right, 1 - upper) }
    if (turn & transposed) != 0 { (right, upper) = (upper, right) }
    place = 4 * place + ((3 * right) ^ upper)
    if upper == 0 { turn ^= transposed + right * inverted }
  }

  u32(turn << 8 | place)
}
