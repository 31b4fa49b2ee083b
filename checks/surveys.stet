// Made-up soundings, for tests and timings. Most of the shapes are chosen to be awkward.

import math { tau }
import random
import ../geometry { Point }

pub type Shape =
  | estuary   // A boat's tracks across a winding channel that widens toward the sea.
  | scatter   // Spread evenly over the whole grid, so that the arithmetic is at its widest.
  | grid      // Every cell's four corners are on one circle.
  | strip     // Two diagonal rows, which the curve visits by turns.
  | crowd     // More soundings than positions, so there are many duplicates.
  | clusters  // Dense spots of very different sizes, with empty water between them.
  | tracks    // Three long straight lines, which make very thin triangles.
  | fan       // One line and a few points off it, each of which has a huge number of neighbours.
  | ring      // Nearly on one circle, with nothing inside.

pub fn make(shape: Shape, count: Size, seed: Int = 1) -> List<Point> {
  var rng = random.new(seed)
  side = count.isqrt() + 1
  List.filled_by(count, i => match shape {
    :estuary => on_track(i, count, edit rng)
    :scatter => Point { x: i32.wrap(rng.next()), y: i32.wrap(rng.next()) }
    :grid => at(10 * (i % side), 10 * (i / side))
    :strip => at(i / 2 * 2, i / 2 * 2 + i % 2)
    :crowd => at(rng.below(side / 2 + 2), rng.below(side / 2 + 2))
    :clusters => {
      cluster = rng.below(20)
      (x, y) = (rng.below(256 << cluster), rng.below(256 << cluster))
      at(x + cluster * 50_000_000, y + cluster * cluster % 7 * 100_000_000)
    }
    :tracks => at(i / 3 * 5, i / 3 * 2 + i % 3 * 100_000)
    :fan => if i < 8 { at(rng.below(count), rng.between(-count, count)) } else { at(i, 0) }
    :ring => {
      angle = tau * rng.float()
      rounded(2e9 * angle.cos(), 2e9 * angle.sin())
    }
  })
}

// The estuary is 30 km long, in centimetres.
const length = 3_000_000.0

fn on_track(i: Int, count: Size, edit rng: random.Rng) -> Point {
  per_track = count.isqrt() / 2 + 2
  track_count = F64(count.ceil_div(per_track))
  seaward = (F64(i / per_track) + 0.4 * rng.float()) / track_count
  across = (F64(i % per_track) + 0.4 * rng.float()) / F64(per_track) - 0.5
  middle = 0.09 * (1.1 - seaward) * (1.6 * tau * seaward).sin()
  width = 0.06 + 0.42 * seaward.powi(3)
  rounded(length * seaward, length * (middle + width * across))
}

fn at(x: Int, y: Int) -> Point { Point { x: i32(x), y: i32(y) } }

fn rounded(x: F64, y: F64) -> Point {
  at(x.round().to_int() else panic("x is finite"), y.round().to_int() else panic("y is finite"))
}
