// Made-up soundings with shores and breaklines, for tests and timings. Most of the layouts would
// take quadratic time if the lines were inserted in the obvious way.

import math { tau }
import random
import ../geometry { Point }
import ../lines { Line }
import ./surveys { at }

pub data Chart { soundings: List<Point>, shores: List<Line> = [], breaklines: List<Line> = [] }

pub type Layout =
  | islands   // A ragged shore, an island for each 10,000 soundings, and a step for each 50.
  | zigzag    // A channel that's 100 soundings wide, with a shore along its sides.
  | diagonal  // A grid with one breakline from corner to corner.
  | canal     // Two rows with a breakline between them, which cuts every triangle.
  | basin     // A breakline across an empty square, whose sides have different spacings.
  | lanes     // Two rows with very many breaklines between them, side by side.
  | furrows   // A grid with a breakline between each row and the next.
  | star      // Breaklines that all pass through one sounding.
  | comb      // A shore with a step for each 50 scattered soundings, and each runs right across.
  | gap       // A grid with no lines, whose halves are 510 apart.
  | strays    // A grid with no lines, and a sounding far to the south of every tenth column.
  // A breakline that goes to and fro along one row, turning at other soundings each time.
  | retraced

pub const fewest_soundings = 1000

// Makes about `count` soundings.
pub fn make(layout: Layout, count: Size) -> Chart {
  require count >= fewest_soundings

  match layout {
    :islands => islands(count)
    :zigzag => zigzag(count / 100)
    :diagonal => {
      rows = (count / 2).isqrt()
      Chart { soundings: grid(2 * rows, rows), breaklines: [[0, u32(2 * rows * rows - 1)]] }
    }
    :canal => lanes(count / 2, 1)
    :basin => basin(count / 6)
    :lanes => lanes(count / 4, count / 4)
    :furrows => {
      side = count.isqrt()
      var chart = Chart { soundings: grid(side, side) }
      for row in 0..side - 1 {
        chart.breaklines.push([u32(row * side), u32((row + 2) * side - 1)])
      }

      chart
    }
    :star => star(count / 2)
    :comb => comb(count, count / 50)
    :gap => gap((count / 2).isqrt())
    :strays => strays((count / 2).isqrt())
    :retraced => {
      length = count / 2
      turns = List.filled_by(length, i => u32(if i % 2 == 0 { i / 2 } else { length - 1 - i / 2 }))
      Chart { soundings: grid(length, 2), breaklines: [turns] }
    }
  }
}

fn grid(columns: Size, rows: Size) -> List<Point> {
  List.filled_by(columns * rows, i => at(10 * (i % columns), 10 * (i / columns)))
}

fn gap(side: Size) -> Chart {
  var soundings = grid(2 * side, side)
  for edit sounding in soundings {
    if sounding.x >= 10 * side { sounding.x += 500 }
  }

  Chart { soundings }
}

fn strays(side: Size) -> Chart {
  var soundings = grid(2 * side, side)
  for k in 0..side / 5 { soundings.push(at(100 * k, -1000)) }

  Chart { soundings }
}

// Adds points to the soundings, and returns the line through them.
fn Chart.add(edit self, points: [Point]) -> Line {
  first = @soundings.size
  @soundings.extend(points)
  List.filled_by(points.size, i => u32(first + i))
}

fn Chart.add_shore(edit self, points: [Point]) { @shores.push(@add(points)) }
fn Chart.add_breakline(edit self, points: [Point]) { @breaklines.push(@add(points)) }

// Each square of 100 by 100 soundings has an island. Breaklines run between the rows of squares,
// from the land on one side of the survey to the land on the other.
fn islands(count: Size) -> Chart {
  var rng = random.new(1)
  squares = (count.ceil_div(10_000) - 1).isqrt() + 1
  (side, width) = (count.isqrt(), 100_000 * squares)
  var chart = Chart { soundings: [] }
  chart.soundings.reserve_exact(count + count / 40)
  for i in 0..side * side {
    (x, y) = (i % side * width / side, i / side * width / side)
    chart.soundings.push(at(x + rng.below(900), y + rng.below(900)))
  }

  for square in 0..squares * squares {
    (x, y) = (square % squares * 100_000 + 50_000, square / squares * 100_000 + 50_000)
    chart.add_shore(List.filled_by(200, k => {
      (angle, radius) = (tau * F64(k) / 200.0, 20_000.0 + 6000.0 * rng.float())
      at(x + whole(radius * angle.cos()), y + whole(radius * angle.sin()))
    }))
  }

  east =
    chart.add(List.filled_by(20 * squares + 1, k => at(width - 2000 - rng.below(9000), 5000 * k)))
  west = chart.add(List.filled_by(20 * squares + 1, k => at(2000 + rng.below(9000), 5000 * k)))
  chart.shores.push(east + west.reversed())
  for row in 1..squares {
    chart.add_breakline([at(0, 100_000 * row), at(width, 100_000 * row)])
  }

  chart
}

fn whole(x: F64) -> Int { x.round().to_int() else panic("it's finite") }

fn zigzag(length: Size) -> Chart {
  soundings = List.filled_by(100 * length, k => {
    (i, j) = (k / 100, k % 100)
    at(10 * i, 10 * j + 10 * (i % 1000 - 500).abs())
  })

  out = List.filled_by(length, i => u32(100 * i))
  Chart { soundings, shores: [out + out.reversed().map(k => k + 99)] }
}

fn lanes(length: Size, count: Size) -> Chart {
  var chart = Chart {
    soundings: List.filled_by(2 * length, i => at(i / 2 * 80, i % 2 * (count + 1))),
  }

  for y in 1..=count { chart.add_breakline([at(-80, y), at(80 * length, y)]) }
  chart
}

fn basin(count: Size) -> Chart {
  var rng = random.new(1), chart = Chart { soundings: [at(120 * count, -1)] }
  for i in 1..count { chart.soundings.push(at(rng.below(9), 48 * i)) }
  for i in 1..2 * count { chart.soundings.push(at(240 * count - rng.below(9), 24 * i)) }
  for i in 1..3 * count { chart.soundings.push(at(80 * i, 48 * count + rng.below(9))) }

  chart.add_breakline([at(0, 0), at(240 * count, 0)])
  chart
}

fn star(count: Size) -> Chart {
  var chart = Chart { soundings: [at(0, 0)] }
  for y in 0..count { chart.add_breakline([at(-count, -y), at(count, y)]) }
  chart
}

// The shore goes to and fro from south to north, and comes back outside the survey's east side.
fn comb(count: Size, steps: Size) -> Chart {
  side = 1_000_000_000
  var rng = random.new(1), chart = Chart { soundings: [] }
  chart.soundings.reserve_exact(count + steps + 2)
  for _ in 0..count { chart.soundings.push(at(rng.below(side), rng.below(side))) }

  teeth = List.filled_by(steps, k => at(k % 2 * side, k * side / steps))
  chart.add_shore(teeth + [at(2 * side, side), at(2 * side, -1)])
  chart
}
