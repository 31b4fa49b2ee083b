// A program that uses the package. It meshes a small made-up survey with a bending shore, an island
// and a breakline, and prints an SVG chart that's shaded by depth.

import estuary { Line, Point, Triangle }
import math { tau }
import random

data Sounding { position: Point, depth: F64 }

const width = 900
const height = 500

data Survey { soundings: List<Sounding> = [], shores: List<Line> = [], breaklines: List<Line> = [] }

// A line's points are soundings like any others, and the line is their indexes.
fn Survey.add_line(edit self, points: [Sounding]) -> Line {
  first = @soundings.size
  @soundings.extend(points)
  List.filled_by(points.size, i => u32(first + i))
}

// The channel winds and widens toward the sea in the east.
fn middle_at(x: F64) -> F64 { 250.0 + 130.0 * (1.0 - x / F64(width)) * (x / 100.0).sin() }
fn half_width_at(x: F64) -> F64 { 60.0 + 160.0 * (x / F64(width)).powi(2) }

fn depth_at(x: F64, y: F64) -> F64 {
  offshore = 1.5 * (y - middle_at(x)) / half_width_at(x)
  (9.0 + 11.0 * x / F64(width)) * (-offshore * offshore).exp()
}

fn sounding_at(x: F64, y: F64, depth: F64) -> Sounding {
  Sounding { position: Point { x: on_grid(x), y: on_grid(y) }, depth }
}

fn on_grid(x: F64) -> i32 { i32(x.round().to_int() else panic("it's finite")) }

// Follows the channel, at -1 for its south bank or 1 for its north one.
fn along_channel(west: Int, east: Int, aside: F64, depth: F64) -> List<Sounding> {
  List.filled_by((east - west) / 15 + 1, i => {
    x = F64(west + 15 * i)
    sounding_at(x, middle_at(x) + aside * half_width_at(x), depth)
  })
}

fn made_up_survey() -> Survey {
  var rng = random.new(7), survey = Survey {}
  for column in 1..width / 12 {
    for row in 1..height / 10 {
      (x, y) = (F64(12 * column + rng.between(-4, 4)), F64(10 * row + rng.between(-3, 3)))
      depth = depth_at(x, y)
      if rng.chance(0.12 + depth / 8.0) { survey.soundings.push(sounding_at(x, y, depth)) }
    }
  }

  banks = along_channel(0, width, -1.0, 0.0) + along_channel(0, width, 1.0, 0.0).reversed()
  island = List.filled_by(20, i => {
    angle = tau * F64(i) / 20.0
    sounding_at(770.0 + 70.0 * angle.cos(), 345.0 + 28.0 * (angle + 0.4).sin(), 0.0)
  })

  dredged_side = [
    sounding_at(560.0, 200.0, 14.0),
    sounding_at(700.0, 240.0, 16.0),
    sounding_at(900.0, 215.0, 18.0),
  ]
  for shore in [banks, island] { survey.shores.push(survey.add_line(shore)) }
  survey.breaklines.push(survey.add_line(dredged_side))
  survey
}

fn svg_points(indexes: [u32], soundings: [Sounding]) -> Text {
  positions = indexes.map(index => soundings[index].position)
  positions.map(position => "{position.x},{height - position.y}").join(" ")
}

// A triangle holds indexes into the soundings, so their depths are easy to find.
fn polygon(triangle: Triangle, soundings: [Sounding]) -> Text {
  depth = triangle.sum(index => soundings[index].depth) / 3.0
  points = svg_points(triangle, soundings)
  "<polygon points='{points}' fill='hsl(205, 65%, {(93.0 - 3.2 * depth).to_fixed(0)}%)'/>"
}

fn main() {
  Survey { soundings, shores, breaklines } = made_up_survey()
  mesh = estuary.triangulate_water(soundings.map(sounding => sounding.position), shores, breaklines)

  Console.print("<svg xmlns='http://www.w3.org/2000/svg' viewBox='0 0 {width} {height}'>")
  Console.print("<rect width='{width}' height='{height}' fill='#eadfb8'/>")
  Console.print("<g stroke='#123' stroke-opacity='0.4' stroke-width='0.4'>")
  for triangle in mesh.triangles { Console.print(polygon(triangle, soundings)) }
  Console.print("</g><g fill='none' stroke-width='2'>")
  for shore in shores {
    Console.print("<path d='M{svg_points(shore, soundings)}Z' stroke='#653'/>")
  }

  for line in breaklines {
    Console.print("<path d='M{svg_points(line, soundings)}' stroke='#e43'/>")
  }

  Console.print("</g><g fill='#986'>")
  for index in mesh.ashore {
    position = soundings[index].position
    Console.print("<circle cx='{position.x}' cy='{height - position.y}' r='1'/>")
  }

  Console.print("</g></svg>")
  Log.line(
    "{soundings.size} soundings made {mesh.triangles.size} triangles, with {mesh.ashore.size} ashore"
  )
}
