// A program that uses the package. It meshes a small made-up survey, and prints an SVG chart that's
// shaded by depth.

import estuary { Point, Triangle }
import random

data Sounding { position: Point, depth: F64 }

const width = 900
const height = 500

// Soundings are denser in the channel, which winds and widens toward the sea in the east.
fn survey() -> List<Sounding> {
  var rng = random.new(7), soundings = List<Sounding>()
  for x in 0..=width by 12 {
    for y in 0..=height by 10 {
      seaward = F64(x) / F64(width)
      middle = 250.0 + 130.0 * (1.0 - seaward) * (9.0 * seaward).sin()
      offshore = (F64(y) - middle) / (45.0 + 130.0 * seaward * seaward)
      depth = (9.0 + 11.0 * seaward) * (-offshore * offshore).exp()
      is_on_border = x == 0 or x == width or y == 0 or y == height
      if not is_on_border and not rng.chance(0.12 + depth / 8.0) { continue }
      (east, north) = if is_on_border { (0, 0) } else { (rng.between(-4, 4), rng.between(-3, 3)) }
      soundings.push(Sounding { position: Point { x: i32(x + east), y: i32(y + north) }, depth })
    }
  }

  soundings
}

// A triangle holds indexes into the soundings, so their depths are easy to find.
fn polygon(triangle: Triangle, soundings: [Sounding]) -> Text {
  corners = triangle.map(index => soundings[index])
  depth = corners.sum(corner => corner.depth) / 3.0
  points = corners.map(corner => "{corner.position.x},{height - corner.position.y}").join(" ")
  "<polygon points='{points}' fill='hsl(205 65% {(93.0 - 3.2 * depth).to_fixed(0)}%)'/>"
}

fn main() {
  soundings = survey()
  mesh = estuary.triangulate(soundings.map(sounding => sounding.position))

  Console.print("<svg xmlns='http://www.w3.org/2000/svg' viewBox='0 0 {width} {height}'>")
  Console.print("<g stroke='#123' stroke-opacity='0.4' stroke-width='0.4'>")
  for triangle in mesh.triangles { Console.print(polygon(triangle, soundings)) }
  Console.print("</g></svg>")
  Log.line("{soundings.size} soundings made {mesh.triangles.size} triangles")
}
