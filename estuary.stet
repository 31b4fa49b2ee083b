// Builds the Delaunay triangulation of soundings on an integer grid, over their whole hull or just
// the water between shores. The same input always gives the same mesh.

pub module

import ./gaps
import ./geometry
import ./lines { Lines }
import ./mesh
import ./regions
import ./roles
import ./triangulation
import ./water

// A sounding's position, as `Point { x, y }`. Each coordinate can be any i32.
pub type Point = geometry.Point

// The indexes of three soundings, counterclockwise when x points east and y north.
pub type Triangle = mesh.Triangle

// The sounding at `index` isn't in the mesh, since the one at `first` has the same position.
pub type Duplicate = mesh.Duplicate

pub data Mesh {
  triangles: List<Triangle>,
  duplicates: List<Duplicate>,  // These are in order of `index`.
}

// The mesh is numbered in 32 bits to keep it small, which allows 536,870,912 soundings.
pub const max_soundings = triangulation.max_sites

pub type MeshError = no_area | too_many_soundings

MeshError is Shown {
  fn text(self) -> Text {
    match self {
      :no_area => "a mesh needs three soundings that aren't on one line"
      :too_many_soundings => "a mesh can have at most {max_soundings} soundings"
    }
  }
}

// Returns triangles that cover the soundings' convex hull, with a corner at each distinct position
// and no sounding strictly inside any circumcircle.
pub fn triangulate(soundings: [Point]) -> Mesh fails MeshError {
  claim (fails :too_many_soundings) == (soundings.size > 536_870_912)

  if soundings.size > max_soundings { fail :too_many_soundings }
  (triangles, duplicates) = regions.triangulate(soundings, regions.usual_sizes) else fail :no_area
  Mesh { triangles, duplicates }
}

// A shore or a breakline, as a list of indexes into the soundings. It takes a straight step from
// each to the next, and a shore also steps from its last to its first.
pub type Line = lines.Line

pub data WaterMesh {
  triangles: List<Triangle>,
  duplicates: List<Duplicate>,  // These are the same as with no lines.
  ashore: List<u32>,            // Those that are neither a corner nor a duplicate, in rising order.
}

// `:shore(n)` or `:breakline(n)`, counting from 0.
pub type LineId = lines.LineId

// `:index_past_end(index)` or `:too_few_positions`.
pub type Flaw = lines.Flaw

// A `line` and its `flaw`.
pub type BadLine = lines.BadLine

// A `line`, and the `number` of one of its steps, counting from 0. Steps of no length are counted.
pub type Step = lines.Step

// The `first` and `second` of two steps that cross between soundings.
pub type Crossing = lines.Crossing

pub type WaterError = too_many_soundings | bad_line(BadLine) | no_area | crossing(Crossing)

WaterError is Shown {
  fn text(self) -> Text {
    match self {
      :too_many_soundings => "{MeshError.too_many_soundings}"
      :bad_line(bad) => "{bad}"
      :no_area => "{MeshError.no_area}, and any shores have to enclose some water"
      :crossing(crossing) => "{crossing}"
    }
  }
}

// Returns triangles that cover just the water, which is what's inside an odd number of shores, or
// the convex hull if there are none. Wherever a line has water beside it, it runs along their
// edges. Across any other edge, no triangle's circumcircle strictly holds its neighbour's third
// corner.
pub fn triangulate_water(soundings: [Point], shores: [Line], breaklines: [Line]) -> WaterMesh
    fails WaterError {
  claim (fails :too_many_soundings) == (soundings.size > 536_870_912)
  claim if soundings.size <= 536_870_912 {
    (fails :bad_line(_))
      == not (lines.are_shores(shores, soundings) and lines.are_breaklines(breaklines, soundings))
  }

  claim if succeeds {
    roles.are_ashore(result.ashore, soundings.size, result.triangles, result.duplicates)
  }

  claim if succeeds and shores.is_empty() { result.ashore.is_empty() }

  whole = unchecked_water_mesh(soundings, shores, breaklines)
  if shores.is_empty() {
    roles.check_all_are_placed(soundings.size, whole.triangles, whole.duplicates)
  }

  whole
}

// Gives `triangulate_water`'s answer, without its check that no sounding was lost. A call with a
// limit starts from here, since that check would cost it another pass over the triangles.
fn unchecked_water_mesh(soundings: [Point], shores: [Line], breaklines: [Line]) -> WaterMesh
    fails WaterError {
  if soundings.size > max_soundings { fail :too_many_soundings }
  given = Lines { shores, breaklines }
  if given.first_bad(soundings) is some(bad) { fail :bad_line(bad) }
  (hull, duplicates) = regions.triangulate(soundings, regions.usual_sizes) else fail :no_area
  triangles = water.fit(soundings, hull, duplicates, given) catch crossing {
    fail :crossing(crossing)
  }

  if triangles.is_empty() { fail :no_area }

  // With no shores there's no land.
  if shores.is_empty() { return WaterMesh { triangles, duplicates, ashore: [] } }
  ashore = roles.find_ashore(soundings.size, triangles, duplicates)
  WaterMesh { triangles, duplicates, ashore }
}

// The greatest length of an edge, in grid units. It's an Int that's zero or more.
pub type Limit = geometry.Length

// Each sounding is a corner or is in just one of the other three lists.
pub data LimitedMesh {
  triangles: List<Triangle>,
  duplicates: List<Duplicate>,  // These are the same as with no limit.
  ashore: List<u32>,            // So are these.
  stranded: List<u32>,          // Corners that lost every triangle to the limit, in rising order.
}

pub type LimitError = | no_short_triangle

LimitError is Shown {
  fn text(self) -> Text {
    "every triangle has an edge that's longer than the limit, so raise it"
  }
}

// Meshes the water as `triangulate_water` does, and then leaves out each triangle that has an edge
// longer than the limit. A sounding that loses all of its triangles is listed as stranded.
pub fn triangulate_water_within(
  soundings: [Point],
  shores: [Line],
  breaklines: [Line],
  limit: Limit,
) -> LimitedMesh fails WaterError | LimitError {
  // Any refusal of `triangulate_water`'s comes first.
  claim if triangulate_water(soundings, shores, breaklines) fails refusal {
    fails WaterError(same) and same == refusal
  }

  // Otherwise the answer is its mesh, with just the short triangles, so long as there are any.
  claim if triangulate_water(soundings, shores, breaklines) returns whole {
    short = gaps.short_ones(whole.triangles, soundings, limit)
    if short.size == 0 {
      fails :no_short_triangle
    } else {
      succeeds
        and result.triangles == short
        and result.duplicates == whole.duplicates
        and result.ashore == whole.ashore
        and roles.are_stranded(
          result.stranded, soundings.size, whole.triangles, short, whole.duplicates,
        )
    }
  }

  // No sounding is lost, none that's ashore or stranded is anything else too, and only a shore can
  // put one ashore.
  claim if succeeds {
    LimitedMesh { triangles, duplicates, ashore, stranded } = result
    roles.each_has_one(soundings.size, triangles, duplicates, ashore, stranded)
      and if shores.is_empty() { ashore.is_empty() }
  }

  var water_mesh = unchecked_water_mesh(soundings, shores, breaklines)
  gaps.keep_short(edit water_mesh.triangles, soundings, limit)
  WaterMesh { triangles, duplicates, ashore } = take water_mesh
  if triangles.is_empty() { fail LimitError.no_short_triangle }
  stranded = roles.find_stranded(soundings.size, triangles, duplicates, ashore)
  LimitedMesh { triangles, duplicates, ashore, stranded }
}
