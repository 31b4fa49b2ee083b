// Builds the Delaunay triangulation of soundings on an integer grid. The same soundings always give
// the same mesh.

pub module

import ./curve
import ./geometry
import ./regions
import ./triangulation

// A sounding's position, as `Point { x, y }`. Each coordinate can be any i32.
pub type Point = geometry.Point

// The indexes of three soundings, counterclockwise when x points east and y north.
pub type Triangle = [u32; 3]

// The sounding at `index` isn't in the mesh, since the one at `first` has the same position.
pub type Duplicate = curve.Duplicate

pub data Mesh {
  triangles: List<Triangle>,
  duplicates: List<Duplicate>,  // These are in order of `index`.
}

// The mesh is numbered in 32 bits to keep it small, which allows 536,870,912 soundings.
pub const max_soundings = triangulation.max_sites

pub type MeshError = no_area | too_many_soundings

MeshError is Shown {
  fn text(self) -> Text {
    match self {
      :no_area => "a mesh needs three soundings that aren't on one line"
      :too_many_soundings => "a mesh can have at most {max_soundings} soundings"
    }
  }
}

// Returns triangles that cover the soundings' convex hull, with a corner at each distinct position
// and no sounding strictly inside any circumcircle.
pub fn triangulate(soundings: [Point]) -> Mesh fails MeshError {
  claim (fails :too_many_soundings) == (soundings.size > 536_870_912)

  if soundings.size > max_soundings { fail :too_many_soundings }
  (triangles, duplicates) = regions.triangulate(soundings, regions.usual_sizes) else fail :no_area
  Mesh { triangles, duplicates }
}
