// A finished mesh with links between neighbouring triangles, so that it can be walked and changed.
// Tiles keep no links, which is what makes them lean, so these are found afterward.

import ./geometry { Point }
import ./mesh { Edge, Index, Triangle, edge_at, side_of, slot_of }

// No triangle has a side 3, so this is never a real edge.
pub const no_edge: Edge = u32.max_value()

// Whether an edge is a piece of a line. A piece of `coast` has water on just one side.
pub type Mark = free | piece | coast

pub data LinkedMesh {
  points: [Point],
  corners: List<Triangle>,
  twins: List<[Edge; 3]>,  // The same edge in the neighbouring triangle, or `no_edge` on the hull.
  marks: List<[Mark; 3]>,  // An edge and its twin have the same mark.
  leaving: List<Edge>,     // For each sounding that's a corner, one of the edges that start there.
}

// These go counterclockwise and clockwise around one triangle.
pub fn next(edge: Edge) -> Edge {
  if side_of(edge) == 2 { edge - 2 } else { edge + 1 }
}

pub fn previous(edge: Edge) -> Edge {
  if side_of(edge) == 0 { edge + 2 } else { edge - 1 }
}

pub fn LinkedMesh.start(self, edge: Edge) -> Index { @corners[slot_of(edge)][side_of(edge)] }
pub fn LinkedMesh.point_at(self, edge: Edge) -> Point { @points[@start(edge)] }
pub fn LinkedMesh.twin(self, edge: Edge) -> Edge { @twins[slot_of(edge)][side_of(edge)] }
pub fn LinkedMesh.mark(self, edge: Edge) -> Mark { @marks[slot_of(edge)][side_of(edge)] }

pub fn LinkedMesh.set_twin(edit self, edge: Edge, twin: Edge) {
  @twins[slot_of(edge)][side_of(edge)] = twin
}

// Makes two edges each other's twins, with one mark. The second may be `no_edge`.
pub fn LinkedMesh.join(edit self, edge: Edge, twin: Edge, mark: Mark) {
  @set_twin(edge, twin)
  @marks[slot_of(edge)][side_of(edge)] = mark
  if twin == no_edge { return }
  @set_twin(twin, edge)
  @marks[slot_of(twin)][side_of(twin)] = mark
}

pub fn LinkedMesh.new(points: [Point], take corners: List<Triangle>) -> LinkedMesh {
  count = corners.size
  var mesh = LinkedMesh {
    points,
    corners,
    twins: List.filled(count, [u32(0); 3]),
    marks: List.filled(count, [Mark.free; 3]),
    leaving: List.filled(points.size, no_edge),
  }

  // To need no more memory, each sounding's edges are first chained together through `twins`. The
  // link from an edge that leaves it is kept at the edge that arrives just before that one.
  each_edge(count, edge => {
    sounding = mesh.start(edge)
    mesh.set_twin(previous(edge), mesh.leaving[sounding])
    mesh.leaving[sounding] = edge
  })

  // Soundings are taken in the triangles' order, since their own may jump all over the survey.
  var edge_to = List.filled(points.size, no_edge)
  each_edge(count, edge => {
    if mesh.leaving[mesh.start(edge)] == edge { mesh.link_around(edge, edit edge_to) }
  })

  mesh
}

inline fn each_edge(triangle_count: Size, visit: fn(Edge)) {
  for slot in 0..triangle_count {
    for side in 0..3 { visit(edge_at(u32(slot), u32(side))) }
  }
}

// Replaces one sounding's chain with the twins of the edges that arrive there. `edge_to` holds the
// last edge that was seen to end at each sounding, which may be left over from another chain.
fn LinkedMesh.link_around(edit self, first: Edge, edit edge_to: [Edge]) {
  sounding = @start(first)
  var edge = first
  while edge != no_edge {
    edge_to[@start(next(edge))] = edge
    edge = @twin(previous(edge))
  }

  edge = first
  while edge != no_edge {
    arriving = previous(edge)
    edge = @twin(arriving)
    back = edge_to[@start(arriving)]
    @set_twin(arriving, if back != no_edge and @start(back) == sounding { back } else { no_edge })
  }
}
