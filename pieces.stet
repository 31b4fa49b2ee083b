// Makes each piece of a span an edge of the mesh. The triangles that a piece cuts are replaced by
// as many new ones, in the pockets on its two sides.

import ./geometry { Point, orientation }
import ./linked { LinkedMesh, Mark, next, previous }
import ./mesh { Edge, Index, Slot, edge_at, slot_of }
import ./pocket { rim }
import ./spans { Span }

// The span crosses this earlier piece between soundings.
pub data Blocked { from: Point, to: Point }

// After a failure, the mesh's links are broken and it has to be dropped.
pub fn insert(edit mesh: LinkedMesh, span: Span) fails Blocked {
  mark: Mark = if span.is_coast { :coast } else { :piece }
  var from = span.from, to = span.to
  while from != to {
    // A million lines may meet at one sounding, and going around it for each would be quadratic. So
    // both ends are searched by turns, and the piece starts at whichever is ready first.
    var edge = mesh.leaving[from], other = mesh.leaving[to]
    while turned_toward(mesh, edge, mesh.points[to]) is some(turned) {
      (edge, other) = (other, turned)
      swap(edit from, edit to)
    }

    from = insert_piece(edit mesh, edge, mesh.points[to], mark)
  }
}

// Returns the next edge around this one's start, or none if its own triangle faces the goal. The
// goal is a sounding, so this never turns out of the hull.
fn turned_toward(mesh: LinkedMesh, edge: Edge, goal: Point) -> Edge? {
  here = mesh.point_at(edge)
  if orientation(here, goal, mesh.point_at(next(edge))) > 0 { return next(mesh.twin(edge)) }
  if orientation(here, goal, mesh.point_at(previous(edge))) < 0 { return mesh.twin(previous(edge)) }
  none
}

// Inserts the piece from the edge's start to the first sounding on the way to the goal, and returns
// that sounding. The edge's triangle has to face the goal.
fn insert_piece(edit mesh: LinkedMesh, edge: Edge, goal: Point, mark: Mark) -> Index fails Blocked {
  here = mesh.point_at(edge)
  for (side, end) in [
    (edge, mesh.start(next(edge))),
    (previous(edge), mesh.start(previous(edge))),
  ] {
    if orientation(here, goal, mesh.points[end]) == 0 {
      mesh.join(side, mesh.twin(side), mark)
      return end
    }
  }

  Trench { slots, left, right, end } = dig(edit mesh, edge, goal)
  start = mesh.start(edge)
  forward = fill(edit mesh, start, left, slots[..left.size - 1])
  backward = fill(edit mesh, end, right, slots[left.size - 1..])
  mesh.join(forward, backward, mark)
  end
}

// The triangles that a piece cuts, and the rims of its two pockets, each in clockwise order.
type Trench { slots: List<Slot>, left: List<Border>, right: List<Border>, end: Index }

// An edge of a rim, which runs from `from` back to the corner before it.
type Border { from: Index, beyond: Beyond, mark: Mark }

// If the triangles on both sides of an edge are cut, it's on the rim twice and is its own
// neighbour.
type Beyond = outside(Edge) | border(u32)

fn dig(edit mesh: LinkedMesh, first: Edge, goal: Point) -> Trench fails Blocked {
  here = mesh.point_at(first)
  var slots: List<Slot> = [slot_of(first)], left = List<Border>(), right = List<Border>()
  add_border(edit left, edit mesh, previous(first))
  add_border(edit right, edit mesh, first)
  var cut = next(first)
  loop {
    if mesh.mark(cut) != :free {
      fail Blocked { from: mesh.point_at(cut), to: mesh.point_at(next(cut)) }
    }

    entry = mesh.twin(cut)
    slots.push(slot_of(entry))
    apex = mesh.start(previous(entry))
    turn = orientation(here, goal, mesh.points[apex])
    if turn >= 0 { add_border(edit left, edit mesh, previous(entry)) }
    if turn <= 0 { add_border(edit right, edit mesh, next(entry)) }
    if turn == 0 {
      return Trench { slots, left, right: reversed(right), end: apex }
    }

    cut = if turn > 0 { next(entry) } else { previous(entry) }
  }
}

// The edge's triangle is about to go, so its twin is overwritten with its place on the rim. That's
// how it's found if the rim comes back along its other side.
fn add_border(edit borders: List<Border>, edit mesh: LinkedMesh, edge: Edge) {
  (twin, place) = (mesh.twin(edge), u32(borders.size))
  var beyond = Beyond.outside(twin)
  if twin != linked.no_edge {
    earlier = mesh.twin(twin)
    if earlier < place and borders[earlier].beyond == :outside(edge) {
      borders[earlier].beyond = :border(place)
      beyond = :border(earlier)
    }
  }

  borders.push(Border { from: mesh.start(edge), beyond, mark: mesh.mark(edge) })
  mesh.set_twin(edge, place)
}

fn reversed(take borders: List<Border>) -> List<Border> {
  last = u32(borders.size - 1)
  borders.reverse()
  for edit border in borders {
    if border.beyond is :border(place) { border.beyond = :border(last - place) }
  }

  borders
}

// Meshes the pocket whose rim begins at `start`, and returns the edge that's on the piece.
fn fill(edit mesh: LinkedMesh, start: Index, borders: [Border], slots: [Slot]) -> Edge {
  corners = List.filled_by(borders.size + 1, i => if i == 0 { start } else { borders[i - 1].from })
  nodes = pocket.triangulate(corners.map(corner => mesh.points[corner]))
  for i, slot in slots {
    node = nodes[i + 1]
    mesh.corners[slot] = [corners[node.low], corners[node.high], corners[i + 1]]
    if node.after != rim {
      mesh.join(edge_at(slot, 1), side_at(slots, node.after, 0), :free)
    }

    if node.before != rim {
      mesh.join(edge_at(slot, 2), side_at(slots, node.before, 0), :free)
    }
  }

  for place, border in borders {
    edge = rim_edge(nodes, slots, place)
    twin = match border.beyond {
      :outside(outer) => outer
      :border(other) => rim_edge(nodes, slots, other)
    }

    mesh.join(edge, twin, border.mark)
    mesh.leaving[border.from] = edge
  }

  side_at(slots, nodes[0].after, 0)
}

// A pocket's first corner is the apex of no triangle, so it has no slot.
fn side_at(slots: [Slot], apex: Int, side: u32) -> Edge { edge_at(slots[apex - 1], side) }

// Returns the new edge between a pocket's corner and the next one.
fn rim_edge(nodes: [pocket.Node], slots: [Slot], corner: Int) -> Edge {
  if nodes[corner].after == rim { side_at(slots, corner, 1) } else { side_at(slots, corner + 1, 2) }
}
