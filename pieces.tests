import ./checks/surveys { at }
import ./estuary

fn mesh_of(points: [Point]) -> LinkedMesh {
  LinkedMesh.new(points, estuary.triangulate(points).triangles)
}

// Returns each marked edge once, by its ends, and checks that every edge agrees with its twin.
fn marked(mesh: LinkedMesh) -> Map<(Index, Index), Mark> {
  var found = Map<(Index, Index), Mark>()
  for i in 0..3 * mesh.corners.size {
    edge = edge_at(u32(i / 3), u32(i % 3))
    (from, to, twin) = (mesh.start(edge), mesh.start(next(edge)), mesh.twin(edge))
    expect mesh.start(mesh.leaving[from]) == from
    if twin != linked.no_edge {
      expect mesh.twin(twin) == edge
        and mesh.start(twin) == to
        and mesh.mark(twin) == mesh.mark(edge)
    }

    if mesh.mark(edge) != :free { found[(min(from, to), max(from, to))] = mesh.mark(edge) }
  }

  found
}

const grid = List.filled_by(9, i => at(i % 3, i / 3))

test "a span is divided at each sounding, inside the hull or along it" {
  var mesh = mesh_of(grid)
  insert(edit mesh, Span { from: 0, to: 8, is_coast: false })
  insert(edit mesh, Span { from: 0, to: 6, is_coast: true })
  expect marked(mesh)
    == Map.of_pairs([((0, 4), :piece), ((4, 8), :piece), ((0, 3), :coast), ((3, 6), :coast)])
}

test "a span may cross a piece only at a sounding" {
  var mesh = mesh_of(grid)
  insert(edit mesh, Span { from: 0, to: 8, is_coast: false })
  expect insert(edit mesh, Span { from: 6, to: 2, is_coast: false }) succeeds
  expect insert(edit mesh, Span { from: 3, to: 1, is_coast: false }) fails Blocked { .. }
}

test "a piece is kept when a later one cuts the triangles on both of its sides" {
  // The earlier piece is in the left pocket or the right one, and isn't in the middle of its rim.
  (north, from) = (each(1, -1), each(u32(0), 1))
  corners = [(-50, 0), (50, 0), (0, 1), (0, 3), (-3, -1), (3, -1), (20, 2)]
  points = corners.map(((x, y)) => at(x, north * y))
  var mesh = mesh_of(points)
  insert(edit mesh, Span { from: 2, to: 3, is_coast: true })
  insert(edit mesh, Span { from, to: 1 - from, is_coast: false })
  expect marked(mesh) == Map.of_pairs([((2, 3), :coast), ((0, 1), :piece)])
}
