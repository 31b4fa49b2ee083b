import ./checks/surveys
import ./estuary

// Checks the links against a table of every edge by its ends.
fn expect_linked(mesh: LinkedMesh) {
  var edges = Map<(Index, Index), Edge>()
  each_edge(mesh.corners.size, edge => { edges[(mesh.start(edge), mesh.start(next(edge)))] = edge })
  expect edges.size == 3 * mesh.corners.size
  for (from, to), edge in edges {
    twin = edges.get((to, from)) else no_edge
    expect mesh.twin(edge) == twin
    expect twin == no_edge or mesh.mark(twin) == mesh.mark(edge)
    expect mesh.start(mesh.leaving[from]) == from
  }
}

test "each edge is linked to its twin, and each corner to an edge" {
  soundings = surveys.make(each(surveys.Shape.all), 200)
  expect_linked(LinkedMesh.new(soundings, estuary.triangulate(soundings).triangles))
}
