// The audit of a mesh that was made with a limit. It supposes that the one with no limit is right.

part of audit

// Checks a mesh that was made with a limit against `whole`, which was made with none. If each
// sounding has one role, and the others are right, then so are the stranded ones.
pub fn check_limited(soundings: [Point], whole: WaterMesh, limit: Int, mesh: LimitedMesh)
    fails Fault {
  LimitedMesh { triangles, duplicates, ashore, stranded } = mesh
  if duplicates != whole.duplicates { fail :wrong_duplicate }
  if ashore != whole.ashore { fail :wrong_ashore }
  check_each_has_one_role(soundings.size, triangles, duplicates, ashore, stranded)
  var found = 0
  for triangle in whole.triangles {
    corners = [soundings[triangle[0]], soundings[triangle[1]], soundings[triangle[2]]]
    if corners.any(a => corners.any(b => is_further(a, b, limit))) { continue }
    if triangles.get(found) != triangle { fail :not_the_short_triangles }
    found += 1
  }

  if found != triangles.size { fail :not_the_short_triangles }
}

fn is_further(a: Point, b: Point, limit: Int) -> Bool {
  (east, north) = (i128(a.x) - b.x, i128(a.y) - b.y)
  north * north > (limit - east) * (limit + east)
}
