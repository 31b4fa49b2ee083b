// Fits a survey's mesh to its lines, and keeps the triangles that are on water.

import ./geometry { Point }
import ./lines { Crossing, Lines }
import ./linked { LinkedMesh, no_edge }
import ./mesh { Duplicate, Slot, Triangle, slot_of }
import ./pieces
import ./spans

// Takes the Delaunay mesh of the whole hull, and lines that aren't bad.
pub fn fit(
  soundings: [Point],
  take triangles: List<Triangle>,
  duplicates: [Duplicate],
  lines: Lines,
) -> List<Triangle> fails Crossing {
  var all = spans.of(lines, soundings, duplicates)
  if all.is_empty() { return triangles }
  spans.shuffle(edit all, soundings)
  var mesh = LinkedMesh.new(soundings, triangles)
  for span in all {
    pieces.insert(edit mesh, span) catch blocked {
      fail lines.crossing_on(blocked.from, blocked.to, soundings)
    }
  }

  if lines.shores.is_empty() { return take mesh.corners }

  // Shrinking makes a copy, so it waits until the links have been freed.
  var kept = without_land(mesh)
  kept.shrink_to_fit()
  kept
}

type Ground = unknown | land | water

fn Ground.across(self, mark: linked.Mark) -> Ground {
  if mark != :coast { self } else if self == :land { :water } else { :land }
}

fn without_land(take mesh: LinkedMesh) -> List<Triangle> {
  grounds = grounds_of(mesh)
  var triangles = take mesh.corners, kept = 0
  for slot, ground in grounds {
    if ground == :water {
      triangles[kept] = triangles[slot]
      kept += 1
    }
  }

  triangles.truncate(kept)
  triangles
}

// Spreads from the land outside the hull to every triangle. Shores are closed, so any two paths to
// a triangle agree on whether they've crossed the coast an odd number of times.
fn grounds_of(mesh: LinkedMesh) -> List<Ground> {
  first = mesh.twins.find_where(twins => twins.has(no_edge)) else panic("a mesh has a hull")
  on_hull = mesh.twins[first].find(no_edge) else panic("it was just found")
  var grounds = List.filled(mesh.corners.size, Ground.unknown), reached: List<Slot> = [u32(first)]
  grounds[first] = Ground.land.across(mesh.marks[first][on_hull])
  while reached.pop() is some(slot) {
    for side, twin in mesh.twins[slot] {
      if twin != no_edge and grounds[slot_of(twin)] == :unknown {
        grounds[slot_of(twin)] = grounds[slot].across(mesh.marks[slot][side])
        reached.push(slot_of(twin))
      }
    }
  }

  grounds
}
