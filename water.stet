// Fits a survey's mesh to its lines, and keeps the triangles that are on water.

import ./geometry { Point }
import ./lines { Crossing, Lines }
import ./linked { LinkedMesh, no_edge }
import ./mesh { Duplicate, Slot, Triangle, slot_of }
import ./pieces
import ./spans

// Takes the Delaunay mesh of the whole hull, and lines that aren't bad.
pub fn fit(
  soundings: [Point],
  take triangles: List<Triangle>,
  duplicates: [Duplicate],
  lines: Lines,
) -> List<Triangle> fails Crossing {
  var all = spans.of(lines, soundings, duplicates)
  if all.is_empty() { return triangles }
  spans.shuffle(edit all, soundings)
  var mesh = LinkedMesh.new(soundings, triangles)
  for span in all {
    pieces.insert(edit mesh, span) catch blocked {
      fail lines.crossing_on(blocked.from, blocked.to, soundings)
    }
  }

  if lines.shores.is_empty() { return take mesh.corners }

  // Shrinking makes a copy, so it waits until the links have been freed.
  var kept = without_land(mesh)
  kept.shrink_to_fit()
  kept
}

type Ground = unknown | land | water

fn Ground.across(self, mark: linked.Mark) -> Ground {
  if mark != :coast { self } else if self == :land { :water } else { :land }
}

fn without_land(take mesh: LinkedMesh) -> List<Triangle> {
  grounds = grounds_of(mesh)
  var triangles = take mesh.corners, kept = 0
  for slot, ground in grounds {
    if ground == :water {
      triangles[kept] = triangles[slot]
      kept += 1
    }
  }

  triangles.truncate(kept)
  triangles
}

// Spreads from the land outside the hull to every triangle. Shores are closed, so any two paths to
// a triangle agree on whether they've crossed the coast an odd number of times.
fn grounds_of(mesh: LinkedMesh) -> List<Ground> {
  first = mesh.twins.find_where(twins => twins.has(no_edge)) else panic("a mesh has a hull")
  on_hull = mesh.twins[first].find(no_edge) else panic("it was just found")
  var grounds = List.filled(mesh.corners.size, Ground.unknown), reached: List<Slot> = [u32(first)]
  grounds[first] = Ground.land.across(mesh.marks[first][on_hull])
  while reached.pop() is some(slot) {
    for side, twin in mesh.twins[slot] {
      if twin != no_edge and grounds[slot_of(twin)] == :unknown {
        grounds[slot_of(twin)] = grounds[slot].across(mesh.marks[slot][side])
        reached.push(slot_of(twin))
      }
    }
  }

  grounds
}

// Returns the soundings that aren't corners, duplicates or among the `others`, in rising order.
pub fn the_rest(
  count: Size,
  triangles: [Triangle],
  duplicates: [Duplicate],
  others: [u32],
) -> List<u32> {
  claim are_the_rest(result, count, triangles, duplicates, others)

  var is_used = List.filled(count, false), left = List<u32>()
  for triangle in triangles {
    for corner in triangle { is_used[corner] = true }
  }

  for duplicate in duplicates { is_used[duplicate.index] = true }

  for at, other in others {
    invariant every i in 0..count {
      is_used[i] == has_role(i, triangles, duplicates, others[..at])
    }

    is_used[other] = true
  }

  for index in 0..count {
    if not is_used[index] { left.push(u32(index)) }
  }

  left
}

pub spec fn are_the_rest(
  rest: [u32],
  count: Int,
  triangles: [Triangle],
  duplicates: [Duplicate],
  others: [u32],
) -> Bool {
  rise_below(rest, count)
    and every i in rest { not has_role(i, triangles, duplicates, others) }
    and every i in 0..count {
      has_role(i, triangles, duplicates, others) or is_listed(i, rest)
    }
}

pub spec fn rise_below(indexes: [u32], count: Int) -> Bool {
  every k in 1..indexes.size { indexes[k - 1] < indexes[k] } and every i in indexes { i < count }
}

spec fn has_role(
  index: Int,
  triangles: [Triangle],
  duplicates: [Duplicate],
  others: [u32],
) -> Bool {
  is_corner(index, triangles) or is_duplicate(index, duplicates) or is_listed(index, others)
}

pub spec fn is_corner(index: Int, triangles: [Triangle]) -> Bool {
  any triangle in triangles {
    triangle[0] == index or triangle[1] == index or triangle[2] == index
  }
}

pub spec fn is_duplicate(index: Int, duplicates: [Duplicate]) -> Bool {
  any duplicate in duplicates { duplicate.index == index }
}

pub spec fn is_listed(index: Int, indexes: [u32]) -> Bool {
  any item in indexes { item == index }
}
