// Leaves a survey's gaps unmeshed, by taking away the triangles that have a long edge.

import parallel
import ./geometry { Length, Point, is_within, squared_distance }
import ./mesh { Triangle }

// Keeps the triangles that have no edge longer than the limit, in their order.
pub fn keep_short(edit triangles: List<Triangle>, soundings: [Point], limit: Length) {
  claim triangles == short_ones(old triangles, soundings, limit)

  // Measuring is most of the work, so it's done on all cores. Moving them in place saves a copy.
  stays = parallel.map(triangles, triangle => is_short(triangle, soundings, limit))
  var kept = 0
  for slot in 0..stays.size {
    invariant kept <= slot and triangles[slot..] == (old triangles)[slot..]
    invariant triangles[..kept] == short_ones((old triangles)[..slot], soundings, limit)

    if stays[slot] {
      triangles[kept] = triangles[slot]
      kept += 1
    }
  }

  triangles.truncate(kept)
}

inline fn is_short(triangle: Triangle, soundings: [Point], limit: Length) -> Bool {
  claim result == has_no_long_edge(triangle, soundings, limit)

  (a, b, c) = (soundings[triangle[0]], soundings[triangle[1]], soundings[triangle[2]])
  is_within(a, b, limit) and is_within(b, c, limit) and is_within(c, a, limit)
}

pub spec fn short_ones(triangles: [Triangle], soundings: [Point], limit: Int) -> [Triangle] {
  triangles.filter(triangle => has_no_long_edge(triangle, soundings, limit))
}

pub spec fn has_no_long_edge(triangle: Triangle, soundings: [Point], limit: Int) -> Bool {
  every corner in triangle { corner < soundings.size } and every from in triangle {
    every to in triangle {
      squared_distance(soundings[from], soundings[to]) <= limit * limit
    }
  }
}
