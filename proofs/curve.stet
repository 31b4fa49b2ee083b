// Proves that the curve visits each position once, so that sorting along it finds the duplicates.

part of curve

// Says whether each point is either a site, or a duplicate of the one site at its position. The
// sites are indexes of the points.
spec fn divides(points: [Point], sites: [u32], duplicates: [Duplicate]) -> Bool {
  sites.size + duplicates.size == points.size
    and (every i in 0..points.size {
      (any site in sites { site == i }) or any d in duplicates { d.index == i }
    })
    and (every d in duplicates {
      d.index < points.size
        and d.first < points.size
        and sites.has(d.first)
        and points[d.first] == points[d.index]
    })
    and (every site in sites { site < points.size })
    and every j in 0..sites.size {
      every i in 0..j { points[sites[i]] != points[sites[j]] }
    }
}

type Nibbles = Int where 0 <= it <= 8

// The column and row that a position's nibbles pick after the first n.
spec fn square_at(x: Int, y: Int, n: Int) -> Int {
  require 0 <= n < 8
  claim 0 <= result < 256

  ((x >> (28 - 4 * n)) & 15) * 16 + ((y >> (28 - 4 * n)) & 15)
}

spec fn turn_after(x: Int, y: Int, n: Nibbles) -> Int {
  claim 0 <= result < 4

  if n == 0 {
    0
  } else {
    Int((steps[turn_after(x, y, n - 1) * 256 + square_at(x, y, n - 1)] >> 8) & 3)
  }
}

spec fn place_after(x: Int, y: Int, n: Nibbles) -> Int {
  claim 0 <= result < 1 << (8 * n)

  if n == 0 { return 0 }
  place_after(x, y, n - 1) * 256
    + Int(steps[turn_after(x, y, n - 1) * 256 + square_at(x, y, n - 1)] & 255)
}

proof fn places_differ(turn: Int, a: Int, b: Int) {
  require 0 <= turn < 4, 0 <= a < 256, 0 <= b < 256

  claim if steps[turn * 256 + a] & 255 == steps[turn * 256 + b] & 255 { a == b } by bits
}

proof fn one_place_is_one_square(a_x: u32, a_y: u32, b_x: u32, b_y: u32, n: Nibbles) {
  require place_after(a_x, a_y, n) == place_after(b_x, b_y, n)

  claim turn_after(a_x, a_y, n) == turn_after(b_x, b_y, n)
  claim Int(a_x) >> (32 - 4 * n) == Int(b_x) >> (32 - 4 * n)
    and Int(a_y) >> (32 - 4 * n) == Int(b_y) >> (32 - 4 * n)

  if n > 0 {
    one_place_is_one_square(a_x, a_y, b_x, b_y, n - 1)
    places_differ(
      turn_after(a_x, a_y, n - 1),
      square_at(a_x, a_y, n - 1),
      square_at(b_x, b_y, n - 1),
    )
  }
}

proof fn one_distance_is_one_point(a: Point, b: Point) {
  claim (distance_along(a) == distance_along(b)) == (a == b)

  if distance_along(a) == distance_along(b) {
    one_place_is_one_square(
      u32(a.x + (1 << 31)),
      u32(a.y + (1 << 31)),
      u32(b.x + (1 << 31)),
      u32(b.y + (1 << 31)),
      8,
    )
  }
}

// Says whether there's one stop for each point, in order of distance, and two
// have the same distance just if they have the same position.
spec fn are_in_order(points: [Point], stops: [Stop]) -> Bool {
  stops.size == points.size
    and (every stop in stops { stop.source < points.size })
    and (every i in 0..points.size {
      any stop in stops { stop.source == i }
    })
    and every j in 0..stops.size {
      every i in 0..j {
        (a, b) = (stops[i], stops[j])
        a.distance <= b.distance
          and (a.distance == b.distance) == (points[a.source] == points[b.source])
      }
    }
}

proof fn stops_are_in_order(points: [Point], stops: [Stop]) {
  require stops.size == points.size
  require every stop in stops {
    stop.source < points.size and stop.distance == distance_along(points[stop.source])
  }

  require every i in 0..points.size {
    any stop in stops { stop.source == i }
  }

  require every j in 0..stops.size {
    every i in 0..j { stops[i].distance <= stops[j].distance }
  }

  claim are_in_order(points, stops)

  prove every a in stops {
    every b in stops {
      (a.distance == b.distance) == (points[a.source] == points[b.source])
    }
  } by {
    one_distance_is_one_point(points[a.source], points[b.source])
  }
}

// Says whether the first `done` stops have been divided into sites and duplicates.
spec fn has_divided(
  points: [Point],
  stops: [Stop],
  done: Int,
  sites: [u32],
  duplicates: [Duplicate],
) -> Bool {
  0 <= done <= stops.size
    and sites.size + duplicates.size == done
    and (every site in sites {
      site < points.size and any i in 0..done { stops[i].source == site }
    })
    and (done == 0
      or (sites.size > 0
        and stops[done - 1].source < points.size
        and points[sites[sites.size - 1]] == points[stops[done - 1].source]))
    and (every i in 0..done {
      sites.has(stops[i].source) or any d in duplicates { d.index == stops[i].source }
    })
    and (every d in duplicates {
      d.index < points.size
        and d.first < points.size
        and sites.has(d.first)
        and points[d.first] == points[d.index]
    })
    and every j in 0..sites.size {
      every i in 0..j { points[sites[i]] != points[sites[j]] }
    }
}

// A point's coordinates in its cell, moved up to the top of a word.
spec fn column_in(cell: Cell, point: Point) -> u32 {
  (u32.wrap(point.x) & u32.wrap(cell.width() - 1)) <<% (31 - min((cell.level + 1) / 2, 31)) <<% 1
}

spec fn row_in(cell: Cell, point: Point) -> u32 {
  u32.wrap(point.y) <<% (31 - min((cell.level + 1) / 2, 31)) <<% 1
}

spec fn place_in(cell: Cell, point: Point) -> Int {
  place_after(column_in(cell, point), row_in(cell, point), ((cell.level + 1) / 2 + 3) / 4)
}

spec fn is_key(key: u64, cell: Cell, point: Point, index: Int) -> Bool {
  if index < 1 << 16 { key >> 16 == place_in(cell, point) and key & 0xffff == index }
}

spec fn stop_of(key: u64) -> Stop { Stop { distance: Int(key >> 16), source: u32(key & 0xffff) } }

proof fn one_place_is_one_point(cell: Cell, a: Point, b: Point) {
  require cell.level <= max_float_level, cell.has(a), cell.has(b)

  claim (place_in(cell, a) == place_in(cell, b)) == (a == b)

  if place_in(cell, a) == place_in(cell, b) {
    one_place_is_one_square(
      column_in(cell, a),
      row_in(cell, a),
      column_in(cell, b),
      row_in(cell, b),
      ((cell.level + 1) / 2 + 3) / 4,
    )
    spec bits = (cell.level + 1) / 2
    top_bits_name_a_coordinate(cell.corner.x, cell.level / 2, bits, a.x, b.x)
    top_bits_name_a_coordinate(cell.corner.y, bits, bits, a.y, b.y)
  }
}

proof fn keys_are_in_order(cell: Cell, points: [Point], unsorted: [u64], keys: [u64]) {
  require cell.level <= max_float_level, points.size <= 1 << 16, unsorted.size == points.size
  require every i in 0..points.size {
    cell.has(points[i]) and is_key(unsorted[i], cell, points[i], i)
  }

  require is_permutation(keys, unsorted), every i in 1..keys.size { keys[i - 1] <= keys[i] }

  spec stops = keys.map(key => stop_of(key))
  claim are_in_order(points, stops)

  prove every stop in stops {
    stop.source < points.size and stop.distance == place_in(cell, points[stop.source])
  }

  prove every j in 0..keys.size {
    every i in 0..j { keys[i] <= keys[j] }
  }

  prove every a in stops {
    every b in stops {
      (a.distance == b.distance) == (points[a.source] == points[b.source])
    }
  } by {
    one_place_is_one_point(cell, points[a.source], points[b.source])
  }
}

proof fn top_bits_name_a_coordinate(corner: i32, own_bits: Int, bits: Int, a: i32, b: i32) {
  require 0 <= own_bits <= bits <= 23
  require corner <= a < corner + (1 << own_bits), corner <= b < corner + (1 << own_bits)

  spec (mask, spare, rest) = (u32.wrap((1 << own_bits) - 1), 31 - bits, 32 - 4 * ((bits + 3) / 4))
  claim if Int((u32.wrap(a) & mask) <<% spare <<% 1) >> rest
      == Int((u32.wrap(b) & mask) <<% spare <<% 1) >> rest {
    a == b
  } by bits

  claim if Int(u32.wrap(a) <<% spare <<% 1) >> rest == Int(u32.wrap(b) <<% spare <<% 1) >> rest {
    a == b
  } by bits
}

// Says whether one item of `write_keys`'s rows has followed the curve for n nibbles of (x, y).
spec fn has_walked(
  x: u32,
  y: u32,
  n: Int,
  x_left: u32,
  y_left: u32,
  step: u32,
  place: u64,
) -> Bool {
  0 <= n <= 6
    and x_left == x <<% (4 * n)
    and y_left == y <<% (4 * n)
    and place == place_after(x, y, n)
    and (step >> 8) & 3 == turn_after(x, y, n)
}

proof fn one_more_step(x: u32, y: u32, n: Int, x_left: u32, y_left: u32, step: u32, place: u64) {
  require has_walked(x, y, n, x_left, y_left, step, place), n < 6

  spec next = next_step(step, x_left, y_left)
  claim has_walked(x, y, n + 1, x_left <<% 4, y_left <<% 4, next, place <<% 8 | u64(next & 255))

  prove next == steps[turn_after(x, y, n) * 256 + square_at(x, y, n)]
  prove place < 1 << 40
}

proof fn all_stops_are_divided(
  points: [Point],
  stops: [Stop],
  sites: [u32],
  duplicates: [Duplicate],
) {
  require are_in_order(points, stops), has_divided(points, stops, stops.size, sites, duplicates)

  claim divides(points, sites, duplicates)
}
