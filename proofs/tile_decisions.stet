// Proves that what a tile makes of the tests in rows.stet is what exact arithmetic would decide.
//
// Each lemma supposes that the offsets between spots are exact. Subtracting two whole numbers of
// this size rounds nothing, but the prover allows for a rounding everywhere, so that's only tested.

part of tile

spec fn is_sure(a: Spot, b: Spot, c: Spot, p: Spot, is_inside: Bool) -> Bool {
  depth = depth_at(a, b, c, p)
  is_clear = if is_inside { depth.value > depth.error } else { depth.value < -depth.error }
  is_clear or (depth.is_small() and is_near_inside(a, b, c, p) == is_inside)
}

spec fn are_distinct(a: Point, b: Point, c: Point, p: Point) -> Bool {
  a != b and b != c and c != a and p != a and p != b and p != c
}

// A triangle joins a cavity, or borders it, just as the exact test and its rule for ties say.
pub proof fn cavities_are_exact(spots: [Spots; 4], live: Mask, k: Lane16, points: [Point; 4]) {
  spec (a, b, c, p) = (points[0], points[1], points[2], points[3])
  spec (u, v, w) = (
    offset(spots[0][k], spots[3][k]),
    offset(spots[1][k], spots[3][k]),
    offset(spots[2][k], spots[3][k]),
  )

  require are_distinct(a, b, c, p), u.leads(p, a), v.leads(p, b), w.leads(p, c)

  spec masks = test_circles(spots[0], spots[1], spots[2], spots[3], live)
  claim if has_bit(masks.0, k) { geometry.in_circle(a, b, c, p) }
  claim if has_bit(masks.1, k) { not geometry.in_circle(a, b, c, p) }

  rows.a_clear_depth_is_right(a, b, c, p, u, v, w)
  if rows.circle_depth(u, v, w).is_small() { rows.a_near_answer_is_exact(a, b, c, p, u, v, w) }
}

// A walk only stops on a triangle that its site would replace.
pub proof fn walks_end_in_the_cavity(
  points: [Point; 4],
  u: Offset,
  v: Offset,
  w: Offset,
  here: Link,
  sides: (Link, Link, Link),
) {
  spec (a, b, c, p) = (points[0], points[1], points[2], points[3])

  require are_distinct(a, b, c, p), u.leads(p, a), v.leads(p, b), w.leads(p, c)
  require geometry.orientation(a, b, c) > 0, sides.0 != here, sides.1 != here, sides.2 != here

  claim if next_link(u, v, w, here, sides) == here { geometry.in_circle(a, b, c, p) }

  rows.a_clear_depth_is_right(a, b, c, p, u, v, w)

  // If the site is beyond any edge, the walk goes on. Otherwise the triangle holds it.
  if geometry.orientation(p, a, b) < 0 {
    rows.every_turn_is_noticed(a, b, p, u, v)
  } else if geometry.orientation(p, b, c) < 0 {
    rows.every_turn_is_noticed(b, c, p, v, w)
  } else if geometry.orientation(p, c, a) < 0 {
    rows.every_turn_is_noticed(c, a, p, w, u)
  } else {
    geometry.a_triangle_is_inside_its_circle(a, b, c, p)
  }
}

spec fn Kinds.follow(self, k: Int, estimates: (F32, F32, F32)) -> Bool {
  (outer, inner, error) = estimates
  has_bit(@open, k) == (outer < 0.0)
    and has_bit(@covered, k) == (inner > 0.0)
    and has_bit(@unclear, k) == (outer.abs() <= error or inner.abs() <= error)
}

// Unless floats leave it unclear, a triangle is open just if the tile's cell doesn't hold its
// circle, and covered just if the earlier cell does. `kinds_of` claims what this requires of
// `kinds`.
pub proof fn kinds_are_exact(
  kinds: Kinds,
  k: Lane16,
  spots: [Spot; 3],
  greatest: Spot,
  corners: [Point; 3],
  own: Cell,
  earlier: Cell,
) {
  require own.level <= max_float_level, earlier.level <= max_float_level

  spec (a, b, c) = (corners[0], corners[1], corners[2])
  spec (u, v) = (offset(spots[1], spots[0]), offset(spots[2], spots[0]))
  spec (least, most) = (offset(spot_at(-1, -1), spots[0]), offset(greatest, spots[0]))
  spec around = offsets_around(spots[0], u32(earlier.level))

  require geometry.orientation(a, b, c) > 0, u.leads(a, b), v.leads(a, c)
  require rows.lead_outside(least, most, a, own), rows.lead_outside(around.0, around.1, a, earlier)
  require kinds.follow(k, clearances(spots[0], spots[1], spots[2], u32(earlier.level), greatest))
  require not has_bit(kinds.unclear, k)

  claim has_bit(kinds.open, k) == not own.holds_circle(a, b, c)
  claim has_bit(kinds.covered, k) == earlier.holds_circle(a, b, c)

  rows.a_clear_clearance_is_right(own, a, b, c, u, v, least, most)
  rows.a_clear_clearance_is_right(earlier, a, b, c, u, v, around.0, around.1)
}
