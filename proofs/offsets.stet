// The terms in which the tests of rows.stet are proved. Each proof starts from offsets that are
// exactly the displacements between some positions of one tile, or of its frame.

part of rows

pub spec fn Offset.leads(self, from: Point, to: Point) -> Bool {
  @reaches(to.x - from.x, to.y - from.y)
}

// Says whether two offsets lead from a point to just outside a cell's least and greatest corners.
pub spec fn lead_outside(least: Offset, greatest: Offset, from: Point, area: Cell) -> Bool {
  (left, bottom) = (area.corner.x - 1 - from.x, area.corner.y - 1 - from.y)
  least.reaches(left, bottom)
    and greatest.reaches(left + 1 + area.width(), bottom + 1 + area.height())
}

spec fn Offset.reaches(self, x: Int, y: Int) -> Bool {
  -cell.max_distance <= x <= cell.max_distance
    and -cell.max_distance <= y <= cell.max_distance
    and @is_exactly(Displacement { x, y })
}

spec fn Offset.is_exactly(self, s: Displacement) -> Bool { equals(@x, s.x) and equals(@y, s.y) }

// The prover substitutes by `identical`, and does arithmetic with `==`.
spec fn equals(x: F32, n: Distance) -> Bool { identical(F64(x), F64(n)) and F64(x) == F64(n) }

spec fn between(from: Point, to: Point) -> Displacement {
  require (to.x - from.x).abs() <= cell.max_distance, (to.y - from.y).abs() <= cell.max_distance

  Displacement { x: to.x - from.x, y: to.y - from.y }
}

spec fn exact_square(s: Displacement) -> Int { s.x * s.x + s.y * s.y }
spec fn exact_cross(s: Displacement, t: Displacement) -> Int { s.x * t.y - s.y * t.x }
