// Sorts a finished tile's triangles into three kinds (regions.stet says why):
// - *Open* ones, whose circles reach outside the cell. Their corners have to be meshed again.
// - *Covered* ones, whose circles are inside a cell that was meshed earlier. They're dropped.
// - The rest, which are newly closed, and go in the result.

part of tile

// Writes the newly closed triangles and returns how many there are. Marks the open ones' corners.
simd fn Tile.close(self, cell: Cell, edit room: [Triangle], edit is_open: [Bool]) -> Size {
  simd.enable_gathers()
  simd512.enable()
  slot_count = @frame_slot() + 2
  greatest = spot_at(i32(cell.width()), i32(cell.height()))
  var count: Size = 0
  for at in 0..slot_count by rows.width {
    words = @words[at * words_per_slot..][..rows.width * words_per_slot]
    first = row(k => site_of(words[k * words_per_slot]))
    second = row(k => site_of(words[k * words_per_slot + 1]))
    third = row(k => site_of(words[k * words_per_slot + 2]))
    live = rows.first(slot_count - at)
    var kinds = @estimate_kinds(first, second, third, greatest)
    if (kinds.unclear & live) != 0 {
      kinds = @settle_kinds(at, cell, Kinds { ..kinds, unclear: kinds.unclear & live })
    }

    rows.each_chosen(kinds.open & live, k => {
      for site in @corners(at + k) { is_open[site] = true }
    })

    closed = live & ~(kinds.open | kinds.covered)
    if closed == Mask.max_value() {
      for k, edit triangle in room[count..][..rows.width] { triangle = @sources_at(at + k) }
      count += rows.width
    } else {
      rows.each_chosen(closed, k => {
        room[count] = @sources_at(at + k)
        count += 1
      })
    }
  }

  count
}

// These are the tile's own sites. `sources_at` gives the same triangle's soundings.
inline fn Tile.corners(self, slot: Int) -> [u32; 3] {
  words = @words[slot * words_per_slot..][..3]
  [site_of(words[0]), site_of(words[1]), site_of(words[2])]
}

inline fn Tile.sources_at(self, slot: Int) -> Triangle {
  [a, b, c] = @corners(slot)
  [@sources[a], @sources[b], @sources[c]]
}

// The first two mean nothing for a triangle that's unclear.
type Kinds { open: Mask, covered: Mask, unclear: Mask }

inline fn Tile.estimate_kinds(self, first: Row, second: Row, third: Row, greatest: Spot) -> Kinds {
  meshed = row(k => @meshed[site_of(first[k])])
  kinds_of(@spots_of(first), @spots_of(second), @spots_of(third), meshed, greatest)
}

inline fn kinds_of(a: Spots, b: Spots, c: Spots, meshed: Row, greatest: Spot) -> Kinds {
  claim every k in 0..rows.width {
    result.follow(k, clearances(a[k], b[k], c[k], meshed[k], greatest))
  }

  var outer = [F32(0); rows.width], inner = [F32(0); rows.width], error = [F32(0); rows.width]
  for k in 0..rows.width {
    invariant every j in 0..k {
      identical((outer[j], inner[j], error[j]), clearances(a[j], b[j], c[j], meshed[j], greatest))
    }

    (outer[k], inner[k], error[k]) = clearances(a[k], b[k], c[k], meshed[k], greatest)
  }

  Kinds {
    open: bitmask_x16(k => outer[k] < 0.0),
    covered: bitmask_x16(k => inner[k] > 0.0),
    unclear: bitmask_x16(k => (outer[k].abs() <= error[k]) | (inner[k].abs() <= error[k])),
  }
}

// Estimates how far a triangle's circle stays inside the tile's cell, and inside the cell that its
// first corner was last meshed in. The third number is the error of both.
inline fn clearances(a: Spot, b: Spot, c: Spot, meshed: u32, greatest: Spot) -> (F32, F32, F32) {
  circle = rows.Circle.through(offset(b, a), offset(c, a))
  in_cell = circle.clearance(offset(spot_at(-1, -1), a), offset(greatest, a))
  (low, high) = offsets_around(a, meshed)
  (in_cell.value, circle.clearance(low, high).value, in_cell.error)
}

// Returns the offsets from a spot to just outside the corners of its cell of some level.
inline fn offsets_around(spot: Spot, level: u32) -> (Offset, Offset) {
  (left, right) = span_around(x_of(spot), level >> 1)
  (below, above) = span_around(y_of(spot), (level >> 1) + (level & 1))
  (Offset { x: left, y: below }, Offset { x: right, y: above })
}

// Returns the offsets from a coordinate to the nearest ones outside its block of 2^bits.
inline fn span_around(coordinate: F32, bits: u32) -> (F32, F32) {
  (size, inverse) = (power_of_two(127 + bits), power_of_two(127 - bits))
  start = (coordinate * inverse).floor() * size - coordinate
  (start - 1.0, start + size)
}

inline fn power_of_two(biased_exponent: u32) -> F32 { F32.from_bits(biased_exponent << 23) }

// Decides the unclear triangles of the row at slot `at` exactly.
fn Tile.settle_kinds(self, at: Int, cell: Cell, kinds: Kinds) -> Kinds {
  var open = kinds.open & ~kinds.unclear, covered = kinds.covered & ~kinds.unclear
  rows.each_chosen(kinds.unclear, k => {
    corners = @corners(at + k)
    (a, b, c) = (@point_of(corners[0]), @point_of(corners[1]), @point_of(corners[2]))
    if not Cell.around(Point { x: 0, y: 0 }, cell.level).holds_circle(a, b, c) {
      open |= Mask(1 << k)
    } else if Cell.around(a, @meshed[corners[0]]).holds_circle(a, b, c) {
      covered |= Mask(1 << k)
    }
  })

  Kinds { open, covered, unclear: 0 }
}
