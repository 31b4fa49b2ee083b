// Meshes a *pocket*, which is the hole on one side of a new piece once the triangles that it cuts
// are gone. A pocket can have millions of corners, so they're taken out at random and put back one
// at a time, which is expected to take linear time (Shewchuk and Brown, 2015).
//
// Each corner sees the piece along an edge that was cut, and those edges don't cross. So any choice
// of the corners makes a polygon that can be meshed, even though it may overlap itself.

import random
import ./curve
import ./geometry { Point, in_circle, orientation, turn_between }

pub type Corner = u32  // An index into the pocket's points.

// Each corner but the first and last is the apex of one triangle, whose *base* runs from an earlier
// corner, `low`, to a later one, `high`. Its other two sides are the bases of the triangles
// `before` and `after`, or else are on the `rim`. So the triangles form a binary tree, and a corner
// names both a triangle and its base.
pub data Node { low: Corner, high: Corner, before: Corner = rim, after: Corner = rim }

pub const rim: Corner = 0

// The piece runs from the first point to the last, and the others are on its left, in order around
// the rim. A position comes twice where the rim doubles back. Returns a node for each point, of
// which the first only says, in `after`, which triangle is on the piece. The last means nothing.
pub fn triangulate(points: [Point]) -> List<Node> {
  require points.size >= 3

  nodes = List.filled_by(points.size, i => Node { low: u32(max(i - 1, 0)), high: u32(i + 1) })

  // As in curve.mix_levels, points could be in step with any fixed coins.
  var pocket = Pocket { points, nodes, rng: random.new(curve.hash_of(points)) }
  order = pocket.take_out_corners()
  for corner in reverse order {
    pocket.put_back(corner)
    pocket.settle_doubts()
  }

  take pocket.nodes
}

type Pocket {
  points: [Point],
  nodes: List<Node>,
  rng: random.Rng,
  fan: List<Corner> = [],     // New triangles that may be flat or inside out.
  doubts: List<Corner> = [],  // Bases that may need to be flipped.
}

// Returns the corners in the order that they were taken out, about half of them in each pass. Each
// one's `low` and `high` are left as its neighbours at that time.
fn Pocket.take_out_corners(edit self) -> List<Corner> {
  last = @points.size - 1
  var order = List<Corner>()
  order.reserve_exact(last - 1)
  while order.size < last - 1 {
    var corner = @nodes[0].high
    while corner != last {
      Node { low, high, .. } = @nodes[corner]
      if @rng.next() >> 63 == 0 and not @is_dip(corner) {
        @nodes[low].high = high
        @nodes[high].low = low
        order.push(corner)
      }

      corner = high
    }
  }

  order
}

// Says whether a corner is nearer to the piece's line than both of its neighbours. It has to stay
// until one of them has gone, since they may be the same position.
fn Pocket.is_dip(self, corner: Corner) -> Bool {
  (from, to, here) = (@points[0], @points[@points.size - 1], @points[corner])
  turn_between(from, to, here, @points[@nodes[corner].low]) > 0
    and turn_between(from, to, here, @points[@nodes[corner].high]) > 0
}

// Adds a corner's triangle. Where the corner dents the rim, that triangle is inside out, and the
// triangles that it overlaps are flipped toward the corner until none is.
fn Pocket.put_back(edit self, corner: Corner) {
  @attach(corner)
  @fan.push(corner)
  while @fan.pop() is some(apex) {
    Node { low, high, before, after } = @nodes[apex]
    far_side = if corner == apex { apex } else if corner == low { after } else { before }
    if orientation(@points[low], @points[high], @points[apex]) > 0 {
      @doubts.push(apex)
      if far_side != apex { @doubts.push(far_side) }
    } else {
      if not @is_diagonal(far_side) { panic("a corner is outside its pocket") }
      @fan.extend([far_side, @parent(far_side)])
      @flip(far_side)
    }
  }
}

// Flips diagonals until no triangle's circle holds a neighbour's third corner.
fn Pocket.settle_doubts(edit self) {
  // Going along a wide fan in order could flip each diagonal again for every later one.
  @rng.shuffle(edit @doubts)
  while @doubts.pop() is some(apex) {
    if not @is_diagonal(apex) { continue }
    Node { low, high, before, after } = @nodes[apex]
    parent = @parent(apex)
    below = @nodes[parent]
    (across, sibling) = if parent == low {
      (below.low, below.before)
    } else {
      (below.high, below.after)
    }

    if in_circle(@points[low], @points[high], @points[apex], @points[across]) {
      @flip(apex)
      @doubts.extend([apex, before, after, sibling])
    }
  }
}

// Returns the triangle on the other side of this one's base, or 0 if that base is the piece.
fn Pocket.parent(self, apex: Corner) -> Corner {
  Node { low, high, .. } = @nodes[apex]
  if @nodes[low].high == high { low } else { high }
}

fn Pocket.is_diagonal(self, side: Corner) -> Bool { side != rim and @parent(side) != 0 }

fn Pocket.attach(edit self, apex: Corner) {
  parent = @parent(apex)
  if parent < apex { @nodes[parent].after = apex } else { @nodes[parent].before = apex }
}

// Replaces a triangle's base with the other diagonal, by rotating it into its parent's place.
fn Pocket.flip(edit self, apex: Corner) {
  parent = @parent(apex)
  (above, below) = (@nodes[apex], @nodes[parent])
  if parent < apex {
    @nodes[parent] = Node { ..below, high: apex, after: above.before }
    @nodes[apex] = Node { ..above, low: below.low, before: parent }
  } else {
    @nodes[parent] = Node { ..below, low: apex, before: above.after }
    @nodes[apex] = Node { ..above, high: below.high, after: parent }
  }

  @attach(apex)
}
