import ./checks/audit { turn }
import ./checks/surveys { at }

// Checks the triangles on the side from `low` to `high`, whose other side has the corner `across`.
fn expect_meshed(
  points: [Point],
  nodes: [Node],
  low: Corner,
  high: Corner,
  apex: Corner,
  across: Corner?,
) {
  if apex == rim {
    expect high == low + 1
    return
  }

  node = nodes[apex]
  expect node.low == low and node.high == high and low < apex < high
  expect turn(points[low], points[high], points[apex]) > 0
  if across is some(far) {
    expect audit.check_diagonal(points[low], points[high], points[apex], points[far]) succeeds
  }

  expect_meshed(points, nodes, low, apex, node.before, high)
  expect_meshed(points, nodes, apex, high, node.after, low)
}

fn expect_valid(points: [Point]) {
  nodes = triangulate(points)
  expect_meshed(points, nodes, 0, u32(points.size - 1), nodes[0].after, none)
}

test "a rim may double back along an edge" {
  // Moving the pocket changes its coins.
  east = each(0..20)
  corners = [(0, 0), (2, 6), (5, 9), (5, 1), (5, 9), (8, 6), (10, 0)]
  expect_valid(corners.map(((x, y)) => at(x + east, y)))
}

// Says whether two edges from different places on the piece meet anywhere but at a shared tip.
fn clash(foot: Point, tip: Point, other_foot: Point, other_tip: Point) -> Bool {
  tip != other_tip
    and turn(foot, tip, other_foot) * turn(foot, tip, other_tip) <= 0
    and turn(other_foot, other_tip, foot) * turn(other_foot, other_tip, tip) <= 0
}

// Draws cut edges along a piece. Their tips are on a coarse grid, so they have many ties.
fn random_pocket(edit rng: random.Rng) -> List<Point> {
  (length, spacing) = (rng.between(2, 60), [1, 5, 20][rng.below(3)])
  var cut = List<(Point, Point)>()
  for _ in 0..3 * length {
    foot = at(rng.between(1, length - 1), 0)
    tip = at((foot.x + rng.between(-40, 40)) / spacing * spacing, rng.between(1, 8) * spacing)
    if not cut.any(other => other.0 == foot or clash(foot, tip, other.0, other.1)) {
      cut.push((foot, tip))
    }
  }

  var tips = cut.sorted_by(edge => edge.0.x).map(edge => edge.1)
  tips.dedup()
  [at(0, 0)] + tips + [at(length, 0)]
}

test "any pocket is meshed with empty circles" (seed: u32) {
  var rng = random.new(seed)
  for _ in 0..20 { expect_valid(random_pocket(edit rng)) }
}

// Few random pockets need this, and this one only does for some of its coins.
test "an edge that was flipped toward a corner to make room may have to be flipped away again" {
  east = each(0..300)
  corners = [(0, 0), (-13, 1), (-9, 1), (-32, 3), (-29, 5), (-14, 3), (22, 0)]
  expect_valid(corners.map(((x, y)) => at(x + east, y)))
}
