// A Delaunay triangulation of some of the sites, and the planning of one more insertion into it.
// Planning only reads the triangles, so any number of threads can plan at once.
//
// Each edge of the hull has a *ghost* triangle beyond it, whose third corner is infinitely far
// away. So every edge has a triangle on both sides, and a site outside the hull is no special case.

import ./geometry { Point, in_circle, orientation }
import ./mesh { Edge, Index, Slot, Triangle, edge_at, side_of, slot_of }

pub type Site = u32  // An index into the points, which are roughly in the curve's order.

// With two slots for each site, this is the most whose edges can be numbered in 32 bits.
pub const max_sites = 1 << 29

const infinity: Site = u32.max_value()

// An insertion adds two triangles, so site s brings slots 2s and 2s + 1 with it. Nothing has to be
// allocated, and triangles that are close on the grid tend to be close in memory.
pub data Triangulation {
  points: List<Point>,
  corners: List<[Site; 3]>,  // These run counterclockwise.
  twins: List<[Edge; 3]>,    // For each side, the same edge in the neighbouring triangle.
  seeds: [Site; 3],          // The sites that it began with.
}

// Up to the limit, each side of each site's two slots has its own edge, and no site is `infinity`.
pub proof fn the_most_sites_can_be_numbered(site: Site, second: u32, side: u32) {
  require site < max_sites, second <= 1, side < 3

  spec slot = 2 * site + second
  claim site != infinity and 4 * slot + side <= Edge.max_value()
  claim slot_of(edge_at(first_slot(site) + second, side)) == slot
  claim side_of(edge_at(first_slot(site) + second, side)) == side
}

// Returns a slot that holds a triangle once the site is in, usually one that's near it.
pub fn first_slot(site: Site) -> Slot { 2 * site }

// Begins with one triangle, which has site 0 as a corner. Returns none if the points have no area.
// They have to be distinct.
pub fn Triangulation.seeded(take points: List<Point>) -> Triangulation? {
  require points.size <= max_sites

  if points.size < 3 { return none }
  third = u32(try points.find_where(point => orientation(points[0], points[1], point) != 0))
  is_left = orientation(points[0], points[1], points[third]) > 0
  seeds: [Site; 3] = if is_left { [0, 1, third] } else { [1, 0, third] }

  var corners = List.filled(2 * points.size, [u32(0); 3])
  var twins = List.filled(2 * points.size, [u32(0); 3])

  // Each seed's first slot gets a ghost. Of their second slots, site 0's gets the real triangle.
  // The other two stay unlinked, and are dropped along with the ghosts.
  real: Slot = 1
  for side, seed in seeds {
    (next, previous) = (seeds[(side + 1) % 3], seeds[(side + 2) % 3])
    ghost = first_slot(seed)
    corners[ghost] = [next, seed, infinity]
    corners[ghost + 1] = [infinity; 3]
    twins[ghost] = [
      edge_at(real, u32(side)),
      edge_at(first_slot(previous), 2),
      edge_at(first_slot(next), 1),
    ]
    twins[real][side] = edge_at(ghost, 0)
  }

  corners[real] = seeds
  Triangulation { points, corners, twins, seeds }
}

// Returns the real triangles, with each corner replaced by its source.
pub fn Triangulation.into_triangles(take self, sources: [Index]) -> List<Triangle> {
  var triangles = take @corners
  triangles.retain(corners => not is_ghost(corners))
  triangles.parallel_chunks(1 << 14, (_, edit chunk) => {
    for edit corners in chunk {
      corners = [sources[corners[0]], sources[corners[1]], sources[corners[2]]]
    }
  })

  triangles
}

fn is_ghost(corners: [Site; 3]) -> Bool { max(corners[0], max(corners[1], corners[2])) == infinity }

// Most of an insertion's time goes in waiting for memory. These hints change no result.
fn Triangulation.prefetch(self, slot: Int) {
  @corners.prefetch(slot)
  @twins.prefetch(slot)
}

pub fn Triangulation.prefetch_neighbours(self, slot: Slot) {
  for twin in @twins[slot] { @prefetch(slot_of(twin)) }
}

pub fn Triangulation.prefetch_site(self, site: Int) {
  @points.prefetch(site)
  @prefetch(2 * site)
}

// Walks from `start` to a triangle that inserting the site would replace. That's a real one that
// holds it, or a ghost whose edge of the hull faces it. The walk crosses any edge that has the site
// beyond it, which in a Delaunay triangulation can't lead in a circle. Returns that triangle, or
// none if it takes more than `most` steps, and adds its steps to `work`.
pub fn Triangulation.locate(self, site: Site, start: Slot, most: Int, edit work: Int) -> Slot? {
  point = @points[site]
  var slot = start
  if @corners[slot].find(infinity) is some(k) { slot = slot_of(@twins[slot][(k + 1) % 3]) }

  for step in 0..most {
    work += 1
    @twins.prefetch(slot)
    corners = @corners[slot]
    if is_ghost(corners) { return slot }

    // The sides are tried forward and backward by turns. In one fixed order, a walk could follow a
    // fan of thin triangles to its end, passing a way out in each of them.
    (first, last) = if step % 2 == 0 { (0, 2) } else { (2, 0) }
    side = if @is_beyond(corners, first, point) {
      first
    } else if @is_beyond(corners, 1, point) {
      1
    } else if @is_beyond(corners, last, point) {
      last
    } else {
      return slot
    }

    slot = slot_of(@twins[slot][side])
  }

  none
}

inline fn Triangulation.is_beyond(self, corners: [Site; 3], side: Int, point: Point) -> Bool {
  orientation(@points[corners[side]], @points[corners[next_side(side)]], point) < 0
}

// An edge on the border of a cavity, and the slot for the triangle that will join it to the site.
type Border { from: Site, to: Site, outside: Edge, slot: Slot }

// The triangles that an insertion would replace. One value is reused, to keep its memory.
pub type Cavity { site: Site, borders: List<Border>, unexplored: List<Border> }

pub fn Cavity.new() -> Cavity { Cavity { site: 0, borders: [], unexplored: [] } }

// Counts the borders that have been found, even if `explore` gave up.
pub fn Cavity.border_count(self) -> Int { @borders.size + @unexplored.size }

// Finds the site's cavity, given one triangle of it, and lists its borders counterclockwise. Gives
// up and returns false if it has more than `most_triangles`.
//
// No site is inside a cavity, so its triangles form a tree, and the search needs no marks. It has
// two more borders than triangles, and those get the site's own slots.
pub fn Cavity.explore(
  edit self,
  mesh: Triangulation,
  site: Site,
  root: Slot,
  most_triangles: Int,
) -> Bool {
  point = mesh.points[site]
  (corners, twins) = (mesh.corners[root], mesh.twins[root])
  @site = site
  @borders.clear()
  @unexplored.clear()
  @unexplored.push(Border {
    from: corners[2],
    to: corners[0],
    outside: twins[2],
    slot: first_slot(site) + 1,
  })

  @unexplored.push(Border {
    from: corners[1],
    to: corners[2],
    outside: twins[1],
    slot: first_slot(site),
  })

  most_borders = most_triangles + 2
  var border = Border { from: corners[0], to: corners[1], outside: twins[0], slot: root }
  loop {
    (slot, side) = (slot_of(border.outside), side_of(border.outside))
    (second, third) = (next_side(side), next_side(next_side(side)))
    mesh.twins.prefetch(slot)
    apex = mesh.corners[slot][third]
    if mesh.is_replaced(border.to, border.from, apex, point) {
      // The border in hand gives way to two more.
      if @border_count() + 2 > most_borders { return false }
      mesh.prefetch(slot_of(mesh.twins[slot][third]))
      @unexplored.push(Border { from: apex, to: border.to, outside: mesh.twins[slot][third], slot })
      border = Border { ..border, to: apex, outside: mesh.twins[slot][second] }
    } else {
      @borders.push(border)
      border = @unexplored.pop() else return true
    }
  }
}

fn next_side(side: Int) -> Int {
  if side == 2 { 0 } else { side + 1 }
}

// Says whether inserting the point would replace the triangle with these corners.
inline fn Triangulation.is_replaced(self, a: Site, b: Site, c: Site, point: Point) -> Bool {
  if not is_ghost([a, b, c]) { return in_circle(@points[a], @points[b], @points[c], point) }
  (from, to) = if a == infinity { (b, c) } else if b == infinity { (c, a) } else { (a, b) }
  in_ghost_circle(@points[from], @points[to], point)
}

// A ghost's circle is everything to the left of its edge, and the edge itself between its ends.
fn in_ghost_circle(from: Point, to: Point, point: Point) -> Bool {
  turn = orientation(from, to, point)
  turn > 0 or (turn == 0 and from.precedes(point) == point.precedes(to))
}

// One new triangle. Its side 0 is on the cavity's border, so applying it writes two triangles: the
// one in `slot`, and the neighbour across that side, which has to be linked back.
pub data Patch { slot: Slot, corners: [Site; 3], twins: [Edge; 3] }

pub fn Patch.neighbour(self) -> Slot { slot_of(@twins[0]) }

// Passes each of the triangles that fill the cavity to `emit`.
pub inline fn Cavity.fill(self, emit: fn(Patch)) {
  var previous = @borders[@borders.size - 1].slot
  for i, border in @borders {
    next = @borders[if i + 1 == @borders.size { 0 } else { i + 1 }].slot
    emit(Patch {
      slot: border.slot,
      corners: [border.from, border.to, @site],
      twins: [border.outside, edge_at(next, 2), edge_at(previous, 1)],
    })

    previous = border.slot
  }
}

// Makes those of the patch's writes that fall in one range of slots, which begins at `first`.
pub inline fn Patch.apply(self, first: Int, edit corners: [[Site; 3]], edit twins: [[Edge; 3]]) {
  // It writes only the two triangles that it has claimed.
  claim every at in 0..corners.size {
    if first + at != @slot { corners[at] == (old corners)[at] }
  }

  claim every at in 0..twins.size {
    if first + at != @slot and first + at != @neighbour() { twins[at] == (old twins)[at] }
  }

  own = @slot - first
  if 0 <= own < corners.size {
    corners[own] = @corners
    twins[own] = @twins
  }

  beside = @neighbour() - first
  if 0 <= beside < twins.size { twins[beside][side_of(@twins[0])] = edge_at(@slot, 0) }
}
