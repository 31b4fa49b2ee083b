// The Delaunay triangulation of one cell's sites, small enough to stay in a core's cache.
//
// It has four extra sites, the corners of a *frame* just outside the cell. So every site is inside
// a triangle from the start. The frame's back is covered by two more triangles, which run clockwise
// and so are never replaced. That gives every edge a triangle on both sides.

part tile_rounds

import hint
import masks { Lane16, bitmask_x16 }
import cpu/simd
import cpu/simd512
import ./cell { Cell, max_float_level }
import ./geometry { Point }
import ./rows { Mask, Offset, Row, load, pack, row }

// A site takes 14 bits and an edge 17, so one word holds both.
const site_room = 1 << 14

pub const max_sites = site_room - 4

// A triangle is four words: a link for each side, and then its latest claim. An *edge* is the index
// of a link. Site s brings the triangles in slots 2s and 2s + 1 with it.
const words_per_slot = 4
const claim_word = 3

// A link has the site that its side starts at, and the same edge in the neighbouring triangle.
type Link = u32

inline fn link_to(edge: u32, origin: u32) -> Link { edge << 15 | origin }
inline fn edge_of(link: Link) -> u32 { link >> 15 }
inline fn slot_of(link: Link) -> u32 { link >> 17 }

// Links, claims, lanes and borders all keep a site in their lowest bits.
inline fn site_of(word: u32) -> u32 { word & (site_room - 1) }

// The edges that come after and before the linked one, going counterclockwise in its triangle.
inline fn edge_after(link: Link) -> u32 { turned(link, 0b00_10_01) }
inline fn edge_before(link: Link) -> u32 { turned(link, 0b01_00_10) }

inline fn turned(link: Link, sides: u32) -> u32 {
  slot_of(link) << 2 | ((sides >> Int((link >> 14) & 6)) & 3)
}

pub type Tile {
  words: [u32; 2 * site_room * words_per_slot] = [0; 2 * site_room * words_per_slot],
  floats: [u64; site_room] = [0; site_room],  // Each point as two F32s, which one read fetches.
  points: [Point; site_room] = [Point { x: 0, y: 0 }; site_room],  // From the cell's corner.
  rounds: Rounds = Rounds {},
  site_count: Int = 0,  // The frame's corners come after these.
}

// Triangulates distinct points of a cell, which are in order from `curve.by_level`. Returns none
// if they're too awkward for a tile's small queues.
pub fn Tile.of(cell: Cell, points: [Point]) -> Box<Tile>? {
  require cell.level <= max_float_level, 1 <= points.size <= max_sites

  var tile = Box.of(Tile {})
  tile.place(cell, points)
  if tile.insert_all() { tile } else { none }
}

simd fn Tile.place(edit self, cell: Cell, points: [Point]) {
  require points.size <= max_sites

  count = points.size
  @site_count = count
  for site, point in points {
    @points[site] = Point { x: point.x - cell.corner.x, y: point.y - cell.corner.y }
  }

  (right, top) = (i32(cell.width()), i32(cell.height()))
  frame: [(i32, i32); 4] = [(-1, -1), (right, -1), (right, top), (-1, top)]
  for i, (x, y) in frame { @points[count + i] = Point { x, y } }
  for site in 0..count + 4 {
    @floats[site] = u64(F32(@points[site].x).bits()) | u64(F32(@points[site].y).bits()) << 32
  }

  for slot, sides in frame_triangles {
    for side, (corner, twin) in sides {
      link = link_to(u32(@frame_slot() * words_per_slot + twin), u32(count + corner))
      @words[(@frame_slot() + slot) * words_per_slot + side] = link
    }
  }
}

// The frame's front and then its back. Each side has its first corner, and its twin edge.
const frame_triangles: [[(Int, Int); 3]; 4] = [
  [(0, 8), (1, 10), (2, 6)],
  [(2, 12), (3, 14), (0, 2)],
  [(1, 0), (0, 13), (2, 1)],
  [(3, 4), (2, 9), (0, 5)],
]

fn Tile.frame_slot(self) -> Int { 2 * @site_count }

inline fn Tile.corners(self, slot: Int) -> [u32; 3] {
  at = slot * words_per_slot
  [site_of(@words[at]), site_of(@words[at + 1]), site_of(@words[at + 2])]
}

// A row of positions, as the bits of F32s.
type Spots = [u64; rows.width]

inline fn Tile.spots(self, words: Row) -> Spots {
  var spots = [u64(0); rows.width]
  for k in 0..rows.width { spots[k] = @floats[site_of(words[k])] }
  spots
}

inline fn offset(to: u64, from: u64) -> Offset {
  Offset { x: low_float(to) - low_float(from), y: low_float(to >> 32) - low_float(from >> 32) }
}

inline fn low_float(bits: u64) -> F32 { F32.from_bits(u32.wrap(bits)) }

// No claim has this value, so it can mark a triangle once the rounds are over.
const open_mark = u32.max_value()

// Marks the triangles whose circles reach outside the cell, which are *open*, and returns whether
// each site is a corner of one.
//
// If a circle holds a point, so does that of the next triangle toward it. So every open triangle is
// joined to the frame by others, and the search never has to enter the rest.
pub fn Tile.find_open(edit self, cell: Cell) -> List<Bool> {
  inside = Cell { corner: Point { x: 0, y: 0 }, level: cell.level }
  var is_open = List.filled(@site_count + 4, false), unexplored: List<Int> = [@frame_slot() + 2]
  while unexplored.pop() is some(slot) {
    for side in 0..3 {
      link = @words[slot * words_per_slot + side]
      is_open[site_of(link)] = true
      next = Int(slot_of(link))
      if @words[next * words_per_slot + claim_word] == open_mark { continue }
      [a, b, c] = @corners(next)
      if inside.holds_circle(@points[a], @points[b], @points[c]) { continue }
      @words[next * words_per_slot + claim_word] = open_mark
      unexplored.push(next)
    }
  }

  is_open.truncate(@site_count)
  is_open
}

// Passes the corners of each triangle that `find_open` didn't mark to `emit`, counterclockwise.
pub inline fn Tile.each_closed(self, emit: fn([u32; 3])) {
  for slot in 0..@frame_slot() + 2 {
    if @words[slot * words_per_slot + claim_word] != open_mark { emit(@corners(slot)) }
  }
}
