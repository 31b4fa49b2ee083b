// The Delaunay triangulation of one cell's sites, small enough to stay in a core's cache.
//
// It has four extra sites, the corners of a *frame* just outside the cell. So every site is inside
// a triangle from the start. The frame's back is covered by two more triangles, which run clockwise
// and so are never replaced. That gives every edge a triangle on both sides.

part tile_rounds, tile_claims, tile_closing
part proofs/tile_claims, proofs/tile_decisions, proofs/tile_words

import masks { Lane16, bitmask_x16 }
import cpu/simd
import cpu/simd512
import ./cell { Cell, max_float_level }
import ./geometry { Point }
import ./mesh { Index, Triangle }
import ./rows { Mask, Offset, Row, load, pack, row }

// A site takes 14 bits and an edge 17, so one word holds both.
const site_room = 1 << 14

pub const max_sites = site_room - 4

// A triangle is four words: a link for each side, and then its latest claim. An *edge* is the index
// of a link. Site s brings the triangles in slots 2s and 2s + 1 with it.
const words_per_slot = 4
const claim_word = 3

// A link has the site that its side starts at, and the same edge in the neighbouring triangle.
type Link = u32

inline fn link_to(edge: u32, origin: u32) -> Link { edge << 15 | origin }
inline fn edge_of(link: Link) -> u32 { link >> 15 }
inline fn slot_of(link: Link) -> u32 { link >> 17 }

// Links, claims, lanes and borders all keep a site in their lowest bits.
inline fn site_of(word: u32) -> u32 { word & (site_room - 1) }

// The edges that come after and before the linked one, going counterclockwise in its triangle.
inline fn edge_after(link: Link) -> u32 { turned(link, 0b00_10_01) }
inline fn edge_before(link: Link) -> u32 { turned(link, 0b01_00_10) }

inline fn turned(link: Link, sides: u32) -> u32 {
  slot_of(link) << 2 | ((sides >> Int((link >> 14) & 6)) & 3)
}

// Soundings that are still to be meshed.
pub data OpenSites {
  points: List<Point> = [],
  sources: List<Index> = [],  // Their indexes among all of the soundings.
  meshed: List<u8> = [],      // The level of the largest cell that each has been meshed in, or 0.
}

pub fn OpenSites.size(self) -> Size { @points.size }

pub fn OpenSites.append(edit self, take more: OpenSites) {
  OpenSites { points, sources, meshed } = take more
  @points.append(points)
  @sources.append(sources)
  @meshed.append(meshed)
}

pub fn OpenSites.chosen(self, indexes: [u16]) -> OpenSites {
  OpenSites {
    points: indexes.map(i => @points[i]),
    sources: indexes.map(i => @sources[i]),
    meshed: indexes.map(i => @meshed[i]),
  }
}

type Words = [u32; 2 * site_room * words_per_slot]

type Tile {
  words: Words = [0; 2 * site_room * words_per_slot],
  spots: [Spot; site_room] = [0; site_room],
  sources: [Index; site_room] = [0; site_room],
  meshed: [u32; site_room] = [0; site_room],
  rounds: Rounds = Rounds {},
  site_count: Int = 0,  // The frame's corners come after these.
}

// Meshes one tile after another in the same memory, which is allocated for the first.
pub type Tiles { spare: Box<Tile>? }

pub fn Tiles.new() -> Tiles { Tiles { spare: none } }

// What a tile leaves: how many triangles it closed, and its open sites.
pub data Closing { triangle_count: Size, open: OpenSites }

// Meshes distinct sites of a cell, in an order from `curve.by_level`, and writes the new closed
// triangles at the start of `room`. Returns none if the sites are too awkward for a tile's queues.
pub fn Tiles.mesh(
  edit self,
  cell: Cell,
  sites: OpenSites,
  order: [u16],
  edit room: [Triangle],
) -> Closing? {
  require cell.level <= max_float_level, 1 <= order.size <= max_sites

  if @spare is none { @spare = Box.of(Tile {}) }
  edit tile = @spare else panic("it was just made")
  tile.place(cell, sites, order)
  if not tile.insert_all() { return none }

  var is_open = List.filled(order.size + 4, false)
  triangle_count = tile.close(cell, edit room, edit is_open)
  var chosen = List.filled(order.size, u16(0)), open_count = 0
  for site, i in order {
    chosen[open_count] = i
    open_count += Int(is_open[site])
  }

  var open = sites.chosen(chosen[..open_count])
  open.meshed.fill(u8(cell.level))
  Closing { triangle_count, open }
}

simd fn Tile.place(edit self, cell: Cell, sites: OpenSites, order: [u16]) {
  require order.size <= max_sites

  count = order.size
  (@site_count, @rounds.number) = (count, 0)
  @words[..(@frame_slot() + 4) * words_per_slot].fill(0)
  for site, i in order {
    point = sites.points[i]
    @spots[site] = u64(point.x - cell.corner.x) | u64(point.y - cell.corner.y) << 32
    (@sources[site], @meshed[site]) = (sites.sources[i], sites.meshed[i])
  }

  // The coordinates become floats in a loop of their own, which can be vectorized.
  for edit spot in @spots[..count] { spot = spot_at(i32.wrap(spot), i32.wrap(spot >> 32)) }

  (right, top) = (i32(cell.width()), i32(cell.height()))
  frame = [spot_at(-1, -1), spot_at(right, -1), spot_at(right, top), spot_at(-1, top)]
  @spots[count..][..4].copy_from(frame)

  for slot, sides in frame_triangles {
    for side, (corner, twin) in sides {
      link = link_to(u32(@frame_slot() * words_per_slot + twin), u32(count + corner))
      @words[(@frame_slot() + slot) * words_per_slot + side] = link
    }
  }
}

// The frame's front and then its back. Each side has its first corner, and its twin edge.
const frame_triangles: [[(Int, Int); 3]; 4] = [
  [(0, 8), (1, 10), (2, 6)],
  [(2, 12), (3, 14), (0, 2)],
  [(1, 0), (0, 13), (2, 1)],
  [(3, 4), (2, 9), (0, 5)],
]

fn Tile.frame_slot(self) -> Int { 2 * @site_count }

// A position that's measured from the cell's corner, as two F32s that one read can fetch.
type Spot = u64
type Spots = [Spot; rows.width]

inline fn spot_at(x: i32, y: i32) -> Spot { u64(F32(x).bits()) | u64(F32(y).bits()) << 32 }
inline fn x_of(spot: Spot) -> F32 { F32.from_bits(u32.wrap(spot)) }
inline fn y_of(spot: Spot) -> F32 { F32.from_bits(u32(spot >> 32)) }

inline fn offset(to: Spot, from: Spot) -> Offset {
  Offset { x: x_of(to) - x_of(from), y: y_of(to) - y_of(from) }
}

inline fn Tile.spots_of(self, words: Row) -> Spots {
  var spots = [Spot(0); rows.width]
  for k in 0..rows.width { spots[k] = @spots[site_of(words[k])] }
  spots
}

fn Tile.point_of(self, word: u32) -> Point {
  spot = @spots[site_of(word)]
  Point { x: whole(x_of(spot)), y: whole(y_of(spot)) }
}

fn whole(coordinate: F32) -> i32 { i32(coordinate.to_int() else panic("a spot is finite")) }
