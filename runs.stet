// Groups soundings by cell without copying them. A survey's next sounding is usually close to its
// last, so a few runs of consecutive indexes name all those in a cell.

import masks
import parallel
import ./cell { Cell, Level, level_joining, rank }
import ./geometry { Point }

// Consecutive soundings that are all in one cell, whose corner has this rank.
pub data Run { rank: Int, start: u32, size: u32 }

pub inline fn Run.end(self) -> Int { Int(@start) + @size }

// The soundings are divided into *batches* of this many, whose runs are kept apart. So a thread can
// cut and sort a batch's runs in its own cache, and nothing has to be merged.
const batch_size = 1 << 19

pub type Batch = [Run]  // In order of rank, and then of index.

// Returns a batch of one run for each part of the soundings, with the whole grid as its cell.
pub fn covering(count: Size) -> List<List<Run>> {
  List.filled_by(count.ceil_div(batch_size), i => {
    (start, size) = (i * batch_size, min(batch_size, count - i * batch_size))
    [Run { rank: rank(cell.whole_grid.corner), start: u32(start), size: u32(size) }]
  })
}

pub fn sounding_count(batches: [Batch]) -> Size {
  batches.sum(batch => batch.sum(run => Int(run.size)))
}

// Returns the runs that come before a cell, and the rest. Empty batches are left out.
pub fn split(batches: [Batch], cell: Cell) -> (List<Batch>, List<Batch>) {
  var before = List<Batch>(), rest = List<Batch>()
  first = rank(cell.corner)
  for batch in batches {
    count = batch.partition_point(run => run.rank < first)
    if count > 0 { before.push(batch[..count]) }
    if count < batch.size { rest.push(batch[count..]) }
  }

  (before, rest)
}

// Guesses a level at which most soundings have a few times `spacing` in their cell. The guess
// depends on the soundings' order, so it must only ever affect speed.
pub fn fitting_level(soundings: [Point], batches: [Batch], spacing: Size) -> Level {
  require spacing > 0

  var ranks = List<Int>(), skip = 0
  for batch in batches {
    for run in batch {
      while skip < run.size {
        ranks.push(rank(soundings[run.start + skip]))
        skip += spacing
      }

      skip -= run.size
    }
  }

  if ranks.size < 2 { return 0 }
  ranks.sort_by_int(rank => rank)
  levels = List.filled_by(ranks.size - 1, i => level_joining(ranks[i], ranks[i + 1])).sorted()
  levels[levels.size / 2]
}

// Cuts one cell's runs wherever they leave a cell of the given level.
pub fn cut(soundings: [Point], batches: [Batch], level: Level) -> List<List<Run>> {
  parallel.map(batches, batch => {
    var pieces = List<Run>()
    for run in batch {
      cut_one(soundings[..run.end()], run.start, level, edit pieces)
    }

    pieces.sort_by_int(piece => piece.rank)
    pieces.shrink_to_fit()
    pieces
  })
}

simd fn cut_one(soundings: [Point], first: Size, level: Level, edit pieces: List<Run>) {
  var start = first
  while start < soundings.size {
    cell = Cell.around(soundings[start], level)
    size = count_inside(cell, soundings[start..])
    pieces.push(Run { rank: rank(cell.corner), start: u32(start), size: u32(size) })
    start += size
  }
}

// Counts the points before the first that's outside the cell. Those inside differ from its corner
// only in their low bits.
inline fn count_inside(cell: Cell, points: [Point]) -> Size {
  (x, y) = (cell.corner.x, cell.corner.y)
  (x_bits, y_bits) = (i32.wrap(-cell.width()), i32.wrap(-cell.height()))
  var count: Size = 0
  while count + 16 <= points.size {
    row = points[count..][..16]
    outside = masks.bitmask_x16(k => (((row[k].x ^ x) & x_bits) | ((row[k].y ^ y) & y_bits)) != 0)
    if outside != 0 { return count + outside.trailing_zeros() }
    count += 16
  }

  while count < points.size and cell.has(points[count]) { count += 1 }
  count
}
