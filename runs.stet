// Groups soundings by cell without copying them. A survey's next sounding is usually close to its
// last, so a few runs of consecutive indexes name all those in a cell.

import parallel
import ./cell { Cell, Level, level_joining, rank }
import ./geometry { Point }

// Consecutive soundings that are all in one cell, whose corner has this rank.
pub data Run { rank: Int, start: u32, size: u32 }

pub inline fn Run.end(self) -> Int { Int(@start) + @size }

// How many soundings one thread takes at a time.
const batch_size = 1 << 18

// Returns runs for the whole grid.
pub fn covering(count: Size) -> List<Run> {
  List.filled_by(count.ceil_div(batch_size), i => Run {
    rank: rank(cell.whole_grid.corner),
    start: u32(i * batch_size),
    size: u32(min(batch_size, count - i * batch_size)),
  })
}

pub fn sounding_count(runs: [Run]) -> Size { runs.sum(run => Int(run.size)) }

// Guesses a level at which most soundings have a few times `spacing` in their cell. The guess
// depends on the soundings' order, so it must only ever affect speed.
pub fn fitting_level(soundings: [Point], runs: [Run], spacing: Size) -> Level {
  require spacing > 0

  var ranks = List<Int>(), skip = 0
  for run in runs {
    while skip < run.size {
      ranks.push(rank(soundings[run.start + skip]))
      skip += spacing
    }

    skip -= run.size
  }

  if ranks.size < 2 { return 0 }
  ranks.sort_by_int(rank => rank)
  levels = List.filled_by(ranks.size - 1, i => level_joining(ranks[i], ranks[i + 1])).sorted()
  levels[levels.size / 2]
}

// Cuts one cell's runs wherever they leave a cell of the given level. The result is in order of
// rank, and each cell's soundings stay in their own order.
pub fn cut(soundings: [Point], runs: [Run], level: Level) -> List<Run> {
  var pieces = parallel.fold(
    runs.size,
    sounding_count(runs) / batch_size + 1,
    List<Run>(),
    (edit pieces, i) => cut_one(soundings, runs[i], level, edit pieces),
    (edit pieces, take more) => pieces.append(more),
  )

  parallel.sort_by_int(edit pieces, piece => piece.rank)
  pieces
}

fn cut_one(soundings: [Point], run: Run, level: Level, edit pieces: List<Run>) {
  var start = Int(run.start)
  while start < run.end() {
    cell = Cell.around(soundings[start], level)
    rest = soundings[start..run.end()]
    size = rest.find_where(point => not cell.has(point)) else rest.size
    pieces.push(Run { rank: rank(cell.corner), start: u32(start), size: u32(size) })
    start += size
  }
}
