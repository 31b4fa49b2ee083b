// Merges the steps that run along each other into *spans*, no two of which share a piece. So the
// mesher visits a piece once, however many steps pass along it.

import parallel
import random
import ./curve
import ./geometry { Point, orientation, turn_between }
import ./lines { Lines }
import ./mesh { Duplicate, Index }

// A straight stretch between two soundings that aren't duplicates. It may pass through others.
// It's *coast* if shores run along it an odd number of times, so that just one side is water.
pub data Span { from: Index, to: Index, is_coast: Bool }

// Returns the spans of lines that aren't bad, in an order that depends only on their positions.
pub fn of(lines: Lines, soundings: [Point], duplicates: [Duplicate]) -> List<Span> {
  var ends = List<End>()
  lines.each_step((step, from, to) => {
    if soundings[from] == soundings[to] { return }
    for (near, far) in [(from, to), (to, from)] {
      (sounding, is_shore) = (first_at(near, duplicates), step.line is :shore(_))
      ends.push(End { sounding, here: soundings[near], far: soundings[far], is_shore })
    }
  })

  parallel.sort_with(edit ends, (a, b) => a.precedes(b))

  // All the steps along one straight line have closed before the next line's first step opens.
  var spans = List<Span>(), open_steps = 0, is_coast = false
  for i, end in ends {
    open_steps += if end.opens() { 1 } else { -1 }
    if end.is_shore { is_coast = not is_coast }
    if open_steps > 0 and ends[i + 1].sounding != end.sounding {
      spans.push(Span { from: end.sounding, to: ends[i + 1].sounding, is_coast })
    }
  }

  spans
}

// Returns the index of the first sounding at this one's position.
fn first_at(index: Index, duplicates: [Duplicate]) -> Index {
  place = duplicates.partition_point(duplicate => duplicate.index < index)
  if duplicates.get(place) is some(found) and found.index == index { found.first } else { index }
}

// One end of a step, with the position of its other end.
type End { sounding: Index, here: Point, far: Point, is_shore: Bool }

fn End.opens(self) -> Bool { @here.precedes(@far) }

fn End.rising_step(self) -> (Point, Point) {
  if @opens() { (@here, @far) } else { (@far, @here) }
}

// Orders ends by their step's direction, then across parallel lines, and then along their line.
fn End.precedes(self, other: End) -> Bool {
  ((a, b), (c, d)) = (@rising_step(), other.rising_step())
  turn = turn_between(a, b, c, d)
  if turn != 0 { return turn > 0 }
  side = orientation(a, b, c)
  if side != 0 { side > 0 } else { @here.precedes(other.here) }
}

// Puts spans in an order to insert them in. If long ones that lie side by side went in one after
// another, each could cut all the edges that the last one made, and the time would be quadratic.
pub fn shuffle(edit spans: [Span], soundings: [Point]) {
  ends = spans.flat_map(span => [soundings[span.from], soundings[span.to]])
  var rng = random.new(curve.hash_of(ends))
  rng.shuffle(edit spans)
}
