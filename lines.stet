// Shores and breaklines as a caller gives them: their steps, and what can be wrong with them.

import ./geometry { Point, is_on_segment, segments_cross }
import ./mesh { Index }

pub type Line = List<Index>

pub data Lines { shores: [Line], breaklines: [Line] }

// A line's place in the list of shores or of breaklines, counting from 0.
pub type LineId = shore(Size) | breakline(Size)

LineId is Shown {
  fn text(self) -> Text {
    match self {
      :shore(number) => "shore {number}"
      :breakline(number) => "breakline {number}"
    }
  }
}

pub type Flaw = index_past_end(Index) | too_few_positions

pub data BadLine { line: LineId, flaw: Flaw }

BadLine is Shown {
  fn text(self) -> Text {
    match (@flaw, @line) {
      (:index_past_end(index), _) =>
        "{@line} has the index {index}, which is past the last sounding"
      (:too_few_positions, :shore(_)) => "{@line} has fewer than three distinct positions"
      (:too_few_positions, :breakline(_)) => "{@line} has fewer than two distinct positions"
    }
  }
}

// Returns the first bad line, taking shores before breaklines.
pub fn Lines.first_bad(self, soundings: [Point]) -> BadLine? {
  claim match result?.line {
    none => are_shores(@shores, soundings) and are_breaklines(@breaklines, soundings)
    some(:shore(n)) => n < @shores.size
      and are_shores(@shores[..n], soundings)
      and not is_shore(@shores[n], soundings)
    some(:breakline(n)) => n < @breaklines.size
      and are_shores(@shores, soundings)
      and are_breaklines(@breaklines[..n], soundings)
      and not is_breakline(@breaklines[n], soundings)
  }

  for number, shore in @shores {
    if flaw_of(shore, 3, soundings) is some(flaw) { return BadLine { line: :shore(number), flaw } }
  }

  for number, breakline in @breaklines {
    if flaw_of(breakline, 2, soundings) is some(flaw) {
      return BadLine { line: :breakline(number), flaw }
    }
  }

  none
}

fn flaw_of(line: [Index], fewest_positions: Int, soundings: [Point]) -> Flaw? {
  claim if fewest_positions == 3 { (result is none) == is_shore(line, soundings) }
  claim if fewest_positions == 2 { (result is none) == is_breakline(line, soundings) }

  if line.first_where(index => index >= soundings.size) is some(index) {
    return :index_past_end(index)
  }

  if positions_up_to_three(line, soundings) < fewest_positions { :too_few_positions } else { none }
}

// Counts a line's distinct positions, and stops at three.
fn positions_up_to_three(line: [Index], soundings: [Point]) -> Int {
  first = soundings[line.first() else return 0]
  second = soundings[line.first_where(index => soundings[index] != first) else return 1]
  if line.any(index => soundings[index] != first and soundings[index] != second) { 3 } else { 2 }
}

spec fn is_shore(line: [Index], soundings: [Point]) -> Bool {
  every index in line { index < soundings.size } and any a in line {
    any b in line {
      any c in line {
        soundings[a] != soundings[b]
          and soundings[b] != soundings[c]
          and soundings[c] != soundings[a]
      }
    }
  }
}

spec fn is_breakline(line: [Index], soundings: [Point]) -> Bool {
  every index in line { index < soundings.size } and any a in line {
    any b in line { soundings[a] != soundings[b] }
  }
}

pub spec fn are_shores(all: [Line], soundings: [Point]) -> Bool {
  every line in all { is_shore(line, soundings) }
}

pub spec fn are_breaklines(all: [Line], soundings: [Point]) -> Bool {
  every line in all { is_breakline(line, soundings) }
}

// A step's place in its line, counting from 0. Steps of no length are counted too.
pub data Step { line: LineId, number: Size }

// Passes each step to `visit` in order, with the indexes of its ends. Shores come first.
pub inline fn Lines.each_step(self, visit: fn(Step, Index, Index)) {
  for i, shore in @shores {
    for number, from in shore {
      visit(Step { line: :shore(i), number }, from, shore[(number + 1) % shore.size])
    }
  }

  for i, breakline in @breaklines {
    for number in 0..breakline.size - 1 {
      visit(Step { line: :breakline(i), number }, breakline[number], breakline[number + 1])
    }
  }
}

// Two steps that cross between soundings. `first` is the earlier, taking shores before breaklines.
pub data Crossing { first: Step, second: Step }

Crossing is Shown {
  fn text(self) -> Text {
    "step {@first.number} of {@first.line} crosses step {@second.number} of {@second.line}"
      + " between soundings"
  }
}

// Names a step that has the piece from p to q, and one that crosses that piece. There have to be
// both. Searching for them now saves storing a step with every edge.
pub fn Lines.crossing_on(self, p: Point, q: Point, soundings: [Point]) -> Crossing {
  var found = List<Step>(), has_owner = false, has_crosser = false
  @each_step((step, from, to) => {
    (a, b) = (soundings[from], soundings[to])
    if not has_owner and is_on_segment(a, b, p) and is_on_segment(a, b, q) {
      has_owner = true
      found.push(step)
    } else if not has_crosser and segments_cross(a, b, p, q) {
      has_crosser = true
      found.push(step)
    }
  })

  [first, second] = found else panic("one step has the piece, and another crosses it")
  Crossing { first, second }
}
