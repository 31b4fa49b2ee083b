// Gives each sounding its *role* in a finished mesh. It has exactly one:
// - A *corner* of some triangle.
// - A *duplicate* of an earlier sounding. These and the corners are *placed*.
// - *Ashore*, if it's not placed once the land has been taken away.
// - *Stranded*, if it was a corner until a limit took away its triangles.

import ./mesh { Duplicate, Index, Triangle }

// Takes the triangles of the water, before any limit.
pub fn find_ashore(count: Size, triangles: [Triangle], duplicates: [Duplicate]) -> List<Index> {
  claim are_ashore(result, count, triangles, duplicates)

  unmarked(mark_placed(count, triangles, duplicates))
}

// Takes the triangles that a limit has kept, and the soundings that were ashore before it.
pub fn find_stranded(
  count: Size,
  kept: [Triangle],
  duplicates: [Duplicate],
  ashore: [Index],
) -> List<Index> {
  claim rise_below(result, count) and every i in 0..count {
    is_listed(i, result) == not (is_placed(i, kept, duplicates) or is_listed(i, ashore))
  }

  var has_role = mark_placed(count, kept, duplicates)
  for at, index in ashore {
    invariant every i in 0..count {
      has_role[i] == (is_placed(i, kept, duplicates) or is_listed(i, ashore[..at]))
    }

    has_role[index] = true
  }

  unmarked(has_role)
}

// With no land and no limit, only a bug in the mesher could leave a sounding unplaced.
pub fn check_all_are_placed(count: Size, triangles: [Triangle], duplicates: [Duplicate]) {
  claim every i in 0..count { is_placed(i, triangles, duplicates) }

  if mark_placed(count, triangles, duplicates).has(false) { panic("a sounding was lost") }
}

fn mark_placed(count: Size, triangles: [Triangle], duplicates: [Duplicate]) -> List<Bool> {
  claim result.size == count
  claim every i in 0..count { result[i] == is_placed(i, triangles, duplicates) }

  var marks = List.filled(count, false)
  for triangle in triangles {
    for corner in triangle { marks[corner] = true }
  }

  for duplicate in duplicates { marks[duplicate.index] = true }
  marks
}

fn unmarked(marks: [Bool]) -> List<Index> {
  claim rise_below(result, marks.size)
  claim every i in 0..marks.size { is_listed(i, result) == not marks[i] }

  var indexes = List<Index>()
  for index, is_marked in marks {
    if not is_marked { indexes.push(Index(index)) }
  }

  indexes
}

// Says whether `ashore` lists just the soundings that aren't placed, in rising order.
pub spec fn are_ashore(
  ashore: [Index],
  count: Int,
  triangles: [Triangle],
  duplicates: [Duplicate],
) -> Bool {
  rise_below(ashore, count) and every i in 0..count {
    is_listed(i, ashore) == not is_placed(i, triangles, duplicates)
  }
}

// Says whether `stranded` lists just the corners of `whole` that `kept` lacks, in rising order.
// It's only tested that no corner is also a duplicate, so those have to be left aside.
pub spec fn are_stranded(
  stranded: [Index],
  count: Int,
  whole: [Triangle],
  kept: [Triangle],
  duplicates: [Duplicate],
) -> Bool {
  rise_below(stranded, count) and every i in 0..count {
    is_listed(i, stranded) == (is_corner(i, whole) and not is_placed(i, kept, duplicates))
  }
}

// Says whether each sounding is exactly one of placed, ashore and stranded.
pub spec fn each_has_one(
  count: Int,
  triangles: [Triangle],
  duplicates: [Duplicate],
  ashore: [Index],
  stranded: [Index],
) -> Bool {
  every i in 0..count {
    placed = is_placed(i, triangles, duplicates)
    Int(placed) + Int(is_listed(i, ashore)) + Int(is_listed(i, stranded)) == 1
  }
}

spec fn is_placed(index: Int, triangles: [Triangle], duplicates: [Duplicate]) -> Bool {
  is_corner(index, triangles) or any duplicate in duplicates { duplicate.index == index }
}

spec fn is_corner(index: Int, triangles: [Triangle]) -> Bool {
  any triangle in triangles {
    triangle[0] == index or triangle[1] == index or triangle[2] == index
  }
}

spec fn is_listed(index: Int, indexes: [Index]) -> Bool {
  any item in indexes { item == index }
}

spec fn rise_below(indexes: [Index], count: Int) -> Bool {
  every k in 1..indexes.size { indexes[k - 1] < indexes[k] } and every i in indexes { i < count }
}
