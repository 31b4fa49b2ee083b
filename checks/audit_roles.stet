// The audit of the soundings' roles and of the duplicates, which every kind of mesh shares.

part of audit

// Each sounding has to be just one of a corner, a duplicate, ashore and stranded.
fn check_each_has_one_role(
  count: Size,
  triangles: [Triangle],
  duplicates: [Duplicate],
  ashore: [Index],
  stranded: [Index],
) fails Fault {
  var has_role = List.filled(count, false)
  for triangle in triangles {
    for corner in triangle { has_role[corner] = true }
  }

  for duplicate in duplicates {
    if replace(edit has_role[duplicate.index], true) { fail :wrong_duplicate }
  }

  for index in ashore {
    if replace(edit has_role[index], true) { fail :wrong_ashore }
  }

  for index in stranded {
    if replace(edit has_role[index], true) { fail :wrong_stranded }
  }

  if not ashore.is_sorted() { fail :wrong_ashore }
  if not stranded.is_sorted() { fail :wrong_stranded }
  if has_role.has(false) { fail :lost_sounding }
}

// The first sounding at a position.
type Original { point: Point, index: Index }

// Works out the duplicates afresh and compares them. Returns the other soundings, in order of x and
// then of y.
fn checked_originals(soundings: [Point], duplicates: [Duplicate]) -> List<Original> fails Fault {
  var all = List.filled_by(soundings.size, i => Original { point: soundings[i], index: Index(i) })
  parallel.sort_by(edit all, one => (one.point.x, one.point.y, one.index))
  var expected = List<Duplicate>(), first = 0
  for i in 1..all.size {
    if all[i].point == all[first].point {
      expected.push(Duplicate { index: all[i].index, first: all[first].index })
    } else {
      first = i
    }
  }

  if duplicates.size < expected.size { fail :repeated_position }
  if expected.sorted_by(duplicate => duplicate.index) != duplicates { fail :wrong_duplicate }
  all.dedup_by(one => one.point)
  all
}
