// Times the mesher on made-up soundings, and prints fingerprints of the mesh.

import estuary
import ../checks/audit
import ../checks/charts { Layout }
import ../checks/surveys { Shape }

fn main() -> u8 {
  args = Env.args()
  [name, count_text, ..] = args else return usage()
  count = Size.of(count_text.to_int() else return usage()) else return usage()
  should_audit = args.size > 2 and args[args.size - 1] == "--audit"
  options = args[2..args.size - Int(should_audit)]
  mesh = if Layout.from_name(name.utf8_lossy()) is some(layout) {
    if count < charts.fewest_soundings { return usage() }
    match options {
      [] => mesh_chart(charts.make(layout, count), should_audit)
      [flag, text] if flag == "--limit" => {
        limit = estuary.Limit.of(text.to_int() else return usage()) else return usage()
        mesh_within(charts.make(layout, count), limit, should_audit)
      }
      else => return usage()
    }
  } else {
    shape = Shape.from_name(name.utf8_lossy()) else return usage()
    var soundings = surveys.make(shape, count)
    match options {
      [] => {}
      [flag, index, x, y] if flag == "--move" => {
        edit moved = soundings.get(index.to_int() else return usage()) else return usage()
        moved.x = i32.of(x.to_int() else return usage()) else return usage()
        moved.y = i32.of(y.to_int() else return usage()) else return usage()
      }
      else => return usage()
    }

    mesh_survey(soundings, should_audit)
  }

  Console.print("{mesh.triangles.size} triangles, {mesh.duplicates.size} duplicates")
  Console.print("as a set {set_fingerprint(mesh).hex(16)}, in order {fingerprint(mesh).hex(16)}")
  0
}

fn mesh_survey(soundings: [estuary.Point], should_audit: Bool) -> estuary.Mesh {
  start = Clock.monotonic()
  mesh = estuary.triangulate(soundings)
  Log.line("meshed in {Clock.monotonic() - start}")
  if should_audit { audit.check(soundings, mesh.triangles, mesh.duplicates) }
  mesh
}

fn mesh_chart(chart: charts.Chart, should_audit: Bool) -> estuary.Mesh {
  start = Clock.monotonic()
  estuary.WaterMesh { triangles, duplicates, ashore } =
    estuary.triangulate_water(chart.soundings, chart.shores, chart.breaklines)
  Log.line("meshed in {Clock.monotonic() - start}")
  if should_audit { audit.check_water(chart, triangles, duplicates, ashore) }
  Console.print("{ashore.size} ashore")
  estuary.Mesh { triangles, duplicates }
}

fn mesh_within(chart: charts.Chart, limit: estuary.Limit, should_audit: Bool) -> estuary.Mesh {
  charts.Chart { soundings, shores, breaklines } = chart
  start = Clock.monotonic()
  mesh = estuary.triangulate_water_within(soundings, shores, breaklines, limit)
  Log.line("meshed in {Clock.monotonic() - start}")
  if should_audit {
    whole = estuary.triangulate_water(soundings, shores, breaklines)
    audit.check_limited(soundings, whole, limit, mesh)
  }

  estuary.LimitedMesh { triangles, duplicates, ashore, stranded } = take mesh
  range = if stranded.is_empty() {
    ""
  } else {
    ", from {stranded[0]} to {stranded[stranded.size - 1]}"
  }

  Console.print("{ashore.size} ashore, {stranded.size} stranded{range}")
  estuary.Mesh { triangles, duplicates }
}

fn usage() -> u8 {
  Log.line("usage: bench SHAPE COUNT [--move INDEX X Y] [--audit]")
  Log.line("   or: bench LAYOUT COUNT [--limit LENGTH] [--audit]")
  Console.print("The shapes are {Shape.all.map(shape => "{shape.name}").join(", ")}.")
  Console.print(
    "The layouts may have lines, and need a count of {charts.fewest_soundings} or more."
  )
  Console.print("They are {Layout.all.map(layout => "{layout.name}").join(", ")}.")
  2
}

// A hash of every number in the mesh, in order.
fn fingerprint(mesh: estuary.Mesh) -> u64 {
  var hash: u64 = 0
  for triangle in mesh.triangles {
    for corner in triangle { hash = mix(hash, corner) }
  }

  for duplicate in mesh.duplicates { hash = mix(mix(hash, duplicate.index), duplicate.first) }
  hash
}

// A hash that doesn't depend on the triangles' order, or on which corner each starts at. So it has
// to stay the same from one version of the mesher to the next.
fn set_fingerprint(mesh: estuary.Mesh) -> u64 {
  var sum: u64 = 0
  for triangle in mesh.triangles {
    for side, from in triangle {
      sum +%= mix(mix(mix(1, from), triangle[(side + 1) % 3]), triangle[(side + 2) % 3])
    }
  }

  for duplicate in mesh.duplicates { sum = mix(mix(sum, duplicate.index), duplicate.first) }
  sum
}

fn mix(hash: u64, n: u32) -> u64 { (hash.rotate_left(23) ^ u64(n)) *% 0x9e37_79b9_7f4a_7c15 }
