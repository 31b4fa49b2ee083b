import random
import ./checks/audit
import ./checks/helpers { plain_triangulate, points, tidy }
import ./checks/surveys

type Few = Int where 1 <= it <= 6

const one_at_a_time = Schedule { owners: 1, lanes_per_owner: 1, shortest_lane: 1 }

fn expect_the_same_as_one_at_a_time(soundings: [Point], schedule: Schedule) {
  meshes = [schedule, one_at_a_time].map(chosen => {
    (triangles, duplicates) = plain_triangulate(soundings, chosen) else panic("they have an area")
    expect audit.check(soundings, triangles, duplicates) succeeds
    tidy(triangles)
  })

  expect meshes[0] == meshes[1]
}

test "any schedule gives the same triangles as inserting one at a time" (
  shape: surveys.Shape,
  seed: u8,
  owners: Few,
  lanes_per_owner: Few,
  shortest_lane: Few,
  few_triangles: Few?,
) {
  soundings = surveys.make(shape, 40 + Int(seed), seed)
  largest_cavity = few_triangles else 1000
  schedule = Schedule { owners, lanes_per_owner, shortest_lane, largest_cavity }
  expect_the_same_as_one_at_a_time(soundings, schedule)
}

test "a whole level can compete in one round" {
  soundings = surveys.make(each(surveys.Shape.all), 1500)
  largest_cavity = each(3, 3000)
  crowded = Schedule { owners: 19, lanes_per_owner: 40, shortest_lane: 1, largest_cavity }
  expect_the_same_as_one_at_a_time(soundings, crowded)
}

fn work_of(soundings: [Point]) -> Int {
  var sites = curve.arrange(soundings)
  curve.mix_levels(edit sites.points, edit sites.sources)
  var mesh = Triangulation.seeded(sites.points) else panic("surveys have an area")
  insert_all(edit mesh, Schedule.for_size(soundings.size))
}

// Each order of magnitude is as likely as the next.
fn any_distance(bits: Int, edit rng: random.Rng) -> Int { rng.below(1 << rng.between(1, bits)) }

fn any_shift(from: Point, bits: Int, edit rng: random.Rng) -> Point {
  east = any_distance(bits, edit rng) * (2 * rng.below(2) - 1)
  north = any_distance(bits, edit rng) * (2 * rng.below(2) - 1)
  Point { x: i32.wrap(from.x + east), y: i32.wrap(from.y + north) }
}

// Wasted work grows with the survey, so these small ones get less room than the threefold time that
// the largest may take.
fn expect_no_move_doubles_the_work(soundings: [Point], edit rng: random.Rng) {
  allowed = 2 * work_of(soundings)
  for _ in 0..4 {
    var moved = copy soundings
    index = rng.below(moved.size)
    moved[index] = any_shift(moved[index], 31, edit rng)
    expect work_of(moved) <= allowed
  }
}

test "moving one sounding of any shape of survey at most doubles the work" (
  shape: surveys.Shape,
  seed: u32,
) {
  set_time_limit(120s)
  var rng = random.new(seed)
  expect_no_move_doubles_the_work(surveys.make(shape, 20_000, seed), edit rng)
}

test "moving one sounding of any two rows at most doubles the work" (seed: u32) {
  set_time_limit(120s)
  var rng = random.new(seed)
  start = any_shift(Point { x: 0, y: 0 }, 30, edit rng)
  (spacing, apart) = (rng.between(1, 10), 1 + any_distance(24, edit rng))
  expect_no_move_doubles_the_work(surveys.two_rows(20_000, start, spacing, apart), edit rng)
}

test "a cavity is explored just if it has no more triangles than the most that are allowed" {
  // The last point is beyond the seeds' long side and inside their circle, so it replaces that
  // side's ghost and their triangle.
  mesh = Triangulation.seeded(points([(0, 0), (10, 0), (0, 10), (6, 6)])) else panic("it has area")
  var cavity = Cavity.new(), work = 0
  root = mesh.locate(3, first_slot(0), 10, edit work) else panic("the walk is short")
  expect not cavity.explore(mesh, 3, root, 1)
  expect cavity.explore(mesh, 3, root, 2) and cavity.border_count() == 4
}

// Lane `lane` wants to write `slot`, and to link `neighbour` to it.
fn claim_on(lane: u32, slot: Slot, neighbour: Slot) -> Message {
  Message { lane, patch: Patch { slot, corners: [0; 3], twins: [4 * neighbour, 0, 0] } }
}

type SmallSlot = u32 where it < 200

test "a lane loses exactly when one of lower rank wants one of its slots" (
  wishes: [List<(SmallSlot, SmallSlot)>; 6],
  done: [Few; 6],
) {
  var rounds = Rounds.new(Schedule { owners: 3, lanes_per_owner: 2, shortest_lane: 1 }, 200)
  for lane, pairs in wishes {
    rounds.lanes[lane].done = u32(done[lane])
    for (slot, neighbour) in pairs {
      message = claim_on(u32(lane), slot, neighbour)
      post(message, rounds.slots_per_owner, edit rounds.mail.chunk(lane / 2, 3))
    }
  }

  rounds.judge()
  var taken = Set<SmallSlot>()
  for lane in List.filled_by(6, i => i).sorted_by(i => (done[i], i)) {
    wanted = Set.of(wishes[lane].flat_map(((slot, neighbour)) => [slot, neighbour]))
    expect rounds.has_lost[lane] == taken.has_any(wanted)
    taken.add_all(wanted)
  }

  expect rounds.owners.all(owner => owner.claimed.all(word => word == 0))
}
