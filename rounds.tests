import ./checks/audit
import ./checks/model
import ./checks/surveys

type Few = Int where 1 <= it <= 6

const one_at_a_time = Schedule { owners: 1, lanes_per_owner: 1, shortest_lane: 1 }

fn audited_outlines(soundings: [Point], schedule: Schedule) -> List<model.Outline> {
  sites = curve.arrange(soundings)
  triangles = triangulate(sites.points, sites.sources, schedule) else panic("surveys have an area")
  expect audit.check(soundings, triangles, sites.duplicates) succeeds
  triangles.map(corners => model.outline(corners.map(i => soundings[i]))).sorted()
}

test "any schedule gives the same triangles as inserting one at a time" (
  shape: surveys.Shape,
  seed: u8,
  owners: Few,
  lanes_per_owner: Few,
  shortest_lane: Few,
) {
  soundings = surveys.make(shape, 40 + Int(seed), seed)
  schedule = Schedule { owners, lanes_per_owner, shortest_lane }
  expect audited_outlines(soundings, schedule) == audited_outlines(soundings, one_at_a_time)
}

test "a whole level can compete in one round" {
  soundings = surveys.make(each(surveys.Shape.all), 1500)
  crowded = Schedule { owners: 19, lanes_per_owner: 40, shortest_lane: 1 }
  expect audited_outlines(soundings, crowded) == audited_outlines(soundings, one_at_a_time)
}

// Lane `lane` wants to write `slot`, and to link `neighbour` to it.
fn claim_on(lane: u32, slot: Slot, neighbour: Slot) -> Message {
  Message { lane, patch: Patch { slot, corners: [0; 3], twins: [4 * neighbour, 0, 0] } }
}

type SmallSlot = u32 where it < 200

test "a lane loses exactly when one of lower rank wants one of its slots" (
  wishes: [List<(SmallSlot, SmallSlot)>; 6],
  done: [Few; 6],
) {
  var rounds = Rounds.new(Schedule { owners: 3, lanes_per_owner: 2, shortest_lane: 1 }, 200)
  for lane, pairs in wishes {
    rounds.lanes[lane].done = u32(done[lane])
    for (slot, neighbour) in pairs {
      message = claim_on(u32(lane), slot, neighbour)
      post(message, rounds.slots_per_owner, edit rounds.mail.chunk(lane / 2, 3))
    }
  }

  rounds.judge()
  var taken = Set<SmallSlot>()
  for lane in List.filled_by(6, i => i).sorted_by(i => (done[i], i)) {
    wanted = Set.of(wishes[lane].flat_map(((slot, neighbour)) => [slot, neighbour]))
    expect rounds.has_lost[lane] == taken.has_any(wanted)
    taken.add_all(wanted)
  }

  expect rounds.owners.all(owner => owner.claimed.all(word => word == 0))
}
