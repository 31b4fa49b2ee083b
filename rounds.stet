// Inserts the sites in rounds, on all cores, by deterministic reservations. It can mesh any sites,
// and is given those that no tile closed (regions.stet).
//
// The sites go in coarse to fine. A *level* takes every site that's halfway, along the curve,
// between two that are already in. It's cut into stretches called *lanes*, and in each round every
// lane tries to insert its next site. Lanes are far apart, so they seldom want the same triangle,
// and each moves in small steps, so it finds its next site in a short walk.
//
// The slots are cut into equal ranges, and each range has an *owner*. A round has four steps, and
// the owners work in parallel in the first three:
// 1. Plan: each lane works out its patches, and posts them to the owners of the slots they write.
//    A lane whose cavity is large posts nothing, and is *set aside*.
// 2. Judge: each owner gives each of its slots to the insertion of lowest rank that wants it.
// 3. Apply: each owner applies the patches of the lanes that lost nowhere. The others try again.
// 4. Catch up: the lanes that were set aside insert their sites one at a time, so they can't lose.
//
// The last step is there because a loser's plan is wasted, and it may lose for many rounds in a
// row. One sounding beside a long line can replace millions of triangles.
//
// No step writes what another owner reads in that step, and nothing depends on the number of
// threads, so every run does exactly the same work. The lowest rank always wins, so rounds end.

part proofs/reservations

import parallel
import ./curve
import ./geometry { Point }
import ./mesh { Index, Slot, Triangle }
import ./triangulation { Cavity, Patch, Site, Triangulation, first_slot }

type Count = Int where it >= 1

// How the work is divided. It affects the order of the triangles, but not which ones there are.
pub data Schedule {
  owners: Count,
  lanes_per_owner: Count,
  shortest_lane: Count,  // A level that's small uses fewer lanes, to keep them apart.

  // A lane that would replace more triangles is set aside. A cavity has about four, so this leaves
  // little to the one thread that catches up, and still keeps a lost plan cheap. Limits from 16 to
  // 16,384 took about the same time on two million sites.
  largest_cavity: Count = 256,
}

// About a thousand lanes make a round worth sharing out, while their triangles still fit in cache.
// That count isn't a power of two, which could make every lane compete for the same cache sets.
pub fn Schedule.for_size(sites: Size) -> Schedule {
  Schedule { owners: (sites / 4000).clamp(1, 48), lanes_per_owner: 21, shortest_lane: 32 }
}

// Triangulates distinct points that are in the curve's order, and calls each corner by its source.
// Returns none if the points have no area.
pub fn triangulate(
  take points: List<Point>,
  take sources: List<Index>,
  schedule: Schedule,
) -> List<Triangle>? {
  require sources.size == points.size

  curve.mix_levels(edit points, edit sources)
  var mesh = try Triangulation.seeded(points)
  _ = insert_all(edit mesh, schedule)
  mesh.into_triangles(sources)
}

// Inserts every site that isn't a seed. Returns the lanes' total work, which tests can put a limit
// on, since unlike the time it's the same in every run.
fn insert_all(edit mesh: Triangulation, schedule: Schedule) -> Int {
  var rounds = Rounds.new(schedule, mesh.corners.size)
  for level in reverse 0..(mesh.points.size - 1).bit_width() {
    rounds.begin_level(mesh, 1 << level)
    while rounds.lanes.any(lane => lane.is_busy()) {
      rounds.plan(mesh)
      rounds.judge()
      rounds.apply(edit mesh)
      rounds.catch_up(edit mesh)
    }
  }

  rounds.lanes.sum(lane => lane.work)
}

// A lane has still to insert the sites from `next` up to `end`, `step` apart. `near` is a triangle
// that's close to the first of them, and `done` counts those that it has passed in this level.
type Lane {
  next: Site = 0,
  end: Site = 0,
  step: u32 = 0,
  near: Slot = 0,
  done: u32 = 0,
  is_set_aside: Bool = false,
  work: Int = 0,  // The steps of its walks and the borders of its cavities, in all levels.
}

fn Lane.is_busy(self) -> Bool { @next < @end }

// The seeds are in from the start, so a lane never rests on one.
fn Lane.is_on_seed(self, seeds: [Site; 3]) -> Bool { @is_busy() and seeds.has(@next) }

// Moves on to the next site that has to be inserted, if there is one.
fn Lane.advance(edit self, seeds: [Site; 3]) {
  loop {
    @next += @step
    @done += 1
    if not @is_on_seed(seeds) { return }
  }
}

// A lane's next site is usually a few steps away, so a walk of this many probably started in the
// wrong place. A restart costs a walk of its own, so it shouldn't be much less. Limits from 8 to
// 128 took about the same time on two million sites, but another would change the triangles' order.
const short_walk = 32

// Moves `near` to a triangle that the next site would replace. A start can be far away, if the
// curve has jumped or a large cavity has reused its slot. So a long walk starts again from the next
// site along the curve that's already in, and may go twice as far each time.
fn Lane.locate(edit self, mesh: Triangulation) {
  var most = short_walk, ahead = Int(@next) + @step / 2
  loop {
    if mesh.locate(@next, @near, most, edit @work) is some(slot) {
      @near = slot
      return
    }

    if ahead < mesh.points.size { @near = first_slot(Site(ahead)) }
    ahead += @step
    most *= 2
  }
}

// An insertion's priority is fixed: every lane's first site comes before any lane's second. If it
// went by lane alone, a cavity would be planned and lost again for as long as a lower lane had work
// inside it.
fn rank(lanes: [Lane], lane: u32) -> Int { Int(lanes[lane].done) * lanes.size + lane }

// A patch is also its lane's claim on the two triangles that it writes. Together, a lane's patches
// claim its whole cavity and every neighbour that borders it.
type Message { lane: u32, patch: Patch }

type Owner {
  first: Size,         // Its first slot.
  claimed: List<u64>,  // A bit for each of its slots. They're all clear between rounds.
  losers: List<u32> = [],
}

type Rounds {
  schedule: Schedule,
  slots_per_owner: u32,
  owners: List<Owner>,
  lanes: List<Lane>,          // Each owner runs the lanes that mostly work in its range.
  has_lost: List<Bool>,       // For each lane, in this round.
  mail: List<List<Message>>,  // A row for each sender, with a box for each owner.
}

fn Rounds.new(schedule: Schedule, slot_count: Size) -> Rounds {
  // Each slot is in the range of the owner that its patches are posted to.
  claim every slot: Slot {
    if slot < slot_count { result.owners[slot / result.slots_per_owner].owns(slot) }
  }

  slots_per_owner = slot_count.ceil_div(schedule.owners)
  lane_count = schedule.owners * schedule.lanes_per_owner
  Rounds {
    schedule,
    slots_per_owner: u32(slots_per_owner),
    owners: List.filled_by(schedule.owners, k => Owner {
      first: k * slots_per_owner,
      claimed: List.filled(slots_per_owner.ceil_div(64), u64(0)),
    }),
    lanes: List.filled(lane_count, Lane {}),
    has_lost: List.filled(lane_count, false),
    mail: List.filled(schedule.owners * schedule.owners, List<Message>()),
  }
}

// Deals out the sites that are odd multiples of `gap`. The even multiples are all in already.
fn Rounds.begin_level(edit self, mesh: Triangulation, gap: Int) {
  site_count = (mesh.points.size - gap).ceil_div(2 * gap)
  lane_count = @lanes.size
  busy_count = (site_count / @schedule.shortest_lane).clamp(1, lane_count)
  bounds = List.filled_by(lane_count + 1, i => {
    stretch = i * busy_count / lane_count
    Site(gap + 2 * gap * (stretch * site_count / busy_count))
  })

  for i, edit lane in @lanes {
    near = first_slot(bounds[i] - u32(gap))
    lane = Lane { next: bounds[i], end: bounds[i + 1], step: u32(2 * gap), near, work: lane.work }
    if lane.is_on_seed(mesh.seeds) { lane.advance(mesh.seeds) }
  }
}

fn Rounds.plan(edit self, mesh: Triangulation) {
  Schedule { owners, lanes_per_owner, largest_cavity, .. } = @schedule
  slots_per_owner = @slots_per_owner
  edit lanes = @lanes[..]
  edit mail = @mail[..]
  parallel.each_index(owners, k => {
    edit boxes = mail.chunk(k, owners)
    for edit box in boxes {
      // An empty box is left alone, so that it stays in its reader's cache.
      if not box.is_empty() { box.clear() }
    }

    // All of the walks go first, so that what they prefetch has time to arrive.
    edit own_lanes = lanes.chunk(k, lanes_per_owner)
    for edit lane in own_lanes {
      if not lane.is_busy() { continue }
      lane.locate(mesh)
      mesh.prefetch_neighbours(lane.near)
      mesh.prefetch_site(lane.next + 2 * lane.step)
    }

    var cavity = Cavity.new()
    for i, edit lane in own_lanes {
      if not lane.is_busy() { continue }
      lane.is_set_aside = not cavity.explore(mesh, lane.next, lane.near, largest_cavity)
      lane.work += cavity.border_count()
      if lane.is_set_aside { continue }
      number = u32(k * lanes_per_owner + i)
      cavity.fill(patch => post(Message { lane: number, patch }, slots_per_owner, edit boxes))
    }
  })
}

inline fn post(message: Message, slots_per_owner: u32, edit boxes: [List<Message>]) {
  // The owner of each slot that a patch writes gets to judge it.
  claim boxes[message.patch.slot / slots_per_owner].has(message)
  claim boxes[message.patch.neighbour() / slots_per_owner].has(message)

  owner = message.patch.slot / slots_per_owner
  neighbours_owner = message.patch.neighbour() / slots_per_owner
  boxes[owner].push(message)
  if neighbours_owner != owner { boxes[neighbours_owner].push(message) }
}

// All that one lane has posted to one owner.
type Bid { rank: Int, messages: [Message] }

fn Rounds.judge(edit self) {
  // If two lanes posted patches that write the same slot to its owner, at least one has lost.
  claim every k, owner in @owners {
    every one: Message {
      every other: Message {
        if owner.sees_clash(@mail, k, @schedule.owners, one, other) {
          is_marked(@has_lost, one.lane) or is_marked(@has_lost, other.lane)
        }
      }
    }
  }

  owner_count = @schedule.owners
  (mail, lanes) = (@mail[..], @lanes[..])
  @owners.parallel_each((k, edit owner) => {
    invariant every j in 0..k { @owners[j].has_judged(mail, j, owner_count) }

    owner.judge_mail(mail, k, owner_count, lanes)
  })

  spec judged = @owners
  @has_lost.fill(false)
  for k, edit owner in @owners {
    invariant every j in 0..k {
      @owners[j].has_the_range_of(judged[j])
        and every lane in judged[j].losers { is_marked(@has_lost, lane) }
    }

    for lane in owner.losers { @has_lost[lane] = true }
    owner.losers.clear()
  }
}

// Judges the boxes that have been posted to it, as owner number k.
fn Owner.judge_mail(edit self, mail: [List<Message>], k: Size, owner_count: Size, lanes: [Lane]) {
  claim @has_judged(mail, k, owner_count)

  var bids = List<Bid>()
  for sender in 0..owner_count {
    invariant every bid in bids { is_one_lanes(bid.messages) }
    invariant every message: Message {
      if was_posted(mail, k, owner_count, sender, message) { is_in_a_bid(bids, message) }
    }

    add_bids(mail[sender * owner_count + k], lanes, edit bids)
  }

  bids.sort_by(bid => bid.rank)
  @judge(bids)
}

fn add_bids(box: [Message], lanes: [Lane], edit bids: List<Bid>) {
  from box

  // No message is left out, or put in another lane's bid.
  claim every message in box { is_in_a_bid(bids, message) }

  claim (old bids).is_prefix_of(bids)
  claim every bid in bids[(old bids).size..] { is_one_lanes(bid.messages) }

  var rest = box
  while rest.first() is some(first) {
    size = rest.find_where(message => message.lane != first.lane) else rest.size
    bids.push(Bid { rank: rank(lanes, first.lane), messages: rest[..size] })
    rest = rest[size..]
  }
}

// Takes the bids in order of rank.
fn Owner.judge(edit self, bids: [Bid]) {
  // Of two bids for one of its slots, the later loses, so two winners never write the same one.
  claim every later in 0..bids.size {
    every earlier in 0..later {
      every slot: Slot {
        if @owns(slot)
            and wants(bids[earlier].messages, slot)
            and wants(bids[later].messages, slot) {
          @losers.has(bids[later].messages[0].lane)
        }
      }
    }
  }

  claim @has_the_range_of(old self)

  // Nothing is left over to make a lane lose in the next round.
  claim every slot: Slot {
    if @is_claimed(slot) { (old self).is_claimed(slot) }
  }

  for at, bid in bids {
    invariant every slot: Slot {
      @is_claimed(slot)
        == ((old self).is_claimed(slot)
          or (@owns(slot) and any i in 0..at { wants(bids[i].messages, slot) }))
    }

    invariant every later in 0..at {
      every earlier in 0..later {
        every slot: Slot {
          if @owns(slot)
              and wants(bids[earlier].messages, slot)
              and wants(bids[later].messages, slot) {
            @losers.has(bids[later].messages[0].lane)
          }
        }
      }
    }

    @grant(bid.messages)
  }

  spec judged = self
  for at, bid in bids {
    invariant every slot: Slot {
      @is_claimed(slot)
        == (judged.is_claimed(slot) and not any i in 0..at { wants(bids[i].messages, slot) })
    }

    @set_all_claimed(bid.messages, false)
  }
}

// A lane can claim one neighbour twice, so all of its claims are tested before any is recorded.
fn Owner.grant(edit self, bid: [Message]) {
  // It loses just if one of its slots is claimed already.
  spec loses = any slot: Slot { wants(bid, slot) and (old self).is_claimed(slot) }
  claim @losers == if loses { old @losers + [bid[0].lane] } else { old @losers }
  claim @has_the_range_of(old self)
  claim every slot: Slot {
    @is_claimed(slot) == ((old self).is_claimed(slot) or (@owns(slot) and wants(bid, slot)))
  }

  if bid.any(message => @is_claimed(message.patch.slot) | @is_claimed(message.patch.neighbour())) {
    @losers.push(bid[0].lane)
  }

  @set_all_claimed(bid, true)
}

inline fn Owner.set_all_claimed(edit self, bid: [Message], is_claimed: Bool) {
  claim @has_the_range_of(old self) and @losers == old @losers
  claim every slot: Slot {
    @is_claimed(slot)
      == if @owns(slot) and wants(bid, slot) { is_claimed } else { (old self).is_claimed(slot) }
  }

  for message in bid {
    @set_claimed(message.patch.slot, is_claimed)
    @set_claimed(message.patch.neighbour(), is_claimed)
  }
}

// A patch may also name a slot of another owner's, which that owner judges.
inline fn Owner.is_claimed(self, slot: Slot) -> Bool {
  at = slot - @first
  @claimed.get(at >> 6) is some(word) and ((word >> (at & 63)) & 1) == 1
}

inline fn Owner.set_claimed(edit self, slot: Slot, is_claimed: Bool) {
  claim @has_the_range_of(old self) and @losers == old @losers
  claim every other: Slot {
    @is_claimed(other)
      == if other == slot and @owns(slot) { is_claimed } else { (old self).is_claimed(other) }
  }

  at = slot - @first
  edit word = @claimed.get(at >> 6) else return
  bit = u64(1) << (at & 63)
  word = if is_claimed { word | bit } else { word & ~bit }
}

fn Rounds.apply(edit self, edit mesh: Triangulation) {
  Schedule { owners, lanes_per_owner, .. } = @schedule
  (slots_per_owner, seeds) = (Int(@slots_per_owner), mesh.seeds)
  (mail, has_lost) = (@mail[..], @has_lost[..])
  edit lanes = @lanes[..]
  edit corners = mesh.corners[..]
  edit twins = mesh.twins[..]
  parallel.each_index(owners, k => {
    edit own_corners = corners.chunk_up_to(k, slots_per_owner)
    edit own_twins = twins.chunk_up_to(k, slots_per_owner)
    for sender in 0..owners {
      for message in mail[sender * owners + k] {
        if has_lost[message.lane] { continue }
        message.patch.apply(k * slots_per_owner, edit own_corners, edit own_twins)
      }
    }

    for i, edit lane in lanes.chunk(k, lanes_per_owner) {
      if not lane.is_busy() or lane.is_set_aside or has_lost[k * lanes_per_owner + i] { continue }
      lane.advance(seeds)
    }
  })
}

fn Rounds.catch_up(edit self, edit mesh: Triangulation) {
  for edit lane in @lanes {
    if not lane.is_set_aside { continue }

    // Other insertions have gone in since it was set aside, so it has to plan afresh.
    var cavity = Cavity.new()
    lane.locate(mesh)
    _ = cavity.explore(mesh, lane.next, lane.near, most_triangles: mesh.corners.size)
    lane.work += cavity.border_count()
    cavity.fill(patch => patch.apply(0, edit mesh.corners, edit mesh.twins))
    lane.is_set_aside = false
    lane.advance(mesh.seeds)
  }
}
