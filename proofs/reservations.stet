// The terms in which an owner's judging is proved.

part of rounds

spec fn writes(message: Message, slot: Slot) -> Bool {
  message.patch.slot == slot or message.patch.neighbour() == slot
}

spec fn wants(bid: [Message], slot: Slot) -> Bool {
  any message in bid { writes(message, slot) }
}

spec fn is_one_lanes(bid: [Message]) -> Bool {
  bid.size > 0 and every message in bid { message.lane == bid[0].lane }
}

spec fn Owner.owns(self, slot: Slot) -> Bool { 0 <= slot - @first < 64 * @claimed.size }

spec fn Owner.has_the_range_of(self, other: Owner) -> Bool {
  @first == other.first and @claimed.size == other.claimed.size
}

spec fn is_in_a_bid(bids: [Bid], message: Message) -> Bool {
  any bid in bids { bid.messages.has(message) }
}

// Says whether one of the first `senders` posted the message to owner number k.
spec fn was_posted(
  mail: [List<Message>],
  k: Int,
  owner_count: Int,
  senders: Int,
  message: Message,
) -> Bool {
  any sender in 0..senders {
    mail.get(sender * owner_count + k) is some(box) and box.has(message)
  }
}

// Says whether two lanes posted these messages to this owner, and both write one of its slots.
spec fn Owner.sees_clash(
  self,
  mail: [List<Message>],
  k: Int,
  count: Int,
  one: Message,
  other: Message,
) -> Bool {
  one.lane != other.lane
    and was_posted(mail, k, count, count, one)
    and was_posted(mail, k, count, count, other)
    and any slot: Slot { @owns(slot) and writes(one, slot) and writes(other, slot) }
}

spec fn Owner.has_judged(self, mail: [List<Message>], k: Int, count: Int) -> Bool {
  every one: Message {
    every other: Message {
      if @sees_clash(mail, k, count, one, other) {
        @losers.has(one.lane) or @losers.has(other.lane)
      }
    }
  }
}

spec fn is_marked(marks: [Bool], lane: u32) -> Bool { lane < marks.size and marks[lane] }
