// Proves that a floor only shows in a price that it holds up. Nothing calls this code.
//
// Each proof takes two racks with different floors, and compares what a buyer is sent.
import ./auction { Auction, Quote }
import ./garment_set { GarmentSet }
import ./messages
import ./rack { Rack }
import ./sealed_claims { reply_to_claim }
import ./terms { Name }

pub proof fn floors_change_no_offer(a: Rack, b: Rack) {
  require a.differs_only_in_floors(b), a.has_no_offer_held_up(), b.has_no_offer_held_up()
  claim a.offers() == b.offers()

  rack.offers_match(a, b, a.offers(), b.offers())
}

// The next tick offers the same, and the prices fall alike unless a floor stops one.
pub fn floors_change_no_tick(edit a: Rack, edit b: Rack) -> Bool {
  spec can_fall = every garment in old a.garments + old b.garments {
    garment.price - garment.drop >= garment.floor
  }

  spec are_alike = (old a).differs_only_in_floors(old b)
    and (old a).has_no_offer_held_up()
    and (old b).has_no_offer_held_up()
  claim if are_alike {
    result and if can_fall { a.differs_only_in_floors(b) }
  }

  a_tick = a.issue_tick()
  b_tick = b.issue_tick()
  prove if are_alike { a_tick.1 == b_tick.1 } by {
    rack.offers_match(old a, old b, a_tick.1, b_tick.1)
  }

  a_tick == b_tick
}

pub fn floors_change_no_putting_back(edit a: Rack, edit b: Rack, names: [Name]) {
  claim if (old a).differs_only_in_floors(old b) { a.differs_only_in_floors(b) }

  a.put_back(names)
  b.put_back(names)
}

pub proof fn floors_are_not_on_the_board(a: Auction, b: Auction) {
  require a.rack.differs_only_in_floors(b.rack), a.ticks == b.ticks
  require not a.ticks.is_empty() or a.rack.offers() == b.rack.offers()
  claim messages.board(a) == messages.board(b)

  prove every set: GarmentSet { a.rack.names_in(set) == b.rack.names_in(set) }
}

// A buyer can't find a floor by trying prices, since the reply depends on nothing on the rack.
pub fn floors_change_no_reply(
  edit a: Auction,
  edit b: Auction,
  buyer: Name,
  quote: Quote,
  now: MonotonicTime,
) -> Bool fails nothing {
  claim if old a.rack.last_tick == old b.rack.last_tick
      and old a.ticks == old b.ticks
      and old a.timing == old b.timing {
    result
  }

  reply_to_claim(edit a, buyer, quote, now) == reply_to_claim(edit b, buyer, quote, now)
}
