// Picks the winners of a round: the claims that share no garment and bring in the most. A claim
// that's in a round is called a bid, as entry.stet explains.
part proofs/winners

import ./garment_set { GarmentSet, Position, overlap }
import ./terms { Name, Price }

pub data Bid {
  buyer: Name,
  tick: Int,
  offer: Name,
  garments: GarmentSet,
  price: Price,
  draw: u64,  // Of two bids at one price for the same garments, the higher draw wins.
} where garments != 0

pub spec fn are_compatible(bids: [Bid]) -> Bool {
  every j in 0..bids.size {
    every i in 0..j { not overlap(bids[i].garments, bids[j].garments) }
  }
}

pub spec fn takings(bids: [Bid]) -> Int { bids.sum(bid => bid.price) }

// All the garments that these bids are for.
pub spec fn garments_in(bids: [Bid]) -> GarmentSet {
  claim if bids.is_empty() { result == 0 }
  claim every position: Position {
    garment_set.has(result, position) == any bid in bids { garment_set.has(bid.garments, position) }
  }

  last = bids.last() else return 0
  garments_in(bids[..bids.size - 1]) | last.garments
}

pub spec fn is_choice_from(choice: [Bid], bids: [Bid]) -> Bool {
  are_compatible(choice) and every bid in choice { bids.has(bid) }
}

// The search is exact. If no two bids are for the same garments, it only branches on bundles, and
// its answer doesn't depend on the order of the bids. A tie goes to the choice with the largest
// bundle.
pub fn pick(bids: [Bid]) -> List<Bid> {
  claim is_choice_from(result, bids)
  claim every other: List<Bid> {
    if is_choice_from(other, bids) { takings(other) <= takings(result) }
  }

  sorted = bids.sorted_by(bid => (-bid.garments.count_ones(), bid.garments))
  wanted_after = garments_wanted_after(sorted)
  var winners = List<Bid>(), taken: GarmentSet = 0
  for at, bid in sorted {
    // The winners so far are a valid choice, and can still be made up to the best one.
    invariant is_choice_from(winners, bids)
    invariant are_within(winners, taken)  // So a bid that misses `taken` can join them.
    invariant takings(winners) + most(sorted, at, taken) == most(sorted, 0, 0)

    if overlap(bid.garments, taken) { continue }
    if_it_wins = bid.price + most_from(sorted, wanted_after, at + 1, taken | bid.garments)
    if if_it_wins >= most_from(sorted, wanted_after, at + 1, taken) {
      proof free_garments_can_be_added(winners, taken, bid)
      winners.push(bid)
      taken |= bid.garments
    }
  }

  prove every other: List<Bid> {
    if is_choice_from(other, bids) { takings(other) <= most(sorted, 0, 0) }
  } by {
    no_choice_beats_most(sorted, 0, 0, other)
  }

  winners
}

// For each bid, returns the garments that the bids after it want.
fn garments_wanted_after(bids: [Bid]) -> List<GarmentSet> {
  claim covers_later_bids(result, bids)

  var wanted_after = List.filled(bids.size, u64(0)), wanted: GarmentSet = 0
  for at, bid in reverse bids {
    invariant every j in at..bids.size { bids[j].garments & ~wanted == 0 }

    wanted_after[at] = wanted
    wanted |= bid.garments
  }

  wanted_after
}

// Returns the most that the bids from `at` on can bring in without the garments in `taken`.
// allow(deep-input): it goes one level deeper for each bid, and a rack has at most 84 offers.
fn most_from(bids: [Bid], wanted_after: [GarmentSet], at: Size, taken: GarmentSet) -> Int {
  proved require covers_later_bids(wanted_after, bids)
  claim result == most(bids, at, taken)
  claim terminates

  bid = bids.get(at) else return 0
  if overlap(bid.garments, taken) { return most_from(bids, wanted_after, at + 1, taken) }
  if_it_wins = bid.price + most_from(bids, wanted_after, at + 1, taken | bid.garments)

  // A bid with no rivals left always wins.
  if not overlap(bid.garments, wanted_after[at]) {
    proof unwanted_garments_are_ignored(bids, at + 1, taken, bid.garments)
    return if_it_wins
  }

  max(if_it_wins, most_from(bids, wanted_after, at + 1, taken))
}
