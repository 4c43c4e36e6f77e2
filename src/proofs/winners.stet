// Why the search in winners.stet finds the best choice.
part of winners

// The plain search, which tries each bid as a winner and as a loser.
spec fn most(bids: [Bid], at: Int, taken: GarmentSet) -> Int {
  claim result >= 0
  decreases bids.size - at

  if at < 0 or at >= bids.size { return 0 }
  if_it_loses = most(bids, at + 1, taken)
  if overlap(bids[at].garments, taken) { return if_it_loses }
  max(if_it_loses, bids[at].price + most(bids, at + 1, taken | bids[at].garments))
}

spec fn covers_later_bids(wanted_after: [GarmentSet], bids: [Bid]) -> Bool {
  wanted_after.size == bids.size and every i in 0..bids.size {
    every j in i + 1..bids.size { bids[j].garments & ~wanted_after[i] == 0 }
  }
}

proof fn unwanted_garments_are_ignored(bids: [Bid], at: Int, taken: GarmentSet, extra: GarmentSet) {
  require at >= 0, every j in at..bids.size { not overlap(bids[j].garments, extra) }
  claim most(bids, at, taken | extra) == most(bids, at, taken)
  decreases bids.size - at

  if at < bids.size {
    // The extra garments don't block this bid, and can be taken before or after its own.
    prove overlap(bids[at].garments, taken | extra) == overlap(bids[at].garments, taken)
    prove (taken | extra) | bids[at].garments == (taken | bids[at].garments) | extra
    unwanted_garments_are_ignored(bids, at + 1, taken, extra)
    unwanted_garments_are_ignored(bids, at + 1, taken | bids[at].garments, extra)
  }
}

proof fn no_choice_beats_most(bids: [Bid], at: Int, taken: GarmentSet, choice: [Bid]) {
  require 0 <= at <= bids.size, are_compatible(choice)
  require every bid in choice { bids[at..].has(bid) and not overlap(bid.garments, taken) }
  claim takings(choice) <= most(bids, at, taken)
  decreases bids.size - at

  if at < bids.size {
    if choice.find(bids[at]) is some(index) {
      no_choice_beats_most(bids, at + 1, taken | bids[at].garments, choice.without(index))
    } else {
      no_choice_beats_most(bids, at + 1, taken, choice)
    }
  }
}

spec fn are_within(bids: [Bid], set: GarmentSet) -> Bool {
  every i in 0..bids.size { bids[i].garments & ~set == 0 }
}

proof fn free_garments_can_be_added(winners: [Bid], taken: GarmentSet, bid: Bid) {
  require are_compatible(winners), are_within(winners, taken), not overlap(bid.garments, taken)
  claim are_compatible(winners + [bid]) and are_within(winners + [bid], taken | bid.garments)
}
