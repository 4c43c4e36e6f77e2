// Enters buyers' claims in the round, and on their lists.
part of state

// A claim changes nothing that's saved or shown to others, so it's sealed until its round is
// settled.
pub fn State.enter_claims(edit self, entries: [Entry]) -> List<Outcome> {
  claim before Auction.place_bid(_, buyer, quote, time) {
    any entry in entries {
      entry.buyer == buyer and entry.quote == quote and entry.arrived_at == time
    }
  }

  // Each one is taken exactly when it quotes what's on offer, and is then kept unless it's matched.
  claim result.size == entries.size
    and every at, entry in entries { is_judged(entry, result[at], @auction()) }

  // A buyer's list only gains claims of theirs that were taken, just as they quoted them.
  claim every buyer: Name {
    every promise in made_by(@promises, buyer) {
      made_by(old @promises, buyer).has(promise) or any at, entry in entries {
        result[at] is :taken and entry.buyer == buyer and is_from(promise, entry, @auction())
      }
    }
  }

  // Each that's taken is on that list unless they've promised as much, whatever a rival has bid.
  claim every at, entry in entries {
    if result[at] is :taken { is_listed(entry, @promises, @auction()) }
  }

  claim are_honored(old @promises, @promises)

  claim identical(self, State { ..old self, auctions: @auctions, promises: @promises })
  claim if (old self).is_valid() { @is_valid() }

  var auction = @auction(), outcomes = List<Outcome>()
  for count, entry in entries {
    invariant outcomes.size == count
      and every at in 0..count { is_judged(entries[at], outcomes[at], auction) }
    invariant every at in 0..count {
      if outcomes[at] is :taken { is_listed(entries[at], @promises, auction) }
    }

    outcomes.push(enter_claim(edit auction, edit @promises, entry))
  }

  @auctions.put(only_row, auction)
  outcomes
}

// A claim that's taken becomes a bid in the auction, and a promise on its buyer's list.
fn enter_claim(edit auction: Auction, edit promises: Promises, entry: Entry) -> Outcome {
  garments = auction.place_bid(entry.buyer, entry.quote, entry.arrived_at) catch refusal {
    return :refused(refusal)
  }

  keep(edit promises, entry.buyer, Promise { quote: entry.quote, garments })
  :taken
}

// Whether the claim was refused and isn't on offer, or was taken and the round has a bid for its
// garments that's at least as high.
spec fn is_judged(entry: Entry, outcome: Outcome, auction: Auction) -> Bool {
  match outcome {
    :taken => any bid in auction.bids {
      auction.is_on_offer(entry.quote, bid.garments, entry.arrived_at)
        and bid.price >= entry.quote.price
    }
    :refused(_) => every garments: GarmentSet {
      not auction.is_on_offer(entry.quote, garments, entry.arrived_at)
    }
    :store_failed => false
  }
}

// Whether the promise has the claim's quote, and the garments that were on offer for it.
spec fn is_from(promise: Promise, entry: Entry, auction: Auction) -> Bool {
  promise.quote == entry.quote
    and auction.is_on_offer(entry.quote, promise.garments, entry.arrived_at)
}

spec fn is_listed(entry: Entry, promises: Promises, auction: Auction) -> Bool {
  any promise in made_by(promises, entry.buyer) {
    auction.is_on_offer(entry.quote, promise.garments, entry.arrived_at)
      and promise.quote.price >= entry.quote.price
  }
}
