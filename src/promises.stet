// The claims that each buyer has standing in this round, which the code calls promises.
//
// The auction can't say what they are, since it keeps only the best bid for each set of garments.
// A buyer whose claim vanished when it was beaten would learn of a rival's. They have a table of
// their own because every change copies the auction, which mustn't grow with the audience.
import server/store
import ./auction { Quote }
import ./garment_set { GarmentSet }
import ./terms { Name }

pub data Promise { quote: Quote, garments: GarmentSet }

// There's a row for each buyer who has claimed. It's frozen so that reading it copies nothing.
pub type Promises = store.Table<Text, Frozen<List<Promise>>, store.Unsaved>

pub spec fn made_by(promises: Promises, buyer: Name) -> [Promise] {
  own = promises.row(buyer) else return []
  own.value
}

// Whether one of these is for the garments, at this price or more.
pub spec fn has_promised(own: [Promise], garments: GarmentSet, price: Int) -> Bool {
  any promise in own {
    promise.garments == garments and promise.quote.price >= price
  }
}

// Whether each buyer still promises at least as much for everything that they did.
pub spec fn are_honored(earlier: Promises, later: Promises) -> Bool {
  every buyer: Name {
    every promise in made_by(earlier, buyer) {
      has_promised(made_by(later, buyer), promise.garments, promise.quote.price)
    }
  }
}

fn Promise.covers(self, other: Promise) -> Bool {
  @garments == other.garments and @quote.price >= other.quote.price
}

// Adds a promise, unless the buyer has already promised as much for the same garments.
pub fn keep(edit promises: Promises, buyer: Name, promise: Promise) {
  // Otherwise it takes the place of their lower one, and of no other.
  spec before = made_by(old promises, buyer)
  claim if has_promised(before, promise.garments, promise.quote.price) {
    identical(promises, old promises)
  } else {
    every kept: Promise {
      made_by(promises, buyer).has(kept)
        == (kept == promise or (before.has(kept) and kept.garments != promise.garments))
    }
  }

  claim has_promised(made_by(promises, buyer), promise.garments, promise.quote.price)
  claim are_honored(old promises, promises)
  claim every rival: Name {
    rival == buyer or promises.row(rival) == (old promises).row(rival)
  }

  earlier = promises.get(buyer) else Frozen.of(List<Promise>())
  if earlier.value.any(other => other.covers(promise)) { return }
  var own = earlier.value.filter(other => other.garments != promise.garments)
  own.push(promise)
  promises.put(buyer, Frozen.of(own))
}

// Returns the buyer's promises, in byte order of the offers' names.
pub fn standing(promises: Promises, buyer: Name) -> List<Promise> {
  claim is_permutation(result, made_by(promises, buyer))
  claim every at in 1..result.size { result[at - 1].quote.offer <= result[at].quote.offer }

  own = promises.get(buyer) else return []
  own.value.sorted_by(promise => promise.quote.offer)
}
