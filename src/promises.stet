// The claims that each buyer has standing in this round, which the code calls promises.
//
// The auction can't say what they are, since it keeps only the best bid for each set of garments.
// A buyer whose claim vanished when it was beaten would learn of a rival's. They have a table of
// their own because every change copies the auction, which mustn't grow with the audience.
import server/store
import ./auction { Quote }
import ./garment_set { GarmentSet }
import ./terms { Name }

pub data Promise { quote: Quote, garments: GarmentSet }

// There's a row for each buyer who has claimed. It's frozen so that reading it copies nothing.
pub type Promises = store.Table<Text, Frozen<List<Promise>>, store.Unsaved>

fn Promise.covers(self, other: Promise) -> Bool {
  @garments == other.garments and @quote.price >= other.quote.price
}

// Adds a promise, unless the buyer has already promised as much for the same garments.
pub fn keep(edit promises: Promises, buyer: Name, promise: Promise) {
  earlier = promises.get(buyer) else Frozen.of(List<Promise>())
  if earlier.value.any(other => other.covers(promise)) { return }
  var own = earlier.value.filter(other => other.garments != promise.garments)
  own.push(promise)
  promises.put(buyer, Frozen.of(own))
}

// Returns the buyer's promises, in byte order of the offers' names.
pub fn standing(promises: Promises, buyer: Name) -> List<Promise> {
  own = promises.get(buyer) else return []
  own.value.sorted_by(promise => promise.quote.offer)
}
