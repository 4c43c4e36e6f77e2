// The claims that each buyer has standing in this round, which the code calls promises.
//
// The auction can't say what they are, since it keeps only the best bid for each set of garments.
// A buyer whose claim vanished when it was beaten would learn of a rival's. They have a table of
// their own because every change copies the auction, which mustn't grow with the audience.
import server/store
import ./auction { Quote }
import ./garment_set { GarmentSet }
import ./terms { Name }

pub data Promise { quote: Quote, garments: GarmentSet }

// There's a row for each buyer who has claimed.
pub type Promises = store.Table<Text, List<Promise>, store.Unsaved>

// Adds a promise, unless the buyer has already promised as much for the same garments.
pub fn keep(edit promises: Promises, buyer: Name, promise: Promise) {
  var own = promises.get(buyer) else []
  match own.find_where(earlier => earlier.garments == promise.garments) {
    some(at) => if promise.quote.price > own[at].quote.price { own[at] = promise }
    none => own.push(promise)
  }

  promises.put(buyer, own)
}

// Returns the buyer's promises, in byte order of the offers' names.
pub fn standing(promises: Promises, buyer: Name) -> List<Promise> {
  var own = promises.get(buyer) else []
  own.sort_by(promise => promise.quote.offer)
  own
}
