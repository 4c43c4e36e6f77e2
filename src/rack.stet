// The seller's rack: its garments and bundles, their prices, and which garments have been sold.
part proofs/rack

import server/store
import ./garment_set { GarmentSet, max_garments, overlap }
import ./refusal { Refusal }
import ./terms { Cents, Name, Percent, Price }

// Each bundle can double the time that it takes to pick the winners.
pub const max_bundles = 20

// `price` is what the next tick will ask, and `drop` is how far it falls after each tick.
pub data Garment {
  name: Name,
  price: Cents,
  floor: Cents,
  drop: Cents,

  // This is none while `price` is the starting price, and is set before a tick lowers that. Data
  // from before there were payments lacks it too, so those garments start from their saved price.
  kept_starting_price: Cents? = none,
} where floor <= price and price <= (kept_starting_price else price)

pub Garment is store.Row { kept_starting_price as "first_asked" }

// The price that it was hung up with, and starts again from if it's put back.
pub fn Garment.starting_price(self) -> Cents { @kept_starting_price else @price }

// What happens to a bundle when some of its garments are sold.
pub type BundleKind =
  | repriced   // The rest are offered at the same discount, while there are at least two.
  | withdrawn  // It's no longer offered, as suits a jacket with matching trousers.

pub data Bundle { name: Name, kind: BundleKind, percent_off: Percent, garment_names: List<Name> }

data StockedBundle { name: Name, kind: BundleKind, percent_off: Percent, garments: GarmentSet }

// A garment or a bundle at one tick's price. Only the rack makes these.
pub type Offer {
  pub readonly name: Name,
  pub readonly garments: GarmentSet,
  pub readonly price: Price,
}
  claim @garments != 0

type TickCount = Int where it >= 0

// A sold garment keeps its position, so that a GarmentSet never changes its meaning.
pub type Rack {
  pub readonly number: Int = 1,
  pub readonly garments: List<Garment> = [],
  bundles: List<StockedBundle> = [],
  pub readonly sold: GarmentSet = 0,
  pub readonly last_tick: TickCount = 0,  // Ticks count from 1, and no number is used twice.
} where garments.size <= max_garments and bundles.size <= max_bundles
  claim every bundle in @bundles { garment_set.fits(bundle.garments, @garments.size) }
  claim every method { @keeps_terms_of(old self) }
  claim every method except [put_back] { @follows(old self) }
  claim every method except [add_garment] { @garments.size == old @garments.size }
  claim every method except [sell, put_back] { @sold == old @sold }

pub Rack is store.Row

pub fn Rack.new() -> Rack { Rack {} }

// Whether this is the same rack at a later time. Each garment is still in its place, on the terms
// that the seller gave it.
pub spec fn Rack.keeps_terms_of(self, earlier: Rack) -> Bool {
  @number == earlier.number
    and @garments.size >= earlier.garments.size
    and every at in 0..earlier.garments.size {
      @garments[at].name == earlier.garments[at].name
        and @garments[at].floor == earlier.garments[at].floor
        and @garments[at].drop == earlier.garments[at].drop
        and @garments[at].starting_price() == earlier.garments[at].starting_price()
    }
}

// Whether nothing has been put back either: no price is higher, and what was sold is still sold.
pub spec fn Rack.follows(self, earlier: Rack) -> Bool {
  @keeps_terms_of(earlier)
    and earlier.sold & ~@sold == 0
    and every at in 0..earlier.garments.size { @garments[at].price <= earlier.garments[at].price }
}

// ## Stocking

// Returns the empty rack that follows this one.
pub fn Rack.successor(self) -> Rack { Rack { number: @number + 1, last_tick: @last_tick } }

pub fn Rack.add_garment(edit self, garment: Garment) {
  claim @garments == if succeeds { old @garments + [garment] } else { old @garments }
  claim succeeds == ((old self).is_free(garment.name) and old @garments.size < max_garments)

  @check_name_is_free(garment.name)
  if @garments.size >= max_garments { fail Refusal.full }
  @garments.push(garment)
}

pub fn Rack.add_bundle(edit self, bundle: Bundle) {
  @check_name_is_free(bundle.name)
  if @bundles.size >= max_bundles { fail Refusal.full }
  var garments: GarmentSet = 0
  for name in bundle.garment_names {
    position = @garments.find_where(garment => garment.name == name) else fail Refusal.missing
    if garment_set.has(garments, position) { fail Refusal.bad }
    garments |= garment_set.only(position)
  }

  if garments.count_ones() < 2 { fail Refusal.bad }
  if overlap(garments, @sold) { fail Refusal.sold }
  Bundle { name, kind, percent_off, .. } = bundle
  @bundles.push(StockedBundle { name, kind, percent_off, garments })
}

pub spec fn Rack.is_free(self, name: Name) -> Bool {
  every garment in @garments { garment.name != name }
    and every bundle in @bundles { bundle.name != name }
}

fn Rack.check_name_is_free(self, name: Name) {
  if @garments.any(garment => garment.name == name) { fail Refusal.exists }
  if @bundles.any(bundle => bundle.name == name) { fail Refusal.exists }
}

// ## Prices

// The least that the seller will take for these garments together.
pub spec fn Rack.floor_of(self, set: GarmentSet) -> Int {
  range_list(0, @garments.size)
    .sum(at => if garment_set.has(set, at) { @garments[at].floor } else { 0 })
}

// Whether these garments are all on the rack, and the seller will take this price for them.
pub spec fn Rack.accepts(self, set: GarmentSet, price: Int) -> Bool {
  garment_set.fits(set, @garments.size) and price >= @floor_of(set)
}

// Lists what can be claimed: the unsold garments, and then the bundles that are still offered.
pub fn Rack.offers(self) -> List<Offer> {
  claim every offer in result {
    not overlap(offer.garments, @sold) and @accepts(offer.garments, offer.price)
  }

  claim @has_priced(result, @listings())

  var offers = List<Offer>()
  for position, garment in @garments {
    // Each unsold garment so far has its offer.
    invariant @has_priced(offers, @garment_listings(position))

    garments = garment_set.only(position)
    if not overlap(garments, @sold) { offers.push(@offer(garment.name, garments, 0)) }
  }

  for at, bundle in @bundles {
    invariant @has_priced(
      offers,
      @garment_listings(@garments.size) + bundle_listings(@bundles[..at], @sold),
    )

    unsold = bundle.garments & ~@sold
    is_offered = match bundle.kind {
      :repriced => unsold.count_ones() >= 2
      :withdrawn => unsold == bundle.garments and unsold != 0
    }

    if is_offered { offers.push(@offer(bundle.name, unsold, bundle.percent_off)) }
  }

  offers
}

// A discount is rounded down to a whole cent, and stops at the floor.
fn Rack.offer(self, name: Name, garments: GarmentSet, percent_off: Percent) -> Offer {
  proved require garments != 0
  claim result.name == name and result.garments == garments
  claim result.price == max(@discounted(garments, percent_off), @floor_of(garments))

  var full_price = 0, floor = 0
  for position, garment in @garments {
    if garment_set.has(garments, position) {
      full_price += garment.price
      floor += garment.floor
    }
  }

  discount = full_price * percent_off / 100
  Offer { name, garments, price: max(full_price - discount, floor) }
}

// Returns the next tick's number and offers, and lowers the prices for the tick after it.
pub fn Rack.issue_tick(edit self) -> (Int, List<Offer>) {
  claim result.0 == @last_tick and @last_tick == old @last_tick + 1
  claim every offer in result.1 {
    not overlap(offer.garments, @sold) and (old self).accepts(offer.garments, offer.price)
  }

  claim (old self).has_priced(result.1, (old self).listings())
  claim @sold == old @sold and @garments.size == old @garments.size
  claim every at in 0..@garments.size {
    @garments[at].floor == (old @garments)[at].floor
      and @garments[at].price
        == max((old @garments)[at].price - @garments[at].drop, @garments[at].floor)
  }

  offers = @offers()
  for edit garment in @garments {
    garment.kept_starting_price = garment.starting_price()
    garment.price = max(garment.price - garment.drop, garment.floor)
  }

  @last_tick += 1
  (@last_tick, offers)
}

// ## Selling

pub fn Rack.is_sold_out(self) -> Bool { @sold.count_ones() == @garments.size }

pub fn Rack.sell(edit self, garments: GarmentSet) {
  proved require not overlap(garments, @sold)
  claim @sold == old @sold | garments

  @sold |= garments
}

// Whether these garments are unsold and at their starting prices, and the rest are as they were.
pub spec fn Rack.is_restocked_from(self, earlier: Rack, names: [Name]) -> Bool {
  @keeps_terms_of(earlier)
    and @garments.size == earlier.garments.size
    and @bundles == earlier.bundles
    and @last_tick == earlier.last_tick
    and every at, garment in earlier.garments {
      if names.has(garment.name) {
        not garment_set.has(@sold, at) and @garments[at].price == garment.starting_price()
      } else {
        garment_set.has(@sold, at) == garment_set.has(earlier.sold, at) and @garments[at] == garment
      }
    }
}

// Undoes the sale of these garments.
pub fn Rack.put_back(edit self, names: [Name]) {
  claim @is_restocked_from(old self, names)
  claim every at in 0..max_garments {
    garment_set.has(@sold, at)
      == (garment_set.has(old @sold, at)
        and not (at < @garments.size and names.has(@garments[at].name)))
  }

  for position, edit garment in @garments {
    if names.has(garment.name) {
      garment.price = garment.starting_price()
      @sold &= ~garment_set.only(position)
    }
  }
}

pub spec fn Rack.names_in(self, set: GarmentSet) -> [Name] {
  range_list(0, @garments.size).filter(at => garment_set.has(set, at)).map(at => @garments[at].name)
}

pub fn Rack.names_of(self, set: GarmentSet) -> List<Name> {
  claim result == @names_in(set)

  var names = List<Name>()
  for position, garment in @garments {
    if garment_set.has(set, position) { names.push(garment.name) }
  }

  names
}
