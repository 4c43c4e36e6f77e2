// What a rack should offer and at what prices, and why little of that depends on its floors.
part of rack

// What these garments would cost together if they had no floors.
pub spec fn Rack.discounted(self, set: GarmentSet, percent_off: Int) -> Int {
  full_price = range_list(0, @garments.size)
    .sum(at => if garment_set.has(set, at) { @garments[at].price } else { 0 })
  full_price - full_price * percent_off / 100
}

// An offer before it's priced.
pub spec data Listing { name: Name, garments: GarmentSet, percent_off: Int }

// The unsold garments, and then the bundles that are still offered.
pub spec fn Rack.listings(self) -> [Listing] {
  @garment_listings(@garments.size) + bundle_listings(@bundles, @sold)
}

spec fn Rack.garment_listings(self, count: Int) -> [Listing] {
  if count <= 0 or count > @garments.size { return [] }
  garments = garment_set.only(count - 1)
  earlier = @garment_listings(count - 1)
  if overlap(garments, @sold) { return earlier }
  earlier + [Listing { name: @garments[count - 1].name, garments, percent_off: 0 }]
}

spec fn bundle_listings(bundles: [StockedBundle], sold: GarmentSet) -> [Listing] {
  bundle = bundles.last() else return []
  earlier = bundle_listings(bundles[..bundles.size - 1], sold)
  unsold = bundle.garments & ~sold
  is_offered = if bundle.kind is :repriced {
    unsold.count_ones() >= 2
  } else {
    unsold != 0 and not overlap(bundle.garments, sold)
  }

  if not is_offered { return earlier }
  earlier + [Listing { name: bundle.name, garments: unsold, percent_off: bundle.percent_off }]
}

// Whether these are the listings, each at its discount or at its floor, whichever is higher.
pub spec fn Rack.has_priced(self, offers: [Offer], listings: [Listing]) -> Bool {
  offers.size == listings.size and every at in 0..listings.size {
    offers[at].name == listings[at].name
      and offers[at].garments == listings[at].garments
      and offers[at].price == max(
        @discounted(listings[at].garments, listings[at].percent_off),
        @floor_of(listings[at].garments),
      )
  }
}

// ## Racks that differ only in their floors

pub spec fn Rack.has_no_offer_held_up(self) -> Bool {
  every listing in @listings() {
    @discounted(listing.garments, listing.percent_off) >= @floor_of(listing.garments)
  }
}

pub spec fn Rack.differs_only_in_floors(self, other: Rack) -> Bool {
  @number == other.number
    and @bundles == other.bundles
    and @sold == other.sold
    and @last_tick == other.last_tick
    and @garments.size == other.garments.size
    and every at in 0..@garments.size {
      @garments[at].name == other.garments[at].name
        and @garments[at].price == other.garments[at].price
        and @garments[at].starting_price() == other.garments[at].starting_price()
        and @garments[at].drop == other.garments[at].drop
    }
}

pub proof fn offers_match(a: Rack, b: Rack, a_offers: [Offer], b_offers: [Offer]) {
  require a.differs_only_in_floors(b), a.has_no_offer_held_up(), b.has_no_offer_held_up()
  require a.has_priced(a_offers, a.listings()), b.has_priced(b_offers, b.listings())
  claim a_offers == b_offers

  garment_listings_match(a, b, a.garments.size)
}

proof fn garment_listings_match(a: Rack, b: Rack, count: Int) {
  require a.differs_only_in_floors(b)
  claim a.garment_listings(count) == b.garment_listings(count)

  if count > 0 { garment_listings_match(a, b, count - 1) }
}
