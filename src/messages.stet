// Words what the server tells the audience. A floor is never shown.
import ./auction { Auction }
import ./rack { Offer, Rack }
import ./sales { Sale }

pub fn sold(number: Int, sale: Sale) -> Text {
  "SOLD {number} {sale.buyer} {sale.tick} {sale.offer} {sale.price} {sale.garments.join(" ")}\n"
}

// The whole of what's on offer, under the newest tick if one can be quoted.
pub fn board(auction: Auction) -> Text {
  match auction.ticks.last() {
    some(tick) => listing("TICK {tick.number}", tick.offers.value, auction.rack)
    none => listing("PAUSED", auction.rack.offers(), auction.rack)
  }
}

fn listing(heading: Str, offers: [Offer], rack: Rack) -> Text {
  var text = "{heading} {offers.size}\n"
  for offer in offers {
    text.add("OFFER {offer.name} {offer.price} {rack.names_of(offer.garments).join(" ")}\n")
  }

  text
}
