// Words what the server tells the audience. A floor is never shown.
import ./auction { Auction }
import ./rack { Offer, Rack }
import ./sales { Sale, Sales, all_debts, debt_of, unpaid_after }
import ./terms { Name }

const page_size = 100

// What a watcher is sent: a line for each new sale, and then the board.
pub fn news(sales: [(Int, Sale)], board: Str) -> Text {
  sales.map(((number, sale)) => sale_line("SOLD", number, sale)).join("") + board
}

// Its lines begin with another word, so that a watcher can't mistake them for new sales.
pub fn sales_page(sales: Sales, after: Int) -> Text {
  rows = sales.all().after(after).limit(page_size).to_list()
  "OK {rows.size}\n" + rows.map(((number, sale)) => sale_line("SALE", number, sale)).join("")
}

pub fn debts(sales: Sales) -> Text {
  lines = all_debts(sales).map(debt => "OWES {debt.buyer} {debt.total} {debt.sale_count}\n")
  "OK {lines.size}\n" + lines.join("")
}

pub fn bill_page(sales: Sales, buyer: Name, after: Int) -> Text {
  rows = unpaid_after(sales, buyer, after, page_size)
  "OK {rows.size} {debt_of(sales, buyer).total}\n"
    + rows.map(((number, sale)) => sale_line("DUE", number, sale)).join("")
}

fn sale_line(word: Str, number: Int, sale: Sale) -> Text {
  "{word} {number} {sale.buyer} {sale.tick} {sale.offer} {sale.price} {sale.garments.join(" ")}\n"
}

// The whole of what's on offer, under the newest tick if one can be quoted.
pub fn board(auction: Auction) -> Text {
  match auction.ticks.last() {
    some(tick) => listing("TICK {tick.number}", tick.offers.value, auction.rack)
    none => listing("PAUSED", auction.rack.offers(), auction.rack)
  }
}

fn listing(heading: Str, offers: [Offer], rack: Rack) -> Text {
  named_listing(heading, offers, offers.map(offer => rack.names_of(offer.garments)))
}

// This isn't given the rack, so it can't show a floor.
fn named_listing(heading: Str, offers: [Offer], garments: [List<Name>]) -> Text {
  var text = "{heading} {offers.size}\n"
  for at, offer in offers {
    text.add("OFFER {offer.name} {offer.price} {garments[at].join(" ")}\n")
  }

  text
}
