// Words the boards, the news and the lists that clients are sent. No line gives a floor, though a
// price may be held up by one (hidden_floors.stet).
import ./auction { Auction, Quote }
import ./promises { Promise, Promises, standing }
import ./rack { Offer, Rack }
import ./sales { Cancellation, Sale, Sales, all_debts, debt_of, unpaid_after }
import ./terms { Name }

const page_size = 100

// What a watcher is sent: a line for each new sale and cancellation, and then any new board.
pub fn news(sales: [(Int, Sale)], cancellations: [Cancellation], board: Str) -> Text {
  var lines = sales.map(((number, sale)) => (number, sale_line("SOLD", number, sale)))
  for cancellation in cancellations {
    lines.push((cancellation.last_sale, "CANCELED {cancellation.sale}\n"))
  }

  // The sort is stable, so each sale is followed by the cancellations that came before the next.
  lines.sort_by(line => line.0)
  lines.map(line => line.1).join("") + board
}

// Its lines begin with another word, so that a watcher can't mistake them for new sales.
pub fn sales_page(sales: Sales, after: Int) -> Text {
  rows = sales.all().after(after).limit(page_size).to_list()
  "OK {rows.size}\n" + rows.map(((number, sale)) => listed_sale(number, sale)).join("")
}

// Every buyer may read this, so it mustn't show whether the sale is paid.
fn listed_sale(number: Int, sale: Sale) -> Text {
  sale_line(if sale.status is :canceled { "VOID" } else { "SALE" }, number, sale)
}

// A sale is listed and announced in the same words whether it's paid or not.
pub proof fn payment_is_not_shown(number: Int, sale: Sale) {
  spec paid = Sale { ..sale, status: :paid }
  spec unpaid = Sale { ..sale, status: :unpaid }
  claim listed_sale(number, paid) == listed_sale(number, unpaid)
  claim sale_line("SOLD", number, paid) == sale_line("SOLD", number, unpaid)
}

pub fn debts(sales: Sales) -> Text {
  lines = all_debts(sales).map(debt => "OWES {debt.buyer} {debt.total} {debt.sale_count}\n")
  "OK {lines.size}\n" + lines.join("")
}

pub fn bill_page(sales: Sales, buyer: Name, after: Int) -> Text {
  rows = unpaid_after(sales, buyer, after, page_size)
  "OK {rows.size} {debt_of(sales, buyer).total}\n"
    + rows.map(((number, sale)) => sale_line("DUE", number, sale)).join("")
}

pub fn claims(promises: Promises, buyer: Name, rack: Rack) -> Text {
  lines = standing(promises, buyer).map(promise => claimed_line(promise, rack))
  "OK {lines.size}\n" + lines.join("")
}

fn claimed_line(promise: Promise, rack: Rack) -> Text {
  Quote { tick, offer, price } = promise.quote
  "CLAIMED {tick} {offer} {price} {rack.names_of(promise.garments).join(" ")}\n"
}

fn sale_line(word: Str, number: Int, sale: Sale) -> Text {
  "{word} {number} {sale.buyer} {sale.tick} {sale.offer} {sale.price} {sale.garments.join(" ")}\n"
}

// The whole of what's on offer, under the newest tick if one can be quoted.
pub fn board(auction: Auction) -> Text {
  match auction.ticks.last() {
    some(tick) => listing("TICK {tick.number}", tick.offers.value, auction.rack)
    none => listing("PAUSED", auction.rack.offers(), auction.rack)
  }
}

fn listing(heading: Str, offers: [Offer], rack: Rack) -> Text {
  named_listing(heading, offers, offers.map(offer => rack.names_of(offer.garments)))
}

// This isn't given the rack, so it can only show a floor that an offer's price does.
fn named_listing(heading: Str, offers: [Offer], garments: [List<Name>]) -> Text {
  var text = "{heading} {offers.size}\n"
  for at, offer in offers {
    text.add("OFFER {offer.name} {offer.price} {garments[at].join(" ")}\n")
  }

  text
}
