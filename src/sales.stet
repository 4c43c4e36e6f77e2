// The record of what was sold, to whom and for how much.
import server/store
import ./rack { Rack }
import ./refusal { Refusal }
import ./terms { Name, Price }
import ./winners { Bid }

pub type Status = unpaid | paid | canceled

pub data Sale {
  rack: Int,
  buyer: Name,
  tick: Int,
  offer: Name,
  price: Price,
  garments: List<Name>,
  status: Status = :unpaid,
}

// An index's totals stop at 2^56, which about a thousand of the dearest sales would reach. So the
// whole millions in each price are added up apart from the rest.
const million = 1_000_000

pub data SaleIndexes {
  garment: store.Index<(Int, Text)>,
  debtor: store.Index<Text>,
  debtor_millions: store.Index<Text>,
}

pub SaleIndexes is store.Indexes<Int, Sale> {
  fn add_keys(edit self, _number: Int, sale: Sale) {
    if sale.status is :canceled { return }

    // The store refuses any change that would sell a garment twice.
    for name in sale.garments { @garment.add_unique((sale.rack, name)) }

    if sale.status is :unpaid {
      @debtor.add_amount(sale.buyer, sale.price % million)
      @debtor_millions.add_amount(sale.buyer, sale.price / million)
    }
  }
}

// Sales are numbered from 1, in the order that they were made.
pub type Sales = store.Table<Int, Sale, store.InMemory, SaleIndexes>

// A sale whose garments were put back on the rack, and the newest sale at that time.
pub data Cancellation { sale: Int, last_sale: Int }

// These are numbered in the same way. A sale from a rack that had been cleared doesn't get one.
pub type Cancellations = store.Table<Int, Cancellation>

pub spec fn are_numbered<V: Copy + Owned, By: store.Indexes<Int, V>>(
  rows: store.Table<Int, V, store.InMemory, By>,
) -> Bool {
  every number: Int {
    (rows.row(number) is not none) == (1 <= number <= rows.size())
  }
}

// Whether this is the record of that winning bid, in every part.
pub spec fn Sale.records(self, winner: Bid, rack: Rack) -> Bool {
  @rack == rack.number
    and @buyer == winner.buyer
    and @tick == winner.tick
    and @offer == winner.offer
    and @price == winner.price
    and @garments == rack.names_in(winner.garments)
    and @status is :unpaid
}

pub fn Sale.of(winner: Bid, rack: Rack) -> Sale {
  claim result.records(winner, rack)

  Bid { buyer, tick, offer, price, .. } = winner
  Sale { rack: rack.number, buyer, tick, offer, price, garments: rack.names_of(winner.garments) }
}

pub fn Sale.covers_floor(self, rack: Rack) -> Bool {
  @price
    >= rack.garments.filter(garment => @garments.has(garment.name)).sum(garment => garment.floor)
}

// ## Payments

pub fn Sale.may_become(self, later: Sale) -> Bool {
  later == Sale { ..self, status: later.status } and may_follow(@status, later.status)
}

table may_follow(earlier: Status, later: Status) -> Bool {
  :unpaid   | _                => true
  :paid     | :unpaid or :paid => true
  :canceled | :canceled        => true
  _         | _                => false
}

// Marks all of these sales, or fails for the first that can't be marked and changes nothing.
pub fn mark(edit sales: Sales, numbers: [Int], is_paid: Bool) {
  claim succeeds == every number in numbers {
    (old sales).row(number) is some(sale) and sale.status is not :canceled
  }

  claim if fails { identical(sales, old sales) }
  claim sales.size() == old sales.size()
  claim if succeeds {
    every number: Int {
      if numbers.has(number) {
        (old sales).row(number) is some(sale)
          and sales.row(number) == Sale { ..sale, status: if is_paid { :paid } else { :unpaid } }
      } else {
        sales.row(number) == (old sales).row(number)
      }
    }
  }

  for number in numbers {
    sale = sales.get(number) else fail Refusal.missing
    if sale.status is :canceled { fail Refusal.canceled }
  }

  status: Status = if is_paid { :paid } else { :unpaid }
  for number in numbers {
    _ = sales.update(number, sale => { sale.status = status })
  }
}

// ## What's owed

pub data Debt { buyer: Text, total: i128, sale_count: Int }

pub fn debt_of(sales: Sales, buyer: Str) -> Debt {
  millions = sales.sum_by(it => it.debtor_millions, buyer)
  total = i128(millions) * million + sales.sum_by(it => it.debtor, buyer)
  Debt { buyer, total, sale_count: sales.count_by(it => it.debtor, buyer) }
}

// Returns a debt for each buyer who has an unpaid sale, in byte order of their names.
pub fn all_debts(sales: Sales) -> List<Debt> {
  var debts = List<Debt>()
  while first_debtor_after(sales, debts.last()?.buyer else "") is some(buyer) {
    debts.push(debt_of(sales, buyer))
  }

  debts
}

fn first_debtor_after(sales: Sales, name: Str) -> Text? {
  for row in sales.all_by(it => it.debtor).after(name) { return row.walk_key() }
  none
}

pub fn unpaid_after(sales: Sales, buyer: Str, after: Int, max_count: Int) -> List<(Int, Sale)> {
  sales.all_with_key(it => it.debtor, buyer).after(after).limit(max_count).to_list()
}
