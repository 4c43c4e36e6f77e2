// The record of what was sold, to whom and for how much.
import server/store
import ./rack { Rack }
import ./terms { Name, Price }
import ./winners { Bid }

pub data Sale { rack: Int, buyer: Name, tick: Int, offer: Name, price: Price, garments: List<Name> }

pub data SaleIndexes { garment: store.Index<(Int, Text)> }

pub SaleIndexes is store.Indexes<Int, Sale> {
  // The store refuses any change that would sell a garment twice.
  fn add_keys(edit self, _number: Int, sale: Sale) {
    for name in sale.garments { @garment.add_unique((sale.rack, name)) }
  }
}

// Sales are numbered from 1, in the order that they were made.
pub type Sales = store.Table<Int, Sale, store.InMemory, SaleIndexes>

pub spec fn are_numbered(sales: Sales) -> Bool {
  every number: Int {
    (sales.row(number) is not none) == (1 <= number <= sales.size())
  }
}

// Whether this is the record of that winning bid, in every part.
pub spec fn Sale.records(self, winner: Bid, rack: Rack) -> Bool {
  @rack == rack.number
    and @buyer == winner.buyer
    and @tick == winner.tick
    and @offer == winner.offer
    and @price == winner.price
    and @garments == rack.names_in(winner.garments)
}

pub fn Sale.of(winner: Bid, rack: Rack) -> Sale {
  claim result.records(winner, rack)

  Bid { buyer, tick, offer, price, .. } = winner
  Sale { rack: rack.number, buyer, tick, offer, price, garments: rack.names_of(winner.garments) }
}

pub fn Sale.covers_floor(self, rack: Rack) -> Bool {
  @price
    >= rack.garments.filter(garment => @garments.has(garment.name)).sum(garment => garment.floor)
}
