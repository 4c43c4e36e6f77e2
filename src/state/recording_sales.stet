// Records a round's winners as sales, and marks and cancels those.
part of state

// Does whatever is due, and records any sales.
pub fn State.advance(edit self, now: MonotonicTime) {
  // Each winner is recorded once, and their garments leave the rack in the same change.
  claim Auction.advance.calls.size <= 1
  claim any Auction.advance(_, time) returned winners {
    time == now
      and are_recorded(winners, @rack, old @sales, @sales)
      and @rack.sold == (old self).auction().rack.sold | garments_in(winners)
  }

  claim if (old self).is_valid() {
    @is_valid()
      and @rack.follows(old @rack)
      and if @sales.size() == old @sales.size() { @rack.sold == old @rack.sold }
  }

  // The buyers' lists are emptied when the round is over, and not while it has a bid.
  spec started = (old self).auction()
  spec is_over = every tick in started.ticks { not started.is_live(tick, now) }
  claim if is_over {
    every buyer: Name { made_by(@promises, buyer).is_empty() }
  }

  claim if not is_over and not started.bids.is_empty() { identical(@promises, old @promises) }

  var auction = @auction()
  winners = auction.advance(now)
  if auction.bids.is_empty() { @promises.clear() }  // The round is settled, or had no claims.
  @put_auction(auction)
  record_winners(edit @sales, winners, @rack)
}

fn record_winners(edit sales: Sales, winners: [Bid], rack: Rack) {
  claim are_recorded(winners, rack, old sales, sales)

  for winner in winners { sales.insert(sales.size() + 1, Sale.of(winner, rack)) }
}

// Whether `sales` has one more sale than `earlier` for each winner, in order and under the next
// numbers, and is otherwise the same.
spec fn are_recorded(winners: [Bid], rack: Rack, earlier: Sales, sales: Sales) -> Bool {
  count = earlier.size()
  sales.size() == count + winners.size
    and every at, winner in winners {
      sales.row(count + 1 + at) is some(sale) and sale.records(winner, rack)
    }
    and every number: Int {
      count < number <= count + winners.size or sales.row(number) == earlier.row(number)
    }
}

pub fn State.mark_sales(edit self, numbers: [Int], is_paid: Bool) {
  claim mark(_, numbers, is_paid) called
  claim identical(self, State { ..old self, sales: @sales })

  mark(edit @sales, numbers, is_paid)
}

pub fn State.cancel_sale(edit self, number: Int) {
  // Any sale that isn't paid ends up canceled, and no other is touched.
  spec found = (old @sales).row(number)
  claim succeeds == (found is some(sale) and sale.status is not :paid)
  claim if succeeds {
    found is some(sale) and @sales.row(number) == Sale { ..sale, status: :canceled }
  }

  claim every other: Int {
    other == number or @sales.row(other) == (old @sales).row(other)
  }

  // Its garments come back in the same change, and watchers will be told. That only happens the
  // first time, and only if its rack is still up.
  claim if (old self).is_valid() {
    if found is some(sale) and sale.status is :unpaid and sale.rack == old @rack.number {
      @rack.is_restocked_from(old @rack, sale.garments)
        and @cancellations.size() == old @cancellations.size() + 1
        and @cancellations.row(@cancellations.size())
          == Cancellation { sale: number, last_sale: @sales.size() }
    } else {
      identical(self, State { ..old self, sales: @sales })
    }
  }

  claim identical(@promises, old @promises)

  sale = @sales.get(number) else fail Refusal.missing
  match sale.status {
    :paid => fail Refusal.paid
    :canceled => return
    :unpaid => @sales.put(number, Sale { ..sale, status: :canceled })
  }

  if sale.rack != @rack.number { return }
  var auction = @auction()
  auction.put_back(sale.garments)
  @put_auction(auction)
  cancellation = Cancellation { sale: number, last_sale: @sales.size() }
  @cancellations.insert(@cancellations.size() + 1, cancellation)
}
