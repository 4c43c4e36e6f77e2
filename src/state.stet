// The server's state, and the rules that every change to it has to follow.
import server/saved_state
import server/store
import ./auction { Auction, DrawKey, Timing }
import ./entry { Entry, Outcome }
import ./garment_set { GarmentSet }
import ./messages
import ./promises { Promise, Promises, are_honored, keep, made_by }
import ./rack { Rack }
import ./refusal { Refusal }
import ./sales { Cancellation, Cancellations, Sale, Sales, are_numbered, mark }
import ./terms { Name }
import ./winners { Bid, garments_in }

// The key of a table that has just one row.
const only_row = 0

// What every watcher is shown. It's worded once for all of them, and has a table of its own so
// that they're only woken when it changes.
pub data Screen { version: Int, board: Text }

// The auction isn't saved, apart from a copy of its rack. So after a restart the sale is paused,
// every earlier tick has expired, and the claims that weren't settled are void.
pub type State {
  pub readonly rack: Rack = Rack(),
  pub readonly sales: Sales = store.Table(),
  pub readonly cancellations: Cancellations = store.Table(),
  auctions: store.Table<Int, Auction, store.Unsaved> = store.Table(),
  pub readonly promises: Promises = store.Table(),
  screens: store.Table<Int, Screen, store.Unsaved> = store.Table(),
}

pub State is store.Tables

pub const database = saved_state.Database<State>.new()

pub State is saved_state.Stored {
  // This runs after every change, and nothing is saved if a rule is broken.
  fn rules(before: State, after: State, edit tx: saved_state.Tx) {
    sales_are_kept = tx.keeps_rule(
      "a sale is never removed, and only its status changes, until it's canceled",
      after.sales.all_changes(before.sales, (_, earlier, later) => {
        sale = earlier else return true
        later is some(changed) and sale.may_become(changed)
      }),
    )
    proved require sales_are_kept

    // An older sale may be from another rack, whose garments had the same names and other floors.
    floors_are_met = after.sales.all_changes(before.sales, (_, earlier, later) => {
      sale = later else return true
      earlier is not none or sale.covers_floor(before.rack)
    })

    tx.guard_rule("nothing is sold below its floor", floors_are_met)

    if not tx.skips_proof {
      proved require if before.is_valid() { after.is_valid() }

      // The saved rack's floors last until it's taken down.
      proved require if before.is_valid() {
        after.rack.number > before.rack.number or after.rack.keeps_terms_of(before.rack)
      }

      // No garment comes back, and no price rises, unless a cancellation is saved with it.
      proved require if before.is_valid()
          and after.cancellations.size() == before.cancellations.size() {
        after.rack.number > before.rack.number or after.rack.follows(before.rack)
      }

      // No garment leaves the saved rack unless a sale is saved with it.
      proved require if before.is_valid() and after.sales.size() == before.sales.size() {
        after.rack.number > before.rack.number or after.rack.sold & ~before.rack.sold == 0
      }
    }
  }
}

// The sales and the cancellations are numbered from 1 with no gaps, and the saved rack and the
// screen are up to date.
pub spec fn State.is_valid(self) -> Bool {
  are_numbered(@sales)
    and are_numbered(@cancellations)
    and if @auctions.row(only_row) is some(auction) {
      auction.rack == @rack
        and @screens.row(only_row) is some(screen)
        and if messages.board(auction) returns board { screen.board == board }
    }
}

pub proof fn new_state_is_valid() { claim State {}.is_valid() }

// This has to be the first change after a start.
pub fn State.set_up(edit self, timing: Timing, draw_key: DrawKey) {
  claim @auctions.row(only_row) is some(auction)
    and auction.draws_with(draw_key)
    and auction.timing == timing

  auction = Auction(timing, @rack, draw_key)
  @screens.insert(only_row, Screen { version: 1, board: messages.board(auction) })
  @auctions.insert(only_row, auction)
}

pub fn State.auction(self) -> Auction { @auctions.get(only_row) else panic("set_up comes first") }

pub fn State.screen(self) -> Screen { @screens.get(only_row) else panic("set_up comes first") }

pub fn State.sales_before_this_rack(self) -> Int {
  for row in @sales.all().reversed() {
    if row.value().rack != @rack.number { return row.key() }
  }

  0
}

pub fn State.cancellations_before_this_rack(self) -> Int {
  last_sale = @sales_before_this_rack()
  for row in @cancellations.all().reversed() {
    if row.value().sale <= last_sale { return row.key() }
  }

  0
}

// A claim changes nothing that's saved or shown to others, so it's sealed until its round is
// settled.
pub fn State.place_bids(edit self, entries: [Entry]) -> List<Outcome> {
  claim before Auction.place_bid(_, buyer, quote, time) {
    any entry in entries {
      entry.buyer == buyer and entry.quote == quote and entry.arrived_at == time
    }
  }

  // Each one is taken exactly when it quotes what's on offer, and is then kept unless it's matched.
  claim result.size == entries.size
    and every at, entry in entries { is_judged(entry, result[at], @auction()) }

  // A buyer's list only gains claims of theirs that were taken, just as they quoted them.
  claim every buyer: Name {
    every promise in made_by(@promises, buyer) {
      made_by(old @promises, buyer).has(promise) or any at, entry in entries {
        result[at] is :taken and entry.buyer == buyer and is_from(promise, entry, @auction())
      }
    }
  }

  // Each that's taken is on that list unless they've promised as much, whatever a rival has bid.
  claim every at, entry in entries {
    if result[at] is :taken { is_listed(entry, @promises, @auction()) }
  }

  claim are_honored(old @promises, @promises)

  claim identical(self, State { ..old self, auctions: @auctions, promises: @promises })
  claim if (old self).is_valid() { @is_valid() }

  var auction = @auction(), outcomes = List<Outcome>()
  for count, entry in entries {
    invariant outcomes.size == count
      and every at in 0..count { is_judged(entries[at], outcomes[at], auction) }
    invariant every at in 0..count {
      if outcomes[at] is :taken { is_listed(entries[at], @promises, auction) }
    }

    outcomes.push(place_bid(edit auction, edit @promises, entry))
  }

  @auctions.put(only_row, auction)
  outcomes
}

// Whether the claim was refused and isn't on offer, or was taken and the round has a bid for its
// garments that's at least as high.
spec fn is_judged(entry: Entry, outcome: Outcome, auction: Auction) -> Bool {
  match outcome {
    :taken => any bid in auction.bids {
      auction.is_on_offer(entry.quote, bid.garments, entry.arrived_at)
        and bid.price >= entry.quote.price
    }
    :refused(_) => every garments: GarmentSet {
      not auction.is_on_offer(entry.quote, garments, entry.arrived_at)
    }
    :store_failed => false
  }
}

// Whether the promise has the claim's quote, and the garments that were on offer for it.
spec fn is_from(promise: Promise, entry: Entry, auction: Auction) -> Bool {
  promise.quote == entry.quote
    and auction.is_on_offer(entry.quote, promise.garments, entry.arrived_at)
}

spec fn is_listed(entry: Entry, promises: Promises, auction: Auction) -> Bool {
  any promise in made_by(promises, entry.buyer) {
    auction.is_on_offer(entry.quote, promise.garments, entry.arrived_at)
      and promise.quote.price >= entry.quote.price
  }
}

fn place_bid(edit auction: Auction, edit promises: Promises, entry: Entry) -> Outcome {
  garments = auction.place_bid(entry.buyer, entry.quote, entry.arrived_at) catch refusal {
    return :refused(refusal)
  }

  keep(edit promises, entry.buyer, Promise { quote: entry.quote, garments })
  :taken
}

// Whether `sales` has one more sale than `earlier` for each winner, in order and under the next
// numbers, and is otherwise the same.
spec fn are_recorded(winners: [Bid], rack: Rack, earlier: Sales, sales: Sales) -> Bool {
  count = earlier.size()
  sales.size() == count + winners.size
    and every at, winner in winners {
      sales.row(count + 1 + at) is some(sale) and sale.records(winner, rack)
    }
    and every number: Int {
      count < number <= count + winners.size or sales.row(number) == earlier.row(number)
    }
}

// Does whatever is due, and records any sales.
pub fn State.advance(edit self, now: MonotonicTime) {
  // Each winner is recorded once, and their garments leave the rack in the same change.
  claim Auction.advance.calls.size <= 1
  claim any Auction.advance(_, time) returned winners {
    time == now
      and are_recorded(winners, @rack, old @sales, @sales)
      and @rack.sold == (old self).auction().rack.sold | garments_in(winners)
  }

  claim if (old self).is_valid() {
    @is_valid()
      and @rack.follows(old @rack)
      and if @sales.size() == old @sales.size() { @rack.sold == old @rack.sold }
  }

  // The buyers' lists are emptied when the round is over, and not while it has a bid.
  spec started = (old self).auction()
  spec is_over = every tick in started.ticks { not started.is_live(tick, now) }
  claim if is_over {
    every buyer: Name { made_by(@promises, buyer).is_empty() }
  }

  claim if not is_over and not started.bids.is_empty() { identical(@promises, old @promises) }

  var auction = @auction()
  winners = auction.advance(now)
  if auction.bids.is_empty() { @promises.clear() }  // The round is settled, or had no claims.
  @put_auction(auction)
  record(edit @sales, winners, @rack)
}

fn record(edit sales: Sales, winners: [Bid], rack: Rack) {
  claim are_recorded(winners, rack, old sales, sales)

  for winner in winners { sales.insert(sales.size() + 1, Sale.of(winner, rack)) }
}

pub fn State.mark_sales(edit self, numbers: [Int], is_paid: Bool) {
  claim mark(_, numbers, is_paid) called
  claim identical(self, State { ..old self, sales: @sales })

  mark(edit @sales, numbers, is_paid)
}

pub fn State.cancel_sale(edit self, number: Int) {
  // Any sale that isn't paid ends up canceled, and no other is touched.
  spec found = (old @sales).row(number)
  claim succeeds == (found is some(sale) and sale.status is not :paid)
  claim if succeeds {
    found is some(sale) and @sales.row(number) == Sale { ..sale, status: :canceled }
  }

  claim every other: Int {
    other == number or @sales.row(other) == (old @sales).row(other)
  }

  // Its garments come back in the same change, and watchers will be told. That only happens the
  // first time, and only if its rack is still up.
  claim if (old self).is_valid() {
    if found is some(sale) and sale.status is :unpaid and sale.rack == old @rack.number {
      @rack.is_restocked_from(old @rack, sale.garments)
        and @cancellations.size() == old @cancellations.size() + 1
        and @cancellations.row(@cancellations.size())
          == Cancellation { sale: number, last_sale: @sales.size() }
    } else {
      identical(self, State { ..old self, sales: @sales })
    }
  }

  claim identical(@promises, old @promises)

  sale = @sales.get(number) else fail Refusal.missing
  match sale.status {
    :paid => fail Refusal.paid
    :canceled => return
    :unpaid => @sales.put(number, Sale { ..sale, status: :canceled })
  }

  if sale.rack != @rack.number { return }
  var auction = @auction()
  auction.put_back(sale.garments)
  @put_auction(auction)
  cancellation = Cancellation { sale: number, last_sale: @sales.size() }
  @cancellations.insert(@cancellations.size() + 1, cancellation)
}

// Edits the auction in a way that sells nothing.
pub fn State.update<E>(edit self, make_edit: fn(edit Auction) fails E) {
  claim identical(@promises, old @promises)

  var auction = @auction()
  make_edit(edit auction)
  @put_auction(auction)
}

// Brings the saved rack and the screen up to date as well.
fn State.put_auction(edit self, take auction: Auction) {
  // Watchers hear of it exactly when the board has changed.
  claim @screen().version
    == (old self).screen().version
      + if @screen().board == (old self).screen().board { 0 } else { 1 }

  @rack = auction.rack
  board = messages.board(auction)
  shown = @screen()
  if board != shown.board {
    @screens.put(only_row, Screen { version: shown.version + 1, board })
  }

  @auctions.put(only_row, auction)
}
