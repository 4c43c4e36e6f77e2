// The server's state, and the rules that every change to it has to follow. Its parts have the
// changes that enter claims and record sales.
part state/entering_claims, state/recording_sales

import server/saved_state
import server/store
import ./auction { Auction, DrawKey, Timing }
import ./entry { Entry, Outcome }
import ./garment_set { GarmentSet }
import ./messages
import ./promises { Promise, Promises, are_honored, keep, made_by }
import ./rack { Rack }
import ./refusal { Refusal }
import ./sales { Cancellation, Cancellations, Sale, Sales, are_numbered, mark }
import ./terms { Name }
import ./winners { Bid, garments_in }

// The key of a table that has just one row.
const only_row = 0

// What every watcher is shown. It's worded once for all of them, and has a table of its own so
// that they're only woken when it changes.
pub data Screen { version: Int, board: Text }

// The auction isn't saved, apart from a copy of its rack. So after a restart the sale is paused,
// every earlier tick has expired, and the claims that weren't settled are void.
pub type State {
  pub readonly rack: Rack = Rack(),
  pub readonly sales: Sales = store.Table(),
  pub readonly cancellations: Cancellations = store.Table(),
  auctions: store.Table<Int, Auction, store.Unsaved> = store.Table(),
  pub readonly promises: Promises = store.Table(),
  screens: store.Table<Int, Screen, store.Unsaved> = store.Table(),
}

pub State is store.Tables

pub const database = saved_state.Database<State>.new()

pub State is saved_state.Stored {
  // This runs after every change, and nothing is saved if a rule is broken.
  fn rules(before: State, after: State, edit tx: saved_state.Tx) {
    sales_are_kept = tx.keeps_rule(
      "a sale is never removed, and only its status changes, until it's canceled",
      after.sales.all_changes(before.sales, (_, earlier, later) => {
        sale = earlier else return true
        later is some(changed) and sale.may_become(changed)
      }),
    )
    proved require sales_are_kept

    // An older sale may be from another rack, whose garments had the same names and other floors.
    floors_are_met = after.sales.all_changes(before.sales, (_, earlier, later) => {
      sale = later else return true
      earlier is not none or sale.covers_floor(before.rack)
    })

    tx.guard_rule("nothing is sold below its floor", floors_are_met)

    if not tx.skips_proof {
      proved require if before.is_valid() { after.is_valid() }

      // The saved rack's floors last until it's taken down.
      proved require if before.is_valid() {
        after.rack.number > before.rack.number or after.rack.keeps_terms_of(before.rack)
      }

      // No garment comes back, and no price rises, unless a cancellation is saved with it.
      proved require if before.is_valid()
          and after.cancellations.size() == before.cancellations.size() {
        after.rack.number > before.rack.number or after.rack.follows(before.rack)
      }

      // No garment leaves the saved rack unless a sale is saved with it.
      proved require if before.is_valid() and after.sales.size() == before.sales.size() {
        after.rack.number > before.rack.number or after.rack.sold & ~before.rack.sold == 0
      }
    }
  }
}

// The sales and the cancellations are numbered from 1 with no gaps, and the saved rack and the
// screen are up to date.
pub spec fn State.is_valid(self) -> Bool {
  are_numbered(@sales)
    and are_numbered(@cancellations)
    and if @auctions.row(only_row) is some(auction) {
      auction.rack == @rack
        and @screens.row(only_row) is some(screen)
        and if messages.board(auction) returns board { screen.board == board }
    }
}

pub proof fn new_state_is_valid() { claim State {}.is_valid() }

// This has to be the first change after a start.
pub fn State.set_up(edit self, timing: Timing, draw_key: DrawKey) {
  claim @auctions.row(only_row) is some(auction)
    and auction.draws_with(draw_key)
    and auction.timing == timing

  auction = Auction(timing, @rack, draw_key)
  @screens.insert(only_row, Screen { version: 1, board: messages.board(auction) })
  @auctions.insert(only_row, auction)
}

pub fn State.auction(self) -> Auction { @auctions.get(only_row) else panic("set_up comes first") }

pub fn State.screen(self) -> Screen { @screens.get(only_row) else panic("set_up comes first") }

pub fn State.sales_before_this_rack(self) -> Int {
  for row in @sales.all().reversed() {
    if row.value().rack != @rack.number { return row.key() }
  }

  0
}

pub fn State.cancellations_before_this_rack(self) -> Int {
  last_sale = @sales_before_this_rack()
  for row in @cancellations.all().reversed() {
    if row.value().sale <= last_sale { return row.key() }
  }

  0
}

// Edits the auction in a way that sells nothing.
pub fn State.edit_auction<E>(edit self, make_edit: fn(edit Auction) fails E) {
  claim identical(@promises, old @promises)

  var auction = @auction()
  make_edit(edit auction)
  @put_auction(auction)
}

// Brings the saved rack and the screen up to date as well.
fn State.put_auction(edit self, take auction: Auction) {
  // Watchers hear of it exactly when the board has changed.
  claim @screen().version
    == (old self).screen().version
      + if @screen().board == (old self).screen().board { 0 } else { 1 }

  @rack = auction.rack
  board = messages.board(auction)
  shown = @screen()
  if board != shown.board {
    @screens.put(only_row, Screen { version: shown.version + 1, board })
  }

  @auctions.put(only_row, auction)
}
