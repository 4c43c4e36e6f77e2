// The server's state, and the rules that every change to it has to follow.
import server/saved_state
import server/store
import ./auction { Auction, DrawKey, Timing }
import ./messages
import ./rack { Rack }

// The key of a table that has just one row.
const only_row = 0

// What every watcher is shown. It's worded once for all of them, and has a table of its own so
// that they're only woken when it changes.
pub data Screen { version: Int, board: Text }

// The auction isn't saved, apart from a copy of its rack. So after a restart the sale is paused,
// and every earlier tick has expired.
pub type State {
  rack: Rack = Rack(),
  auctions: store.Table<Int, Auction, store.Unsaved> = store.Table(),
  screens: store.Table<Int, Screen, store.Unsaved> = store.Table(),
}

pub State is store.Tables

pub const database = saved_state.Database<State>.new()

pub State is saved_state.Stored {
  fn rules(_before: State, _after: State, edit _tx: saved_state.Tx) {}
}

// This has to be the first change after a start.
pub fn State.set_up(edit self, timing: Timing, draw_key: DrawKey) {
  auction = Auction(timing, @rack, draw_key)
  @screens.insert(only_row, Screen { version: 1, board: messages.board(auction) })
  @auctions.insert(only_row, auction)
}

pub fn State.auction(self) -> Auction { @auctions.get(only_row) else panic("set_up comes first") }

pub fn State.screen(self) -> Screen { @screens.get(only_row) else panic("set_up comes first") }

// Edits the auction, and brings the saved rack and the screen up to date.
pub fn State.update<E>(edit self, make_edit: fn(edit Auction) fails E) {
  var auction = @auction()
  make_edit(edit auction)
  @rack = auction.rack
  board = messages.board(auction)
  shown = @screen()
  if board != shown.board {
    @screens.put(only_row, Screen { version: shown.version + 1, board })
  }

  @auctions.put(only_row, auction)
}
