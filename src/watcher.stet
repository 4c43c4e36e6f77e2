// How far one screen has got. A client that reads slowly gets every sale but skips to the newest
// board, so it needs no outbox and never holds up the others.
import ./messages
import ./state { State }

pub type Watcher { version: Int = 0, last_sale: Int }

// A new watcher is told what has been sold from the current rack.
pub fn Watcher.new(state: State) -> Watcher {
  Watcher { last_sale: state.sales_before_this_rack() }
}

// Every sale changes the board, so its version covers both.
pub fn Watcher.is_behind(self, state: State) -> Bool { state.screen().version != @version }

// Returns the lines that the client hasn't been sent yet.
pub fn Watcher.catch_up(edit self, state: State) -> Text {
  if not @is_behind(state) { return "" }
  var text = ""
  for row in state.sales.all().after(@last_sale) {
    text.add(messages.sold(row.key(), row.value()))
    @last_sale = row.key()
  }

  screen = state.screen()
  @version = screen.version
  text + screen.board
}
