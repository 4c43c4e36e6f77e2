// How far one screen has got. A client that reads slowly skips to the newest board, so it needs no
// outbox and never holds up the others.
import ./state { State }

pub type Watcher { version: Int = 0 }

pub fn Watcher.new() -> Watcher { Watcher {} }

pub fn Watcher.is_behind(self, state: State) -> Bool { state.screen().version != @version }

// Returns the lines that the client hasn't been sent yet.
pub fn Watcher.catch_up(edit self, state: State) -> Text {
  if not @is_behind(state) { return "" }
  screen = state.screen()
  @version = screen.version
  screen.board
}
