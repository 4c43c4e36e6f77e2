// How far one screen has got. A client that reads slowly gets every sale and cancellation but
// skips to the newest board, so it needs no outbox and never holds up the others.
import ./messages
import ./sales { Cancellation, Cancellations, Sale, Sales, are_numbered }
import ./state { State }

pub type Watcher { version: Int = 0, last_sale: Int, last_cancellation: Int }

// A new watcher is told what has been sold from the current rack, and what has been put back.
pub fn Watcher.new(state: State) -> Watcher {
  Watcher {
    last_sale: state.sales_before_this_rack(),
    last_cancellation: state.cancellations_before_this_rack(),
  }
}

pub fn Watcher.is_behind(self, state: State) -> Bool {
  claim if state.sales.row(@last_sale + 1) is not none { result }
  claim every number: Int {
    if number == @last_cancellation + 1 and state.cancellations.row(number) is not none { result }
  }

  state.sales.has(@last_sale + 1)
    or state.cancellations.has(@last_cancellation + 1)
    or state.screen().version != @version
}

// Returns the lines that the client hasn't been sent yet.
pub fn Watcher.catch_up(edit self, state: State) -> Text {
  // Each sale and cancellation is announced once. The news starts where the last left off, and the
  // next will start where this ends.
  spec unsent = sales_after(state.sales, old @last_sale)
  spec untold = cancellations_after(state.cancellations, old @last_cancellation)
  claim result
    == if (old self).is_behind(state) {
      messages.news(
        unsent,
        untold,
        if state.screen().version == old @version { "" } else { state.screen().board },
      )
    } else {
      ""
    }

  claim @last_sale == old @last_sale + unsent.size
  claim @last_cancellation == old @last_cancellation + untold.size
  claim not @is_behind(state)

  if not @is_behind(state) { return "" }
  new_sales = sales_after(state.sales, @last_sale)
  new_cancellations = cancellations_after(state.cancellations, @last_cancellation)
  screen = state.screen()
  new_board = if screen.version == @version { "" } else { screen.board }
  @last_sale += new_sales.size
  @last_cancellation += new_cancellations.size
  @version = screen.version
  messages.news(new_sales, new_cancellations, new_board)
}

// Returns every later sale once, with its number and in order.
fn sales_after(sales: Sales, last: Int) -> List<(Int, Sale)> {
  claim every at, (number, sale) in result { number == last + 1 + at and sales.row(number) == sale }
  claim sales.row(last + 1 + result.size) is none
  claim if are_numbered(sales) and last >= 0 { result.size == max(sales.size() - last, 0) }

  var later = List<(Int, Sale)>(), number = last + 1
  while sales.get(number) is some(sale) {
    later.push((number, sale))
    number += 1
  }

  later
}

fn cancellations_after(cancellations: Cancellations, last: Int) -> List<Cancellation> {
  claim every at, cancellation in result { cancellations.row(last + 1 + at) == cancellation }
  claim cancellations.row(last + 1 + result.size) is none
  claim if are_numbered(cancellations) and last >= 0 {
    result.size == max(cancellations.size() - last, 0)
  }

  var later = List<Cancellation>()
  while cancellations.get(last + 1 + later.size) is some(cancellation) { later.push(cancellation) }
  later
}
