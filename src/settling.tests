// Plays generated shows on the server's state, with marks and cancellations at any moment, and
// compares what clients would be sent with a plain model that's written from the rules.
import ./auction { Quote, Timing }
import ./entry { Entry }
import ./messages { events_in }
import ./state { State, run_command }
import ./terms { Name }
import ./watcher { Watcher }

// ## The model

data Item { name: Name, start: Int, floor: Int, drop: Int, price: Int }
data Lot { name: Name, price: Int, garments: List<Name> }
data Entered { rack: Int, buyer: Name, tick: Int, lot: Lot, status: Text = "unpaid" }

type Model {
  rack: Int = 0,
  items: List<Item> = [],
  sales: List<Entered> = [],
  events: List<(Int, Text)> = [],  // Each has the rack that it happened on.
}

fn Model.unsold(self) -> List<Item> {
  live = @sales.filter(sale => sale.rack == @rack and sale.status != "canceled")
  @items.filter(item => not live.any(sale => sale.lot.garments.has(item.name)))
}

fn lot(name: Name, items: [Item], percent_off: Int) -> Lot {
  discounted = (items.sum(item => item.price) * (100 - percent_off)).ceil_div(100)
  price = max(discounted, items.sum(item => item.floor))
  Lot { name, price, garments: items.map(item => item.name) }
}

// "all" is a BUNDLE of the three garments, and "pair" is a SET of the first two.
fn Model.lots(self) -> List<Lot> {
  unsold = @unsold()
  var lots = unsold.map(item => lot(item.name, [item], 0))
  if unsold.size >= 2 { lots.push(lot("all", unsold, 10)) }
  pair = unsold.filter(item => item.name != "c")
  if pair.size == 2 { lots.push(lot("pair", pair, 5)) }
  lots
}

fn Model.line(self, word: Str, number: Int) -> Text {
  Entered { buyer, tick, lot, .. } = @sales[number - 1]
  "{word} {number} {buyer} {tick} {lot.name} {lot.price} {lot.garments.join(" ")}\n"
}

fn Model.mark(edit self, numbers: [Int], status: Str) -> Text {
  for number in numbers {
    sale = @sales.get(number - 1) else return "missing"
    if sale.status == "canceled" { return "canceled" }
  }

  for number in numbers { @sales[number - 1].status = status }
  "OK"
}

fn Model.cancel(edit self, number: Int) -> Text {
  sale = @sales.get(number - 1) else return "missing"
  if sale.status == "paid" { return "paid" }
  if sale.status == "unpaid" and sale.rack == @rack {
    for edit item in @items {
      if sale.lot.garments.has(item.name) { item.price = item.start }
    }

    @events.push((@rack, "CANCELED {number}\n"))
  }

  @sales[number - 1].status = "canceled"
  "OK"
}

// ## The show

type Buyer = ann | bo
type Number = Int where 0 <= it <= 7
type Place = Int where 0 <= it < 5

// A round is one tick, in which the seller may cancel a sale after the buyer has claimed.
type Step =
  | round(Buyer, Place, Number?)
  | mark(Number, Number, is_paid: Bool)
  | cancel(Number)
  | next_rack
  | slow_watcher_reads

type Show { state: State, model: Model = Model {}, now: MonotonicTime }

// Every rack has the same names, at higher prices than the last.
fn Show.next_rack(edit self) {
  run_command(edit @state, "CLEAR")
  @model.rack += 1
  @model.items.clear()
  for at, name in ["a", "b", "c"] {
    start = 100 * @model.rack + 10 * at
    run_command(edit @state, "GARMENT {name} {start} {start - 30} 13")
    @model.items.push(Item { name, start, floor: start - 30, drop: 13, price: start })
  }

  for line in ["BUNDLE all 10 a b c", "SET pair 5 a b"] { run_command(edit @state, line) }
}

fn Show.cancel(edit self, number: Int) {
  reply = {
    @state.cancel_sale(number)
    "OK"
  } catch refusal {
    refusal.name
  }

  expect reply == @model.cancel(number)
}

fn Show.mark(edit self, numbers: [Int], is_paid: Bool) {
  reply = {
    @state.mark_sales(numbers, is_paid)
    "OK"
  } catch refusal {
    refusal.name
  }

  expect reply == @model.mark(numbers, if is_paid { "paid" } else { "unpaid" })
}

fn Show.play_round(edit self, buyer: Name, place: Int, canceled: Int?) {
  lots = @model.lots()
  if lots.is_empty() { return }
  run_command(edit @state, "START")
  @state.advance(@now)
  run_command(edit @state, "PAUSE")
  for edit item in @model.items { item.price = max(item.price - item.drop, item.floor) }

  tick = @state.auction().rack.last_tick
  lot = lots[place % lots.size]
  quote = Quote { tick, offer: lot.name, price: lot.price }
  expect @state.enter_claims([Entry(buyer, quote, @now)]) == [:taken]
  if canceled is some(number) { @cancel(number) }
  @expect_board("TICK {tick}", lots)

  @now += 2s
  @state.advance(@now)
  @model.sales.push(Entered { rack: @model.rack, buyer, tick, lot })
  @model.events.push((@model.rack, @model.line("SOLD", @model.sales.size)))
}

fn Show.expect_board(self, heading: Str, lots: [Lot]) {
  offers = lots.map(lot => "OFFER {lot.name} {lot.price} {lot.garments.join(" ")}\n")
  expect @state.screen().board == "{heading} {lots.size}\n{offers.join("")}"
}

fn Show.expect_accounts(self) {
  var listed = "OK {@model.sales.size}\n", debts = List<Text>()
  for at, sale in @model.sales {
    listed.add(@model.line(if sale.status == "canceled" { "VOID" } else { "SALE" }, at + 1))
  }

  for buyer in Buyer.all {
    var due = List<Text>(), total = 0
    for at, sale in @model.sales {
      if sale.buyer != buyer.name or sale.status != "unpaid" { continue }
      due.push(@model.line("DUE", at + 1))
      total += sale.lot.price
    }

    expect messages.bill_page(@state.sales, buyer.name, 0)
      == "OK {due.size} {total}\n{due.join("")}"
    if not due.is_empty() { debts.push("OWES {buyer.name} {total} {due.size}\n") }
  }

  expect messages.sales_page(@state.sales, 0) == listed
  expect messages.debts(@state.sales) == "OK {debts.size}\n{debts.join("")}"
}

test "bills, boards and every watcher's news follow the model" (steps: [Step; 30]) {
  var show = Show { state: state.empty(), now: MonotonicTime.distant_past() }
  show.state.set_up(Timing { tick: 1s, lag: 500ms }, List.filled(32, 0))
  show.next_rack()
  var slow = Watcher(show.state), heard = ""
  for step in steps {
    match step {
      :round(buyer, place, canceled) => show.play_round(buyer.name, place, canceled)
      :mark(first, second, is_paid) => show.mark([first, second], is_paid)
      :cancel(number) => show.cancel(number)
      :next_rack => show.next_rack()
      :slow_watcher_reads => heard.add(slow.catch_up(show.state))
    }

    show.expect_board("PAUSED", show.model.lots())
    show.expect_accounts()
    var latecomer = Watcher(show.state)
    this_racks = show.model.events.filter(event => event.0 == show.model.rack)
    expect latecomer.catch_up(show.state)
      == this_racks.map(event => event.1).join("") + show.state.screen().board
  }

  heard.add(slow.catch_up(show.state))
  expect events_in(heard).map(line => "{line}\n") == show.model.events.map(event => event.1)
}
