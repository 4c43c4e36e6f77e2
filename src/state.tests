// These tests break each of the store's rules on purpose, which the auction never does.
import ./commands
import ./protocol
import ./rack { Garment }
import ./sales { Status }
import ./terms { Name, Price }

// Lets other modules' tests make a State.
pub fn empty() -> State { State {} }

// Lets them carry out one of the seller's commands on it.
pub fn run_command(edit state: State, line: Str) {
  :manage(command) = protocol.parse(line.bytes) else panic("it's a seller's command")
  state.edit_auction(auction => commands.carry_out(command, edit auction))
}

fn sale(garments: List<Name>, price: Price, rack: Int = 1) -> Sale {
  Sale { rack, buyer: "ann", tick: 1, offer: "any", price, garments }
}

fn state_with_coat_sold() -> State {
  var state = State {}
  for name in ["coat", "hat", "scarf"] {
    state.rack.add_garment(Garment { name, price: 50, floor: 30, drop: 1 })
  }

  state.sales.insert(1, sale(["coat"], 50))
  state
}

fn is_allowed(make_edit: fn(edit State)) -> Bool {
  before = state_with_coat_sold()
  var after = copy before, tx = saved_state.fake_tx("", Moment.epoch())
  make_edit(edit after)
  saved_state.run_rules(before, after, edit tx)
  tx.broken_rule is none
}

test "nothing can be sold below its floor" {
  expect is_allowed(state => state.sales.insert(2, sale(["hat", "scarf"], 60)))
  expect not is_allowed(state => state.sales.insert(2, sale(["hat", "scarf"], 59)))
}

test "a sale can't be changed or removed, apart from its status" {
  expect is_allowed(state => state.sales.put(1, Sale { ..sale(["coat"], 50), status: :paid }))
  expect not is_allowed(state => state.sales.put(1, sale(["coat"], 51)))
  expect not is_allowed(state => state.sales.remove(1))
}

test "a garment can't be sold twice, but its name can be used on another rack" {
  state = state_with_coat_sold()
  expect state.sales.has_conflict(2, sale(["hat", "coat"], 100))
  expect not state.sales.has_conflict(2, sale(["hat", "coat"], 100, rack: 2))
}

test "a canceled sale's garments can be sold again, but not a paid one's" {
  status = each(Status.all)
  var state = state_with_coat_sold()
  state.sales.put(1, Sale { ..sale(["coat"], 50), status })
  expect state.sales.has_conflict(2, sale(["coat"], 50)) == (status != :canceled)
}

test "a paid sale can't be canceled, and a canceled one stays canceled" {
  (earlier, later) = each((Status.paid, Status.canceled), (:canceled, :unpaid), (:canceled, :paid))
  var before = state_with_coat_sold(), tx = saved_state.fake_tx("", Moment.epoch())
  before.sales.put(1, Sale { ..sale(["coat"], 50), status: earlier })
  var after = copy before
  after.sales.put(1, Sale { ..sale(["coat"], 50), status: later })
  saved_state.run_rules(before, after, edit tx)
  expect tx.broken_rule is not none
}
