// Plays generated rounds on the server's state, and compares each buyer's list of claims with a
// plain model that's written from the rules. The model only knows what a watcher is sent.
import ./auction { Timing }
import ./entry { Entry }
import ./messages
import ./state { State, run_command }

// ## The model

data Shown { tick: Int, offer: Name, price: Int, garments: Text }
data Made { buyer: Text, shown: Shown }

// `round` has every claim that got OK since the last winners, in the order that they were made.
fn model_list(round: [Made], buyer: Str) -> Text {
  own = round.filter(made => made.buyer == buyer).map(made => made.shown)
  var listed = List<Shown>()
  for at, shown in own {
    is_matched = own[..at].any(it => it.garments == shown.garments and it.price >= shown.price)
    is_raised = own[at..].any(it => it.garments == shown.garments and it.price > shown.price)
    if not is_matched and not is_raised { listed.push(shown) }
  }

  lines = listed
    .sorted_by(it => it.offer)
    .map(it => "CLAIMED {it.tick} {it.offer} {it.price} {it.garments}\n")
  "OK {lines.size}\n{lines.join("")}"
}

fn offers_on(board: Str) -> List<Shown> {
  lines = board.lines().map(line => line.words().list())
  ["TICK", tick, _] = lines[0] else return []
  lines[1..].map(words => Shown {
    tick: tick.to_int() else panic("a tick is a number"),
    offer: words[1],
    price: words[2].to_int() else panic("a price is a number"),
    garments: words[3..].join(" "),
  })
}

// ## The show

// "pair" and "duo" hold the same garments, as does "all" once "b9" is sold. "b_" never gets
// cheaper.
const stock = [
  "GARMENT c 90 10 7",
  "GARMENT b_ 50 50 0",
  "GARMENT b9 70 60 5",
  "SET pair 5 b_ c",
  "SET duo 5 c b_",
  "BUNDLE all 10 c b9 b_",
  "START",
]

type Buyer = ann | bo
type Age = Int where 0 <= it < 18
type Place = Int where 0 <= it < 3

// A claim quotes one of the offers that were shown last, counting back from the newest.
type Step =
  | claims([(Buyer, Age); 3])
  | wrong_price(Buyer, Age)
  | wait(is_long: Bool)
  | cancel(Place)
  | command(is_start: Bool)

type Show {
  state: State,
  now: MonotonicTime = MonotonicTime.distant_past(),
  shown: List<Shown> = [],
  round: List<Made> = [],
}

fn Show.wait(edit self, time: Duration) {
  sale_count = @state.sales.size()
  @now += time
  @state.advance(@now)
  if @state.sales.size() > sale_count { @round.clear() }
  for offer in offers_on(@state.screen().board) { @shown.push_unique(offer) }
}

fn Show.send_claims(edit self, wishes: [(Buyer, Age)], extra: Int) {
  claims = wishes.map(((buyer, age)) => (buyer, @shown[@shown.size - 1 - age % @shown.size]))
  outcomes = @state.enter_claims(claims.map(((buyer, it)) => {
    Entry(buyer.name, Quote { tick: it.tick, offer: it.offer, price: it.price + extra }, @now)
  }))

  for at, (buyer, shown) in claims {
    if outcomes[at] is :taken { @round.push(Made { buyer: buyer.name, shown }) }
  }
}

test "each buyer's list of claims follows the model" (steps: [Step; 40]) {
  var show = Show { state: state.empty() }
  show.state.set_up(Timing { tick: 1s, lag: 1500ms }, List.filled(32, 0))
  for line in stock { run_command(edit show.state, line) }
  show.wait(0s)
  for step in steps {
    match step {
      :claims(wishes) => show.send_claims(wishes, 0)
      :wrong_price(buyer, age) => show.send_claims([(buyer, age)], 1)
      :wait(is_long) => show.wait(if is_long { 2s } else { 1s })
      :cancel(place) => show.state.cancel_sale(show.state.sales.size() - place) catch :missing {}
      :command(is_start) => {
        run_command(edit show.state, if is_start { "START" } else { "PAUSE" }) catch :empty {}
      }
    }

    for buyer in Buyer.all {
      expect messages.claims(show.state.promises, buyer.name, show.state.rack)
        == model_list(show.round, buyer.name)
    }
  }
}
