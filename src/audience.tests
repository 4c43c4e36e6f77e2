// Plays whole sales with a generated audience, and compares them with a plain model that's written
// from the rules and shares no code with the auction.
import ./auction { Auction, Quote, Timing }
import ./rack { Bundle, Garment, Rack }
import ./terms { Name }

const garments: List<Garment> = [
  Garment { name: "a", price: 50, floor: 20, drop: 10 },
  Garment { name: "b", price: 30, floor: 30, drop: 5 },
  Garment { name: "c", price: 25, floor: 0, drop: 9 },
  Garment { name: "d", price: 40, floor: 31, drop: 3 },
]

const bundles: List<Bundle> = [
  Bundle { name: "ab", kind: :withdrawn, percent_off: 0, garment_names: ["a", "b"] },
  Bundle { name: "abc", kind: :repriced, percent_off: 15, garment_names: ["a", "b", "c"] },
  Bundle { name: "bcd", kind: :repriced, percent_off: 5, garment_names: ["b", "c", "d"] },
  Bundle { name: "acd", kind: :withdrawn, percent_off: 50, garment_names: ["a", "c", "d"] },
]

// ## The model

data Item { offer: Name, price: Int, garments: List<Name> }

fn model_board(tick: Int, sold: [Name]) -> List<Item> {
  unsold = garments.filter(garment => not sold.has(garment.name))
  var board = unsold.map(garment => model_item(garment.name, [garment], 0, tick))
  for bundle in bundles {
    left = unsold.filter(garment => bundle.garment_names.has(garment.name))
    needed = if bundle.kind is :withdrawn { bundle.garment_names.size } else { 2 }
    if left.size >= needed {
      board.push(model_item(bundle.name, left, bundle.percent_off, tick))
    }
  }

  board
}

fn model_item(offer: Name, parts: [Garment], percent_off: Int, tick: Int) -> Item {
  full = parts.sum(garment => max(garment.floor, garment.price - (tick - 1) * garment.drop))
  price = max(parts.sum(garment => garment.floor), (full * (100 - percent_off)).ceil_div(100))
  Item { offer, price, garments: parts.map(garment => garment.name) }
}

// Tries every way to choose from the claims.
fn model_takings(items: [Item], sold: [Name]) -> Int {
  item = items.first() else return 0
  without_it = model_takings(items[1..], sold)
  if item.garments.any(name => sold.has(name)) { return without_it }
  max(without_it, item.price + model_takings(items[1..], sold + item.garments))
}

// ## The audience

type Buyer = ann | bo | cy
type TickNumber = Int where 1 <= it <= 6
type Place = Int where 0 <= it < 8
type Delay = Int where 0 <= it < 15  // In tenths of a second, so every claim is in time.

// Each of these lets a tick be quoted for 1.5 seconds, so from one to five ticks are live at once.
table Pace    | tick: Duration | lag: Duration {
  usual       | 1s             | 500ms
  without_lag | 1500ms         | 0s
  quick       | 500ms          | 1s
  hectic      | 300ms          | 1200ms
}

// A buyer will claim the offer at this place on this tick's board, if there is one.
data Wish { buyer: Buyer, tick: TickNumber, place: Place }
data Sent { buyer: Name, tick: Int, item: Item, arrival: Int }

// Checks each board and round against the model, and returns who bought what for how much.
fn play(pace: Pace, wishes: [(Wish, Delay)]) -> List<Text> {
  var auction = Auction(Timing { tick: pace.tick, lag: pace.lag }, Rack(), List.filled(32, u8(7)))
  for garment in garments { auction.add_garment(garment) }
  for bundle in bundles { auction.add_bundle(bundle) }
  auction.start()

  var on_the_way = List<Sent>(), round = List<Sent>(), sold = List<Name>(), sales = List<Text>()
  for tenths in 0..150 {
    now = MonotonicTime.distant_past() + 100ms * tenths
    last_tick = auction.rack.last_tick
    winners = auction.advance(now)
    if not winners.is_empty() {
      expect winners.sum(winner => winner.price)
        == model_takings(round.map(sent => sent.item), sold)
      for winner in winners {
        item = Item {
          offer: winner.offer,
          price: winner.price,
          garments: auction.rack.names_of(winner.garments),
        }

        expect round.any(
          sent => sent.buyer == winner.buyer and sent.tick == winner.tick and sent.item == item
        )
        expect not item.garments.any(name => sold.has(name))
        sold.extend(item.garments)
        sales.push("{winner.buyer} {item.garments} {item.price}")
      }

      round.clear()
    }

    if auction.ticks.last() is some(tick) and tick.number > last_tick {
      board = model_board(tick.number, sold)
      expect board == tick.offers.value.map(offer => Item {
        offer: offer.name,
        price: offer.price,
        garments: auction.rack.names_of(offer.garments),
      })

      for (wish, delay) in wishes {
        if wish.tick == tick.number and board.get(wish.place) is some(item) {
          on_the_way.push(Sent {
            buyer: wish.buyer.name,
            tick: wish.tick,
            item,
            arrival: tenths + delay,
          })
        }
      }
    }

    for sent in on_the_way.filter(sent => sent.arrival == tenths) {
      _ = auction.place_bid(
        sent.buyer,
        Quote { tick: sent.tick, offer: sent.item.offer, price: sent.item.price },
        now,
      )
      round.push(sent)
    }
  }

  expect round.is_empty()  // Every round was settled.
  sales
}

test "a sale follows the model, and lag doesn't change who buys what" (
  wishes: List<(Wish, Delay, Delay)>,
) {
  for pace in Pace.all {
    expect play(pace, wishes.map(wish => (wish.0, wish.1)))
      == play(pace, wishes.map(wish => (wish.0, wish.2)))
  }
}

test "the audience can buy over several rounds" {
  wishes: List<(Wish, Delay)> = [
    (Wish { buyer: :ann, tick: 1, place: 0 }, 14),
    (Wish { buyer: :bo, tick: 3, place: 3 }, 0),
  ]
  expect play(:usual, wishes).size == 2
}
