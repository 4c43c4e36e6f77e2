import random

fn bid(offer: Name, garments: GarmentSet, price: Price) -> Bid {
  Bid { buyer: "ann", tick: 1, offer, garments, price, draw: 0 }
}

fn winning_offers(bids: [Bid]) -> List<Name> { pick(bids).map(winner => winner.offer) }

expect pick([]).is_empty()

test "a bundle wins if it brings in at least as much as the claims that it displaces" {
  singles: List<Bid> = [bid("coat", 0b001, 50), bid("hat", 0b010, 10), bid("scarf", 0b100, 20)]
  expect winning_offers(singles + [bid("pair", 0b011, 59)]) == ["coat", "hat", "scarf"]
  expect winning_offers(singles + [bid("pair", 0b011, each(60, 61))]) == ["pair", "scarf"]
}

test "two bundles beat a dearer one that overlaps them both" {
  bids = [bid("middle", 0b0110, 90), bid("left", 0b0011, 50), bid("right", 0b1100, 50)]
  expect winning_offers(bids) == ["left", "right"]
}

test "a garment that's given away still has a winner" {
  expect winning_offers([bid("sock", 1 << 63, 0)]) == ["sock"]
}

type SmallSet = u64 where 1 <= it < 32
type SmallPrice = Int where 0 <= it <= 6

test "the order of the claims doesn't change the winners" (
  quotes: List<(SmallSet, SmallPrice)>,
  seed: u64,
) {
  var bids = List<Bid>()
  for garments, price in Map.of_pairs(quotes) { bids.push(bid("any", garments, price)) }
  winners = pick(bids)
  var rng = random.new(seed)
  rng.shuffle(edit bids)
  expect pick(bids) == winners
}
