import ./messages

fn at(ms: Int) -> MonotonicTime { MonotonicTime.distant_past() + Duration.from_ms(ms) }

// Tick 1 is issued at 0 ms, and expires at 1,500 ms.
fn started_auction(key: u8 = 0) -> Auction {
  var auction = Auction(Timing { tick: 1s, lag: 500ms }, Rack(), List.filled(32, key))
  auction.add_garment(Garment { name: "coat", price: 50, floor: 30, drop: 10 })
  auction.add_garment(Garment { name: "hat", price: 20, floor: 20, drop: 0 })
  auction.add_bundle(Bundle {
    name: "pair",
    kind: :repriced,
    percent_off: 10,
    garment_names: ["coat", "hat"],
  })

  auction.start()
  _ = auction.advance(at(0))
  auction
}

fn Auction.bid(edit self, ms: Int, buyer: Name, tick: Int, offer: Name, price: Price) {
  _ = @place_bid(buyer, Quote { tick, offer, price }, at(ms))
}

// Advances at each due time up to `ms`, as the auctioneer does, and describes the sales.
fn Auction.run_until(edit self, ms: Int) -> List<Text> {
  var sales = List<Text>()
  while @next_due() is some(due) and due <= at(ms) {
    for winner in @advance(due) { sales.push("{winner.buyer} {winner.offer} {winner.price}") }
  }

  sales
}

test "a tick can be quoted until the moment that it expires" {
  var auction = started_auction()
  _ = auction.run_until(1000)
  expect auction.bid(1500, "ann", 1, "coat", 50) fails :expired
  auction.bid(1499, "ann", 1, "coat", 50)
}

test "a claim has to quote an issued tick, one of its offers and that offer's price" {
  var auction = started_auction()
  expect auction.bid(0, "ann", each(0, 2), "coat", 40) fails :unissued
  expect auction.bid(0, "ann", 1, "coat", each(40, 51)) fails :price
  expect auction.bid(0, "ann", 1, "boots", 50) fails :missing
  expect auction.run_until(9000).is_empty()
  expect auction.bid(9000, "ann", 1, "coat", 50) fails :expired
}

test "a slow buyer who saw a higher price beats a fast one, and pays that price" {
  var auction = started_auction()
  _ = auction.run_until(1000)
  auction.bid(1001, "fast", 2, "coat", 40)
  auction.bid(1499, "slow", 1, "coat", 50)
  expect auction.run_until(2499).is_empty()
  expect auction.rack.last_tick == 2  // Prices were held.
  expect auction.run_until(2500) == ["slow coat 50"]
  expect messages.board(auction) == "TICK 3 1\nOFFER hat 20 hat\n"
}

test "a bundle competes with claims from an earlier tick, and selling out stops the sale" {
  var auction = started_auction()
  auction.bid(10, "ann", 1, "coat", 50)
  _ = auction.run_until(1000)
  auction.bid(2499, "bo", 2, "pair", 54)
  expect auction.run_until(2500) == ["bo pair 54"]
  expect messages.board(auction) == "PAUSED 0\n" and auction.next_due() is none
}

test "claims are still taken and settled after a pause" {
  var auction = started_auction()
  auction.pause()
  auction.bid(1499, "ann", 1, "hat", 20)
  expect auction.run_until(1500) == ["ann hat 20"]
  expect messages.board(auction) == "PAUSED 1\nOFFER coat 40 coat\n"
}

test "a tie is a fair draw, which claiming first or often doesn't change" {
  var anns_wins = 0
  for key in 0..200 {
    var one = started_auction(u8(key)), other = started_auction(u8(key))
    one.bid(1, "ann", 1, "hat", 20)
    one.bid(2, "bo", 1, "hat", 20)
    other.bid(1, "bo", 1, "hat", 20)
    other.bid(2, "ann", 1, "hat", 20)
    _ = other.run_until(1000)
    other.bid(1001, "bo", 2, "hat", 20)

    sales = one.run_until(2500)
    expect other.run_until(2500) == sales
    if sales == ["ann hat 20"] { anns_wins += 1 }
  }

  expect 80 <= anns_wins <= 120
}

// Ann and Bo tie for every garment on one rack after another. For each rack, this returns whether
// Ann won each garment.
fn ties_won_by_ann(key: u8, rack_count: Int, garment_count: Int) -> List<List<Bool>> {
  var auction = Auction(Timing { tick: 1s, lag: 0s }, Rack(), List.filled(32, key))
  var racks = List<List<Bool>>()
  for tick in 1..=rack_count {
    for i in 0..garment_count {
      auction.add_garment(Garment { name: "g{i}", price: 5, floor: 5, drop: 0 })
    }

    auction.start()
    _ = auction.advance(at(1000 * tick))
    for i in 0..garment_count {
      for buyer in ["ann", "bo"] { auction.bid(1000 * tick, buyer, tick, "g{i}", 5) }
    }

    racks.push(auction.advance(at(1000 * tick + 1000)).map(winner => winner.buyer == "ann"))
    auction.clear()
  }

  racks
}

// The bounds below are 3.5 standard deviations from half of 64.
test "the ties on one rack are shared out between the buyers" {
  ties = ties_won_by_ann(each(0, 1, 2), rack_count: 1, garment_count: 64)[0]
  expect 18 <= ties.count(is_anns => is_anns) <= 46
}

test "the ties for the same place on one rack after another are shared out too" {
  racks = ties_won_by_ann(each(0, 1, 2), rack_count: 64, garment_count: 1)
  expect 18 <= racks.count(ties => ties[0]) <= 46
}

test "a garment that's put back waits for the ticks that are out, even over a pause" {
  var auction = started_auction()
  auction.bid(1, "ann", 1, "coat", 50)
  expect auction.run_until(3500) == ["ann coat 50"]  // Ticks 3 and 4 are out.
  auction.put_back(["coat"])
  if each(false, true) {
    auction.pause()
    auction.start()
  }

  expect auction.bid(3600, "ann", 4, "coat", 50) fails :missing
  expect auction.run_until(4999).is_empty()
  expect messages.board(auction) == "TICK 4 1\nOFFER hat 20 hat\n"
  expect auction.run_until(5000).is_empty()
  expect messages.board(auction)
    == "TICK 5 3\nOFFER coat 50 coat\nOFFER hat 20 hat\nOFFER pair 63 coat hat\n"
  _ = auction.run_until(6000)
  expect auction.rack.last_tick == 6
}

test "the ties for a garment that's put back again and again are shared out too" {
  var auction = Auction(Timing { tick: 1s, lag: 0s }, Rack(), List.filled(32, each(0, 1, 2)))
  auction.add_garment(Garment { name: "coat", price: 5, floor: 0, drop: 1 })
  var anns_wins = 0
  for tick in 1..=64 {
    auction.start()
    _ = auction.advance(at(1000 * tick))
    for buyer in ["ann", "bo"] { auction.bid(1000 * tick, buyer, tick, "coat", 5) }
    anns_wins += auction.advance(at(1000 * tick + 1000)).count(winner => winner.buyer == "ann")
    auction.put_back(["coat"])
  }

  expect 18 <= anns_wins <= 46
}
