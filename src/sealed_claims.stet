// Proves what a rival can learn of a round's claims before it's settled: whether one of them quoted
// a tick that has now expired, and nothing else. Nothing calls this code.
//
// Each function takes two auctions that look alike but hold any bids at all, and does the same to
// both. Add one for each new method that a client can reach.
import ./auction { Auction, Quote }
import ./commands { SellerCommand }
import ./messages
import ./promises { Promises }
import ./rack { Rack }
import ./refusal { Refusal }
import ./terms { Name }

// Whether these differ only in the claims that they've taken, and in their keys.
spec fn look_alike(a: Auction, b: Auction) -> Bool {
  a.timing == b.timing
    and a.rack == b.rack
    and a.is_running == b.is_running
    and a.ticks == b.ticks
    and a.has_put_back == b.has_put_back
}

pub proof fn claims_are_not_on_the_board(a: Auction, b: Auction) {
  require look_alike(a, b)
  claim messages.board(a) == messages.board(b)
}

// A buyer's list is the same whatever is on the others'.
pub proof fn rivals_change_no_list(a: Promises, b: Promises, buyer: Name, rack: Rack) {
  require a.row(buyer) == b.row(buyer)
  claim messages.claims(a, buyer, rack) == messages.claims(b, buyer, rack)
}

pub fn reply_to_claim(
  edit auction: Auction,
  buyer: Name,
  quote: Quote,
  now: MonotonicTime,
) -> Refusal? {
  _ = auction.place_bid(buyer, quote, now) catch refusal { return refusal }
  none
}

// Nothing shows when a claim is made, and the reply to it says nothing of any other.
pub fn claims_change_no_reply(
  edit a: Auction,
  edit b: Auction,
  buyer: Name,
  quote: Quote,
  now: MonotonicTime,
) -> Bool fails nothing {
  claim if look_alike(old a, old b) { result and look_alike(a, old a) and look_alike(b, old b) }

  reply_to_claim(edit a, buyer, quote, now) == reply_to_claim(edit b, buyer, quote, now)
}

// While a round is open, time moves both on in the same way.
pub fn claims_only_hold_prices(edit a: Auction, edit b: Auction, now: MonotonicTime) -> Bool {
  spec is_open = any tick in old a.ticks { (old a).is_live(tick, now) }
  claim if look_alike(old a, old b)
      and is_open
      and (old a).has_expired_quote(now) == (old b).has_expired_quote(now) {
    result and look_alike(a, b)
  }

  a.advance(now) == b.advance(now) and a.next_due() == b.next_due()
}

pub fn claims_change_no_showing(edit a: Auction, edit b: Auction, tick: Int, now: MonotonicTime) {
  claim if look_alike(old a, old b) { look_alike(a, b) }

  a.mark_shown(tick, now)
  b.mark_shown(tick, now)
}

pub fn claims_change_no_putting_back(edit a: Auction, edit b: Auction, names: [Name]) {
  claim if look_alike(old a, old b) { look_alike(a, b) }

  a.put_back(names)
  b.put_back(names)
}

fn reply_to_command(edit auction: Auction, command: SellerCommand) -> Refusal? {
  commands.carry_out(command, edit auction) catch refusal { return refusal }
  none
}

// Not even the seller can find out more.
pub fn claims_change_no_command(edit a: Auction, edit b: Auction, command: SellerCommand) -> Bool
    fails nothing {
  claim if look_alike(old a, old b) { result and look_alike(a, b) }

  reply_to_command(edit a, command) == reply_to_command(edit b, command)
}
