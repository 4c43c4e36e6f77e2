// The running sale: the rack, the ticks that buyers may still quote, and the round of claims
// that's being collected. Nothing here waits or reads a clock.
//
// Once a tick that someone quoted has expired, no more are issued, and the round is settled when
// the last one expires. So a round is decided by what was quoted and not by when it arrived, and no
// tick outlasts a sale. Putting garments back ends a round in the same way.
import sha256
import ./garment_set { GarmentSet, overlap }
import ./rack { Bundle, Garment, Offer, Rack }
import ./refusal { Refusal }
import ./terms { Name, Price }
import ./winners { Bid, garments_in, is_choice_from, takings }

// A tick is on the screens for `tick`, and can be quoted for `lag` longer.
pub data Timing { tick: Duration, lag: Duration }

pub data Tick { number: Int, offers: Frozen<List<Offer>>, shown_at: MonotonicTime }

// What a buyer says that they saw.
pub data Quote { tick: Int, offer: Name, price: Price }

pub type DrawKey = List<u8> where it.size == 32

pub type Auction {
  draw_key: DrawKey,
  pub readonly timing: Timing,
  pub readonly rack: Rack,
  pub readonly is_running: Bool = false,
  pub readonly ticks: List<Tick> = [],      // The oldest is first.
  pub readonly bids: List<Bid> = [],        // Only the best for each set of garments is kept.
  earliest_quoted: Int? = none,             // The oldest tick that was quoted in this round.
  pub readonly has_put_back: Bool = false,  // Whether garments came back during this round.
  round_number: Int = 1,
}
  // A bid is never for a garment that has been sold, or left behind when its round's ticks are
  // gone.
  claim every bid in @bids { not overlap(bid.garments, @rack.sold) }
  claim if @ticks.is_empty() { @bids.is_empty() }

  // No two bids are for the same garments, so a tie is never left to the order of arrival.
  claim every j in 0..@bids.size {
    every i in 0..j { @bids[i].garments != @bids[j].garments }
  }

  // Nothing is offered or bid for below its floor.
  claim every bid in @bids { @rack.accepts(bid.garments, bid.price) }
  claim every tick in @ticks {
    every offer in tick.offers.value { @rack.accepts(offer.garments, offer.price) }
  }

  // For as long as their rack is up, a floor stays as it is, and a sold garment stays sold unless
  // it's put back.
  claim every method {
    @rack.number > old @rack.number or @rack.keeps_terms_of(old @rack)
  }
  claim every method except [clear] { @rack.keeps_terms_of(old @rack) }
  claim every method except [clear, put_back] { @rack.follows(old @rack) }

  // Nothing else hangs up a garment or sells one.
  claim every method except [add_garment, clear] { @rack.garments.size == old @rack.garments.size }
  claim every method except [advance, settle, clear, put_back] { @rack.sold == old @rack.sold }

  // The timing and the key for drawing lots are never replaced.
  claim every method { @timing == old @timing and @draw_key == old @draw_key }

  // Nothing else adds or drops a bid, or changes what a tick offers.
  claim every method except [place_bid, advance, settle] {
    @bids == old @bids and @earliest_quoted == old @earliest_quoted
  }

  claim every method except [advance, settle] {
    @ticks.size == old @ticks.size and every at in 0..@ticks.size {
      @ticks[at].number == (old @ticks)[at].number and @ticks[at].offers == (old @ticks)[at].offers
    }
  }

  // Nothing else ends the wait that follows putting garments back.
  claim every method except [advance, settle, put_back] { @has_put_back == old @has_put_back }

  // Only showing a tick changes when it expires.
  claim every method except [advance, settle, mark_shown] { @ticks == old @ticks }

  // A tick that can be quoted was issued, and offers nothing that has been sold.
  claim every tick in @ticks {
    1 <= tick.number <= @rack.last_tick
      and every offer in tick.offers.value { not overlap(offer.garments, @rack.sold) }
  }

pub fn Auction.new(timing: Timing, take rack: Rack, take draw_key: DrawKey) -> Auction {
  Auction { draw_key, timing, rack }
}

pub spec fn Auction.draws_with(self, key: DrawKey) -> Bool { @draw_key == key }

fn Timing.expiry_of(self, tick: Tick) -> MonotonicTime { tick.shown_at + @tick + @lag }

// ## The seller's commands

pub fn Auction.add_garment(edit self, garment: Garment) {
  claim @rack.garments == if succeeds { old @rack.garments + [garment] } else { old @rack.garments }

  @rack.add_garment(garment)
}

pub fn Auction.add_bundle(edit self, bundle: Bundle) { @rack.add_bundle(bundle) }

// Takes everything down, to make room for another rack.
pub fn Auction.clear(edit self) {
  claim if succeeds { @rack.garments.is_empty() and @rack.sold == 0 }
  claim if fails { identical(self, old self) }

  if @is_running or not @ticks.is_empty() { fail Refusal.running }
  @rack = @rack.successor()
}

pub fn Auction.start(edit self) {
  if @rack.is_sold_out() { fail Refusal.empty }
  @is_running = true
}

// The ticks that are already out can still be quoted until they expire.
pub fn Auction.pause(edit self) { @is_running = false }

// Puts a canceled sale's garments back on the rack. The ticks that are out keep their offers, and
// the next one waits until their round is settled.
pub fn Auction.put_back(edit self, names: [Name]) {
  claim @rack.is_restocked_from(old @rack, names)
  claim @is_running == old @is_running and @has_put_back == not @ticks.is_empty()

  @rack.put_back(names)
  @has_put_back = not @ticks.is_empty()
}

// ## Claims

pub spec fn Auction.is_live(self, tick: Tick, now: MonotonicTime) -> Bool {
  now < tick.shown_at + @timing.tick + @timing.lag
}

// Whether a tick that hasn't expired made this offer, for these garments and at this price.
pub spec fn Auction.is_on_offer(
  self,
  quote: Quote,
  garments: GarmentSet,
  now: MonotonicTime,
) -> Bool {
  any tick in @ticks {
    tick.number == quote.tick and @is_live(tick, now) and any offer in tick.offers.value {
      offer.name == quote.offer and offer.price == quote.price and offer.garments == garments
    }
  }
}

// Whether one of the bids pays more for the same garments, or as much with a lot that's as good.
pub spec fn is_matched(bids: [Bid], garments: GarmentSet, price: Int, draw: u64) -> Bool {
  any bid in bids {
    bid.garments == garments and (bid.price > price or (bid.price == price and bid.draw >= draw))
  }
}

// Enters a buyer's claim in this round, and returns the garments that it's for. Repeating one
// changes nothing.
pub fn Auction.place_bid(edit self, buyer: Name, quote: Quote, now: MonotonicTime) -> GarmentSet {
  // A claim is taken exactly when it quotes what's on offer.
  claim every garments: GarmentSet {
    if (old self).is_on_offer(quote, garments, now) { succeeds }
  }

  claim if succeeds {
    any bid in @bids {
      (old self).is_on_offer(quote, bid.garments, now)
        and is_matched([bid], bid.garments, quote.price, (old self).draw(buyer, bid.garments))
    }
  }

  claim if succeeds { (old self).is_on_offer(quote, result, now) }
  claim if fails { identical(self, old self) }
  claim if not 1 <= quote.tick <= old @rack.last_tick { fails }

  // Apart from the bid, all that's kept of a claim is whether its tick is the oldest one quoted.
  claim if succeeds {
    @earliest_quoted == min(old @earliest_quoted else quote.tick, quote.tick)
  }

  // The only bid that can be added is this buyer's, just as they quoted it.
  claim every bid in @bids {
    (old @bids).has(bid)
      or (bid.buyer == buyer
        and bid.tick == quote.tick
        and bid.offer == quote.offer
        and bid.price == quote.price
        and bid.draw == (old self).draw(buyer, bid.garments)
        and (old self).is_on_offer(quote, bid.garments, now))
  }

  // A bid is only dropped for one that pays more or wins the draw, whichever came first.
  claim every bid in old @bids { is_matched(@bids, bid.garments, bid.price, bid.draw) }

  garments = @garments_quoted(quote, now)
  Quote { tick, offer, price } = quote
  bid = Bid { buyer, tick, offer, garments, price, draw: @draw(buyer, garments) }
  @earliest_quoted = min(@earliest_quoted else tick, tick)
  at = @bids.find_where(rival => rival.garments == garments) else {
    @bids.push(bid)
    return garments
  }

  rival = @bids[at]
  if price > rival.price or (price == rival.price and bid.draw > rival.draw) { @bids[at] = bid }
  garments
}

fn Auction.garments_quoted(self, quote: Quote, now: MonotonicTime) -> GarmentSet {
  claim if succeeds {
    @is_on_offer(quote, result, now) and result != 0 and not overlap(result, @rack.sold)
  }

  claim every garments: GarmentSet {
    if @is_on_offer(quote, garments, now) { succeeds }
  }

  for at, tick in @ticks {
    // No earlier tick had the offer. The proof is slow to find this by itself.
    invariant every earlier in @ticks[..at] {
      earlier.number != quote.tick
        or not @is_live(earlier, now)
        or every offer in earlier.offers.value {
          offer.name != quote.offer or offer.price != quote.price
        }
    }

    if tick.number != quote.tick or now >= @timing.expiry_of(tick) { continue }
    for offer in tick.offers.value {
      if offer.name == quote.offer and offer.price == quote.price { return offer.garments }
    }
  }

  fail @why_not_on_offer(quote, now)
}

fn Auction.why_not_on_offer(self, quote: Quote, now: MonotonicTime) -> Refusal {
  if quote.tick < 1 or quote.tick > @rack.last_tick { return :unissued }
  tick = @ticks.first_where(tick => tick.number == quote.tick) else return :expired
  if now >= @timing.expiry_of(tick) { return :expired }
  if tick.offers.value.any(offer => offer.name == quote.offer) { :price } else { :missing }
}

// A buyer's lot in a tie. They can't predict it, or draw again by claiming again. Garments that
// were put back can be tied for again, so each round has its own lots.
fn Auction.draw(self, buyer: Name, garments: GarmentSet) -> u64 {
  digest = sha256.hmac(@draw_key, "{@round_number} {garments} {buyer}").to_send()
  digest.be64(0) else panic("a digest has 32 bytes")
}

// ## Time

// Returns when `advance` next has something to do, or none if that's up to the seller.
pub fn Auction.next_due(self) -> MonotonicTime? {
  if @next_tick_time() is some(time) { return time }
  @timing.expiry_of(try @ticks.last())
}

// Returns none while the sale is paused, or its prices are held for the end of a round.
fn Auction.next_tick_time(self) -> MonotonicTime? {
  is_held = @earliest_quoted is some(number) and not @ticks.any(tick => tick.number == number)
  if is_held or @has_put_back or not @is_running { return none }
  newest = @ticks.last() else return MonotonicTime.distant_past()
  newest.shown_at + @timing.tick
}

// Whether a claim in this round quoted a tick that has now expired.
pub spec fn Auction.has_expired_quote(self, now: MonotonicTime) -> Bool {
  @earliest_quoted is some(number)
    and every tick in @ticks { tick.number != number or not @is_live(tick, now) }
}

// Does whatever is due, and returns the winners if that settles a round. However late it's called,
// prices fall by one step at most.
pub fn Auction.advance(edit self, now: MonotonicTime) -> List<Bid> {
  // The winners are bids that were placed. No two share a garment, none has one that was already
  // sold, and all of theirs are sold from now on.
  claim is_choice_from(result, old @bids)
  claim every winner in result {
    not overlap(winner.garments, old @rack.sold) and winner.garments & ~@rack.sold == 0
  }

  // Nothing is sold but what they win, and each pays at least the floor.
  claim @rack.sold == old @rack.sold | garments_in(result)
  claim every winner in result { (old @rack).accepts(winner.garments, winner.price) }

  // A round stays open until all of its ticks have expired, and then nothing would bring in more.
  spec is_over = every tick in old @ticks { not (old self).is_live(tick, now) }

  claim if not is_over { result.is_empty() and @bids == old @bids }
  claim if is_over {
    @bids.is_empty() and every other: List<Bid> {
      if is_choice_from(other, old @bids) { takings(other) <= takings(result) }
    }
  }

  claim @earliest_quoted == if is_over { none } else { old @earliest_quoted }

  // Once garments are put back, no tick is issued until the round is over.
  claim if old @has_put_back and not is_over {
    @has_put_back and @rack.last_tick == old @rack.last_tick
  }

  // No tick is dropped early, and a new one asks at least the floor for everything.
  claim every tick in old @ticks {
    if @is_live(tick, now) { @ticks.has(tick) }
  }

  claim every tick in @ticks {
    (old @ticks).has(tick)
      or (tick.number > old @rack.last_tick
        and tick.shown_at == now
        and every offer in tick.offers.value {
          offer.price >= (old @rack).floor_of(offer.garments)
        })
  }

  live_ticks = @ticks.filter(tick => now < @timing.expiry_of(tick))
  winning_bids = if live_ticks.is_empty() { @settle() } else { [] }
  @ticks = live_ticks
  if @next_tick_time() is some(time) and now >= time {
    (number, offers) = @rack.issue_tick()
    @ticks.push(Tick { number, offers: Frozen.of(offers), shown_at: now })
  }

  winning_bids
}

fn Auction.settle(edit self) -> List<Bid> {
  winning_bids = winners.pick(@bids)
  @ticks.clear()
  @bids.clear()
  @earliest_quoted = none
  @has_put_back = false
  @round_number += 1
  for at, winner in winning_bids {
    invariant @rack.sold == old @rack.sold | garments_in(winning_bids[..at])

    @rack.sell(winner.garments)
  }

  if @rack.is_sold_out() { @is_running = false }
  winning_bids
}

// A tick is only shown once it has been saved. Its time starts again then, so that a slow disk
// doesn't use up the buyers' allowance for lag.
pub fn Auction.mark_shown(edit self, number: Int, now: MonotonicTime) {
  claim every at, tick in old @ticks {
    @ticks[at].shown_at == if tick.number == number { now } else { tick.shown_at }
  }

  for edit tick in @ticks {
    if tick.number == number { tick.shown_at = now }
  }
}
