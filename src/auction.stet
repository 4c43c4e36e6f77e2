// The running sale: the rack, and the ticks that buyers may still quote. Nothing here waits or
// reads a clock.
import ./garment_set { overlap }
import ./rack { Bundle, Garment, Offer, Rack }
import ./refusal { Refusal }

// A tick is on the screens for `tick`, and can be quoted for `lag` longer.
pub data Timing { tick: Duration, lag: Duration }

pub data Tick { number: Int, offers: Frozen<List<Offer>>, shown_at: MonotonicTime }

pub type Auction {
  pub readonly timing: Timing,
  pub readonly rack: Rack,
  pub readonly is_running: Bool = false,
  pub readonly ticks: List<Tick> = [],  // The oldest is first.
}
  // A tick that can be quoted was issued, and offers nothing that has been sold.
  claim every tick in @ticks {
    tick.number <= @rack.last_tick
      and every offer in tick.offers.value { not overlap(offer.garments, @rack.sold) }
  }

pub fn Auction.new(timing: Timing, take rack: Rack) -> Auction { Auction { timing, rack } }

fn Timing.expiry_of(self, tick: Tick) -> MonotonicTime { tick.shown_at + @tick + @lag }

// ## The seller's commands

pub fn Auction.add_garment(edit self, garment: Garment) { @rack.add_garment(garment) }

pub fn Auction.add_bundle(edit self, bundle: Bundle) { @rack.add_bundle(bundle) }

pub fn Auction.start(edit self) {
  if @rack.is_sold_out() { fail Refusal.empty }
  @is_running = true
}

// The ticks that are already out can still be quoted until they expire.
pub fn Auction.pause(edit self) { @is_running = false }

// ## Time

// Returns when `advance` next has something to do, or none if that's up to the seller.
pub fn Auction.next_due(self) -> MonotonicTime? {
  newest = @ticks.last() else return if @is_running { MonotonicTime.distant_past() } else { none }
  if @is_running { newest.shown_at + @timing.tick } else { @timing.expiry_of(newest) }
}

// Does whatever is due. However late it's called, prices fall by one step at most.
pub fn Auction.advance(edit self, now: MonotonicTime) {
  @ticks.retain(tick => now < @timing.expiry_of(tick))
  if @is_running and @next_due() is some(due) and now >= due {
    (number, offers) = @rack.issue_tick()
    @ticks.push(Tick { number, offers: Frozen.of(offers), shown_at: now })
  }
}

// A tick is only shown once it has been saved. Its time starts again then, so that a slow disk
// doesn't use up the buyers' allowance for lag.
pub fn Auction.mark_shown(edit self, number: Int, now: MonotonicTime) {
  for edit tick in @ticks {
    if tick.number == number { tick.shown_at = now }
  }
}
