// A buyer's claim, from when it reaches the server until it's entered in the round.
import ./auction { Quote }
import ./refusal { Refusal }
import ./terms { Name }

// No other module can make or change one, so it's entered just as it arrived.
pub type Entry {
  pub readonly buyer: Name,
  pub readonly quote: Quote,
  pub readonly arrived_at: MonotonicTime,
}

pub fn Entry.new(buyer: Name, quote: Quote, now: MonotonicTime) -> Entry {
  claim result.buyer == buyer and result.quote == quote and result.arrived_at == now

  Entry { buyer, quote, arrived_at: now }
}

pub type Outcome = taken | refused(Refusal) | store_failed
