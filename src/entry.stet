// A buyer's claim, from when it reaches the server until it's entered in the round.
//
// `claim` is a word of the language, so a claim has another name at each stage of its life:
// 1. A `Quote` is what the buyer says that they saw: a tick, an offer and a price. protocol.stet
//    parses it from a CLAIM line, as the request `:make_claim`.
// 2. An `Entry` adds who sent it and when. It waits in inbox.stet for the store, and is then taken
//    or refused, which is its `Outcome`.
// 3. One that's taken becomes both a `Bid` and a `Promise`. The bid competes in the round, where
//    only the best for each set of garments is kept (auction.stet). The promise is the buyer's own
//    copy, which CLAIMS lists even if the bid has been beaten (promises.stet).
// 4. When the round is settled, each winning bid becomes a `Sale` (sales.stet). The other bids and
//    all of the promises are dropped.
import ./auction { Quote }
import ./refusal { Refusal }
import ./terms { Name }

// No other module can make or change one, so it's entered just as it arrived.
pub type Entry {
  pub readonly buyer: Name,
  pub readonly quote: Quote,
  pub readonly arrived_at: MonotonicTime,
}

pub fn Entry.new(buyer: Name, quote: Quote, now: MonotonicTime) -> Entry {
  claim result.buyer == buyer and result.quote == quote and result.arrived_at == now

  Entry { buyer, quote, arrived_at: now }
}

pub type Outcome = taken | refused(Refusal) | store_failed
