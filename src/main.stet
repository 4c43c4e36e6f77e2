// SELLER_TOKEN=… BUYER_TOKENS=ann:…,bo:… sale --listen HOST:PORT [--data DIR]
//   [--tick 1s] [--lag 500ms] [--guests N]
//
// A server for live clothing sales with falling prices. README.md describes its protocol.
import cli
import net
import semaphore
import system
import tasks
import server/listener
import server/rules
import server/saved_state
import ./access
import ./auction { Auction, Timing }
import ./auctioneer
import ./changes
import ./endings
import ./entry { Entry }
import ./hidden_floors
import ./inbox { Inbox, Lookup }
import ./listening
import ./messages
import ./pace { Allowances, Turns }
import ./places { Occupancy, Places }
import ./promises
import ./replies
import ./sealed_claims
import ./session { Session }
import ./state { State, database }
import ./talk
import ./watcher { Watcher }

type TickLength = Duration where 50ms <= it <= 1m
type Lag = Duration where 0s <= it <= 10s

// This stays text, since a number that's too large for an Int is allowed too.
type GuestCount = Text
  where not it.is_empty() and it.bytes.all(c => c.is_digit()), "must be a whole number from 0 up"

data Options is cli.Cli {
  listen: net.Address,    // where clients connect
  data: cli.File?,        // the folder that holds the rack and the sales (data by default)
  tick: TickLength = 1s,  // how long each price is shown
  lag: Lag = 500ms,       // how much longer it can be quoted, to allow for a buyer's round trip
  guests: GuestCount?,    // how many may stay without signing in (at most a third of all)
}

// A round is only settled where its winners are recorded.
claim never uses Auction.advance except [State.advance]

// Only the auctioneer moves the sale along, and it doesn't once the server is stopping.
claim never uses State.advance except [auctioneer.advance]

// The auction has no other way in for a command or a claim, which might skip the test of who's
// asking.
claim never uses changes.manage except [Session.respond]
claim never uses State.edit_auction except [changes.manage, auctioneer.advance]
claim never uses Auction.place_bid except [State.enter_claims]
claim never uses Entry.new except [Session.respond]

// Nor is there another way to mark or cancel a sale, or to put its garments back.
claim never uses changes.mark_sales except [Session.respond]
claim never uses State.mark_sales except [changes.mark_sales]
claim never uses changes.cancel_sale except [Session.respond]
claim never uses State.cancel_sale except [changes.cancel_sale]
claim never uses Auction.put_back except [State.cancel_sale]

// Nor to a buyer's list of claims.
claim never uses promises.keep except [State.enter_claims]
claim never uses Lookup.new except [Session.respond]
claim never uses messages.claims except [replies.Reply.message]

// A watcher only moves on where its news is sent.
claim never uses Watcher.catch_up except [talk.Talk.next_line]

fn run_listener(address: net.Address, tokens: access.Tokens) {
  has_listened = listener.serve(
    address.host,
    address.port,
    listening.options,
    port => Console.line("listening on {address.line_with_port(port)}"),
    connection => talk.handle_connection(edit connection, tokens),
    endings.send_goodbye,
    background: () => _ = tasks.all(auctioneer.run, inbox.run_clerk),
  )
  if not has_listened { tasks.quit(1) }
}

// The exit code is 2 for a bad setting, 3 if the data is in use, 4 if it's damaged, and 1 for any
// other failure.
fn main() {
  // Ties are drawn with a key that's made at random for this run.
  claim before State.set_up(_, _, draw_key) { Random.bytes(32) returned draw_key }

  // The sale keeps the time that the seller asked for.
  claim before State.set_up(_, timing, _) {
    any cli.read<Options>(_, _, _, _, _) returned options {
      timing.tick == options.tick and timing.lag == options.lag
    }
  }

  system.private_file_modes()  // so that this machine's other users can't read the floors
  options = cli.read<Options>("sale")
  tokens = access.read_tokens()
  data: Path = options.data?.path() else "data"
  wanted_guests = options.guests?.parse_digits(10)  // One that overflows gets the ceiling too.
  occupancy = Occupancy(listening.options.effective_max_connections(), wanted_guests)
  with saved_state.Store = database.open_in(data, saved_state.Options {}),
      Inbox = inbox.ClaimQueue(),
      Turns = semaphore.Semaphore.new(1),
      Allowances = pace.AllowanceMeter(),
      Places = take occupancy {
    timing = Timing { tick: options.tick, lag: options.lag }
    database.change(rules.no_caller(), (state, _) => state.set_up(timing, Random.bytes(32)))
    database.upkeep().run(() => run_listener(options.listen, tokens))
  }
}
