// The claims that have arrived but aren't in the round yet. Entering one is a change to the store,
// which waits for any save that's under way, so they queue here and a clerk enters them.
import tasks
import server/rules
import ./entry { Entry, Outcome }
import ./state { database }
import ./terms { Name }

const max_batch_size = 1_000  // Nothing else runs while a batch is entered.

const claim_added = tasks.Notify.new()
pub const claims_answered = tasks.Notify.new()

pub shared port Inbox = ClaimQueue {
  add,
  oldest,
  answer_oldest,
  has_any_before,
  outcome,
  forget,
  newest_from,
  is_answered,
}

// Claims are numbered in the order that they arrive.
pub type ClaimQueue {
  waiting: Deque<Entry> = Deque(),  // A claim stays here until it's answered.
  answered_count: Int = 0,
  outcomes: Map<Int, Outcome?> = Map(),  // There's a key for each ticket that's still held.
  newest: Map<Name, Int> = Map(),        // The number of each buyer's last claim.
}

// Gets a claim's outcome. The claim is entered even if its ticket is dropped.
pub unique type Ticket { number: Int } cleanup Inbox.forget(number)

// A buyer's request for their claims. It waits for those that had arrived on any connection, such
// as one that has just dropped. Waiting for a rival's too would show that there was one.
pub type Lookup { pub readonly buyer: Name, last_claim: Int? }

pub fn ClaimQueue.new() -> ClaimQueue { ClaimQueue {} }

fn ClaimQueue.add(edit self, take entry: Entry) -> Ticket {
  number = @answered_count + @waiting.size
  @newest[entry.buyer] = number
  @waiting.push_back(entry)
  @outcomes[number] = none
  claim_added.wake_all()
  Ticket { number }
}

fn ClaimQueue.oldest(self, max_count: Size) -> List<Entry> {
  List.filled_by(min(@waiting.size, max_count), at => @waiting[at])
}

fn ClaimQueue.answer_oldest(edit self, outcomes: [Outcome]) {
  for outcome in outcomes {
    @waiting.pop_front()
    if @outcomes.has(@answered_count) { @outcomes[@answered_count] = outcome }
    @answered_count += 1
  }

  claims_answered.wake_all()
}

fn ClaimQueue.has_any_before(self, time: MonotonicTime) -> Bool {
  @waiting.first() is some(entry) and entry.arrived_at < time
}

fn ClaimQueue.outcome(self, number: Int) -> Outcome? { try @outcomes.get(number) }

fn ClaimQueue.forget(edit self, number: Int) { @outcomes.swap_remove(number) }

fn ClaimQueue.newest_from(self, buyer: Name) -> Int? { @newest.get(buyer) }

fn ClaimQueue.is_answered(self, number: Int) -> Bool { number < @answered_count }

// Returns none while the claim is waiting.
pub fn Ticket.outcome(self) -> Outcome? { Inbox.outcome(@number) }

pub fn Lookup.new(buyer: Name) -> Lookup {
  claim result.buyer == buyer

  Lookup { buyer, last_claim: Inbox.newest_from(buyer) }
}

pub fn Lookup.is_ready(self) -> Bool {
  number = @last_claim else return true
  Inbox.is_answered(number)
}

// Waits until every claim that arrived before this time has been answered. Returns false if it's
// canceled first.
pub fn wait_for_claims_before(time: MonotonicTime) -> Bool {
  claims_answered.wait_until(forever, () => not Inbox.has_any_before(time))
}

// The clerk. It enters claims until it's canceled.
pub fn run_clerk() {
  while claim_added.wait_until(forever, () => not Inbox.oldest(1).is_empty()) {
    entries = Inbox.oldest(max_batch_size)
    outcomes = database.change(
      rules.no_caller(),
      (state, _) => state.enter_claims(entries),
    ) catch e {
      Log.line("can't enter claims: {e}")
      List.filled(entries.size, Outcome.store_failed)
    }

    Inbox.answer_oldest(outcomes)
    if not tasks.yield_now() { return }
  }
}
