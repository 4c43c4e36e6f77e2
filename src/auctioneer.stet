// The background task that moves the sale along on time.
import tasks
import server/listener
import server/rules
import ./inbox
import ./state { State, database }

const retry_delay = 1s

pub fn run() {
  while not tasks.is_canceled() and not listener.is_stopping() {
    take_next_step() catch e {
      if tasks.is_canceled() { return }
      Log.line("the sale is held up: {e}")
      _ = tasks.sleep(retry_delay)
    }
  }
}

// Advances the sale if that's due. Otherwise waits until it is, or until its time changes.
fn take_next_step() {
  due = database.state().auction().next_due()
  time_left = due.map(time => time - Clock.monotonic()) else forever
  if time_left <= 0s { return advance() }

  news = database.watch(state => state.auction().next_due() != due)
  _ = news.key.wait_until(time_left, () => news.is_due())
}

fn advance() {
  // A tick mustn't be dropped while a claim that quoted it in time is still waiting.
  claim before State.advance(_, now) { inbox.wait_for_claims_before(now) returned true }

  // Once the server is stopping, its audience is gone, so no tick is issued and no round is
  // settled.
  claim before State.advance(_, _) { listener.is_stopping returned false }

  now = Clock.monotonic()
  if not inbox.wait_for_claims_before(now) or listener.is_stopping() { return }
  new_tick = database.change(rules.no_caller(), (state, _) => {
    last_tick = state.rack.last_tick
    state.advance(now)
    if state.rack.last_tick > last_tick { some(state.rack.last_tick) } else { none }
  })

  // This is a change of its own, since a tick's time only starts once the one above is on disk.
  number = new_tick else return
  database.change(rules.no_caller(), (state, _) => {
    state.edit_auction(auction => auction.mark_shown(number, Clock.monotonic()))
  })
}
