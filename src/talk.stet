// Reads one connection's requests, and sends its replies and a watcher's news. session.stet carries
// the requests out. A client is only told of a garment, a tick or a sale once it's on disk.
import server/listener
import ./access { Tokens }
import ./endings
import ./inbox
import ./pace { Pace }
import ./protocol { max_line_size }
import ./replies { Replies }
import ./session { Session }
import ./state { database }
import ./watcher { Watcher }

type Talk { session: Session = Session(), pace: Pace = Pace() }

pub fn handle_connection(edit connection: listener.Connection, tokens: Tokens) {
  var talk = Talk {}
  talk.converse(edit connection, tokens) catch reason {
    endings.finish_early(edit connection, reason, has_place: talk.session.place is not none)
    fail reason
  }

  endings.finish(edit connection)
}

fn Talk.converse(edit self, edit connection: listener.Connection, tokens: Tokens) {
  var owed = Replies()
  while not owed.is_ending {
    next = if owed.is_empty() {
      @next_line(edit connection)
    } else {
      @read_ahead(edit connection, edit owed)
    }

    if next is some(line) {
      // A connection with no place never waits for a turn, since it couldn't be evicted there.
      if @session.place is some(place) { @pace.before_request(line, place.role, edit connection) }
      owed.push(@session.reply_to(line, connection.socket, tokens))
    }

    @send_ready(edit connection, edit owed)
  }

  @send_all(edit connection, edit owed)
}

// Sends the replies up to the first that has to wait for the store.
fn Talk.send_ready(edit self, edit connection: listener.Connection, edit owed: Replies) {
  while owed.pop_ready() is some(text) {
    if @session.place is some(place) { @pace.before_reply(text, place.role, edit connection) }
    connection.send(text)
    if owed.is_empty() { connection.mark_idle() }
  }
}

fn Talk.send_all(edit self, edit connection: listener.Connection, edit owed: Replies) {
  while not owed.is_empty() {
    connection.flush()
    if not inbox.claims_answered.wait_until(forever, () => owed.can_send()) {
      fail listener.EndReason.aborted
    }

    @send_ready(edit connection, edit owed)
  }
}

// A claim is judged by when it's read, so reading mustn't stop while an earlier one waits for the
// store. The result is none if its reply can be sent before a line arrives.
fn Talk.read_ahead(
  edit self,
  edit connection: listener.Connection,
  edit owed: Replies,
) -> List<u8>? {
  if owed.is_full() {
    @send_all(edit connection, edit owed)
    return none
  }

  {
    // `read_line_or` would let other tasks run between the lines, and so drag out a burst's turn.
    if @pace.is_bursting and connection.buffered().has('\n') {
      return connection.read_line(max_line_size)
    }

    connection.read_line_or(max_line_size, inbox.claims_answered, () => owed.can_send())
  } catch reason {
    // A client that has stopped sending may still be listening.
    @send_all(edit connection, edit owed)
    fail reason
  }
}

// A watcher is first sent what's new, and the result is none if there's more news before a line
// arrives.
fn Talk.next_line(edit self, edit connection: listener.Connection) -> List<u8>? {
  // What a watcher counts as sent is handed to its connection, once.
  claim after Watcher.catch_up(_, _) returned text {
    listener.Connection.send(_, text.bytes) called
  }

  claim listener.Connection.send.calls.size <= 1
  claim if old @session.watcher is not none { Watcher.catch_up called }

  if edit @session.watcher is some(watcher) {
    connection.idle_timeout = forever  // A watcher may only listen. TCP keepalive drops a dead one.
    connection.send(watcher.catch_up(database.state()))

    // Watching the store costs more than most requests do, so it's only done before a wait.
    if not connection.buffered().has('\n') {
      news = database.watch(state => watcher.is_behind(state)) catch _ {
        fail listener.EndReason.aborted
      }

      connection.mark_idle()
      return connection.read_line_or(max_line_size, news.key, () => news.is_due())
    }
  }

  connection.mark_idle()  // A shutdown doesn't wait for a connection that is between requests.
  connection.read_line(max_line_size)
}
