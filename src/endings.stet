// Ends connections, so that a client gets its last replies but can't use that to keep others out.
import net
import server/listener { Connection, EndReason }
import server/rate
import ./listening
import ./replies

// Call this, or `finish_early`, while the connection still has its place. Then a client that's slow
// to read its last replies is counted for as long as it takes.
pub fn finish(edit connection: Connection) {
  connection.flush()
  limit_lingering(connection.socket)
}

// For a connection that the listener or the client has ended. `send_goodbye` comes after this.
pub fn finish_early(edit connection: Connection, reason: EndReason, has_place: Bool) {
  match reason {
    // Replies are held back until a read has to wait, and a line can be too long without a wait.
    // Left to the listener, they'd be sent once the place was gone.
    :too_long => connection.flush()

    // The listener lingers over a client that it has cut off for speaking HTTP. That looks the same
    // as one that hung up before its first request.
    :closed => if not has_place { limit_lingering(connection.socket) }
    :full | :idle | :draining | :stopped(_) | :aborted => {}
  }
}

pub fn send_goodbye(socket: net.Conn, reason: EndReason) {
  goodbye = replies.goodbye(reason) else return
  _ = Net.write(socket, goodbye)
  if reason is not :draining { limit_lingering(socket) }
}

// ## Lingering
//
// The listener lingers over a connection that has been ended, so that a client who is still sending
// isn't reset before it has read its last reply. That takes room but no place, so a crowd could
// fill the server that way.

// How many connections may linger, on a server that can hold `capacity`. places.stet leaves room
// for them.
pub fn max_lingering(capacity: Int) -> Int { capacity / 6 }

// Closes the connection at once if that many may be lingering already.
fn limit_lingering(socket: net.Conn) {
  lingering = rate.Rate {
    name: "lingering",
    n: max_lingering(listening.options.effective_max_connections()),
    per: listening.options.close_wait * 4,  // That's the longest that the listener lingers.
  }

  if rate.spend(lingering, "all", 1) { return }
  Net.shutdown(socket)
  Net.close(socket)
}
