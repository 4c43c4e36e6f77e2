// Handles one connection. A command gets its reply only once its change is safely on disk.
import error
import net
import server/listener
import server/rules
import ./access { Role }
import ./protocol
import ./refusal { Refusal }
import ./state { database }

const max_line_size = 4_096

pub const options: listener.Options = listener.Options {
  idle_timeout: 5m,
  request_read_timeout: 30s,
  shutdown_timeout: 4s,
  files_per_connection: 0,
}

type Session { role: Role = :visitor }

pub fn handle_connection(edit connection: listener.Connection, tokens: access.Tokens) {
  var session = Session {}
  loop {
    connection.mark_idle()  // A shutdown doesn't wait for a connection that is between requests.
    line = connection.read_line(max_line_size)
    reply = session.respond(protocol.parse(line), connection.socket, tokens) catch e {
      match e {
        Refusal(reason) => {
          if reason.ends_connection() { return connection.send("ERR {reason.name}\n") }
          "ERR {reason.name}\n"
        }
        error.Error(failure) => {
          Log.line("can't save a change: {failure}")
          return connection.send("ERR down\n")
        }
      }
    }

    connection.send(reply)
  }
}

fn Session.respond(
  edit self,
  request: protocol.Request,
  socket: net.Conn,
  tokens: access.Tokens,
) -> Text {
  match request {
    :sign_in_seller(token) => @role = tokens.sign_in_seller(socket, token)
    :sign_in_buyer(token) => @role = tokens.sign_in_buyer(socket, token)
    :manage(command) => {
      if @role is not :seller { fail Refusal.denied }
      manage(command)
    }
  }

  "OK\n"
}

fn manage(command: protocol.SellerCommand) {
  database.change(rules.no_caller(), (state, _) => match command {
    :add_garment(garment) => state.rack.add_garment(garment)
    :add_bundle(bundle) => state.rack.add_bundle(bundle)
  })
}

pub fn send_goodbye(socket: net.Conn, reason: listener.EndReason) {
  match reason {
    :full => _ = Net.write(socket, "BYE full\n")
    :draining => _ = Net.write(socket, "BYE stopping\n")
    :idle => _ = Net.write(socket, "BYE idle\n")
    :too_long => _ = Net.write(socket, "BYE too_long\n")
    :stopped(_) | :closed | :aborted => {}
  }
}
