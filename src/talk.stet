// Handles one connection. A client is only told of a garment, a tick or a sale once it's on disk.
import error
import net
import server/listener
import server/rules
import server/saved_state
import ./access { Role, Tokens }
import ./commands { SellerCommand }
import ./endings
import ./entry { Entry }
import ./inbox { Inbox, Lookup }
import ./messages
import ./pace { Pace }
import ./places { Place }
import ./protocol { max_line_size }
import ./refusal { Refusal }
import ./replies { Message, Replies, Reply }
import ./state { State, database }
import ./watcher { Watcher }

// A connection has a place from its first request until it ends.
type Session { place: Place? = none, watcher: Watcher? = none, pace: Pace = Pace() }

// The request would go over the limit on guests, on one buyer or on guests and buyers together.
type NoRoom {}

fn Session.role(self) -> Role { @place?.role else :guest }

fn Session.take_place(edit self, role: Role) {
  if @place?.role == role { return }
  if not places.exchange(edit @place, role) { fail NoRoom {} }
}

fn Session.become_guest_if_new(edit self) {
  if @place is none { @take_place(:guest) }
}

pub fn handle_connection(edit connection: listener.Connection, tokens: Tokens) {
  var session = Session {}
  session.converse(edit connection, tokens) catch reason {
    endings.finish_early(edit connection, reason, has_place: session.place is not none)
    fail reason
  }

  endings.finish(edit connection)
}

fn Session.converse(edit self, edit connection: listener.Connection, tokens: Tokens) {
  var owed = Replies()
  while not owed.is_ending {
    next = if owed.is_empty() {
      @next_line(edit connection)
    } else {
      @read_ahead(edit connection, edit owed)
    }

    if next is some(line) {
      // A connection with no place never waits for a turn, since it couldn't be evicted there.
      if @place is some(place) { @pace.before_request(line, place.role, edit connection) }
      owed.push(@reply_to(line, connection.socket, tokens))
    }

    @send_ready(edit connection, edit owed)
  }

  @send_all(edit connection, edit owed)
}

// Sends the replies up to the first that has to wait for the store.
fn Session.send_ready(edit self, edit connection: listener.Connection, edit owed: Replies) {
  while owed.pop_ready() is some(text) {
    if @place is some(place) { @pace.before_reply(text, place.role, edit connection) }
    connection.send(text)
    if owed.is_empty() { connection.mark_idle() }
  }
}

fn Session.send_all(edit self, edit connection: listener.Connection, edit owed: Replies) {
  while not owed.is_empty() {
    connection.flush()
    if not inbox.claims_answered.wait_until(forever, () => owed.can_send()) {
      fail listener.EndReason.aborted
    }

    @send_ready(edit connection, edit owed)
  }
}

// A claim is judged by when it's read, so reading mustn't stop while an earlier one waits for the
// store. The result is none if its reply can be sent before a line arrives.
fn Session.read_ahead(
  edit self,
  edit connection: listener.Connection,
  edit owed: Replies,
) -> List<u8>? {
  if owed.is_full() {
    @send_all(edit connection, edit owed)
    return none
  }

  {
    // `read_line_or` would let other tasks run between the lines, and so drag out a burst's turn.
    if @pace.is_bursting and connection.buffered().has('\n') {
      return connection.read_line(max_line_size)
    }

    connection.read_line_or(max_line_size, inbox.claims_answered, () => owed.can_send())
  } catch reason {
    // A client that has stopped sending may still be listening.
    @send_all(edit connection, edit owed)
    fail reason
  }
}

// A watcher is first sent what's new, and the result is none if there's more news before a line
// arrives.
fn Session.next_line(edit self, edit connection: listener.Connection) -> List<u8>? {
  // What a watcher counts as sent is handed to its connection, once.
  claim after Watcher.catch_up(_, _) returned text {
    listener.Connection.send(_, text.bytes) called
  }

  claim listener.Connection.send.calls.size <= 1
  claim if old @watcher is not none { Watcher.catch_up called }

  if edit @watcher is some(watcher) {
    connection.idle_timeout = forever  // A watcher may only listen. TCP keepalive drops a dead one.
    connection.send(watcher.catch_up(database.state()))

    // Watching the store costs more than most requests do, so it's only done before a wait.
    if not connection.buffered().has('\n') {
      news = database.watch(state => watcher.is_behind(state)) catch _ {
        fail listener.EndReason.aborted
      }

      connection.mark_idle()
      return connection.read_line_or(max_line_size, news.key, () => news.is_due())
    }
  }

  connection.mark_idle()  // A shutdown doesn't wait for a connection that is between requests.
  connection.read_line(max_line_size)
}

fn Session.reply_to(edit self, line: [u8], socket: net.Conn, tokens: Tokens) -> Reply {
  // A connection only stays open after a request if it has a place.
  claim @place is not none or (result is :ready(message) and message.is_last)

  {
    request = @admit(line)
    @respond(request, socket, tokens)
  } catch e {
    match e {
      NoRoom(_) => :ready(replies.full)
      Refusal(reason) => :ready(replies.refusal(reason))
      error.Error(failure) => {
        Log.line("can't save a change: {failure}")
        :ready(replies.down)
      }
    }
  }
}

// Parses a request. A connection's first makes it a guest, unless it signs it in or ends it.
fn Session.admit(edit self, line: [u8]) -> protocol.Request {
  claim @role() == (old self).role()

  request = protocol.parse(line) catch reason {
    if not reason.ends_connection() { @become_guest_if_new() }
    fail reason
  }

  if request is not :sign_in_seller(_) | :sign_in_buyer(_) { @become_guest_if_new() }
  request
}

fn Session.respond(
  edit self,
  request: protocol.Request,
  socket: net.Conn,
  tokens: Tokens,
) -> Reply {
  // Only the seller runs the sale, and it's their own command that's carried out.
  claim before manage(command) { (old self).role() is :seller and request == :manage(command) }
  claim before mark_sales(numbers, is_paid) {
    (old self).role() is :seller and request == :mark_sales(numbers, is_paid)
  }

  claim before cancel_sale(number) {
    (old self).role() is :seller and request == :cancel_sale(number)
  }

  claim before messages.sales_page(_, _) { (old self).role() is not :guest }

  // Only the seller and the buyer themselves are shown what a buyer owes.
  claim before messages.debts(_) { (old self).role() is :seller }
  claim before messages.bill_page(_, buyer, _) {
    (old self).role() is :seller or (old self).role() == :buyer(buyer)
  }

  // A claim is entered as it was sent, in the name of whoever signed in, at the time it was read.
  claim before Entry.new(buyer, quote, now) {
    (old self).role() == :buyer(buyer)
      and request == :make_claim(quote)
      and Clock.monotonic returned now
  }

  // A buyer can only ask for their own claims, and asking enters nothing and changes nothing.
  claim before Lookup.new(buyer) { (old self).role() == :buyer(buyer) }
  claim if request is :list_claims {
    Inbox.add never called and saved_state.Database.change never called
  }

  // Only signing in changes who a client is.
  claim @role() == (old self).role() or match request {
    :sign_in_seller(token) => any Tokens.sign_in_seller(_, _, given) returned role {
      given == token and @role() == role
    }
    :sign_in_buyer(token) => any Tokens.sign_in_buyer(_, _, given) returned role {
      given == token and @role() == role
    }
    else => false
  }

  role = @role()
  if not role.may_make(request) { fail Refusal.denied }
  match request {
    :watch => if @watcher is none { @watcher = Watcher(database.state()) }
    :sign_in_seller(token) => @take_place(tokens.sign_in_seller(socket, token))
    :sign_in_buyer(token) => @take_place(tokens.sign_in_buyer(socket, token))
    :list_sales(after) => return ready(messages.sales_page(database.state().sales, after))
    :list_debts => return ready(messages.debts(database.state().sales))
    :bill(buyer, after) => return ready(messages.bill_page(database.state().sales, buyer, after))
    :mark_sales(numbers, is_paid) => mark_sales(numbers, is_paid)
    :cancel_sale(number) => cancel_sale(number)
    :manage(command) => manage(command)
    :make_claim(quote) => {
      :buyer(name) = role else panic("only a buyer may claim")
      return :awaited(Inbox.add(Entry(name, quote, Clock.monotonic())))
    }
    :list_claims => {
      :buyer(name) = role else panic("only a buyer may list their claims")
      return :claim_list(Lookup(name))
    }
  }

  :ready(replies.ok)
}

fn ready(take text: Text) -> Reply { :ready(Message { text }) }

fn manage(command: SellerCommand) {
  claim before commands.carry_out(given, _) { given == command }

  database.change(rules.no_caller(), (state, _) => {
    state.edit_auction(auction => commands.carry_out(command, edit auction))
  })
}

fn mark_sales(numbers: [Int], is_paid: Bool) {
  claim before State.mark_sales(_, given, paid) { given == numbers and paid == is_paid }

  database.change(rules.no_caller(), (state, _) => state.mark_sales(numbers, is_paid))
}

fn cancel_sale(number: Int) {
  claim before State.cancel_sale(_, given) { given == number }

  database.change(rules.no_caller(), (state, _) => state.cancel_sale(number))
}
