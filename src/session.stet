// Carries out one client's requests, in the name of whoever it has signed in as.
import error
import net
import server/saved_state
import ./access { Role, Tokens }
import ./changes
import ./entry { Entry }
import ./inbox { Inbox, Lookup }
import ./messages
import ./places { Place }
import ./protocol
import ./refusal { Refusal }
import ./replies { Message, Reply }
import ./state { database }
import ./watcher { Watcher }

// A connection has a place from its first request until it ends.
pub type Session { pub readonly place: Place? = none, pub watcher: Watcher? = none }

// The request would go over the limit on guests, on one buyer or on guests and buyers together.
type NoRoom {}

pub fn Session.new() -> Session { Session {} }

fn Session.role(self) -> Role { @place?.role else :guest }

fn Session.take_place(edit self, role: Role) {
  if @place?.role == role { return }
  if not places.exchange(edit @place, role) { fail NoRoom {} }
}

fn Session.become_guest_if_new(edit self) {
  if @place is none { @take_place(:guest) }
}

pub fn Session.reply_to(edit self, line: [u8], socket: net.Conn, tokens: Tokens) -> Reply {
  // A connection only stays open after a request if it has a place.
  claim @place is not none or (result is :ready(message) and message.is_last)

  {
    request = @admit(line)
    @respond(request, socket, tokens)
  } catch e {
    match e {
      NoRoom(_) => :ready(replies.full)
      Refusal(reason) => :ready(replies.refusal(reason))
      error.Error(failure) => {
        Log.line("can't save a change: {failure}")
        :ready(replies.down)
      }
    }
  }
}

// Parses a request. A connection's first makes it a guest, unless it signs it in or ends it.
fn Session.admit(edit self, line: [u8]) -> protocol.Request {
  claim @role() == (old self).role()

  request = protocol.parse(line) catch reason {
    if not reason.ends_connection() { @become_guest_if_new() }
    fail reason
  }

  if request is not :sign_in_seller(_) | :sign_in_buyer(_) { @become_guest_if_new() }
  request
}

fn Session.respond(
  edit self,
  request: protocol.Request,
  socket: net.Conn,
  tokens: Tokens,
) -> Reply {
  // Only the seller runs the sale, and it's their own command that's carried out.
  claim before changes.manage(command) {
    (old self).role() is :seller and request == :manage(command)
  }

  claim before changes.mark_sales(numbers, is_paid) {
    (old self).role() is :seller and request == :mark_sales(numbers, is_paid)
  }

  claim before changes.cancel_sale(number) {
    (old self).role() is :seller and request == :cancel_sale(number)
  }

  claim before messages.sales_page(_, _) { (old self).role() is not :guest }

  // Only the seller and the buyer themselves are shown what a buyer owes.
  claim before messages.debts(_) { (old self).role() is :seller }
  claim before messages.bill_page(_, buyer, _) {
    (old self).role() is :seller or (old self).role() == :buyer(buyer)
  }

  // A claim is entered as it was sent, in the name of whoever signed in, at the time it was read.
  claim before Entry.new(buyer, quote, now) {
    (old self).role() == :buyer(buyer)
      and request == :make_claim(quote)
      and Clock.monotonic returned now
  }

  // A buyer can only ask for their own claims, and asking enters nothing and changes nothing.
  claim before Lookup.new(buyer) { (old self).role() == :buyer(buyer) }
  claim if request is :list_claims {
    Inbox.add never called and saved_state.Database.change never called
  }

  // Only signing in changes who a client is.
  claim @role() == (old self).role() or match request {
    :sign_in_seller(token) => any Tokens.sign_in_seller(_, _, given) returned role {
      given == token and @role() == role
    }
    :sign_in_buyer(token) => any Tokens.sign_in_buyer(_, _, given) returned role {
      given == token and @role() == role
    }
    else => false
  }

  role = @role()
  if not role.may_make(request) { fail Refusal.denied }
  match request {
    :watch => if @watcher is none { @watcher = Watcher(database.state()) }
    :sign_in_seller(token) => @take_place(tokens.sign_in_seller(socket, token))
    :sign_in_buyer(token) => @take_place(tokens.sign_in_buyer(socket, token))
    :list_sales(after) => return ready(messages.sales_page(database.state().sales, after))
    :list_debts => return ready(messages.debts(database.state().sales))
    :bill(buyer, after) => return ready(messages.bill_page(database.state().sales, buyer, after))
    :mark_sales(numbers, is_paid) => changes.mark_sales(numbers, is_paid)
    :cancel_sale(number) => changes.cancel_sale(number)
    :manage(command) => changes.manage(command)
    :make_claim(quote) => {
      :buyer(name) = role else panic("only a buyer may claim")
      return :awaited(Inbox.add(Entry(name, quote, Clock.monotonic())))
    }
    :list_claims => {
      :buyer(name) = role else panic("only a buyer may list their claims")
      return :claim_list(Lookup(name))
    }
  }

  :ready(replies.ok)
}

fn ready(take text: Text) -> Reply { :ready(Message { text }) }
