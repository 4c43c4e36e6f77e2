// The replies that one connection is owed, in the order of its requests. A claim's reply has to
// wait for the store, and so do those behind it.
import server/listener
import server/saved_state
import ./inbox { Lookup, Ticket }
import ./messages
import ./refusal { Refusal }
import ./state { database }

// What one connection's replies may hold in memory. That's 512 claims, or six for every offer.
const max_size = 64 << 10
const size_per_reply = 128

const bye_full = "BYE full\n"

// If `is_last` is set, no more requests are read.
pub data Message { text: Text, is_last: Bool = false }

pub const ok: Message = Message { text: "OK\n" }
pub const down: Message = Message { text: "ERR down\n", is_last: true }
pub const full: Message = Message { text: bye_full, is_last: true }

pub fn refusal(reason: Refusal) -> Message {
  Message { text: "ERR {reason.name}\n", is_last: reason.ends_connection() }
}

// What a client is told when the listener ends its connection, if it can be told anything.
pub fn goodbye(reason: listener.EndReason) -> Str? {
  match reason {
    :full => bye_full
    :draining => "BYE stopping\n"
    :idle => "BYE idle\n"
    :too_long => "BYE too_long\n"
    :stopped(_) | :closed | :aborted => none
  }
}

// A list of claims is only worded when its turn comes. So it takes in the claims before it, and
// takes no more room in the queue than they do.
pub type Reply = ready(Message) | awaited(Ticket) | claim_list(Lookup)

fn Reply.can_send(self) -> Bool {
  match self {
    :ready(_) => true
    :awaited(ticket) => ticket.outcome() is not none
    :claim_list(lookup) => lookup.is_ready()
  }
}

fn Reply.message(self) -> Message {
  claim before messages.claims(_, buyer, _) {
    self is :claim_list(lookup) and lookup.buyer == buyer
  }

  claim never uses saved_state.Database.change

  match self {
    :ready(message) => message
    :awaited(ticket) => match ticket.outcome() else panic("can_send comes first") {
      :taken => ok
      :refused(reason) => refusal(reason)
      :store_failed => down
    }
    :claim_list(lookup) => {
      state = database.state()
      Message { text: messages.claims(state.promises, lookup.buyer, state.rack) }
    }
  }
}

fn Reply.size(self) -> Int {
  size_per_reply + if self is :ready(message) { message.text.size } else { 0 }
}

pub type Replies {
  queue: Deque<Reply> = Deque(),
  size: Int = 0,
  pub readonly is_ending: Bool = false,
}

pub fn Replies.new() -> Replies { Replies {} }

pub fn Replies.is_empty(self) -> Bool { @queue.is_empty() }

pub fn Replies.is_full(self) -> Bool { @size >= max_size }

pub fn Replies.can_send(self) -> Bool { @queue.first() is some(reply) and reply.can_send() }

pub fn Replies.push(edit self, take reply: Reply) {
  if reply is :ready(message) and message.is_last { @is_ending = true }
  @size += reply.size()
  @queue.push_back(reply)
}

// Removes the next reply and words it, or returns none if it has to wait.
pub fn Replies.pop_ready(edit self) -> Text? {
  reply = try @queue.first()
  if not reply.can_send() { return none }
  message = reply.message()
  @size -= reply.size()
  _ = @queue.pop_front()
  if message.is_last { @is_ending = true }
  message.text
}
