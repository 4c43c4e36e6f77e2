// Crowds the built server with more connections than it can hold, and checks that the seller and a
// buyer still get in.
import net
import tasks
import ./harness {
  Setup, connect, first_line, free_port, kill, read_until, run_commands, send_lines, sign_in,
  sign_in_line, start_server,
}

const crowd_size = 400
const buyer_count = 200

// With 256 files the server holds 160 connections, and a third of that is 53.
const small_server = Setup { buyer_count, max_files: 256 }

fn connect_and_send(port: net.Port, text: Str) -> net.Conn {
  client = connect(port)
  _ = Net.write(client, text)  // The server may have turned it away already.
  client
}

fn gather_crowd(port: net.Port, text: Str) -> List<net.Conn> {
  var crowd = List<net.Conn>()
  for _ in 0..crowd_size { crowd.push(connect_and_send(port, text)) }
  crowd
}

fn can_seller_and_bo_sign_in(port: net.Port) -> Bool {
  seller = connect_and_send(port, "{sign_in_line("seller")}\n")
  buyer = connect_and_send(port, "{sign_in_line("bo")}\n")
  first_line(seller) == "OK" and first_line(buyer) == "OK"
}

fn check_guest_ceiling(port: net.Port, flags: List<Text>) {
  server = start_server(port, Setup { ..small_server, flags })
  crowd = gather_crowd(port, "WATCH\n")
  replies = crowd.map(client => first_line(client))
  if replies.count(line => line == "OK") != 53 { panic("the wrong number of guests got in") }
  if replies.any(line => line != "OK" and line != "BYE full") { panic("a guest wasn't told why") }
  if not can_seller_and_bo_sign_in(port) { panic("the guests left no room") }
  kill(server)
}

// A scene can't reset a connection, so this ending is tried here.
fn check_reset_frees_place(port: net.Port) {
  server = start_server(port, Setup { ..small_server, flags: ["--guests", "1"] })
  guest = connect_and_send(port, "WATCH\n")
  if first_line(guest) != "OK" { panic("the first guest didn't get in") }
  net.reset(guest)
  _ = tasks.sleep(500ms)
  next = connect_and_send(port, "WATCH\n")
  if first_line(next) != "OK" { panic("a reset didn't free its place") }
  if first_line(connect_and_send(port, "WATCH\n")) != "BYE full" {
    panic("a reset freed two places")
  }

  kill(server)
}

// Each line is sent on a new connection, one after another. This returns those that get in.
fn admit(port: net.Port, lines: [Text]) -> List<net.Conn> {
  var admitted = List<net.Conn>()
  for line in lines {
    client = connect_and_send(port, "{line}\n")
    match first_line(client) {
      "OK" => admitted.push(client)
      "BYE full" => {}
      else => panic("a client wasn't told why it was turned away")
    }
  }

  admitted
}

fn admit_guests(port: net.Port, count: Size) -> List<net.Conn> {
  guests = admit(port, List.filled(count, "WATCH"))
  if guests.size != count { panic("a guest was turned away") }
  guests
}

fn admit_buyers(port: net.Port, count: Size, connections_each: Size) -> List<net.Conn> {
  admit(port, List.filled_by(count * connections_each, i => sign_in_line("{i / connections_each}")))
}

fn admit_seller(port: net.Port, count: Size) -> List<net.Conn> {
  admit(port, List.filled(count, sign_in_line("seller")))
}

fn is_accepted(client: net.Conn, line: Str) -> Bool {
  send_lines(client, [line])
  first_line(client) == "OK"
}

fn start_sale_and_hang_up(port: net.Port) {
  run_commands(sign_in(port, "seller"), ["GARMENT coat 5000 3000 500", "START"])
}

fn check_seller_can_pause_full_server(port: net.Port) {
  server = start_server(port, small_server)
  _guests = admit_guests(port, 53)
  start_sale_and_hang_up(port)
  var buyers = admit_buyers(port, buyer_count, 1)
  if buyers.size < 67 { panic("there's too little room for buyers") }
  var seller = admit_seller(port, 4)
  if seller.count(client => is_accepted(client, "PAUSE")) != 4 { panic("the seller is locked out") }

  seller.clear()
  _ = buyers.pop()
  _ = tasks.sleep(500ms)
  if admit(port, [sign_in_line("ann"), sign_in_line("bo")]).size != 1 {
    panic("a buyer who left didn't free one place")
  }

  kill(server)
}

// A guest or a buyer takes no more room by signing in as a buyer.
fn check_signing_in_to_full_server(port: net.Port) {
  server = start_server(port, small_server)
  guests = admit_guests(port, 1)
  buyers = admit_buyers(port, buyer_count, 1)
  if guests.size + buyers.size != 127 { panic("there are the wrong number of places") }
  if not admit(port, ["WATCH"]).is_empty() { panic("a guest took the seller's room") }
  if not is_accepted(buyers[0], sign_in_line("ann")) { panic("a buyer couldn't change names") }
  send_lines(guests[0], [sign_in_line("bo"), "CLAIMS"])
  _ = read_until(guests[0], replies => replies.contains("OK 0\n"))

  seller = admit_seller(port, 1)
  if is_accepted(seller[0], sign_in_line("ann")) { panic("a buyer took the seller's room") }
  if not is_accepted(buyers[1], sign_in_line("seller")) { panic("the seller couldn't sign in") }
  if admit(port, ["WATCH", "WATCH"]).size != 1 { panic("the seller didn't free one place") }
  kill(server)
}

fn check_few_buyers_leave_room(port: net.Port) {
  server = start_server(port, small_server)
  _guests = admit_guests(port, 53)
  _buyers = admit_buyers(port, 7, 16)
  if admit_seller(port, 1).is_empty() { panic("seven buyers locked the seller out") }
  kill(server)
}

// Whatever its size, the guests and one buyer leave room for another, and they all do for the
// seller.
fn check_room_at_size(port: net.Port, max_files: Int) {
  server = start_server(port, Setup { ..small_server, max_files })
  _guests = admit(port, List.filled(max_files, "WATCH"))
  _ann = admit(port, List.filled(16, sign_in_line("ann")))
  bo = admit(port, [sign_in_line("bo")])
  if bo.is_empty() { panic("Bo is locked out with {max_files} files") }
  _buyers = admit_buyers(port, 40, 16)
  if admit_seller(port, 4).size != 4 { panic("the seller is locked out with {max_files} files") }
  kill(server)
}

// ## Every kind of crowd

// Every kind of request that a stranger or Ann can start with, followed by every kind of ending.
fn crowd_texts() -> List<Text> {
  as_ann = "{sign_in_line("ann")}\n"
  openings: List<Text> = ["", "WATCH\n", "START\n", "BUYER\n", "{as_ann}WATCH\n"]
  endings: List<Text> = ["", as_ann, "BUYER guess\n", "HELLO\n", "x".repeat(5_000)]
  openings.flat_map(opening => endings.map(ending => opening + ending)) + ["GET / HTTP/1.1\r\n"]
}

// How the crowd finds the server, and who must still get in.
table Filling | entitled: Str {
  empty       | "the seller and Bo"
  full        | "the seller's four connections"
}

// This stops at the first buyer who's refused, to leave the crowd as much as it can take.
fn take_every_place(port: net.Port) -> List<net.Conn> {
  guests = admit_guests(port, 53)
  var buyers = List<net.Conn>()
  loop {
    admitted = admit(port, [sign_in_line("{buyers.size}")])
    if admitted.is_empty() { break }
    buyers.append(admitted)
  }

  buyers.append(guests)
  buyers
}

fn keep_sending(crowd: [net.Conn]) {
  while tasks.sleep(30ms) is :woke {
    for client in crowd { _ = Net.write(client, "x") }
  }
}

// Each of the crowd sends `text`, and never hangs up, whatever it's told.
fn has_room_despite(port: net.Port, filling: Filling, text: Str, keeps_sending: Bool) -> Bool {
  server = start_server(port, small_server)
  _holders = if filling is :full { take_every_place(port) } else { List<net.Conn>() }
  crowd = gather_crowd(port, text)
  has_room = tasks.cancel_when(
    () => {
      if keeps_sending or filling is :full { _ = tasks.sleep(100ms) }
      match filling {
        :empty => can_seller_and_bo_sign_in(port)
        :full => admit_seller(port, 4).size == 4
      }
    },
    () => if keeps_sending { keep_sending(crowd) } else { _ = tasks.sleep(forever) },
  )

  kill(server)
  has_room
}

fn check_every_kind_of_crowd(port: net.Port) {
  var lockouts = 0
  for text in crowd_texts() {
    for keeps_sending in [false, true] {
      for filling in Filling.all {
        if has_room_despite(port, filling, text, keeps_sending) { continue }
        crowd = "sent {text.first_bytes(70)}{if keeps_sending { " and more" } else { "" }}"
        Log.line("the {filling} server had no room for {filling.entitled}: the crowd {crowd}")
        lockouts += 1
      }
    }
  }

  if lockouts > 0 { panic("a crowd locked someone out") }
}

fn main() {
  port = free_port()
  check_guest_ceiling(port, [])
  check_guest_ceiling(port, ["--guests", "100000"])
  check_reset_frees_place(port)
  check_seller_can_pause_full_server(port)
  check_few_buyers_leave_room(port)
  check_signing_in_to_full_server(port)
  for max_files in [1_024, 256, 100, 64, 48, 32] { check_room_at_size(port, max_files) }
  check_every_kind_of_crowd(port)
}
