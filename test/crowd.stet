// Crowds the built server with more connections than it can hold, and checks that the seller and a
// buyer still get in. It runs in an empty folder, with the program's path in PROGRAM and a free
// port in PORT.
import exec
import net
import settings
import tasks

const crowd_size = 400
const seller_token: Literal = "the-secret-token-of-seller"
const anns_token: Literal = "the-secret-token-of-ann"
const bos_token: Literal = "the-secret-token-of-bo"

// These buyers are known by their numbers.
const buyer_count = 200

fn buyer_token(number: Int) -> Text { "the-secret-token-of-{number}" }

fn start_server(port: net.Port, flags: List<Text> = [], max_files: Int = 256) -> exec.Child {
  program = Env.get("PROGRAM") else panic("PROGRAM isn't set")
  command = exec.any_program(program, ["--listen", "127.0.0.1:{port}"] + flags)
  numbered = List.filled_by(buyer_count, i => "{i}:{buyer_token(i)}").join(",")
  :started(server) = exec.start(command, exec.Start {
    output: :pipe,
    limits: [exec.ResourceLimit { resource: :files, soft: max_files, hard: max_files }],
    settings: [
      exec.EnvVar { name: "SELLER_TOKEN", value: "{seller_token}" },
      exec.any_env("BUYER_TOKENS", "ann:{anns_token},bo:{bos_token},{numbered}"),
    ],
  }) else panic("the server didn't start")

  if Exec.stream(server, :output)?.next() is none { panic("the server didn't start") }
  server
}

fn connect(port: net.Port, text: Str) -> net.Conn {
  client = net.connect("127.0.0.1", port)
  _ = Net.write(client, text)  // The server may have turned it away already.
  client
}

fn first_line(client: net.Conn) -> Text {
  bytes = tasks.limit_waits(60s, () => client.next()) else return ""
  bytes.cut('\n').0.utf8_lossy()
}

fn can_sign_in(port: net.Port, delay: Duration) -> Bool {
  _ = tasks.sleep(delay)
  seller = connect(port, "SELLER {seller_token}\n")
  buyer = connect(port, "BUYER {bos_token}\n")
  first_line(seller) == "OK" and first_line(buyer) == "OK"
}

fn keep_sending(crowd: [net.Conn]) {
  while tasks.sleep(30ms) is :woke {
    for client in crowd { _ = Net.write(client, "x") }
  }
}

// Returns whether the seller and Bo get in, once each of the crowd has sent `text`. The crowd never
// hangs up, whatever it's told.
fn has_room_despite(port: net.Port, text: Str, keeps_sending: Bool) -> Bool {
  server = start_server(port)
  var crowd = List<net.Conn>()
  for _ in 0..crowd_size { crowd.push(connect(port, text)) }
  has_room = if keeps_sending {
    tasks.cancel_when(() => can_sign_in(port, 100ms), () => keep_sending(crowd))
  } else {
    can_sign_in(port, 0s)
  }

  _ = exec.stop(server, :kill, 10s)
  has_room
}

// Every kind of request that a stranger or Ann can start with, followed by every kind of ending.
fn crowd_texts() -> List<Text> {
  openings: List<Text> = ["", "WATCH\n", "START\n", "BUYER\n", "BUYER {anns_token}\nWATCH\n"]
  endings: List<Text> = ["", "BUYER {anns_token}\n", "BUYER guess\n", "HELLO\n", "x".repeat(5_000)]
  openings.flat_map(opening => endings.map(ending => opening + ending)) + ["GET / HTTP/1.1\r\n"]
}

// With 256 files the server holds 160 connections, and a third of that is 53.
fn check_guest_ceiling(port: net.Port, flags: List<Text>) {
  server = start_server(port, flags)
  var crowd = List<net.Conn>()
  for _ in 0..crowd_size { crowd.push(connect(port, "WATCH\n")) }
  replies = crowd.map(client => first_line(client))
  if replies.count(line => line == "OK") != 53 { panic("the wrong number of guests got in") }
  if replies.any(line => line != "OK" and line != "BYE full") { panic("a guest wasn't told why") }
  if not can_sign_in(port, 0s) { panic("the guests left no room") }
  _ = exec.stop(server, :kill, 10s)
}

// A scene can't reset a connection, so this ending is tried here.
fn check_reset_frees_place(port: net.Port) {
  server = start_server(port, ["--guests", "1"])
  guest = connect(port, "WATCH\n")
  if first_line(guest) != "OK" { panic("the first guest didn't get in") }
  net.reset(guest)
  _ = tasks.sleep(500ms)
  next = connect(port, "WATCH\n")
  if first_line(next) != "OK" { panic("a reset didn't free its place") }
  if first_line(connect(port, "WATCH\n")) != "BYE full" { panic("a reset freed two places") }
  _ = exec.stop(server, :kill, 10s)
}

// Each line is sent on a new connection, one after another. This returns those that get in.
fn admit(port: net.Port, lines: [Text]) -> List<net.Conn> {
  var admitted = List<net.Conn>()
  for line in lines {
    client = connect(port, "{line}\n")
    match first_line(client) {
      "OK" => admitted.push(client)
      "BYE full" => {}
      else => panic("a client wasn't told why it was turned away")
    }
  }

  admitted
}

fn admit_guests(port: net.Port, count: Size) -> List<net.Conn> {
  guests = admit(port, List.filled(count, "WATCH"))
  if guests.size != count { panic("a guest was turned away") }
  guests
}

fn admit_buyers(port: net.Port, count: Size, connections_each: Size) -> List<net.Conn> {
  admit(
    port,
    List.filled_by(count * connections_each, i => "BUYER {buyer_token(i / connections_each)}"),
  )
}

fn admit_seller(port: net.Port, count: Size) -> List<net.Conn> {
  admit(port, List.filled(count, "SELLER {seller_token}"))
}

fn is_accepted(client: net.Conn, line: Str) -> Bool {
  client.add("{line}\n")
  first_line(client) == "OK"
}

fn start_sale_and_hang_up(port: net.Port) {
  seller = connect(port, "SELLER {seller_token}\n")
  if first_line(seller) != "OK" { panic("the seller didn't get in") }
  for line in ["GARMENT coat 5000 3000 500", "START"] {
    if not is_accepted(seller, line) { panic("the sale didn't start") }
  }
}

fn check_seller_can_pause_full_house(port: net.Port) {
  server = start_server(port, ["--data", "full-house"])
  _guests = admit_guests(port, 53)
  start_sale_and_hang_up(port)
  var buyers = admit_buyers(port, buyer_count, 1)
  if buyers.size < 67 { panic("there's too little room for buyers") }
  var seller = admit_seller(port, 4)
  if seller.count(client => is_accepted(client, "PAUSE")) != 4 { panic("the seller is locked out") }

  seller.clear()
  _ = buyers.pop()
  _ = tasks.sleep(500ms)
  if admit(port, ["BUYER {anns_token}", "BUYER {bos_token}"]).size != 1 {
    panic("a buyer who left didn't free one place")
  }

  _ = exec.stop(server, :kill, 10s)
}

// A connection that's in the audience takes no more room by signing in as a buyer.
fn check_signing_in_to_full_house(port: net.Port) {
  server = start_server(port)
  guests = admit_guests(port, 1)
  buyers = admit_buyers(port, buyer_count, 1)
  if guests.size + buyers.size != 127 { panic("the house is the wrong size") }
  if not admit(port, ["WATCH"]).is_empty() { panic("a guest took the seller's room") }
  if not is_accepted(buyers[0], "BUYER {anns_token}") { panic("a buyer couldn't change names") }
  guests[0].add("BUYER {bos_token}\nCLAIMS\n")
  var replies = ""
  while not replies.contains("OK 0\n") {
    replies.add((guests[0].next() else panic("a guest couldn't sign in")).utf8_lossy())
  }

  seller = admit_seller(port, 1)
  if is_accepted(seller[0], "BUYER {anns_token}") { panic("a buyer took the seller's room") }
  if not is_accepted(buyers[1], "SELLER {seller_token}") { panic("the seller couldn't sign in") }
  if admit(port, ["WATCH", "WATCH"]).size != 1 { panic("the seller didn't free one place") }
  _ = exec.stop(server, :kill, 10s)
}

fn check_few_buyers_leave_room(port: net.Port) {
  server = start_server(port)
  _guests = admit_guests(port, 53)
  _buyers = admit_buyers(port, 7, 16)
  if admit_seller(port, 1).is_empty() { panic("seven buyers locked the seller out") }
  _ = exec.stop(server, :kill, 10s)
}

// The same crowd comes to a server that guests and buyers have already filled.
fn has_sellers_room_despite(port: net.Port, text: Str, keeps_sending: Bool) -> Bool {
  server = start_server(port)
  _guests = admit_guests(port, 53)

  // This stops at the first who's refused, to leave the crowd as much as it can take.
  var buyers = List<net.Conn>()
  loop {
    admitted = admit(port, ["BUYER {buyer_token(buyers.size)}"])
    if admitted.is_empty() { break }
    buyers.append(admitted)
  }

  var crowd = List<net.Conn>()
  for _ in 0..crowd_size { crowd.push(connect(port, text)) }
  seller = tasks.cancel_when(
    () => {
      _ = tasks.sleep(100ms)
      admit_seller(port, 4)
    },
    () => if keeps_sending { keep_sending(crowd) } else { _ = tasks.sleep(forever) },
  )

  _ = exec.stop(server, :kill, 10s)
  seller.size == 4
}

// Whatever its size, the guests and one buyer leave room for another, and they all do for the
// seller.
fn check_room_at_size(port: net.Port, max_files: Int) {
  server = start_server(port, [], max_files)
  _guests = admit(port, List.filled(max_files, "WATCH"))
  _ann = admit(port, List.filled(16, "BUYER {anns_token}"))
  bo = admit(port, ["BUYER {bos_token}"])
  if bo.is_empty() { panic("Bo is locked out with {max_files} files") }
  _buyers = admit_buyers(port, 40, 16)
  if admit_seller(port, 4).size != 4 { panic("the seller is locked out with {max_files} files") }
  _ = exec.stop(server, :kill, 10s)
}

fn main() -> u8 {
  port = settings.port("PORT") else panic("PORT isn't set")
  check_guest_ceiling(port, [])
  check_guest_ceiling(port, ["--guests", "100000"])
  check_reset_frees_place(port)
  check_seller_can_pause_full_house(port)
  check_few_buyers_leave_room(port)
  check_signing_in_to_full_house(port)
  for max_files in [1_024, 256, 100, 64, 48, 32] { check_room_at_size(port, max_files) }

  var lockouts = 0
  for text in crowd_texts() {
    for keeps_sending in [false, true] {
      if has_room_despite(port, text, keeps_sending)
          and has_sellers_room_despite(port, text, keeps_sending) {
        continue
      }

      Log.line("locked out by a crowd that sent {text.first_bytes(70)}, and more: {keeps_sending}")
      lockouts += 1
    }
  }

  if lockouts == 0 { 0 } else { 1 }
}
