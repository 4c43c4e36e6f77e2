// Crowds the built server with more connections than it can hold, and checks that the seller and a
// buyer still get in. It runs in an empty folder, with the program's path in PROGRAM and a free
// port in PORT.
import exec
import net
import settings
import tasks

const max_files = 256
const crowd_size = 400
const seller_token: Literal = "the-secret-token-of-seller"
const anns_token: Literal = "the-secret-token-of-ann"
const bos_token: Literal = "the-secret-token-of-bo"

fn start_server(port: net.Port, flags: List<Text> = []) -> exec.Child {
  program = Env.get("PROGRAM") else panic("PROGRAM isn't set")
  command = exec.any_program(program, ["--listen", "127.0.0.1:{port}"] + flags)
  :started(server) = exec.start(command, exec.Start {
    output: :pipe,
    limits: [exec.ResourceLimit { resource: :files, soft: max_files, hard: max_files }],
    settings: [
      exec.EnvVar { name: "SELLER_TOKEN", value: "{seller_token}" },
      exec.EnvVar { name: "BUYER_TOKENS", value: "ann:{anns_token},bo:{bos_token}" },
    ],
  }) else panic("the server didn't start")

  if Exec.stream(server, :output)?.next() is none { panic("the server didn't start") }
  server
}

fn connect(port: net.Port, text: Str) -> net.Conn {
  client = net.connect("127.0.0.1", port)
  _ = Net.write(client, text)  // The server may have turned it away already.
  client
}

fn first_line(client: net.Conn) -> Text {
  bytes = tasks.limit_waits(60s, () => client.next()) else return ""
  bytes.cut('\n').0.utf8_lossy()
}

fn can_sign_in(port: net.Port, delay: Duration) -> Bool {
  _ = tasks.sleep(delay)
  seller = connect(port, "SELLER {seller_token}\n")
  buyer = connect(port, "BUYER {bos_token}\n")
  first_line(seller) == "OK" and first_line(buyer) == "OK"
}

fn keep_sending(crowd: [net.Conn]) {
  while tasks.sleep(30ms) is :woke {
    for client in crowd { _ = Net.write(client, "x") }
  }
}

// Returns whether the seller and Bo get in, once each of the crowd has sent `text`. The crowd never
// hangs up, whatever it's told.
fn has_room_despite(port: net.Port, text: Str, keeps_sending: Bool) -> Bool {
  server = start_server(port)
  var crowd = List<net.Conn>()
  for _ in 0..crowd_size { crowd.push(connect(port, text)) }
  has_room = if keeps_sending {
    tasks.cancel_when(() => can_sign_in(port, 100ms), () => keep_sending(crowd))
  } else {
    can_sign_in(port, 0s)
  }

  _ = exec.stop(server, :kill, 10s)
  has_room
}

// Every kind of request that a stranger or Ann can start with, followed by every kind of ending.
fn crowd_texts() -> List<Text> {
  openings: List<Text> = ["", "WATCH\n", "START\n", "BUYER\n", "BUYER {anns_token}\nWATCH\n"]
  endings: List<Text> = ["", "BUYER {anns_token}\n", "BUYER guess\n", "HELLO\n", "x".repeat(5_000)]
  openings.flat_map(opening => endings.map(ending => opening + ending)) + ["GET / HTTP/1.1\r\n"]
}

// With 256 files the server holds 160 connections, and a third of that is 53.
fn check_guest_ceiling(port: net.Port, flags: List<Text>) {
  server = start_server(port, flags)
  var crowd = List<net.Conn>()
  for _ in 0..crowd_size { crowd.push(connect(port, "WATCH\n")) }
  replies = crowd.map(client => first_line(client))
  if replies.count(line => line == "OK") != 53 { panic("the wrong number of guests got in") }
  if replies.any(line => line != "OK" and line != "BYE full") { panic("a guest wasn't told why") }
  if not can_sign_in(port, 0s) { panic("the guests left no room") }
  _ = exec.stop(server, :kill, 10s)
}

// A scene can't reset a connection, so this ending is tried here.
fn check_reset_frees_place(port: net.Port) {
  server = start_server(port, ["--guests", "1"])
  guest = connect(port, "WATCH\n")
  if first_line(guest) != "OK" { panic("the first guest didn't get in") }
  net.reset(guest)
  _ = tasks.sleep(500ms)
  next = connect(port, "WATCH\n")
  if first_line(next) != "OK" { panic("a reset didn't free its place") }
  if first_line(connect(port, "WATCH\n")) != "BYE full" { panic("a reset freed two places") }
  _ = exec.stop(server, :kill, 10s)
}

fn main() -> u8 {
  port = settings.port("PORT") else panic("PORT isn't set")
  check_guest_ceiling(port, [])
  check_guest_ceiling(port, ["--guests", "100000"])
  check_reset_frees_place(port)

  var lockouts = 0
  for text in crowd_texts() {
    for keeps_sending in [false, true] {
      if has_room_despite(port, text, keeps_sending) { continue }
      Log.line("locked out by a crowd that sent {text.first_bytes(70)}, and more: {keeps_sending}")
      lockouts += 1
    }
  }

  if lockouts == 0 { 0 } else { 1 }
}
