// Tries the built server over real sockets, with a full rack, the round that's slowest to settle
// and a crowd of watchers, and then settles up. It runs in an empty folder, with the program's path
// in PROGRAM and a free port in PORT.
import exec
import net
import settings
import tasks

const watcher_count = 300
const seller_token: Literal = "the-secret-token-of-seller"
const buyer_token: Literal = "the-secret-token-of-ann"

fn garment(i: Int) -> Text { "{i}".pad_start(32, 'g') }

// Sends the lines, and reads until `last` has arrived.
fn exchange(client: net.Conn, lines: [Text], last: Str) -> Text {
  client.add(lines.map(line => "{line}\n").join("").bytes)
  var text = ""
  while not text.contains(last) {
    bytes = tasks.limit_waits(60s, () => client.next()) else panic("the connection was closed")
    text.add(bytes.utf8_lossy())
    if text.contains("ERR") { panic("a command was refused") }
  }

  text
}

fn run_commands(client: net.Conn, lines: [Text]) {
  _ = exchange(client, lines, "OK\n".repeat(lines.size))
}

fn sold_lines(text: Str) -> List<Text> {
  text.lines().filter(line => line.starts_with("SOLD")).map(line => line)
}

fn start_server(port: net.Port) -> exec.Child {
  program = Env.get("PROGRAM") else panic("PROGRAM isn't set")

  // The tick is long, so that all the claims quote the first one even on a busy machine.
  command = exec.any_program(program, ["--listen", "127.0.0.1:{port}", "--tick", "5s"])
  tokens = [
    exec.EnvVar { name: "SELLER_TOKEN", value: "{seller_token}" },
    exec.EnvVar { name: "BUYER_TOKENS", value: "ann:{buyer_token}" },
  ]
  :started(server) = exec.start(command, exec.Start {
    output: :pipe,
    error: :inherit,
    settings: tokens,
  }) else panic("the server didn't start")

  if Exec.stream(server, :output)?.next() is none { panic("the server didn't start") }
  server
}

// Asks for the list without waiting for the claims' replies.
fn claim_and_look_up(buyer: net.Conn, claims: [Text]) {
  text = exchange(buyer, claims + ["CLAIMS"], "CLAIMED 1 {garment(9)} 1000 {garment(9)}\n")
  head = "OK\n".repeat(claims.size) + "OK {claims.size}\n"
  lines = (text.strip_prefix(head) else panic("the list has the wrong size")).lines()
  if lines.size != claims.size { panic("the list has the wrong size") }
  for at, sent in claims.sorted() {
    if not lines[at].starts_with("{sent.replace("CLAIM", "CLAIMED")} ") { panic("a claim is lost") }
  }
}

// Marks every sale with the longest line that's allowed, and then puts the whole rack back.
fn settle_up(seller: net.Conn, watcher: net.Conn, sale_count: Int) {
  run_commands(seller, ["SELLER {seller_token}"])
  numbers = List.filled_by(sale_count, i => " {i + 1}").join("")
  _ = exchange(seller, ["OWED"], "OK 1\nOWES ann 64000 {sale_count}\n")
  repeats = " 1".repeat((4_096 - "PAID{numbers}".size) / 2)
  _ = exchange(seller, ["PAID{numbers}{repeats}", "BILL ann 0"], "OK\nOK 0 0\n")
  run_commands(seller, ["UNPAID{numbers}"])
  run_commands(seller, List.filled_by(sale_count, i => "CANCEL {i + 1}"))
  news = exchange(watcher, [], "PAUSED 84\n")
  if news.count("CANCELED") != sale_count { panic("a cancellation wasn't announced once") }
}

fn main() {
  port = settings.port("PORT") else panic("PORT isn't set")
  server = start_server(port)

  // No two bundles overlap, so any choice of them is possible. Every other one is discounted, and
  // should lose to the claims on its three garments.
  var stock: List<Text> = ["SELLER {seller_token}"], claims = List<Text>()
  for i in 0..64 {
    stock.push("GARMENT {garment(i)} 1000 100 10")
    claims.push("CLAIM 1 {garment(i)} 1000")
  }

  for i in 0..20 {
    stock.push("BUNDLE b{i} {i % 2} {garment(i)} {garment(i + 20)} {garment(i + 40)}")
    claims.push("CLAIM 1 b{i} {3000 - 30 * (i % 2)}")
  }

  seller = net.connect("127.0.0.1", port)
  run_commands(seller, stock)
  buyer = net.connect("127.0.0.1", port)
  run_commands(buyer, ["BUYER {buyer_token}"])
  var watchers = List<net.Conn>()
  for _ in 0..watcher_count { watchers.push(net.connect("127.0.0.1", port)) }
  for watcher in watchers { _ = exchange(watcher, ["WATCH"], "PAUSED 84\n") }

  run_commands(seller, ["START"])
  _ = exchange(watchers[0], [], "TICK 1 84\n")
  claim_and_look_up(buyer, claims)
  sales = sold_lines(exchange(watchers[0], [], "PAUSED 0\n"))
  if sales.size != 10 + 34 or sales.count(line => line.contains(" 3000 ")) != 10 {
    panic("the wrong claims won")
  }

  for watcher in watchers[1..] {
    if sold_lines(exchange(watcher, [], "PAUSED 0\n")) != sales { panic("two screens differ") }
  }

  _ = exec.stop(server, :kill, 10s)
  restarted = start_server(port)
  latecomer = net.connect("127.0.0.1", port)
  if sold_lines(exchange(latecomer, ["WATCH"], "PAUSED 0\n")) != sales { panic("a sale was lost") }
  settle_up(net.connect("127.0.0.1", port), latecomer, sales.size)
  if exec.stop(restarted, :term, 10s) is not :exited(0) { panic("the server didn't stop cleanly") }
}
