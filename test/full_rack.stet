// Sells a full rack on the built server, in the round that's slowest to settle and to a crowd of
// watchers. It then kills the server, starts it again and settles up.
import exec
import net
import ./harness {
  Setup, connect, free_port, kill, read_until, run_commands, send_lines, sign_in, sold_lines,
  start_server,
}

const watcher_count = 300

// The tick is long, so that all the claims quote the first one even on a busy machine.
const setup = Setup { flags: ["--tick", "5s"], folder: "data" }

fn garment(i: Int) -> Text { "{i}".pad_start(32, 'g') }

// Sends the lines, and reads until `last` has arrived.
fn exchange(client: net.Conn, lines: [Text], last: Str) -> Text {
  send_lines(client, lines)
  text = read_until(client, text => text.contains(last) or text.contains("ERR"))
  if text.contains("ERR") { panic("a command was refused") }
  text
}

// Asks for the list without waiting for the claims' replies.
fn claim_and_look_up(buyer: net.Conn, claims: [Text]) {
  text = exchange(buyer, claims + ["CLAIMS"], "CLAIMED 1 {garment(9)} 1000 {garment(9)}\n")
  head = "OK\n".repeat(claims.size) + "OK {claims.size}\n"
  lines = (text.strip_prefix(head) else panic("the list has the wrong size")).lines()
  if lines.size != claims.size { panic("the list has the wrong size") }
  for at, sent in claims.sorted() {
    if not lines[at].starts_with("{sent.replace("CLAIM", "CLAIMED")} ") { panic("a claim is lost") }
  }
}

// Marks every sale with the longest line that's allowed, and then puts the whole rack back.
fn settle_up(seller: net.Conn, watcher: net.Conn, sale_count: Int) {
  numbers = List.filled_by(sale_count, i => " {i + 1}").join("")
  _ = exchange(seller, ["OWED"], "OK 1\nOWES ann 64000 {sale_count}\n")
  repeats = " 1".repeat((4_096 - "PAID{numbers}".size) / 2)
  _ = exchange(seller, ["PAID{numbers}{repeats}", "BILL ann 0"], "OK\nOK 0 0\n")
  run_commands(seller, ["UNPAID{numbers}"])
  run_commands(seller, List.filled_by(sale_count, i => "CANCEL {i + 1}"))
  news = exchange(watcher, [], "PAUSED 84\n")
  if news.count("CANCELED") != sale_count { panic("a cancellation wasn't announced once") }
}

fn main() {
  port = free_port()
  server = start_server(port, setup)

  // No two bundles overlap, so any choice of them is possible. Every other one is discounted, and
  // should lose to the claims on its three garments.
  var stock = List<Text>(), claims = List<Text>()
  for i in 0..64 {
    stock.push("GARMENT {garment(i)} 1000 100 10")
    claims.push("CLAIM 1 {garment(i)} 1000")
  }

  for i in 0..20 {
    stock.push("BUNDLE b{i} {i % 2} {garment(i)} {garment(i + 20)} {garment(i + 40)}")
    claims.push("CLAIM 1 b{i} {3000 - 30 * (i % 2)}")
  }

  seller = sign_in(port, "seller")
  run_commands(seller, stock)
  buyer = sign_in(port, "ann")
  var watchers = List<net.Conn>()
  for _ in 0..watcher_count { watchers.push(connect(port)) }
  for watcher in watchers { _ = exchange(watcher, ["WATCH"], "PAUSED 84\n") }

  run_commands(seller, ["START"])
  _ = exchange(watchers[0], [], "TICK 1 84\n")
  claim_and_look_up(buyer, claims)
  sales = sold_lines(exchange(watchers[0], [], "PAUSED 0\n"))
  if sales.size != 10 + 34 or sales.count(line => line.contains(" 3000 ")) != 10 {
    panic("the wrong claims won")
  }

  for watcher in watchers[1..] {
    if sold_lines(exchange(watcher, [], "PAUSED 0\n")) != sales { panic("two screens differ") }
  }

  kill(server)
  restarted = start_server(port, setup)
  latecomer = connect(port)
  if sold_lines(exchange(latecomer, ["WATCH"], "PAUSED 0\n")) != sales { panic("a sale was lost") }
  settle_up(sign_in(port, "seller"), latecomer, sales.size)
  if exec.stop(restarted, :term, 10s) is not :exited(0) { panic("the server didn't stop cleanly") }
}
