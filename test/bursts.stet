// Has a crowd send bursts of requests to the built server, just before a buyer claims with 0.4 s to
// spare. A scene can't show this, since work takes no time there. It needs a limit of 20,000
// open files.
import clock
import net
import tasks
import ./harness {
  Setup, connect, expect_replies, free_port, kill, read_until, readme_rack, run_commands, sign_in,
  sold_lines, start_server,
}

const max_files = 20_000
const crowd_size = 2_000
const burst_size = 1_000
const max_write_size = 64_000  // A socket takes this much without waiting.

fn join_as_guest(port: net.Port) -> net.Conn {
  client = connect(port)
  client.add("OWED\n")
  expect_replies(client, "ERR denied\n")
  client
}

// The connections are shared out among that many buyers, or are all guests if there are none.
fn gather_crowd(port: net.Port, buyer_count: Size) -> List<net.Conn> {
  var crowd = List<net.Conn>()
  for i in 0..crowd_size {
    crowd.push(
      if buyer_count == 0 { join_as_guest(port) } else { sign_in(port, "{i % buyer_count}") }
    )
  }

  crowd
}

fn sleep_until(time: MonotonicTime) { _ = tasks.sleep(time - Clock.monotonic()) }

// The crowd starts to send 0.45 s before the deadline, and Bo sends his lines 0.4 s before it, even
// if this script is still writing the bursts.
fn race(crowd: [net.Conn], burst: Str, bo: net.Conn, lines: Str, deadline: MonotonicTime) {
  sleep_until(deadline - 450ms)
  _ = tasks.all(
    () => for client in crowd {
      client.add(burst)
      _ = tasks.yield_now()
    },
    () => {
      sleep_until(deadline - 400ms)
      bo.add(lines)
    },
  )
}

// Starts the sale, and returns when tick 1 is shown. The seller watches from then on.
fn start_sale(seller: net.Conn, rack: [Text]) -> MonotonicTime {
  run_commands(seller, rack)
  seller.add("WATCH\nSTART\n")
  _ = read_until(seller, text => text.contains("TICK 1 "))
  Clock.monotonic()
}

// Returns the sales of the round that's under way.
fn wait_for_sales(seller: net.Conn) -> List<Text> {
  news = read_until(seller, text => {
    text.cut_text("SOLD").1 is some(rest) and (rest.contains("TICK") or rest.contains("PAUSED"))
  })

  sold_lines(news)
}

fn check_higher_claim_wins(port: net.Port, buyer_count: Size, line: Str, replies: [Str]) {
  server = start_server(port, Setup { buyer_count, max_files })
  crowd = gather_crowd(port, buyer_count)
  (seller, ann, bo) = (sign_in(port, "seller"), sign_in(port, "ann"), sign_in(port, "bo"))
  deadline = start_sale(seller, readme_rack) + 1500ms
  _ = read_until(seller, text => text.contains("TICK 2 "))
  run_commands(ann, ["CLAIM 2 coat 4500"])
  race(crowd, "{line}\n".repeat(burst_size), bo, "CLAIM 1 coat 5000\n", deadline)
  expect_replies(bo, "OK\n")
  if wait_for_sales(seller) != ["SOLD 1 bo 1 coat 5000 coat"] { panic("the wrong claim won") }
  for client in crowd { expect_burst_replies(client, replies) }
  kill(server)
}

// Every request must get one of these replies. They come in this order, as the sale moves on.
fn expect_burst_replies(client: net.Conn, replies: [Str]) {
  text = read_until(client, text => replies.sum(reply => text.count(reply)) >= burst_size)
  if text != replies.map(reply => reply.repeat(text.count(reply))).join("")
      or replies.sum(reply => text.count(reply)) != burst_size {
    panic("a burst got the wrong replies: {text.first_bytes(60)}")
  }
}

fn check_whole_rack_is_won(port: net.Port) {
  server = start_server(port, Setup { max_files })
  crowd = gather_crowd(port, 0)
  (seller, bo) = (sign_in(port, "seller"), sign_in(port, "bo"))
  deadline = start_sale(seller, List.filled_by(64, i => "GARMENT g{i} 1000 500 100")) + 1500ms
  claims = List.filled_by(64, i => "CLAIM 1 g{i} 1000\n").join("")
  race(crowd, "OWED\n".repeat(burst_size), bo, claims, deadline)
  expect_replies(bo, "OK\n".repeat(64))
  _ = wait_for_sales(seller)
  bo.add("BILL bo 0\n")
  if not read_until(bo, text => text.has('\n')).starts_with("OK 64 64000\n") {
    panic("Bo didn't win the whole rack")
  }

  for client in crowd { expect_burst_replies(client, ["ERR denied\n"]) }
  kill(server)
}

// The longest names and prices make the claims on a full rack as large as they can be.
const price = 1_000_000_000_000

fn long_name(i: Int) -> Text { "{i}".pad_start(32, 'x') }

// Every kind of request that a guest or a buyer can repeat, and the longest line.
const requests: List<Text> = [
  "WATCH",
  "OWED",
  "CLAIMS",
  "SALES 0",
  "BILL 0 0",
  "BUYER",
  "CLAIM 1 hat 999",
  "CLAIM 1 {long_name(0)} {price}",
  "PAID{" 1".repeat(2_046)}",
]

// Bo asks for his bill, and then claims all 84 offers in the same write.
fn are_claims_taken(port: net.Port, buyer_count: Size, burst: Str) -> Bool {
  flags: List<Text> = ["--tick", "500ms", "--lag", "0s"]
  server = start_server(port, Setup { flags, buyer_count, max_files })
  crowd = gather_crowd(port, buyer_count)
  (seller, bo) = (sign_in(port, "seller"), sign_in(port, "bo"))
  parts = List.filled_by(64, i => long_name(i)).join(" ")
  rack = List.filled_by(64, i => "GARMENT {long_name(i)} {price} 0 1")
    + List.filled_by(20, i => "BUNDLE {long_name(64 + i)} 0 {parts}")
  claims =
    List.filled_by(84, i => "CLAIM 1 {long_name(i)} {if i < 64 { price } else { 64 * price }}\n")
  race(crowd, burst, bo, "BILL bo 0\n" + claims.join(""), start_sale(seller, rack) + 500ms)
  replies = read_until(bo, text => text.count("\n") >= 85)
  kill(server)
  replies == "OK 0 0\n" + "OK\n".repeat(84)
}

// The crowd is guests, a few buyers or a buyer for each connection. Its bursts may be too short to
// tell from what a buyer might really send, and README.md limits how many buyers can do that.
fn check_every_kind_of_burst(port: net.Port) {
  var late_count = 0
  for request in requests {
    for (buyer_count, count) in [(0, burst_size), (125, 90), (crowd_size, burst_size)] {
      burst = "{request}\n".repeat(min(count, max_write_size / request.size))
      if are_claims_taken(port, buyer_count, burst) { continue }
      Log.line("late after {request.first_bytes(20)} from a crowd with {buyer_count} buyers")
      late_count += 1
    }
  }

  if late_count > 0 { panic("a burst made a claim late") }
}

fn main() {
  port = free_port()
  check_higher_claim_wins(port, 0, "OWED", ["ERR denied\n"])
  check_higher_claim_wins(port, 125, "CLAIMS", ["OK 0\n"])
  check_higher_claim_wins(port, 125, "SALES 0", ["OK 0\n", "OK 1\nSALE 1 bo 1 coat 5000 coat\n"])
  check_higher_claim_wins(port, 125, "CLAIM 1 hat 999", ["ERR price\n", "ERR expired\n"])
  check_whole_rack_is_won(port)
  check_every_kind_of_burst(port)
}
