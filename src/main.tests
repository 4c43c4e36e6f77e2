// These tests run the real main on a simulated network, disk and clock.
import json
import tasks
import server/scenarios {
  checkpoint, close, kill, power_loss, send_sigterm, set_disk_fault, start, wait, write_bytes,
  write_bytes_until, write_file,
}

with scenarios

fn token(name: Str) -> Text { "the-secret-token-of-{name}" }

fn with_server(scene: fn()) {
  buyers = ["ann", "bo", "cy"].map(name => "{name}:{token(name)}").join(",")
  settings = [
    "SELLER_TOKEN={token("seller")}",
    "BUYER_TOKENS={buyers}",
    "--listen",
    "127.0.0.1:8090",
  ]
  scenarios.run(main, settings: settings.map(setting => setting[..]), scene)
}

// Sends a line on the named connection, which stays open, and returns the reply.
fn send(connection: Str, line: Str) -> Text {
  write_bytes(connection, "{line}\n", 5s).bytes().utf8_lossy().trim_end()
}

fn sign_in_line(name: Str) -> Text {
  "{if name == "seller" { "SELLER" } else { "BUYER" }} {token(name)}"
}

fn sign_in_on(connection: Str, name: Str) { expect send(connection, sign_in_line(name)) == "OK" }

// Signs in on the connection of the same name.
fn sign_in(name: Str) { sign_in_on(name, name) }

fn reconnect(name: Str) {
  close(name)
  sign_in(name)
}

// Returns what has arrived on the connection, or arrives in the next 100 ms.
fn receive(connection: Str) -> Text { write_bytes(connection, "", 100ms).bytes().utf8_lossy() }

// Reads until `expected` has arrived, and returns all that did.
fn receive_until(connection: Str, expected: Str) -> Text {
  write_bytes_until(connection, "", 10s, reply => reply.contains(expected)).bytes().utf8_lossy()
}

fn stock(lines: [Str]) {
  sign_in("seller")
  for line in lines { expect send("seller", line) == "OK" }
}

test "prices fall to the floor on every screen" {
  with_server(() => {
    stock(["GARMENT coat 5000 4200 500", "GARMENT hat 1000 100 100", "SET pair 10 coat hat"])
    paused = "PAUSED 3\nOFFER coat 5000 coat\nOFFER hat 1000 hat\nOFFER pair 5400 coat hat"
    for screen in ["a", "b"] { expect send(screen, "WATCH") == "OK\n{paused}" }

    expect send("seller", "START") == "OK"
    wait(2s)
    for screen in ["a", "b"] {
      expect receive(screen) == """
        TICK 1 3
        OFFER coat 5000 coat
        OFFER hat 1000 hat
        OFFER pair 5400 coat hat
        TICK 2 3
        OFFER coat 4500 coat
        OFFER hat 900 hat
        OFFER pair 4860 coat hat
        TICK 3 3
        OFFER coat 4200 coat
        OFFER hat 800 hat
        OFFER pair 4500 coat hat

        """
    }
  })
}

const readme_rack = [
  "GARMENT coat 5000 3000 500",
  "GARMENT hat 1000 500 100",
  "GARMENT scarf 2000 1000 100",
  "BUNDLE winter 10 coat hat scarf",
  "SET pair 5 coat hat",
]

// Signs in the buyers and starts the sale, with "screen" watching. Tick 1 is 100 ms old when this
// returns.
fn start_sale() {
  stock(readme_rack)
  for name in ["ann", "bo", "cy"] { sign_in(name) }
  _ = send("screen", "WATCH")
  expect send("seller", "START") == "OK"
}

// Call this straight after `start_sale`, once the disk has been made slow. It returns 0.2 s into
// the save of tick 2, when tick 1 has 0.3 s left. A claim that's sent then has to wait for the
// disk.
fn catch_tick_2_being_saved() { wait(1100ms) }

// The time is one that `checkpoint().at` would give.
fn wait_until_ms(time: Int) { wait(Duration.from_ms(time - checkpoint().at)) }

fn sold_lines(text: Str) -> List<Text> {
  text.lines().filter(line => line.starts_with("SOLD")).map(line => line)
}

test "everyone sees the same winner, a repriced bundle and a withdrawn set, even if they come late" {
  with_server(() => {
    start_sale()
    _ = send("early", "WATCH")
    _ = send("ann", "WATCH")
    expect send("ann", "CLAIM 1 coat 5000") == "OK"

    news = """
      SOLD 1 ann 1 coat 5000 coat
      TICK 3 3
      OFFER hat 800 hat
      OFFER scarf 1800 scarf
      OFFER winter 2340 hat scarf
      """
    for screen in ["early", "ann"] { expect receive_until(screen, "TICK 3").ends_with("{news}\n") }
    expect send("late", "WATCH") == "OK\n{news}"
    expect send("bo", "CLAIM 2 coat 4500") == "ERR expired"
    expect send("bo", "CLAIM 3 pair 4560") == "ERR missing"
  })
}

test "a claim is refused unless a buyer quotes a live tick's price" {
  with_server(() => {
    start_sale()
    for client in ["visitor", "seller"] { expect send(client, "CLAIM 1 coat 5000") == "ERR denied" }
    expect send("ann", "CLAIM 2 coat 4500") == "ERR unissued"
    expect send("ann", "CLAIM 1 coat 4500") == "ERR price"
    wait(1s)
    expect send("ann", "CLAIM 1 coat 5000") == "ERR expired"
    wait(5s)
    expect sold_lines(send("late", "WATCH")).is_empty()
  })
}

fn restart_with(flags: List<Text>) { start(["--listen", "127.0.0.1:8090"] + flags) }

test "a tick can be quoted for just as long as --tick and --lag say" {
  (tick, lag) = each((1s, 0s), (1s, 2s), (200ms, 700ms), (3s, 10s))
  with_server(() => {
    restart_with(["--tick", "{tick}", "--lag", "{lag}"])
    start_sale()
    wait(tick + lag - 150ms)

    // This one has 50 ms to spare.
    expect send("ann", "CLAIM 1 coat 5000") == "OK"
    expect send("bo", "CLAIM 1 winter 7200") == "ERR expired"
    wait(tick + lag)
    expect sold_lines(send("late", "WATCH")) == ["SOLD 1 ann 1 coat 5000 coat"]
  })
}

test "prices fall as often as --tick says, whatever --lag is" {
  with_server(() => {
    restart_with(["--tick", "400ms", "--lag", each("0s", "10s")])
    start_sale()
    wait(2s)
    expect send("late", "WATCH").starts_with("OK\nTICK 6 5\n")
  })
}

test "the server won't start with a --tick or a --lag that's out of range" {
  with_server(() => {
    kill()
    since = checkpoint()
    restart_with([each("--tick=49ms", "--tick=61s", "--lag=-1ms", "--lag=10001ms")])
    expect since.exit_codes() == [2]
  })
}

test "buyers who claim at once are settled for the most money, whatever order they arrive in" {
  with_server(() => {
    start_sale()
    claims = [
      ("ann", "CLAIM 1 winter 7200"),
      ("bo", "CLAIM 1 pair 5700"),
      ("cy", "CLAIM 1 scarf 2000"),
    ]
    replies = simulate(only: [], () => tasks.map(claims, ((name, line)) => send(name, line)))
    expect replies == ["OK", "OK", "OK"]
    wait(3s)
    expect send("late", "WATCH")
      == "OK\nSOLD 1 bo 1 pair 5700 coat hat\nSOLD 2 cy 1 scarf 2000 scarf\nPAUSED 0"
  })
}

test "of buyers who claim one garment at once, exactly one gets it" {
  with_server(() => {
    start_sale()
    simulate(only: [], () => {
      _ = tasks.map(["ann", "bo", "cy"], name => send(name, "CLAIM 1 coat 5000"))
      wait(3s)
    })

    expect sold_lines(send("late", "WATCH")) is [line] and line.ends_with(" 1 coat 5000 coat")
  })
}

// Ann and Bo tie for 40 garments, on a server that starts with an empty folder.
fn sales_after_ties(folder: Str) -> List<Text> {
  restart_with(["--data", folder])
  for name in ["seller", "ann", "bo"] { sign_in(name) }
  _ = send("seller", List.filled_by(40, i => "GARMENT g{i} 5 5 0\n").join("") + "START")
  claims = List.filled_by(40, i => "CLAIM 1 g{i} 5").join("\n")
  for name in ["ann", "bo"] { _ = send(name, claims) }
  wait(3s)
  news = send("ann", "WATCH")
  for name in ["seller", "ann", "bo"] { close(name) }
  sold_lines(news)
}

test "nobody can rehearse the ties on a server of their own" {
  with_server(() => {
    rehearsal = sales_after_ties("rehearsal")
    evening = sales_after_ties("evening")
    expect rehearsal.size == 40 and evening.size == 40
    expect rehearsal != evening
  })
}

test "a rack is only cleared once its claims are settled, and its sales stay on record" {
  with_server(() => {
    start_sale()
    expect send("seller", "CLEAR") == "ERR running"
    expect send("seller", "PAUSE\nCLEAR") == "OK\nERR running"
    expect send("ann", "CLAIM 1 coat 5000") == "OK"
    wait(2s)

    for line in ["CLEAR", "GARMENT coat 700 700 0", "START"] { expect send("seller", line) == "OK" }
    expect send("late", "WATCH") == "OK\nTICK 2 1\nOFFER coat 700 coat"
    expect send("bo", "CLAIM 2 coat 700") == "OK"
    wait(3s)

    expect send("seller", "SALES 0")
      == "OK 2\nSALE 1 ann 1 coat 5000 coat\nSALE 2 bo 2 coat 700 coat"
    expect send("ann", "SALES 1") == "OK 1\nSALE 2 bo 2 coat 700 coat"
    expect send("ann", "SALES 9223372036854775807") == "OK 0"
    expect send("visitor", "SALES 0") == "ERR denied"
  })
}

test "each sale is announced once to every watcher, over several rounds and racks" {
  with_server(() => {
    start_sale()
    expect sold_lines(send("early", "WATCH")).is_empty()
    expect send("ann", "CLAIM 1 hat 1000\nCLAIM 1 hat 1000") == "OK\nOK"
    wait(2300ms)
    expect send("bo", "CLAIM 3 winter 5220") == "OK"
    wait(3s)
    for line in ["CLEAR", "GARMENT hat 700 700 0", "GARMENT tie 300 300 0", "START"] {
      expect send("seller", line) == "OK"
    }

    expect send("cy", "CLAIM 5 tie 300") == "OK"
    wait(3s)

    sales: List<Text> = [
      "SOLD 1 ann 1 hat 1000 hat",
      "SOLD 2 bo 3 winter 5220 coat scarf",
      "SOLD 3 cy 5 tie 300 tie",
    ]
    expect sold_lines(receive("early")) == sales
    expect sold_lines(send("late", "WATCH")) == sales[2..]

    // Asking again repeats nothing.
    for screen in ["early", "late"] { expect sold_lines(send(screen, "WATCH")).is_empty() }
  })
}

test "a pause stops the prices, and a quiet watcher stays connected" {
  with_server(() => {
    stock([])
    expect send("seller", "START") == "ERR empty"
    for line in ["GARMENT coat 5000 0 500", "START", "PAUSE"] {
      expect send("seller", line) == "OK"
    }

    expect send("screen", "WATCH") == "OK\nTICK 1 1\nOFFER coat 5000 coat"
    wait(6m)
    expect receive("screen") == "PAUSED 1\nOFFER coat 4500 coat\n"
    expect receive("seller") == "BYE idle\n"

    reconnect("seller")
    expect send("seller", "START") == "OK"
    expect receive("screen") == "TICK 2 1\nOFFER coat 4500 coat\n"
  })
}

test "after a restart the sale is paused, and its prices and tick numbers carry on" {
  with_server(() => {
    stock(["GARMENT coat 5000 0 500", "START"])
    wait(1s)
    power_loss()
    start([])
    wait(5s)
    expect send("screen", "WATCH") == "OK\nPAUSED 1\nOFFER coat 4000 coat"
    reconnect("seller")
    expect send("seller", "START") == "OK"
    expect receive("screen") == "TICK 3 1\nOFFER coat 4000 coat\n"
  })
}

test "a shutdown doesn't wait for watchers" {
  with_server(() => {
    stock(["GARMENT coat 5000 0 500", "START"])
    _ = send("screen", "WATCH")
    since = checkpoint()
    send_sigterm()
    expect since.exit_codes() == [0] and checkpoint().at - since.at < 1000
    expect receive_until("screen", "BYE").ends_with("BYE stopping\n")
  })
}

test "a garment stays on the rack through a power failure" {
  with_server(() => {
    sign_in("seller")
    expect send("seller", "GARMENT coat 5000 3000 500") == "OK"
    power_loss()
    start([])
    reconnect("seller")
    expect send("seller", "GARMENT coat 5000 3000 500") == "ERR exists"
  })
}

test "only the seller runs the sale" {
  with_server(() => {
    sign_in("ann")
    for client in ["ann", "visitor"] {
      for line in [
        "GARMENT coat 5000 3000 500",
        "BUNDLE b 5 coat hat",
        "SET s 5 coat hat",
        "START",
        "PAUSE",
        "CLEAR",
      ] {
        expect send(client, line) == "ERR denied"
      }
    }
  })
}

test "a wrong token closes the connection" {
  with_server(() => {
    for line in ["SELLER guess", "SELLER {token("ann")}", "BUYER {token("seller")}"] {
      reply = write_bytes(line, "{line}\nGARMENT coat 5000 3000 500\n", 1s)
      expect reply.bytes() == "ERR token\n"
      expect reply.is_closed()
    }
  })
}

test "the server won't start if a buyer has a bad name or the seller's token" {
  with_server(() => {
    kill()
    since = checkpoint()
    start(["BUYER_TOKENS={each("ann lee:{token("ann")}", "ann:{token("seller")}")}"])
    expect since.exit_codes() == [2]
  })
}

test "a line that isn't a command closes the connection, and the lines after it aren't run" {
  with_server(() => {
    sign_in("seller")
    reply = write_bytes("seller", "HELLO\nGARMENT coat 5000 3000 500\n", 1s)
    expect reply.bytes() == "ERR unknown\n"
    expect reply.is_closed()
    reconnect("seller")
    expect send("seller", "GARMENT coat 5000 3000 500") == "OK"
  })
}

test "a line that's too long closes the connection" {
  with_server(() => {
    expect send("stranger", "GARMENT {"x".repeat(5_000)}") == "BYE too_long"
  })
}

// ## Settling up

const show_news: List<Text> = [
  "SOLD 1 ann 1 coat 5000 coat",
  "SOLD 2 bo 1 hat 1000 hat",
  "SOLD 3 ann 3 scarf 1800 scarf",
]

// Sells out README.md's rack. The last tick is 4.
fn play_show() {
  start_sale()
  expect send("ann", "CLAIM 1 coat 5000") == "OK"
  expect send("bo", "CLAIM 1 hat 1000") == "OK"
  first_round = receive_until("screen", "TICK 3")
  expect send("ann", "CLAIM 3 scarf 1800") == "OK"
  expect sold_lines(first_round + receive_until("screen", "PAUSED 0")) == show_news
}

// The same show, as it was saved by the last version that had no payments.
const old_show: [(Str, [u8])] = embed "old_show/"

fn open_old_show() {
  for (name, contents) in old_show { write_file("old/{name}", contents) }
  restart_with(["--data", "old"])
  for name in ["seller", "ann", "bo"] { sign_in(name) }
  expect sold_lines(send("screen", "WATCH")) == show_news
}

test "after a show, the seller sees what everyone owes, and a buyer sees just their own bill" {
  is_old = each(false, true)
  with_server(() => {
    if is_old { open_old_show() } else { play_show() }
    expect send("seller", "OWED") == "OK 2\nOWES ann 6800 2\nOWES bo 1000 1"
    for client in ["ann", "seller"] {
      expect send(client, "BILL ann 0")
        == "OK 2 6800\nDUE 1 ann 1 coat 5000 coat\nDUE 3 ann 3 scarf 1800 scarf"
      expect send(client, "BILL ann 1") == "OK 1 6800\nDUE 3 ann 3 scarf 1800 scarf"
      expect send(client, "BILL ann 9223372036854775807") == "OK 0 6800"
    }

    expect send("seller", "BILL zed 0") == "OK 0 0"
    for client in ["bo", "guest"] {
      for line in ["BILL ann 0", "BILL zed 0", "OWED", "PAID 2", "UNPAID 2", "CANCEL 2"] {
        expect send(client, line) == "ERR denied"
      }
    }
  })
}

test "the seller marks sales as paid or unpaid, all or none, and nobody else can tell" {
  with_server(() => {
    play_show()
    sales = send("bo", "SALES 0")
    expect send("seller", "PAID 1 9") == "ERR missing"
    expect send("ann", "BILL ann 3") == "OK 0 6800"
    expect send("seller", "PAID 1 1 2") == "OK"
    expect send("seller", "OWED") == "OK 1\nOWES ann 1800 1"
    expect send("seller", "CANCEL 1") == "ERR paid"
    expect send("seller", "CANCEL 0") == "ERR missing"
    expect send("bo", "SALES 0") == sales
    expect send("late", "WATCH") == "OK\n{show_news.join("\n")}\nPAUSED 0"

    expect send("seller", "UNPAID 1 3") == "OK"
    expect send("ann", "BILL ann 3") == "OK 0 6800"
    for line in ["PAID", "PAID one", "CANCEL 1 3"] { expect send("seller", line) == "ERR bad" }
    expect send("bo", "SALES 0") == sales
    expect receive("screen") == ""
  })
}

test "a sale can be marked when a garment of the same name has a higher floor on the next rack" {
  with_server(() => {
    play_show()
    for line in ["CLEAR", "GARMENT hat 9000 8000 0", "PAID 2", "UNPAID 2"] {
      expect send("seller", line) == "OK"
    }
  })
}

test "a bill covers every rack, a hundred sales at a time" {
  with_server(() => {
    for name in ["seller", "ann"] { sign_in(name) }
    for at, count in [64, 64, 2] {
      garments = List.filled_by(count, i => "GARMENT g{i} 100 100 0\n").join("")
      _ = send("seller", "CLEAR\n{garments}START\nPAUSE")
      _ = send("ann", List.filled_by(count, i => "CLAIM {at + 1} g{i} 100").join("\n"))
      wait(2s)
    }

    expect send("seller", "PAID 1") == "OK"
    due = List.filled_by(130, i => "DUE {i + 1} ann {i / 64 + 1} g{i % 64} 100 g{i % 64}")
    expect send("ann", "BILL ann 0") == "OK 100 12900\n" + due[1..101].join("\n")
    expect send("ann", "BILL ann 101") == "OK 29 12900\n" + due[101..].join("\n")
  })
}

// ## Canceling

test "a canceled sale's garments and bundles go back on sale, and that outlasts a restart" {
  with_server(() => {
    play_show()
    expect send("seller", "CANCEL 1") == "OK"
    expect receive("screen") == "CANCELED 1\nPAUSED 1\nOFFER coat 5000 coat\n"
    expect send("seller", "CANCEL 2") == "OK"
    wait(5s)
    expect receive("screen") == """
      CANCELED 2
      PAUSED 4
      OFFER coat 5000 coat
      OFFER hat 1000 hat
      OFFER winter 5400 coat hat
      OFFER pair 5700 coat hat

      """
    expect send("seller", "PAID 3 1 9") == "ERR canceled"
    expect send("seller", "UNPAID 3 9 1") == "ERR missing"
    expect send("ann", "BILL ann 0") == "OK 1 1800\nDUE 3 ann 3 scarf 1800 scarf"
    expect send("seller", "SALES 0") == """
      OK 3
      VOID 1 ann 1 coat 5000 coat
      VOID 2 bo 1 hat 1000 hat
      SALE 3 ann 3 scarf 1800 scarf
      """

    expect send("seller", "START") == "OK"
    expect send("bo", "CLAIM 5 pair 5700") == "OK"
    resale = "SOLD 4 bo 5 pair 5700 coat hat\nPAUSED 0"
    expect receive_until("screen", "PAUSED").ends_with("{resale}\n")
    expect send("seller", "CANCEL 1") == "OK"
    expect receive("screen") == ""

    expect send("seller", "PAID 3") == "OK"
    kill()
    start([])
    expect send("late", "WATCH") == "OK\n{show_news.join("\n")}\nCANCELED 1\nCANCELED 2\n{resale}"
    reconnect("seller")
    expect send("seller", "OWED") == "OK 1\nOWES bo 5700 1"
  })
}

// Ann wins the coat, and the seller cancels that 600 ms into tick 3. This returns when tick 3 came.
fn cancel_during_tick_3() -> Int {
  start_sale()
  expect send("ann", "CLAIM 1 coat 5000") == "OK"
  expect receive_until("screen", "TICK 3").ends_with("OFFER winter 2340 hat scarf\n")
  shown_at = checkpoint().at - 100
  wait(500ms)
  expect send("seller", "CANCEL 1") == "OK"
  expect send("ann", "CLAIM 3 coat 5000") == "ERR missing"
  shown_at
}

// Watchers must get only the cancellation until tick 3 expires. This returns what they get then.
fn news_after_tick_3(shown_at: Int) -> Text {
  wait_until_ms(shown_at + 1350)
  expect receive("screen") == "CANCELED 1\n"
  receive("screen")
}

test "a tick that's out when a sale is canceled can still be won, and the sale goes on" {
  with_server(() => {
    shown_at = cancel_during_tick_3()
    expect send("bo", "CLAIM 3 winter 2340") == "OK"
    expect news_after_tick_3(shown_at)
      == "SOLD 2 bo 3 winter 2340 hat scarf\nTICK 4 1\nOFFER coat 5000 coat\n"
  })
}

test "garments that are put back during a sale join the prices that have fallen" {
  with_server(() => {
    expect news_after_tick_3(cancel_during_tick_3()) == """
      TICK 4 5
      OFFER coat 5000 coat
      OFFER hat 700 hat
      OFFER scarf 1700 scarf
      OFFER winter 6660 coat hat scarf
      OFFER pair 5415 coat hat

      """
    expect receive_until("screen", "TICK").starts_with("TICK 5 5\nOFFER coat 4500 coat\n")
  })
}

test "canceling a sale from a rack that was cleared only takes it off the bill" {
  with_server(() => {
    play_show()
    for line in ["CLEAR", "GARMENT coat 900 500 100", "START"] {
      expect send("seller", line) == "OK"
    }

    expect send("bo", "CLAIM 5 coat 900") == "OK"
    _ = receive_until("screen", "SOLD 4 bo 5 coat 900 coat\nPAUSED 0")
    expect send("seller", "CANCEL 1") == "OK"
    expect send("seller", "START") == "ERR empty"
    expect receive("screen") == ""

    start(["BUYER_TOKENS=bo:{token("bo")}"])
    reconnect("seller")
    expect send("seller", "OWED") == "OK 2\nOWES ann 1800 1\nOWES bo 1900 2"
    expect send("late", "WATCH") == "OK\nSOLD 4 bo 5 coat 900 coat\nPAUSED 0"
  })
}

test "a garment from before there were payments starts again from the price that was saved then" {
  with_server(() => {
    open_old_show()
    for line in ["CANCEL 1", "START"] { expect send("seller", line) == "OK" }
    expect receive("screen").starts_with("CANCELED 1\nPAUSED 1\nOFFER coat 3000 coat\n")
    wait(3s)  // The hat was saved at 600, and ticks lower that even though it's sold.

    restart_with(["--data", "old"])
    reconnect("seller")
    expect send("seller", "CANCEL 2") == "OK"
    expect send("late", "WATCH").contains("\nOFFER hat 600 hat\n")
  })
}

test "a tie for a garment that was put back is drawn afresh" {
  set_time_limit(120s)
  with_server(() => {
    stock(["GARMENT coat 5000 3000 500"])
    for name in ["ann", "bo"] { sign_in(name) }
    for round in 1..=60 {
      expect send("seller", "START") == "OK"
      for name in ["ann", "bo"] { expect send(name, "CLAIM {2 * round - 1} coat 5000") == "OK" }
      wait(2500ms)
      expect send("seller", "CANCEL {round}") == "OK"
    }

    sales = send("seller", "SALES 0")
    expect sales.contains(" ann ") and sales.contains(" bo ")
    expect send("seller", "OWED") == "OK 0"
  })
}

test "a sale that's marked and canceled at once is either paid or put back, and only once" {
  with_server(() => {
    play_show()
    requests = [("a", "PAID 1"), ("b", "CANCEL 1"), ("c", "CANCEL 1")]
    for (name, _) in requests { sign_in_on(name, "seller") }
    replies = simulate(only: [], () => tasks.map(requests, ((name, line)) => send(name, line)))
    expect (replies, receive("screen"))
      == if replies[0] == "OK" {
        (["OK", "ERR paid", "ERR paid"], "")
      } else {
        (["ERR canceled", "OK", "OK"], "CANCELED 1\nPAUSED 1\nOFFER coat 5000 coat\n")
      }
  })
}

test "whatever fails, a cancellation is saved whole or not at all, and is kept if it got OK" {
  set_time_limit(120s)
  with_server(() => {
    start_sale()
    expect send("ann", "CLAIM 1 coat 5000") == "OK"
    _ = receive_until("screen", "TICK 3")
    expect send("seller", "PAUSE") == "OK"  // The coat has to wait for tick 3, and then can't fall.
    (reply, announced) = simulate(() => (send("seller", "CANCEL 1"), receive("screen")))

    power_loss()
    start([])
    reconnect("seller")
    welcome = send("after", "WATCH")
    news = welcome.trim_prefix("OK\nSOLD 1 ann 1 coat 5000 coat\n")
    if send("seller", "OWED") == "OK 0" {
      expect news.starts_with("CANCELED 1\nPAUSED 5\nOFFER coat 5000 coat\n")
    } else {
      expect news.starts_with("PAUSED 3\nOFFER hat ")
      expect reply != "OK" and not announced.contains("CANCELED")
    }
  })
}

test "whatever fails, sales are marked all or none, and stay so if that got OK" {
  set_time_limit(120s)
  with_server(() => {
    play_show()
    reply = simulate(() => send("seller", "PAID 1 2"))

    power_loss()
    start([])
    reconnect("seller")
    owed = send("seller", "OWED")
    expect owed == "OK 1\nOWES ann 1800 1"
      or (owed == "OK 2\nOWES ann 6800 2\nOWES bo 1000 1" and reply != "OK")
  })
}

fn events_in(text: Str) -> List<Text> {
  text.lines()
    .filter(line => line.starts_with("SOLD") or line.starts_with("CANCELED"))
    .map(line => line)
}

// Returns the number of the tick whose board begins on the second line.
fn tick_after_first_line(text: Str) -> Text { text.lines()[1].words().list()[1] }

// Runs a sale until "stalled", who watches but doesn't read, can be sent no more. Ann then watches
// too, and this returns the tick that she's shown. By then the prices are at their floors.
fn stall_a_watcher() -> Text {
  start_sale()
  names = List.filled_by(60, i => "{i}".pad_start(32, 'x'))
  _ = send("seller", names.map(name => "GARMENT {name} 9 9 0").join("\n"))
  _ = send("stalled", "WATCH")
  wait(20s)  // That's more boards than its socket can hold.
  tick_after_first_line(send("ann", "WATCH"))
}

test "a watcher that stops reading later gets every sale and cancellation, in order" {
  with_server(() => {
    tick = stall_a_watcher()
    expect send("ann", "CLAIM {tick} coat 3000\nCLAIM {tick} hat 500") == "OK\nOK"
    _ = receive_until("ann", "SOLD")
    expect send("seller", "CANCEL 2") == "OK"
    next_tick = tick_after_first_line(receive_until("ann", "TICK"))
    expect send("ann", "CLAIM {next_tick} hat 1000") == "OK"
    _ = receive_until("ann", "SOLD")
    expect send("seller", "PAUSE\nCANCEL 3\nCANCEL 1") == "OK\nOK\nOK"
    wait(3s)
    expect send("seller", "CLEAR") == "OK"

    expect events_in(receive_until("stalled", "PAUSED 0")) == [
      "SOLD 1 ann {tick} coat 3000 coat",
      "SOLD 2 ann {tick} hat 500 hat",
      "CANCELED 2",
      "SOLD 3 ann {next_tick} hat 1000 hat",
      "CANCELED 3",
      "CANCELED 1",
    ]
  })
}

// ## Looking up claims

test "only a buyer may ask for their claims" {
  with_server(() => {
    stock(readme_rack)
    sign_in("ann")
    expect send("ann", "CLAIMS") == "OK 0"
    expect send("ann", "CLAIMS 1") == "ERR bad"
    for client in ["seller", "guest"] { expect send(client, "CLAIMS") == "ERR denied" }
  })
}

test "a buyer's claims are listed on any connection of theirs, until the round is settled" {
  with_server(() => {
    start_sale()
    claims = "CLAIM 1 scarf 2000\nCLAIM 1 pair 5700\nCLAIM 1 coat 5000\nCLAIM 1 hat 999"
    list = """
      OK 3
      CLAIMED 1 coat 5000 coat
      CLAIMED 1 pair 5700 coat hat
      CLAIMED 1 scarf 2000 scarf
      """
    expect send("ann", "{claims}\nCLAIMS") == "OK\nOK\nOK\nERR price\n{list}"
    expect send("bo", "CLAIMS") == "OK 0"

    reconnect("ann")
    wait(1600ms)
    expect send("ann", "CLAIM 1 hat 1000\nCLAIMS") == "ERR expired\n{list}"
    expect sold_lines(receive_until("screen", "PAUSED 0"))
      == ["SOLD 1 ann 1 pair 5700 coat hat", "SOLD 2 ann 1 scarf 2000 scarf"]
    expect send("ann", "CLAIMS") == "OK 0"
    expect send("ann", "BILL ann 0").starts_with("OK 2 7700\n")
  })
}

test "of a buyer's claims for the same garments, only the higher is listed" {
  with_server(() => {
    start_sale()
    wait(950ms)
    expect send("ann", "CLAIM 2 coat 4500\nCLAIMS") == "OK\nOK 1\nCLAIMED 2 coat 4500 coat"
    expect send("ann", "CLAIM 1 coat 5000\nCLAIM 2 coat 4500\nCLAIMS")
      == "OK\nOK\nOK 1\nCLAIMED 1 coat 5000 coat"
    expect send("bo", "CLAIM 2 hat 900\nCLAIMS") == "OK\nOK 1\nCLAIMED 2 hat 900 hat"
  })
}

test "of a buyer's claims for the same garments at one price, only the first is listed" {
  with_server(() => {
    sign_in("ann")
    stock(["GARMENT belt 700 700 0", "START"])
    expect send("ann", "CLAIM 1 belt 700") == "OK"
    wait(1s)
    expect send("ann", "CLAIM 2 belt 700") == "OK"
    expect send("ann", "CLAIMS") == "OK 1\nCLAIMED 1 belt 700 belt"
  })
}

test "two offers of the same garments count as one in a buyer's claims" {
  with_server(() => {
    sign_in("ann")
    stock(readme_rack + ["SET duo 5 hat coat", "SET both 0 hat coat", "START"])
    expect send("ann", "CLAIM 1 pair 5700\nCLAIM 1 duo 5700\nCLAIMS")
      == "OK\nOK\nOK 1\nCLAIMED 1 pair 5700 coat hat"
    expect send("ann", "CLAIM 1 both 6000\nCLAIMS") == "OK\nOK 1\nCLAIMED 1 both 6000 coat hat"
  })
}

test "a claim stays listed as it was made through a cancellation and a pause, but not a restart" {
  with_server(() => {
    start_sale()
    expect send("ann", "CLAIM 1 coat 5000") == "OK"
    expect sold_lines(receive_until("screen", "TICK 3")) == ["SOLD 1 ann 1 coat 5000 coat"]
    expect send("bo", "CLAIM 3 winter 2340") == "OK"
    expect send("seller", "CANCEL 1\nPAUSE") == "OK\nOK"
    expect send("bo", "CLAIMS") == "OK 1\nCLAIMED 3 winter 2340 hat scarf"
    expect send("ann", "CLAIMS") == "OK 0"

    kill()
    start([])
    reconnect("bo")
    expect send("bo", "CLAIMS") == "OK 0"
    expect send("bo", "BILL bo 0") == "OK 0 0"
  })
}

test "a buyer who claims every offer of a full rack gets them all in one reply" {
  garments = List.filled_by(64, i => "g{i.zero_pad(2)}")
  bundles = List.filled_by(20, i => ("b{i.zero_pad(2)}", garments[..i + 2].join(" ")))
  with_server(() => {
    for name in ["seller", "ann"] { sign_in(name) }
    _ = send("seller", garments.map(name => "GARMENT {name} 9 9 0").join("\n"))
    _ = send("seller", bundles.map(((name, parts)) => "BUNDLE {name} 0 {parts}").join("\n"))
    expect send("seller", "START") == "OK"
    var claims = "", list = "OK 84"
    for (offer, parts) in bundles + garments.map(name => (name, name)) {
      price = 9 * parts.words().count()
      claims = "CLAIM 1 {offer} {price}\n{claims}"
      list.add("\nCLAIMED 1 {offer} {price} {parts}")
    }

    expect send("ann", "{claims}CLAIMS") == "OK\n".repeat(84) + list
  })
}

test "a list of claims is for whoever was signed in when it was asked for" {
  with_server(() => {
    start_sale()
    expect send("ann", "CLAIM 1 coat 5000\nCLAIMS\n{sign_in_line("bo")}\nCLAIMS")
      == "OK\nOK 1\nCLAIMED 1 coat 5000 coat\nOK\nOK 0"
  })
}

test "a buyer who reconnects is told of a claim that was waiting for the disk, and a rival isn't" {
  with_server(() => {
    start_sale()
    set_disk_fault(:slow(2s))
    catch_tick_2_being_saved()
    _ = write_bytes("ann", "CLAIM 1 coat 5000\n", 1ms)
    reconnect("ann")
    expect write_bytes("ann", "CLAIMS\n", 100ms).bytes() == ""
    expect write_bytes("bo", "CLAIMS\n", 100ms).bytes() == "OK 0\n"
    expect receive_until("ann", "\n") == "OK 1\nCLAIMED 1 coat 5000 coat\n"
  })
}

test "asking for claims on a slow disk doesn't make the next claim late" {
  with_server(() => {
    start_sale()
    set_disk_fault(:slow(1s))
    catch_tick_2_being_saved()
    asks = "CLAIM 1 coat 5000\n" + "CLAIMS\n".repeat(510) + "CLAIM 1 hat 1000\n"
    _ = write_bytes("ann", asks, 1ms)

    // The hat was claimed after the asking, so it's in just the lists that follow its entry.
    replies = receive_until("ann", "\nOK\n")
    one = "OK 1\nCLAIMED 1 coat 5000 coat\n"
    both = "OK 2\nCLAIMED 1 coat 5000 coat\nCLAIMED 1 hat 1000 hat\n"
    early_count = replies.count(one)
    expect replies == "OK\n{one.repeat(early_count)}{both.repeat(510 - early_count)}OK\n"
    wait(5s)
    expect send("ann", "SALES 0") == "OK 2\nSALE 1 ann 1 coat 5000 coat\nSALE 2 ann 1 hat 1000 hat"
  })
}

test "while a round can't be saved, its claims stay listed" {
  with_server(() => {
    start_sale()
    expect send("ann", "CLAIM 1 coat 5000") == "OK"
    set_disk_fault(each(:full, :error))
    wait(10s)
    expect send("ann", "CLAIMS") == "OK 1\nCLAIMED 1 coat 5000 coat"
    set_disk_fault(:ok)
    wait(5s)
    expect send("ann", "CLAIMS\nBILL ann 0") == "OK 0\nOK 1 5000\nDUE 1 ann 1 coat 5000 coat"
  })
}

test "buyers who claim and ask at once each get their own list, on all of their connections" {
  with_server(() => {
    start_sale()
    sign_in_on("tablet", "ann")
    coat = "CLAIMED 1 coat 5000 coat"
    hat = "CLAIMED 1 hat 1000 hat"
    both = "OK 2\n{coat}\n{hat}"
    claims = [("ann", "coat 5000"), ("tablet", "hat 1000"), ("bo", "coat 5000")]
    replies = simulate(
      only: [],
      () => tasks.map(claims, ((name, quote)) => send(name, "CLAIM 1 {quote}\nCLAIMS")),
    )

    // Whichever of Ann's connections was second has to be told of both claims.
    expect replies[0] == "OK\n{both}" or replies[..2] == ["OK\nOK 1\n{coat}", "OK\n{both}"]
    expect replies[1] == "OK\n{both}" or replies[..2] == ["OK\n{both}", "OK\nOK 1\n{hat}"]
    expect replies[2] == "OK\nOK 1\n{coat}"
    for name in ["ann", "tablet"] { expect send(name, "CLAIMS") == both }
    expect send("cy", "CLAIMS") == "OK 0"
  })
}

// ## Tokens

// The server must exit as for a bad setting. This returns what it printed.
fn refusal_to_start(setting: Str) -> Text {
  kill()
  since = checkpoint()
  start([setting])
  expect since.exit_codes() == [2]
  since.output() + since.log_lines().join("\n")
}

test "the server won't start with a token that can't be sent, and says whose it is" {
  secret = each("a secret that is ok", "secret".repeat(700)[..])
  (prefix, owner) = each(("BUYER_TOKENS=ann:", "ann's"), ("SELLER_TOKEN=", "seller's"))
  with_server(() => {
    message = refusal_to_start("{prefix}{secret}")
    expect message.contains(owner) and not message.contains("secret")
  })
}

test "the server won't start with a token under 16 bytes, and says whose it is" {
  (setting, owner, secret) = each(
    ("SELLER_TOKEN=4821", "seller's", "4821"),
    ("BUYER_TOKENS=ann:a-secret-for-ann,bo:", "bo's", "a-secret-for"),
    ("BUYER_TOKENS=ann:a-secret-for-ann,bo:a-secret-for-bo", "bo's", "a-secret-for"),
  )
  with_server(() => {
    message = refusal_to_start(setting)
    expect message.contains(owner) and not message.contains(secret)
    start(["SELLER_TOKEN={token("seller")}", "BUYER_TOKENS=ann:a-secret-for-ann"])
    expect send("ann", "BUYER a-secret-for-ann") == "OK"
  })
}

test "a token needn't be ASCII" {
  with_server(() => {
    start(["BUYER_TOKENS=ann:un-secret-pour-andré"])
    expect send("ann", "BUYER un-secret-pour-andré") == "OK"
  })
}

// Where a token is given. A buyer's is her second, and comes between other buyers' tokens.
table TokenSource | command: Str | owner: Str {
  seller          | "SELLER"     | "seller's"
  pairs           | "BUYER"      | "ann's"
  object          | "BUYER"      | "ann's"
}

fn TokenSource.setting(self, secret: Str) -> Text {
  (a, b, c) = ("a".repeat(16), "b".repeat(16), "c".repeat(16))
  match self {
    :seller => "SELLER_TOKEN={secret}"
    :pairs => "BUYER_TOKENS=bo:{b},ann:{a},ann:{secret},cy:{c}"
    :object => "BUYER_TOKENS= "
      + json.object().put(b, "bo").put(a, "ann").put(secret, "ann").put(c, "cy").finish()
  }
}

// A request is one line of words, of up to 4,096 bytes. A token has at least 16.
fn check_token(source: TokenSource, secret: Str) {
  request = "{source.command} {secret}"
  setting = source.setting(secret)
  with_server(() => {
    if secret.size >= 16
        and request.size <= 4_096
        and not secret.bytes.any(byte => byte.is_space()) {
      start([setting])
      expect send("owner", request) == "OK"
    } else {
      message = refusal_to_start(setting)
      expect message.contains(source.owner) and not message.contains("secret")
    }
  })
}

table TokenPart | text: Str {
  nothing       | ""
  letter        | "é"
  punctuation   | ":\\'\{}="
  no_break      | "\u{a0}"
  next_line     | "\u{85}"
  space         | " "
  tab           | "\t"
  line_feed     | "\n"
  form_feed     | "\u{c}"
  return_key    | "\r"
}

test "any token either signs in, or stops the server from starting" (
  source: TokenSource,
  parts: [TokenPart; 3],
) {
  check_token(source, parts.map(part => part.text).join("-secret-"))
}

test "a token may hold odd characters, but no ASCII white space" {
  check_token(each(TokenSource.all), "a-secret{each(TokenPart.all).text}a-secret")
}

test "a token of any size signs in exactly if it has 16 bytes, however it's given" {
  head = each("", "é")
  check_token(each(TokenSource.all), head + "secret".repeat(3).first_bytes(each(1..=17)))
}

test "a token may be as long as a request has room for" {
  head = each("secret", "secret-é")
  size = each(4_089, 4_090, 4_091, 20_000)
  check_token(each(TokenSource.all), head + "x".repeat(size - head.size))
}

// ## Places

const watching = "OK\nPAUSED 0"

// The connection must get just these replies, and be closed.
fn expect_last(connection: Str, lines: Str, replies: Str) {
  reply = write_bytes(connection, "{lines}\n", 5s)
  expect reply.bytes().utf8_lossy() == "{replies}\n" and reply.is_closed()
}

fn fill_anns_places() {
  for i in 0..16 { sign_in_on("ann{i}", "ann") }
}

test "once the guests' places are taken, only those who sign in get in" {
  with_server(() => {
    restart_with(["--guests", "2"])
    for guest in ["a", "b"] { expect send(guest, "WATCH") == watching }
    for line in ["WATCH", "START", "SALES 0", "BUYER", "WATCH\n{sign_in_line("ann")}"] {
      expect_last(line, line, "BYE full")
    }

    expect_last("guesser", "BUYER guess", "ERR token")
    expect_last("lost", "HELLO", "ERR unknown")
    expect_last("wordy", "x".repeat(5_000), "BYE too_long")

    sign_in("ann")
    expect send("ann", "WATCH") == watching
    stock(["GARMENT coat 5000 3000 500", "START"])
    for screen in ["a", "b", "ann"] { expect receive(screen).contains("TICK 1 1\n") }
  })
}

test "a guest's place is free once it signs in or hangs up" {
  with_server(() => {
    restart_with(["--guests", "1"])
    expect send("bo", "WATCH") == watching
    sign_in("bo")
    expect send("a", "WATCH") == watching
    expect_last("b", "WATCH", "BYE full")
    close("a")
    expect send("c", "WATCH") == watching
    stock(["GARMENT coat 5000 3000 500"])
    expect receive("bo") == "PAUSED 1\nOFFER coat 5000 coat\n"
  })
}

test "a guest's place is free once the server has ended its connection" {
  with_server(() => {
    restart_with(["--guests", "1"])
    expect_last("lost", "WATCH\nHELLO", "{watching}\nERR unknown")
    expect_last("wordy", "WATCH\n{"x".repeat(5_000)}", "{watching}\nBYE too_long")
    expect send("silent", "START") == "ERR denied"
    wait(301s)
    expect receive("silent") == "BYE idle\n"
    expect send("a", "WATCH") == watching
    expect_last("b", "WATCH", "BYE full")
  })
}

test "with --guests 0, watching takes a token" {
  with_server(() => {
    restart_with(["--guests", "0"])
    expect_last("stranger", "WATCH", "BYE full")
    expect send("ann", "{sign_in_line("ann")}\nWATCH") == "OK\n{watching}"
  })
}

test "--guests takes any whole number from 0 up, and nothing else" {
  with_server(() => {
    restart_with(["--guests", each("100000", "9223372036854775807", "99999999999999999999999")])
    expect send("guest", "WATCH") == watching
    kill()
    since = checkpoint()
    restart_with(["--guests", each("-1", "many", "1.5", "")])
    expect since.exit_codes() == [2]
  })
}

test "a buyer may be signed in on 16 connections, and the seller on more" {
  with_server(() => {
    fill_anns_places()
    expect_last("ann16", sign_in_line("ann"), "BYE full")
    sign_in_on("ann0", "ann")
    sign_in_on("ann1", "bo")
    sign_in_on("ann17", "ann")
    expect_last("ann18", sign_in_line("ann"), "BYE full")
    for i in 0..20 { sign_in_on("seller{i}", "seller") }
  })
}

test "a connection that's turned away is first answered, and its claim stands" {
  with_server(() => {
    fill_anns_places()
    sign_in("bo")
    stock(["GARMENT coat 5000 3000 500", "GARMENT hat 1000 500 100", "START"])
    set_disk_fault(each(:ok, :slow(1s)), optional: true)
    catch_tick_2_being_saved()  // On a sound disk, it's been saved by then.
    expect_last("bo", "CLAIM 1 coat 5000\n{sign_in_line("ann")}\nCLAIM 1 hat 1000", "OK\nBYE full")
    wait(5s)
    expect send("seller", "SALES 0") == "OK 1\nSALE 1 bo 1 coat 5000 coat"
  })
}

test "of those who ask at once for the last place, exactly one gets it" {
  (line, welcome) = each(("WATCH", watching), (sign_in_line("ann")[..], "OK"))
  with_server(() => {
    restart_with(["--guests", "1"])
    fill_anns_places()
    close("ann0")
    replies = simulate(only: [], () => tasks.map(["a", "b", "c"], name => send(name, line)))
    expect replies.sorted() == ["BYE full", "BYE full", welcome]
  })
}

type Move = watch | start | malformed | as_ann | as_bo | as_seller | wrong_token | unknown | hang_up
type Caller = a | b | c | d

// Ann has signed in on 14 other connections, so she has two places left, as do the guests.
test "a request is turned away exactly if it would go over a limit" (moves: [(Caller, Move); 20]) {
  set_time_limit(120s)
  with_server(() => {
    restart_with(["--guests", "2"])
    for i in 0..14 { sign_in_on("ann{i}", "ann") }

    var holders = Map<Caller, Text>()
    for (caller, move) in moves {
      current = holders.get(caller) else "guest"
      (line, holder, reply): (Text, Text, Text) = match move {
        :watch => ("WATCH", current, "OK")
        :start => ("START", current, if current == "seller" { "ERR empty" } else { "ERR denied" })
        :malformed => ("BUYER", current, "ERR bad")
        :as_ann => (sign_in_line("ann"), "ann", "OK")
        :as_bo => (sign_in_line("bo"), "bo", "OK")
        :as_seller => (sign_in_line("seller"), "seller", "OK")
        :wrong_token => ("BUYER guess", "nobody", "ERR token")
        :unknown => ("HELLO", "nobody", "ERR unknown")
        :hang_up => {
          if holders.swap_remove(caller) is not none { close(caller.name) }
          continue
        }
      }

      holders.swap_remove(caller)
      is_over = holder is "guest" | "ann" and holders.count((_, other) => other == holder) == 2
      if is_over or holder == "nobody" {
        expect_last(caller.name, line, if is_over { "BYE full" } else { reply })
        close(caller.name)
      } else {
        expect send(caller.name, line).cut('\n').0 == reply
        holders[caller] = holder
      }
    }
  })
}

// ## Bursts

// test/bursts.stet shows that these don't make a claim late.
test "clients who send bursts at once each get every reply, in order" {
  set_time_limit(120s)
  with_server(() => {
    start_sale()
    sign_in_on("tablet", "ann")
    burst = "BILL ann 0\nBUYER\nOWED\n".repeat(100) + "HELLO\n"
    bills = [("ann", "OK 0 0"), ("tablet", "OK 0 0"), ("bo", "ERR denied"), ("guest", "ERR denied")]
    simulate(only: [], () => _ = tasks.map(bills, ((name, bill)) => {
      reply = write_bytes_until(name, burst, 10s, reply => reply.contains("ERR unknown"))
      expect reply.bytes() == "{bill}\nERR bad\nERR denied\n".repeat(100) + "ERR unknown\n"
    }))
  })
}

// ## Secrets

// Runs a sale on a new server, where Ann sends `anns_lines` during tick 1. Bo watches, and sends
// `bos_lines` every half second. This returns what he has been sent each time, up to `end`.
fn seen_by_bo(
  folder: Str,
  rack: [Str],
  anns_lines: Str,
  bos_lines: Str,
  end: Duration,
) -> List<Text> {
  restart_with(["--data", folder])
  stock(rack)
  for name in ["ann", "bo"] { sign_in(name) }
  var seen: List<Text> = [send("bo", "WATCH")]
  started = checkpoint().at
  expect send("seller", "START") == "OK"
  _ = send("ann", anns_lines)

  // These times fall between the ticks and their expiries, since a scene's own timing wanders by a
  // few milliseconds.
  for ms in 700..end.ms() by 500 {
    wait_until_ms(started + ms)
    seen.push(send("bo", bos_lines))
  }

  for name in ["seller", "ann", "bo"] { close(name) }
  seen
}

// Some of these are taken, and the rest are refused for one reason or another as time goes by.
const probes = "CLAIM 2 coat 4500\nCLAIM 2 winter 6570\nCLAIM 1 coat 4999\nCLAIM 3 hat 800\nSALES 0"

test "a rival can't tell what was claimed, or how often, until the round is settled" {
  with_server(() => {
    many = "CLAIM 1 coat 5000\nCLAIM 1 winter 7200\nCLAIM 1 pair 5700"
    seen = seen_by_bo("one", readme_rack, "CLAIM 1 hat 1000", probes, 2500ms)
    expect seen.size == 5 and seen[4] == "OK\nOK\nERR expired\nERR unissued\nOK 0"
    expect seen_by_bo("many", readme_rack, many, probes, 2500ms) == seen
  })
}

test "a buyer's list of claims doesn't show that a rival has beaten or tied one" {
  asks = "CLAIM 1 hat 1000\nCLAIM 2 coat 4500\nCLAIMS"
  with_server(() => {
    seen = seen_by_bo("apart", readme_rack, "CLAIM 1 scarf 2000", asks, 2500ms)
    expect seen[4].ends_with("OK 2\nCLAIMED 2 coat 4500 coat\nCLAIMED 1 hat 1000 hat")
    rivals = "CLAIM 1 coat 5000\nCLAIM 1 hat 1000"
    expect seen_by_bo("beaten", readme_rack, rivals, asks, 2500ms) == seen
  })
}

test "asking for claims changes no tick and no sale" {
  with_server(() => {
    claims = "CLAIM 1 hat 1000\nCLAIM 2 coat 4500"
    quiet = seen_by_bo("quiet", readme_rack, "CLAIM 1 coat 5000", claims, 5s)
    asking = seen_by_bo("asking", readme_rack, "CLAIM 1 coat 5000\nCLAIMS", "{claims}\nCLAIMS", 5s)
    expect sold_lines(quiet.join("\n"))
      == ["SOLD 1 ann 1 coat 5000 coat", "SOLD 2 bo 1 hat 1000 hat"]
    expect asking[0] == quiet[0] and asking.size == quiet.size
    for at in 1..quiet.size { expect asking[at].starts_with("{quiet[at]}\nOK ") }
  })
}

test "a rival can't tell that there was a claim until a tick is held back" {
  with_server(() => {
    seen = seen_by_bo("none", readme_rack, "SALES 0", probes, 2s)
    expect seen_by_bo("one", readme_rack, "CLAIM 1 coat 5000", probes, 2s) == seen
  })
}

// The owner accepts this.
test "a rival who sees that a tick is held back can still claim on the last one" {
  with_server(() => {
    start_sale()
    expect send("ann", "CLAIM 1 coat 5000") == "OK"
    wait(1900ms)
    expect send("bo", "WATCH").starts_with("OK\nTICK 2 ")
    expect send("bo", "CLAIM 2 winter 6570") == "OK"
    expect sold_lines(receive_until("bo", "SOLD")) == ["SOLD 1 bo 2 winter 6570 coat hat scarf"]
  })
}

test "a buyer can't tell where the floors are until a price reaches one" {
  without_floors = [
    "GARMENT coat 5000 0 500",
    "GARMENT hat 1000 0 100",
    "GARMENT scarf 2000 0 100",
    "BUNDLE winter 10 coat hat scarf",
    "SET pair 5 coat hat",
  ]
  guesses = "CLAIM 2 coat 2999\nCLAIM 3 coat 3000\nCLAIM 3 winter 1\nSALES 0"
  with_server(() => {
    seen = seen_by_bo("floors", readme_rack, "CLAIM 1 scarf 2000", guesses, 5s)
    other = seen_by_bo("none", without_floors, "CLAIM 1 scarf 2000", guesses, 5s)
    expect seen.any(text => text.contains("SOLD 1 ann"))

    // The first prices that a floor holds up are the bundles', in tick 5.
    expect seen.find_where(text => text.contains("TICK 5")) is some(at)
      and seen[..at] == other[..at]
      and seen[at].contains("OFFER winter 3500")
      and other[at].contains("OFFER winter 3240")
  })
}

// The owner accepts this.
test "a deep discount shows a bundle's floor before the sale starts" {
  with_server(() => {
    stock(["GARMENT coat 5000 3000 500", "GARMENT hat 1000 500 100", "SET pair 50 coat hat"])
    expect send("screen", "WATCH").ends_with("OFFER pair 3500 coat hat")
  })
}

// ## Stopping

// The server must exit cleanly. It's then started again on the same data.
fn stop_and_restart(meanwhile: fn(), flags: List<Text> = []) {
  since = checkpoint()
  _ = tasks.all(meanwhile, send_sigterm)
  expect since.exit_codes() == [0]
  restart_with(flags)
  reconnect("seller")
}

test "while the server waits for half a line, no price falls and no tick can be won unseen" {
  with_server(() => {
    restart_with(["--tick", "200ms"])
    start_sale()
    _ = write_bytes("ann", "CLAIM 5 coat 30", 1ms)
    stop_and_restart(() => {
      wait(800ms)
      expect write_bytes("ann", "00\nCLA", 100ms).bytes() == "ERR unissued\n"
    })

    expect send("seller", "SALES 0") == "OK 0"
    expect send("late", "WATCH").starts_with("OK\nPAUSED 5\nOFFER coat 4500 coat\n")
  })
}

test "a stop voids a claim, unless the seller pauses and lets its round be settled first" {
  pauses_first = each(false, true)
  with_server(() => {
    restart_with(["--tick", "200ms"])
    start_sale()
    expect write_bytes("ann", "CLAIM 1 coat 5000\nCLA", 10ms).bytes() == "OK\n"
    if pauses_first {
      expect send("seller", "PAUSE") == "OK"
      expect sold_lines(receive_until("screen", "SOLD")) == ["SOLD 1 ann 1 coat 5000 coat"]
    }

    stop_and_restart(() => {})
    expect send("seller", "BILL ann 0")
      == if pauses_first { "OK 1 5000\nDUE 1 ann 1 coat 5000 coat" } else { "OK 0 0" }
  })
}

type Tenths = Int where 0 <= it <= 30

// The times are counted from 0.3 s into the sale. The seller's command gives the disk more to do. A
// claim that follows it has to wait for that, and so then does the next tick or the round.
data LastMoments { sync: Tenths, has_claims: Bool, command_at: Tenths, stop_at: Tenths }

// Returns the sales and the coat's price after a restart. Bo has sent half a line, so a server that
// isn't killed stays up for as long as it can.
fn left_after(moments: LastMoments, folder: Str, stop: fn()) -> Text {
  restart_with(["--data", folder])
  start_sale()
  started = checkpoint().at - 100
  set_disk_fault(:slow(100ms * moments.sync), optional: true)
  if moments.has_claims { expect send("ann", "CLAIM 1 hat 1000") == "OK" }
  _ = write_bytes("bo", "CLA", 1ms)

  // These fall between the ticks, and between the ends of the saves.
  if moments.command_at <= moments.stop_at {
    wait_until_ms(started + 330 + 100 * moments.command_at)
    _ = write_bytes("seller", "GARMENT boots 900 900 0\n", 1ms)
    if moments.has_claims { _ = write_bytes("ann", "CLAIM 1 hat 1000\n", 1ms) }
  }

  wait_until_ms(started + 370 + 100 * moments.stop_at)
  set_disk_fault(:ok)
  stop()
  restart_with(["--data", folder])
  news = send("late", "WATCH")
  for name in ["seller", "ann", "bo", "cy", "screen", "late"] { close(name) }
  news.lines().filter(line => line.starts_with("SOLD") or line.starts_with("OFFER coat")).join("\n")
}

// A kill keeps what has been written, and starts nothing more.
test "SIGTERM leaves the same sales and prices as a kill at that moment" (moments: LastMoments) {
  set_time_limit(120s)
  with_server(() => {
    since = checkpoint()
    stopped = left_after(moments, "stopped", send_sigterm)
    expect since.exit_codes().all(code => code == 0)
    expect stopped == left_after(moments, "killed", kill)
  })
}

// SIGTERM comes 0.17 s after tick 2 or the end of the round is due.
test "at SIGTERM, a tick or a round that's being saved is kept, and one that's waiting is dropped" {
  (command_at, stop_at, left) = each(
    (30, 8, "OFFER coat 4000 coat"),
    (5, 8, "OFFER coat 4500 coat"),
    (30, 28, "SOLD 1 ann 1 hat 1000 hat\nOFFER coat 3500 coat"),
    (25, 28, "OFFER coat 4000 coat"),
  )
  moments = LastMoments { sync: 5, has_claims: true, command_at, stop_at }
  with_server(() => expect left_after(moments, "stopped", send_sigterm) == left)
}

// ## Failures

test "a restart voids the claims that weren't settled, and expires their ticks" {
  with_server(() => {
    start_sale()
    expect send("ann", "CLAIM 1 coat 5000") == "OK"
    kill()
    start([])
    reconnect("ann")
    expect send("ann", "CLAIM 1 coat 5000") == "ERR expired"
    wait(5s)
    expect send("ann", "SALES 0") == "OK 0"
  })
}

// This runs many times, each with a crash, a power loss or a bad disk at a different step.
test "whatever fails, a round is saved whole or not at all, and an announced sale is kept" {
  set_time_limit(120s)
  with_server(() => {
    start_sale()
    _ = receive("screen")
    expect send("ann", "CLAIM 1 pair 5700") == "OK"
    expect send("bo", "CLAIM 1 scarf 2000") == "OK"
    announced = simulate(() => sold_lines(receive_until("screen", "PAUSED")))

    power_loss()
    start([])
    news = send("after", "WATCH")
    was_saved =
      news == "OK\nSOLD 1 ann 1 pair 5700 coat hat\nSOLD 2 bo 1 scarf 2000 scarf\nPAUSED 0"
    was_dropped = news.starts_with("OK\nPAUSED 5\n")
    expect was_saved or (was_dropped and announced.is_empty())
  })
}

test "while the disk is full no sale is announced, and the round is settled once there's room" {
  with_server(() => {
    start_sale()
    _ = receive("screen")
    expect send("ann", "CLAIM 1 coat 5000") == "OK"
    set_disk_fault(:full)
    wait(10s)
    expect receive("screen") == ""
    expect send("bo", "CLAIM 1 winter 7200") == "ERR expired"
    expect send("seller", "GARMENT boots 900 900 0") == "ERR down"

    set_disk_fault(:ok)
    expect receive_until("screen", "TICK").starts_with("SOLD 1 ann 1 coat 5000 coat\nTICK 2 3\n")
  })
}

test "a slow disk doesn't shorten the time in which a tick can be quoted" {
  with_server(() => {
    start_sale()
    _ = receive("screen")
    set_disk_fault(:slow(2s))
    _ = receive_until("screen", "TICK 2")
    set_disk_fault(:ok)
    wait(1200ms)
    expect send("ann", "CLAIM 2 coat 4500") == "OK"
  })
}

test "a claim that arrives in time counts, even if it waits for a slow disk until its tick expires" {
  with_server(() => {
    start_sale()
    set_disk_fault(:slow(2s))
    catch_tick_2_being_saved()
    expect send("ann", "CLAIM 1 coat 5000") == "OK"
  })
}

test "claims that are sent together all count, even if the first waits for a slow disk" {
  with_server(() => {
    start_sale()
    set_disk_fault(:slow(1s))
    catch_tick_2_being_saved()
    expect send("ann", "CLAIM 1 coat 5000\nCLAIM 1 hat 1000") == "OK\nOK"
    wait(5s)
    expect send("ann", "SALES 0") == "OK 2\nSALE 1 ann 1 coat 5000 coat\nSALE 2 ann 1 hat 1000 hat"
  })
}

test "a line that ends the connection waits for the replies to the claims before it" {
  (line, goodbye) = each(("HELLO", "ERR unknown"), ("x".repeat(5_000)[..], "BYE too_long"))
  with_server(() => {
    start_sale()
    set_disk_fault(:slow(1s))
    catch_tick_2_being_saved()
    expect send("ann", "CLAIM 1 coat 5000\n{line}\nCLAIM 1 hat 1000") == "OK\n{goodbye}"
    wait(5s)
    expect send("bo", "SALES 0") == "OK 1\nSALE 1 ann 1 coat 5000 coat"
  })
}

test "a round isn't settled while a claim that arrived in time waits behind another" {
  with_server(() => {
    start_sale()
    expect send("seller", "PAUSE") == "OK"  // So the round ends when tick 1 expires.
    set_disk_fault(:slow(2s))
    _ = write_bytes("seller", "GARMENT boots 900 900 0\n", 100ms)
    _ = write_bytes("ann", "CLAIM 1 coat 5000\n", 100ms)
    expect send("bo", "CLAIM 1 winter 7200") == "OK"
    wait(5s)
    expect send("bo", "SALES 0") == "OK 1\nSALE 1 bo 1 winter 7200 coat hat scarf"
  })
}

test "a claim counts if its buyer hangs up while it waits for the disk" {
  with_server(() => {
    start_sale()
    set_disk_fault(:slow(1s))
    catch_tick_2_being_saved()
    _ = write_bytes("ann", "CLAIM 1 coat 5000\nCLAIM 1 hat 1000\n", 1ms)
    close("ann")
    wait(5s)
    expect send("bo", "SALES 0") == "OK 2\nSALE 1 ann 1 coat 5000 coat\nSALE 2 ann 1 hat 1000 hat"
  })
}

test "512 claims can wait on each connection, and any more are read once those are answered" {
  with_server(() => {
    start_sale()
    set_disk_fault(:slow(1s))
    catch_tick_2_being_saved()
    replies = tasks.map(
      ["ann", "bo", "cy"],
      name => send(name, "CLAIM 1 hat 1000\n".repeat(513) + "SALES 0"),
    )
    expect replies.all(text => text == "OK\n".repeat(512) + "ERR expired\nOK 0")
  })
}

test "a buyer isn't taken for idle while their claim waits for a stalled disk" {
  with_server(() => {
    start_sale()
    set_disk_fault(:slow(100s))
    catch_tick_2_being_saved()
    _ = write_bytes("ann", "CLAIM 1 coat 5000\n", 1ms)
    set_disk_fault(:ok)
    wait(110s)
    expect send("ann", "SALES 0") == "OK\nOK 1\nSALE 1 ann 1 coat 5000 coat"
  })
}

test "a claim that the store can't take is told so, and the round goes on" {
  with_server(() => {
    start_sale()
    expect send("bo", "CLAIM 1 hat 1000") == "OK"
    set_disk_fault(:error)
    wait(1s)
    reply = write_bytes("ann", "CLAIM 1 coat 5000\n", 5s)
    expect reply.bytes() == "ERR down\n" and reply.is_closed()
    set_disk_fault(:ok)
    wait(5s)
    expect send("bo", "SALES 0") == "OK 1\nSALE 1 bo 1 hat 1000 hat"
  })
}

test "a shutdown doesn't hang on claims that wait for the disk" {
  with_server(() => {
    start_sale()
    set_disk_fault(:slow(1s))
    catch_tick_2_being_saved()
    _ = write_bytes("ann", "CLAIM 1 coat 5000\nCLAIM 1 hat 1000\n", 1ms)
    since = checkpoint()
    send_sigterm()
    expect since.exit_codes() == [0] and checkpoint().at - since.at < 4000
    expect receive("ann") == "OK\nOK\nBYE stopping\n"
  })
}

// What a buyer may send. Each claim quotes tick 1, for a garment that no other claim is for.
type Ask = good_claim | wrong_price | malformed | watch | list_sales | sign_in_as_cy

// Who writes next. The seller hangs up a garment, which gives the disk more to do.
type Turn = ann([Ask; 3]) | bo([Ask; 3]) | seller

type SyncTenths = Int where 1 <= it <= 30

data Client { buyer: Text, received: Text = "", replies_owed: List<Text> = [] }

// Nobody waits for a reply before they write again. Tick 1 expires between two of the turns.
test "a claim counts exactly if it's sent in time, whatever the disk is doing or was sent before" (
  sync: SyncTenths,
  turns: [Turn; 12],
) {
  set_time_limit(120s)
  with_server(() => {
    for name in ["seller", "ann", "bo"] { sign_in(name) }
    _ = send("seller", List.filled_by(36, i => "GARMENT g{i} 50 0 1").join("\n"))
    var clients = Map.of(["ann", "bo"], name => (name, Client { buyer: name }))
    var sales = List<Text>()
    started = checkpoint().at
    expect send("seller", "START") == "OK"
    set_disk_fault(:slow(100ms * sync))

    for at, turn in turns {
      ms = 350 + 150 * at
      wait_until_ms(started + ms)
      (name, asks) = match turn {
        :ann(asks) => ("ann", asks)
        :bo(asks) => ("bo", asks)
        :seller => {
          _ = write_bytes("seller", "GARMENT extra{at} 9 9 0\n", 1ms)
          continue
        }
      }

      edit client = clients.get(name) else panic("both buyers have a client")
      var lines = ""
      for place, ask in asks {
        garment = "g{3 * at + place}"
        (line, reply) = match ask {
          :good_claim => ("CLAIM 1 {garment} 50", if ms < 1500 { "OK" } else { "ERR expired" })
          :wrong_price =>
            ("CLAIM 1 {garment} 49", if ms < 1500 { "ERR price" } else { "ERR expired" })
          :malformed => ("CLAIM 1", "ERR bad")
          :watch => ("WATCH", "OK")
          :list_sales => ("SALES 0", "OK 0")
          :sign_in_as_cy => (sign_in_line("cy"), "OK")
        }

        if ask is :sign_in_as_cy { client.buyer = "cy" }
        if ask is :good_claim and reply == "OK" {
          sales.push("SOLD {sales.size + 1} {client.buyer} 1 {garment} 50 {garment}")
        }

        lines.add("{line}\n")
        client.replies_owed.push(reply)
      }

      client.received.add(write_bytes(name, lines, 1ms).bytes().utf8_lossy())
    }

    set_disk_fault(:ok)
    wait(10s)
    for name, client in clients {
      received = client.received + receive(name)
      replies = received.lines().filter(line => line.starts_with("OK") or line.starts_with("ERR"))
      expect replies.join("\n") == client.replies_owed.join("\n")
    }

    expect sold_lines(send("screen", "WATCH")) == sales
  })
}

test "a watcher that stops reading holds up nobody, and later gets every sale" {
  with_server(() => {
    tick = stall_a_watcher()
    expect send("ann", "CLAIM {tick} coat 3000") == "OK"
    sale = "SOLD 1 ann {tick} coat 3000 coat"
    expect sold_lines(receive_until("ann", "SOLD")) == [sale]
    wait(3s)
    expect sold_lines(receive_until("stalled", "SOLD")) == [sale]
  })
}
