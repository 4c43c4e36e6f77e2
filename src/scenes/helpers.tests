// What the scenes in this folder share. A scene runs the real main on a simulated network, disk and
// clock, and each file has the scenes on one subject.
import server/scenarios { checkpoint, close, start, wait, write_bytes, write_bytes_until }
import ../main

pub fn token(name: Str) -> Text { "the-secret-token-of-{name}" }

pub fn with_server(scene: fn()) {
  buyers = ["ann", "bo", "cy"].map(name => "{name}:{token(name)}").join(",")
  settings = [
    "SELLER_TOKEN={token("seller")}",
    "BUYER_TOKENS={buyers}",
    "--listen",
    "127.0.0.1:8090",
  ]
  scenarios.run(main.main, settings: settings.map(setting => setting[..]), scene)
}

pub fn restart_with(flags: List<Text>) { start(["--listen", "127.0.0.1:8090"] + flags) }

// Sends a line on the named connection, which stays open, and returns the reply.
pub fn send(connection: Str, line: Str) -> Text {
  write_bytes(connection, "{line}\n", 5s).bytes().utf8_lossy().trim_end()
}

// Returns what has arrived on the connection, or arrives in the next 100 ms.
pub fn receive(connection: Str) -> Text { write_bytes(connection, "", 100ms).bytes().utf8_lossy() }

// Reads until `expected` has arrived, and returns all that did.
pub fn receive_until(connection: Str, expected: Str) -> Text {
  write_bytes_until(connection, "", 10s, reply => reply.contains(expected)).bytes().utf8_lossy()
}

pub fn sign_in_line(name: Str) -> Text {
  "{if name == "seller" { "SELLER" } else { "BUYER" }} {token(name)}"
}

pub fn sign_in_on(connection: Str, name: Str) {
  expect send(connection, sign_in_line(name)) == "OK"
}

// Signs in on the connection of the same name.
pub fn sign_in(name: Str) { sign_in_on(name, name) }

pub fn reconnect(name: Str) {
  close(name)
  sign_in(name)
}

pub fn stock(lines: [Str]) {
  sign_in("seller")
  for line in lines { expect send("seller", line) == "OK" }
}

pub const readme_rack = [
  "GARMENT coat 5000 3000 500",
  "GARMENT hat 1000 500 100",
  "GARMENT scarf 2000 1000 100",
  "BUNDLE winter 10 coat hat scarf",
  "SET pair 5 coat hat",
]

// Signs in the buyers and starts the sale, with one connection watching. Tick 1 is 100 ms old when
// this returns.
pub fn start_sale(rack: [Str] = readme_rack, watcher: Str = "screen") {
  stock(rack)
  for name in ["ann", "bo", "cy"] { sign_in(name) }
  _ = send(watcher, "WATCH")
  expect send("seller", "START") == "OK"
}

// Call this straight after `start_sale`, once the disk has been made slow. It returns 0.2 s into
// the save of tick 2, when tick 1 has 0.3 s left. A claim that's sent then has to wait for the
// disk.
pub fn catch_tick_2_being_saved() { wait(1100ms) }

// The time is one that `checkpoint().at` would give.
pub fn wait_until_ms(time: Int) { wait(Duration.from_ms(time - checkpoint().at)) }

pub fn sold_lines(text: Str) -> List<Text> {
  text.lines().filter(line => line.starts_with("SOLD")).map(line => line)
}
