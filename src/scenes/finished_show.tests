// A show that has sold out, for the scenes about what comes afterwards.
import server/scenarios { write_file }
import ./helpers { receive_until, restart_with, send, sign_in, sold_lines, start_sale }

pub const show_news: List<Text> = [
  "SOLD 1 ann 1 coat 5000 coat",
  "SOLD 2 bo 1 hat 1000 hat",
  "SOLD 3 ann 3 scarf 1800 scarf",
]

// Sells out README.md's rack. The last tick is 4.
pub fn play_show() {
  start_sale()
  expect send("ann", "CLAIM 1 coat 5000") == "OK"
  expect send("bo", "CLAIM 1 hat 1000") == "OK"
  first_round = receive_until("screen", "TICK 3")
  expect send("ann", "CLAIM 3 scarf 1800") == "OK"
  expect sold_lines(first_round + receive_until("screen", "PAUSED 0")) == show_news
}

// The same show, as it was saved by the last version that had no payments.
const old_show: [(Str, [u8])] = embed "old_show/"

pub fn open_old_show() {
  for (name, contents) in old_show { write_file("old/{name}", contents) }
  restart_with(["--data", "old"])
  for name in ["seller", "ann", "bo"] { sign_in(name) }
  expect sold_lines(send("screen", "WATCH")) == show_news
}
