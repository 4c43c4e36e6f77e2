// What watchers are sent, however late they come or slowly they read.
import server/scenarios { wait }
import ../messages { events_in }
import ./helpers { receive, receive_until, send, sold_lines, start_sale, with_server }

with scenarios

test "everyone sees the same winner, a repriced bundle and a withdrawn set, even if they come late" {
  with_server(() => {
    start_sale()
    _ = send("early", "WATCH")
    _ = send("ann", "WATCH")
    expect send("ann", "CLAIM 1 coat 5000") == "OK"

    news = """
      SOLD 1 ann 1 coat 5000 coat
      TICK 3 3
      OFFER hat 800 hat
      OFFER scarf 1800 scarf
      OFFER winter 2340 hat scarf
      """
    for screen in ["early", "ann"] { expect receive_until(screen, "TICK 3").ends_with("{news}\n") }
    expect send("late", "WATCH") == "OK\n{news}"
    expect send("bo", "CLAIM 2 coat 4500") == "ERR expired"
    expect send("bo", "CLAIM 3 pair 4560") == "ERR missing"
  })
}

test "each sale is announced once to every watcher, over several rounds and racks" {
  with_server(() => {
    start_sale()
    expect sold_lines(send("early", "WATCH")).is_empty()
    expect send("ann", "CLAIM 1 hat 1000\nCLAIM 1 hat 1000") == "OK\nOK"
    wait(2300ms)
    expect send("bo", "CLAIM 3 winter 5220") == "OK"
    wait(3s)
    for line in ["CLEAR", "GARMENT hat 700 700 0", "GARMENT tie 300 300 0", "START"] {
      expect send("seller", line) == "OK"
    }

    expect send("cy", "CLAIM 5 tie 300") == "OK"
    wait(3s)

    sales: List<Text> = [
      "SOLD 1 ann 1 hat 1000 hat",
      "SOLD 2 bo 3 winter 5220 coat scarf",
      "SOLD 3 cy 5 tie 300 tie",
    ]
    expect sold_lines(receive("early")) == sales
    expect sold_lines(send("late", "WATCH")) == sales[2..]

    // Asking again repeats nothing.
    for screen in ["early", "late"] { expect sold_lines(send(screen, "WATCH")).is_empty() }
  })
}

// Returns the number of the tick whose board begins on the second line.
fn tick_after_first_line(text: Str) -> Text { text.lines()[1].words().list()[1] }

// Runs a sale until "stalled", who watches but doesn't read, can be sent no more. Ann then watches
// too, and this returns the tick that she's shown. By then the prices are at their floors.
fn stall_a_watcher() -> Text {
  start_sale()
  names = List.filled_by(60, i => "{i}".pad_start(32, 'x'))
  _ = send("seller", names.map(name => "GARMENT {name} 9 9 0").join("\n"))
  _ = send("stalled", "WATCH")
  wait(20s)  // That's more boards than its socket can hold.
  tick_after_first_line(send("ann", "WATCH"))
}

test "a watcher that stops reading holds up nobody, and later gets every sale" {
  with_server(() => {
    tick = stall_a_watcher()
    expect send("ann", "CLAIM {tick} coat 3000") == "OK"
    sale = "SOLD 1 ann {tick} coat 3000 coat"
    expect sold_lines(receive_until("ann", "SOLD")) == [sale]
    wait(3s)
    expect sold_lines(receive_until("stalled", "SOLD")) == [sale]
  })
}

test "a watcher that stops reading later gets every sale and cancellation, in order" {
  with_server(() => {
    tick = stall_a_watcher()
    expect send("ann", "CLAIM {tick} coat 3000\nCLAIM {tick} hat 500") == "OK\nOK"
    _ = receive_until("ann", "SOLD")
    expect send("seller", "CANCEL 2") == "OK"
    next_tick = tick_after_first_line(receive_until("ann", "TICK"))
    expect send("ann", "CLAIM {next_tick} hat 1000") == "OK"
    _ = receive_until("ann", "SOLD")
    expect send("seller", "PAUSE\nCANCEL 3\nCANCEL 1") == "OK\nOK\nOK"
    wait(3s)
    expect send("seller", "CLEAR") == "OK"

    expect events_in(receive_until("stalled", "PAUSED 0")) == [
      "SOLD 1 ann {tick} coat 3000 coat",
      "SOLD 2 ann {tick} hat 500 hat",
      "CANCELED 2",
      "SOLD 3 ann {next_tick} hat 1000 hat",
      "CANCELED 3",
      "CANCELED 1",
    ]
  })
}
