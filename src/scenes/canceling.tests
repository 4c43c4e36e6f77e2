// Canceling a sale, and putting its garments back.
import tasks
import server/scenarios { checkpoint, kill, start, wait }
import ./finished_show { open_old_show, play_show, show_news }
import ./helpers {
  receive, receive_until, reconnect, restart_with, send, sign_in, sign_in_on, start_sale, stock,
  token, wait_until_ms, with_server,
}

with scenarios

test "a canceled sale's garments and bundles go back on sale, and that outlasts a restart" {
  with_server(() => {
    play_show()
    expect send("seller", "CANCEL 1") == "OK"
    expect receive("screen") == "CANCELED 1\nPAUSED 1\nOFFER coat 5000 coat\n"
    expect send("seller", "CANCEL 2") == "OK"
    wait(5s)
    expect receive("screen") == """
      CANCELED 2
      PAUSED 4
      OFFER coat 5000 coat
      OFFER hat 1000 hat
      OFFER winter 5400 coat hat
      OFFER pair 5700 coat hat

      """
    expect send("seller", "PAID 3 1 9") == "ERR canceled"
    expect send("seller", "UNPAID 3 9 1") == "ERR missing"
    expect send("ann", "BILL ann 0") == "OK 1 1800\nDUE 3 ann 3 scarf 1800 scarf"
    expect send("seller", "SALES 0") == """
      OK 3
      VOID 1 ann 1 coat 5000 coat
      VOID 2 bo 1 hat 1000 hat
      SALE 3 ann 3 scarf 1800 scarf
      """

    expect send("seller", "START") == "OK"
    expect send("bo", "CLAIM 5 pair 5700") == "OK"
    resale = "SOLD 4 bo 5 pair 5700 coat hat\nPAUSED 0"
    expect receive_until("screen", "PAUSED").ends_with("{resale}\n")
    expect send("seller", "CANCEL 1") == "OK"
    expect receive("screen") == ""

    expect send("seller", "PAID 3") == "OK"
    kill()
    start([])
    expect send("late", "WATCH") == "OK\n{show_news.join("\n")}\nCANCELED 1\nCANCELED 2\n{resale}"
    reconnect("seller")
    expect send("seller", "OWED") == "OK 1\nOWES bo 5700 1"
  })
}

// Ann wins the coat, and the seller cancels that 600 ms into tick 3. This returns when tick 3 came.
fn cancel_during_tick_3() -> Int {
  start_sale()
  expect send("ann", "CLAIM 1 coat 5000") == "OK"
  expect receive_until("screen", "TICK 3").ends_with("OFFER winter 2340 hat scarf\n")
  shown_at = checkpoint().at - 100
  wait(500ms)
  expect send("seller", "CANCEL 1") == "OK"
  expect send("ann", "CLAIM 3 coat 5000") == "ERR missing"
  shown_at
}

// Watchers must get only the cancellation until tick 3 expires. This returns what they get then.
fn news_after_tick_3(shown_at: Int) -> Text {
  wait_until_ms(shown_at + 1350)
  expect receive("screen") == "CANCELED 1\n"
  receive("screen")
}

test "a tick that's out when a sale is canceled can still be won, and the sale goes on" {
  with_server(() => {
    shown_at = cancel_during_tick_3()
    expect send("bo", "CLAIM 3 winter 2340") == "OK"
    expect news_after_tick_3(shown_at)
      == "SOLD 2 bo 3 winter 2340 hat scarf\nTICK 4 1\nOFFER coat 5000 coat\n"
  })
}

test "garments that are put back during a sale join the prices that have fallen" {
  with_server(() => {
    expect news_after_tick_3(cancel_during_tick_3()) == """
      TICK 4 5
      OFFER coat 5000 coat
      OFFER hat 700 hat
      OFFER scarf 1700 scarf
      OFFER winter 6660 coat hat scarf
      OFFER pair 5415 coat hat

      """
    expect receive_until("screen", "TICK").starts_with("TICK 5 5\nOFFER coat 4500 coat\n")
  })
}

test "canceling a sale from a rack that was cleared only takes it off the bill" {
  with_server(() => {
    play_show()
    for line in ["CLEAR", "GARMENT coat 900 500 100", "START"] {
      expect send("seller", line) == "OK"
    }

    expect send("bo", "CLAIM 5 coat 900") == "OK"
    _ = receive_until("screen", "SOLD 4 bo 5 coat 900 coat\nPAUSED 0")
    expect send("seller", "CANCEL 1") == "OK"
    expect send("seller", "START") == "ERR empty"
    expect receive("screen") == ""

    start(["BUYER_TOKENS=bo:{token("bo")}"])
    reconnect("seller")
    expect send("seller", "OWED") == "OK 2\nOWES ann 1800 1\nOWES bo 1900 2"
    expect send("late", "WATCH") == "OK\nSOLD 4 bo 5 coat 900 coat\nPAUSED 0"
  })
}

test "a garment from before there were payments starts again from the price that was saved then" {
  with_server(() => {
    open_old_show()
    for line in ["CANCEL 1", "START"] { expect send("seller", line) == "OK" }
    expect receive("screen").starts_with("CANCELED 1\nPAUSED 1\nOFFER coat 3000 coat\n")
    wait(3s)  // The hat was saved at 600, and ticks lower that even though it's sold.

    restart_with(["--data", "old"])
    reconnect("seller")
    expect send("seller", "CANCEL 2") == "OK"
    expect send("late", "WATCH").contains("\nOFFER hat 600 hat\n")
  })
}

test "a tie for a garment that was put back is drawn afresh" {
  set_time_limit(120s)
  with_server(() => {
    stock(["GARMENT coat 5000 3000 500"])
    for name in ["ann", "bo"] { sign_in(name) }
    for round in 1..=60 {
      expect send("seller", "START") == "OK"
      for name in ["ann", "bo"] { expect send(name, "CLAIM {2 * round - 1} coat 5000") == "OK" }
      wait(2500ms)
      expect send("seller", "CANCEL {round}") == "OK"
    }

    sales = send("seller", "SALES 0")
    expect sales.contains(" ann ") and sales.contains(" bo ")
    expect send("seller", "OWED") == "OK 0"
  })
}

test "a sale that's marked and canceled at once is either paid or put back, and only once" {
  with_server(() => {
    play_show()
    requests = [("a", "PAID 1"), ("b", "CANCEL 1"), ("c", "CANCEL 1")]
    for (name, _) in requests { sign_in_on(name, "seller") }
    replies = simulate(only: [], () => tasks.map(requests, ((name, line)) => send(name, line)))
    expect (replies, receive("screen"))
      == if replies[0] == "OK" {
        (["OK", "ERR paid", "ERR paid"], "")
      } else {
        (["ERR canceled", "OK", "OK"], "CANCELED 1\nPAUSED 1\nOFFER coat 5000 coat\n")
      }
  })
}
