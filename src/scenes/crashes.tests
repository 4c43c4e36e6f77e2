// What's left after a kill or a power failure.
import server/scenarios { kill, power_loss, start, wait }
import ./finished_show { play_show }
import ./helpers {
  receive, receive_until, reconnect, send, sign_in, sold_lines, start_sale, stock, with_server,
}

with scenarios

test "a garment stays on the rack through a power failure" {
  with_server(() => {
    sign_in("seller")
    expect send("seller", "GARMENT coat 5000 3000 500") == "OK"
    power_loss()
    start([])
    reconnect("seller")
    expect send("seller", "GARMENT coat 5000 3000 500") == "ERR exists"
  })
}

test "after a restart the sale is paused, and its prices and tick numbers carry on" {
  with_server(() => {
    stock(["GARMENT coat 5000 0 500", "START"])
    wait(1s)
    power_loss()
    start([])
    wait(5s)
    expect send("screen", "WATCH") == "OK\nPAUSED 1\nOFFER coat 4000 coat"
    reconnect("seller")
    expect send("seller", "START") == "OK"
    expect receive("screen") == "TICK 3 1\nOFFER coat 4000 coat\n"
  })
}

test "a restart voids the claims that weren't settled, and expires their ticks" {
  with_server(() => {
    start_sale()
    expect send("ann", "CLAIM 1 coat 5000") == "OK"
    kill()
    start([])
    reconnect("ann")
    expect send("ann", "CLAIM 1 coat 5000") == "ERR expired"
    wait(5s)
    expect send("ann", "SALES 0") == "OK 0"
  })
}

// This runs many times, each with a crash, a power loss or a bad disk at a different step.
test "whatever fails, a round is saved whole or not at all, and an announced sale is kept" {
  set_time_limit(120s)
  with_server(() => {
    start_sale()
    _ = receive("screen")
    expect send("ann", "CLAIM 1 pair 5700") == "OK"
    expect send("bo", "CLAIM 1 scarf 2000") == "OK"
    announced = simulate(() => sold_lines(receive_until("screen", "PAUSED")))

    power_loss()
    start([])
    news = send("after", "WATCH")
    was_saved =
      news == "OK\nSOLD 1 ann 1 pair 5700 coat hat\nSOLD 2 bo 1 scarf 2000 scarf\nPAUSED 0"
    was_dropped = news.starts_with("OK\nPAUSED 5\n")
    expect was_saved or (was_dropped and announced.is_empty())
  })
}

test "whatever fails, sales are marked all or none, and stay so if that got OK" {
  set_time_limit(120s)
  with_server(() => {
    play_show()
    reply = simulate(() => send("seller", "PAID 1 2"))

    power_loss()
    start([])
    reconnect("seller")
    owed = send("seller", "OWED")
    expect owed == "OK 1\nOWES ann 1800 1"
      or (owed == "OK 2\nOWES ann 6800 2\nOWES bo 1000 1" and reply != "OK")
  })
}

test "whatever fails, a cancellation is saved whole or not at all, and is kept if it got OK" {
  set_time_limit(120s)
  with_server(() => {
    start_sale()
    expect send("ann", "CLAIM 1 coat 5000") == "OK"
    _ = receive_until("screen", "TICK 3")
    expect send("seller", "PAUSE") == "OK"  // The coat has to wait for tick 3, and then can't fall.
    (reply, announced) = simulate(() => (send("seller", "CANCEL 1"), receive("screen")))

    power_loss()
    start([])
    reconnect("seller")
    welcome = send("after", "WATCH")
    news = welcome.trim_prefix("OK\nSOLD 1 ann 1 coat 5000 coat\n")
    if send("seller", "OWED") == "OK 0" {
      expect news.starts_with("CANCELED 1\nPAUSED 5\nOFFER coat 5000 coat\n")
    } else {
      expect news.starts_with("PAUSED 3\nOFFER hat ")
      expect reply != "OK" and not announced.contains("CANCELED")
    }
  })
}
