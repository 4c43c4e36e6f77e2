// How prices fall, and how long a tick can be quoted.
import server/scenarios { checkpoint, kill, wait }
import ./helpers {
  receive, reconnect, restart_with, send, sold_lines, start_sale, stock, with_server,
}

with scenarios

test "prices fall to the floor on every screen" {
  with_server(() => {
    stock(["GARMENT coat 5000 4200 500", "GARMENT hat 1000 100 100", "SET pair 10 coat hat"])
    paused = "PAUSED 3\nOFFER coat 5000 coat\nOFFER hat 1000 hat\nOFFER pair 5400 coat hat"
    for screen in ["a", "b"] { expect send(screen, "WATCH") == "OK\n{paused}" }

    expect send("seller", "START") == "OK"
    wait(2s)
    for screen in ["a", "b"] {
      expect receive(screen) == """
        TICK 1 3
        OFFER coat 5000 coat
        OFFER hat 1000 hat
        OFFER pair 5400 coat hat
        TICK 2 3
        OFFER coat 4500 coat
        OFFER hat 900 hat
        OFFER pair 4860 coat hat
        TICK 3 3
        OFFER coat 4200 coat
        OFFER hat 800 hat
        OFFER pair 4500 coat hat

        """
    }
  })
}

test "a claim is refused unless a buyer quotes a live tick's price" {
  with_server(() => {
    start_sale()
    for client in ["guest", "seller"] { expect send(client, "CLAIM 1 coat 5000") == "ERR denied" }
    expect send("ann", "CLAIM 2 coat 4500") == "ERR unissued"
    expect send("ann", "CLAIM 1 coat 4500") == "ERR price"
    wait(1s)
    expect send("ann", "CLAIM 1 coat 5000") == "ERR expired"
    wait(5s)
    expect sold_lines(send("late", "WATCH")).is_empty()
  })
}

test "a tick can be quoted for just as long as --tick and --lag say" {
  (tick, lag) = each((1s, 0s), (1s, 2s), (200ms, 700ms), (3s, 10s))
  with_server(() => {
    restart_with(["--tick", "{tick}", "--lag", "{lag}"])
    start_sale()
    wait(tick + lag - 150ms)

    // This one has 50 ms to spare.
    expect send("ann", "CLAIM 1 coat 5000") == "OK"
    expect send("bo", "CLAIM 1 winter 7200") == "ERR expired"
    wait(tick + lag)
    expect sold_lines(send("late", "WATCH")) == ["SOLD 1 ann 1 coat 5000 coat"]
  })
}

test "prices fall as often as --tick says, whatever --lag is" {
  with_server(() => {
    restart_with(["--tick", "400ms", "--lag", each("0s", "10s")])
    start_sale()
    wait(2s)
    expect send("late", "WATCH").starts_with("OK\nTICK 6 5\n")
  })
}

test "the server won't start with a --tick or a --lag that's out of range" {
  with_server(() => {
    kill()
    since = checkpoint()
    restart_with([each("--tick=49ms", "--tick=61s", "--lag=-1ms", "--lag=10001ms")])
    expect since.exit_codes() == [2]
  })
}

test "a pause stops the prices, and a quiet watcher stays connected" {
  with_server(() => {
    stock([])
    expect send("seller", "START") == "ERR empty"
    for line in ["GARMENT coat 5000 0 500", "START", "PAUSE"] {
      expect send("seller", line) == "OK"
    }

    expect send("screen", "WATCH") == "OK\nTICK 1 1\nOFFER coat 5000 coat"
    wait(6m)
    expect receive("screen") == "PAUSED 1\nOFFER coat 4500 coat\n"
    expect receive("seller") == "BYE idle\n"

    reconnect("seller")
    expect send("seller", "START") == "OK"
    expect receive("screen") == "TICK 2 1\nOFFER coat 4500 coat\n"
  })
}
