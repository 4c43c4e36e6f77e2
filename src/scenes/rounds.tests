// Who wins a round.
import tasks
import server/scenarios { close, wait }
import ./helpers {
  receive, receive_until, restart_with, send, sign_in, sold_lines, start_sale, with_server,
}

with scenarios

test "buyers who claim at once are settled for the most money, whatever order they arrive in" {
  with_server(() => {
    start_sale()
    claims = [
      ("ann", "CLAIM 1 winter 7200"),
      ("bo", "CLAIM 1 pair 5700"),
      ("cy", "CLAIM 1 scarf 2000"),
    ]
    replies = simulate(only: [], () => tasks.map(claims, ((name, line)) => send(name, line)))
    expect replies == ["OK", "OK", "OK"]
    wait(3s)
    expect send("late", "WATCH")
      == "OK\nSOLD 1 bo 1 pair 5700 coat hat\nSOLD 2 cy 1 scarf 2000 scarf\nPAUSED 0"
  })
}

test "of buyers who claim one garment at once, exactly one gets it" {
  with_server(() => {
    start_sale()
    simulate(only: [], () => {
      _ = tasks.map(["ann", "bo", "cy"], name => send(name, "CLAIM 1 coat 5000"))
      wait(3s)
    })

    expect sold_lines(send("late", "WATCH")) is [line] and line.ends_with(" 1 coat 5000 coat")
  })
}

test "of two bundles that bring in the same, the one whose garments hang earlier wins" {
  claims = [("ann", "CLAIM 1 right 2000"), ("bo", "CLAIM 1 left 2000")]
  first = each(0, 1)
  with_server(() => {
    garments = ["GARMENT a 1000 0 100", "GARMENT b 1000 0 100", "GARMENT c 1000 0 100"]
    start_sale(garments + ["SET right 0 b c", "SET left 0 a b"], watcher: "ann")
    _ = receive("ann")
    for (name, line) in [claims[first], claims[1 - first]] { expect send(name, line) == "OK" }
    expect receive_until("ann", "TICK 2").starts_with("TICK 2 5\n")
    expect receive_until("ann", "TICK 3") == "SOLD 1 bo 1 left 2000 a b\nTICK 3 1\nOFFER c 800 c\n"
  })
}

// Ann and Bo tie for 40 garments, on a server that starts with an empty folder.
fn sales_after_ties(folder: Str) -> List<Text> {
  restart_with(["--data", folder])
  for name in ["seller", "ann", "bo"] { sign_in(name) }
  _ = send("seller", List.filled_by(40, i => "GARMENT g{i} 5 5 0\n").join("") + "START")
  claims = List.filled_by(40, i => "CLAIM 1 g{i} 5").join("\n")
  for name in ["ann", "bo"] { _ = send(name, claims) }
  wait(3s)
  news = send("ann", "WATCH")
  for name in ["seller", "ann", "bo"] { close(name) }
  sold_lines(news)
}

test "nobody can rehearse the ties on a server of their own" {
  with_server(() => {
    rehearsal = sales_after_ties("rehearsal")
    evening = sales_after_ties("evening")
    expect rehearsal.size == 40 and evening.size == 40
    expect rehearsal != evening
  })
}

test "a rack is only cleared once its claims are settled, and its sales stay on record" {
  with_server(() => {
    start_sale()
    expect send("seller", "CLEAR") == "ERR running"
    expect send("seller", "PAUSE\nCLEAR") == "OK\nERR running"
    expect send("ann", "CLAIM 1 coat 5000") == "OK"
    wait(2s)

    for line in ["CLEAR", "GARMENT coat 700 700 0", "START"] { expect send("seller", line) == "OK" }
    expect send("late", "WATCH") == "OK\nTICK 2 1\nOFFER coat 700 coat"
    expect send("bo", "CLAIM 2 coat 700") == "OK"
    wait(3s)

    expect send("seller", "SALES 0")
      == "OK 2\nSALE 1 ann 1 coat 5000 coat\nSALE 2 bo 2 coat 700 coat"
    expect send("ann", "SALES 1") == "OK 1\nSALE 2 bo 2 coat 700 coat"
    expect send("ann", "SALES 9223372036854775807") == "OK 0"
    expect send("guest", "SALES 0") == "ERR denied"
  })
}
