// Adding garments and bundles during a sale.
import server/scenarios
import ./helpers { receive, receive_until, send, start_sale, with_server }

with scenarios

test "a garment and a bundle that are added during a tick are first offered in the next" {
  with_server(() => {
    start_sale(watcher: "ann")
    expect receive("ann").starts_with("TICK 1 5\n")
    for line in ["GARMENT boots 900 600 100", "BUNDLE walk 10 boots hat"] {
      expect send("seller", line) == "OK"
    }

    expect send("ann", "CLAIM 1 boots 900") == "ERR missing"
    expect receive_until("ann", "TICK") == """
      TICK 2 7
      OFFER coat 4500 coat
      OFFER hat 900 hat
      OFFER scarf 1900 scarf
      OFFER boots 900 boots
      OFFER winter 6570 coat hat scarf
      OFFER pair 5130 coat hat
      OFFER walk 1620 hat boots

      """
  })
}

test "a sold garment keeps its name, and can only go in a new bundle once it's put back" {
  with_server(() => {
    start_sale(watcher: "ann")
    _ = receive("ann")
    expect send("ann", "CLAIM 1 coat 5000") == "OK"
    expect receive_until("ann", "TICK 3").contains("SOLD 1 ann 1 coat 5000 coat\nTICK 3 ")
    expect send("seller", "GARMENT coat 900 900 0") == "ERR exists"
    expect send("seller", "SET warm 0 coat scarf") == "ERR sold"
    expect send("seller", "CANCEL 1") == "OK"
    expect send("seller", "SET warm 0 coat scarf") == "OK"
    expect receive("ann") == "CANCELED 1\n"

    expect send("ann", "CLAIM 3 warm 6800") == "ERR missing"
    board = receive_until("ann", "TICK")
    expect board.starts_with("TICK 4 6\n") and board.ends_with("\nOFFER warm 6700 coat scarf\n")
  })
}
