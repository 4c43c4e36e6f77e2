// What a rival can and can't find out about claims and floors.
import server/scenarios { checkpoint, close, wait }
import ./helpers {
  readme_rack, receive_until, restart_with, send, sign_in, sold_lines, start_sale, stock,
  wait_until_ms, with_server,
}

with scenarios

// Runs a sale on a new server, where Ann sends `anns_lines` during tick 1. Bo watches, and sends
// `bos_lines` every half second. This returns what he has been sent each time, up to `end`.
fn seen_by_bo(
  folder: Str,
  rack: [Str],
  anns_lines: Str,
  bos_lines: Str,
  end: Duration,
) -> List<Text> {
  restart_with(["--data", folder])
  stock(rack)
  for name in ["ann", "bo"] { sign_in(name) }
  var seen: List<Text> = [send("bo", "WATCH")]
  started = checkpoint().at
  expect send("seller", "START") == "OK"
  _ = send("ann", anns_lines)

  // These times fall between the ticks and their expiries, since a scene's own timing wanders by a
  // few milliseconds.
  for ms in 700..end.ms() by 500 {
    wait_until_ms(started + ms)
    seen.push(send("bo", bos_lines))
  }

  for name in ["seller", "ann", "bo"] { close(name) }
  seen
}

// Some of these are taken, and the rest are refused for one reason or another as time goes by.
const probes = "CLAIM 2 coat 4500\nCLAIM 2 winter 6570\nCLAIM 1 coat 4999\nCLAIM 3 hat 800\nSALES 0"

test "a rival can't tell what was claimed, or how often, until the round is settled" {
  with_server(() => {
    many = "CLAIM 1 coat 5000\nCLAIM 1 winter 7200\nCLAIM 1 pair 5700"
    seen = seen_by_bo("one", readme_rack, "CLAIM 1 hat 1000", probes, 2500ms)
    expect seen.size == 5 and seen[4] == "OK\nOK\nERR expired\nERR unissued\nOK 0"
    expect seen_by_bo("many", readme_rack, many, probes, 2500ms) == seen
  })
}

test "a buyer's list of claims doesn't show that a rival has beaten or tied one" {
  asks = "CLAIM 1 hat 1000\nCLAIM 2 coat 4500\nCLAIMS"
  with_server(() => {
    seen = seen_by_bo("apart", readme_rack, "CLAIM 1 scarf 2000", asks, 2500ms)
    expect seen[4].ends_with("OK 2\nCLAIMED 2 coat 4500 coat\nCLAIMED 1 hat 1000 hat")
    rivals = "CLAIM 1 coat 5000\nCLAIM 1 hat 1000"
    expect seen_by_bo("beaten", readme_rack, rivals, asks, 2500ms) == seen
  })
}

test "asking for claims changes no tick and no sale" {
  with_server(() => {
    claims = "CLAIM 1 hat 1000\nCLAIM 2 coat 4500"
    quiet = seen_by_bo("quiet", readme_rack, "CLAIM 1 coat 5000", claims, 5s)
    asking = seen_by_bo("asking", readme_rack, "CLAIM 1 coat 5000\nCLAIMS", "{claims}\nCLAIMS", 5s)
    expect sold_lines(quiet.join("\n"))
      == ["SOLD 1 ann 1 coat 5000 coat", "SOLD 2 bo 1 hat 1000 hat"]
    expect asking[0] == quiet[0] and asking.size == quiet.size
    for at in 1..quiet.size { expect asking[at].starts_with("{quiet[at]}\nOK ") }
  })
}

test "a rival can't tell that there was a claim until a tick is held back" {
  with_server(() => {
    seen = seen_by_bo("none", readme_rack, "SALES 0", probes, 2s)
    expect seen_by_bo("one", readme_rack, "CLAIM 1 coat 5000", probes, 2s) == seen
  })
}

// The owner accepts this.
test "a rival who sees that a tick is held back can still claim on the last one" {
  with_server(() => {
    start_sale()
    expect send("ann", "CLAIM 1 coat 5000") == "OK"
    wait(1900ms)
    expect send("bo", "WATCH").starts_with("OK\nTICK 2 ")
    expect send("bo", "CLAIM 2 winter 6570") == "OK"
    expect sold_lines(receive_until("bo", "SOLD")) == ["SOLD 1 bo 2 winter 6570 coat hat scarf"]
  })
}

test "a buyer can't tell where the floors are until a price reaches one" {
  without_floors = [
    "GARMENT coat 5000 0 500",
    "GARMENT hat 1000 0 100",
    "GARMENT scarf 2000 0 100",
    "BUNDLE winter 10 coat hat scarf",
    "SET pair 5 coat hat",
  ]
  guesses = "CLAIM 2 coat 2999\nCLAIM 3 coat 3000\nCLAIM 3 winter 1\nSALES 0"
  with_server(() => {
    seen = seen_by_bo("floors", readme_rack, "CLAIM 1 scarf 2000", guesses, 5s)
    other = seen_by_bo("none", without_floors, "CLAIM 1 scarf 2000", guesses, 5s)
    expect seen.any(text => text.contains("SOLD 1 ann"))

    // The first prices that a floor holds up are the bundles', in tick 5.
    expect seen.find_where(text => text.contains("TICK 5")) is some(at)
      and seen[..at] == other[..at]
      and seen[at].contains("OFFER winter 3500")
      and other[at].contains("OFFER winter 3240")
  })
}

// The owner accepts this.
test "a deep discount shows a bundle's floor before the sale starts" {
  with_server(() => {
    stock(["GARMENT coat 5000 3000 500", "GARMENT hat 1000 500 100", "SET pair 50 coat hat"])
    expect send("screen", "WATCH").ends_with("OFFER pair 3500 coat hat")
  })
}
