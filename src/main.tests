// These tests run the real main on a simulated network, disk and clock.
import server/scenarios { checkpoint, close, kill, power_loss, start, write_bytes }

with scenarios

fn token(name: Str) -> Text { "the-secret-token-of-{name}" }

fn with_server(scene: fn()) {
  buyers = ["ann", "bo", "cy"].map(name => "{name}:{token(name)}").join(",")
  settings = [
    "SELLER_TOKEN={token("seller")}",
    "BUYER_TOKENS={buyers}",
    "--listen",
    "127.0.0.1:8090",
  ]
  scenarios.run(main, settings: settings.map(setting => setting[..]), scene)
}

// Sends a line on the named connection, which stays open, and returns the reply.
fn send(connection: Str, line: Str) -> Text {
  write_bytes(connection, "{line}\n", 5s).bytes().utf8_lossy().trim_end()
}

// Signs in on the connection of the same name.
fn sign_in(name: Str) {
  expect send(name, "{if name == "seller" { "SELLER" } else { "BUYER" }} {token(name)}") == "OK"
}

fn reconnect(name: Str) {
  close(name)
  sign_in(name)
}

test "a garment stays on the rack through a power failure" {
  with_server(() => {
    sign_in("seller")
    expect send("seller", "GARMENT coat 5000 3000 500") == "OK"
    power_loss()
    start([])
    reconnect("seller")
    expect send("seller", "GARMENT coat 5000 3000 500") == "ERR exists"
  })
}

test "only the seller runs the sale" {
  with_server(() => {
    sign_in("ann")
    for client in ["ann", "visitor"] {
      for line in ["GARMENT coat 5000 3000 500", "BUNDLE b 5 coat hat", "SET s 5 coat hat"] {
        expect send(client, line) == "ERR denied"
      }
    }
  })
}

test "a wrong token closes the connection" {
  with_server(() => {
    for line in ["SELLER guess", "SELLER {token("ann")}", "BUYER {token("seller")}"] {
      reply = write_bytes(line, "{line}\nGARMENT coat 5000 3000 500\n", 1s)
      expect reply.bytes() == "ERR token\n"
      expect reply.is_closed()
    }
  })
}

test "the server won't start if a buyer has a bad name or the seller's token" {
  with_server(() => {
    kill()
    since = checkpoint()
    start(["BUYER_TOKENS={each("ann lee:{token("ann")}", "ann:{token("seller")}")}"])
    expect since.exit_codes() == [2]
  })
}

test "a line that isn't a command closes the connection, and the lines after it aren't run" {
  with_server(() => {
    sign_in("seller")
    reply = write_bytes("seller", "HELLO\nGARMENT coat 5000 3000 500\n", 1s)
    expect reply.bytes() == "ERR unknown\n"
    expect reply.is_closed()
    reconnect("seller")
    expect send("seller", "GARMENT coat 5000 3000 500") == "OK"
  })
}

test "a line that's too long closes the connection" {
  with_server(() => {
    expect send("stranger", "GARMENT {"x".repeat(5_000)}") == "BYE too_long"
  })
}
