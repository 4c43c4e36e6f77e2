// These tests run the real main on a simulated network, disk and clock.
import server/scenarios { power_loss, start, write_bytes }

with scenarios

fn with_server(scene: fn()) {
  scenarios.run(main, settings: ["--listen", "127.0.0.1:8090"], scene)
}

// Sends a line on the named connection, which stays open, and returns the reply.
fn send(connection: Str, line: Str) -> Text {
  write_bytes(connection, "{line}\n", 5s).bytes().utf8_lossy().trim_end()
}

test "a garment stays on the rack through a power failure" {
  with_server(() => {
    expect send("before", "GARMENT coat 5000 3000 500") == "OK"
    power_loss()
    start([])
    expect send("after", "GARMENT coat 5000 3000 500") == "ERR exists"
  })
}

test "a line that isn't a command closes the connection, and the lines after it aren't run" {
  with_server(() => {
    reply = write_bytes("stranger", "HELLO\nGARMENT coat 5000 3000 500\n", 1s)
    expect reply.bytes() == "ERR unknown\n"
    expect reply.is_closed()
    expect send("seller", "GARMENT coat 5000 3000 500") == "OK"
  })
}

test "a line that's too long closes the connection" {
  with_server(() => {
    expect send("stranger", "GARMENT {"x".repeat(5_000)}") == "BYE too_long"
  })
}
