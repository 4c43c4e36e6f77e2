// Which requests are refused, and how a connection's lines are read.
import tasks
import server/scenarios { write_bytes, write_bytes_until }
import ./helpers { reconnect, send, sign_in, sign_in_line, sign_in_on, start_sale, with_server }

with scenarios

test "only the seller runs the sale" {
  with_server(() => {
    sign_in("ann")
    for client in ["ann", "guest"] {
      for line in [
        "GARMENT coat 5000 3000 500",
        "BUNDLE b 5 coat hat",
        "SET s 5 coat hat",
        "START",
        "PAUSE",
        "CLEAR",
      ] {
        expect send(client, line) == "ERR denied"
      }
    }
  })
}

test "a line that isn't a command closes the connection, and the lines after it aren't run" {
  with_server(() => {
    sign_in("seller")
    reply = write_bytes("seller", "HELLO\nGARMENT coat 5000 3000 500\n", 1s)
    expect reply.bytes() == "ERR unknown\n"
    expect reply.is_closed()
    reconnect("seller")
    expect send("seller", "GARMENT coat 5000 3000 500") == "OK"
  })
}

test "a request may have CR LF, extra white space and leading zeros, but can't be empty" {
  with_server(() => {
    start_sale(watcher: "ann")
    expect send("phone", "{sign_in_line("ann")}\r") == "OK"
    expect send("phone", "  CLAIM\t01  coat 05000 \r") == "OK"
    expect send("phone", "CLAIMS\r") == "OK 1\nCLAIMED 1 coat 5000 coat"
    reply = write_bytes("phone", "\r\n", 1s)
    expect reply.bytes() == "ERR unknown\n" and reply.is_closed()
  })
}

test "a line that's too long closes the connection" {
  with_server(() => {
    expect send("stranger", "GARMENT {"x".repeat(5_000)}") == "BYE too_long"
  })
}

// test/bursts.stet shows that these don't make a claim late.
test "clients who send bursts at once each get every reply, in order" {
  set_time_limit(120s)
  with_server(() => {
    start_sale()
    sign_in_on("tablet", "ann")
    burst = "BILL ann 0\nBUYER\nOWED\n".repeat(100) + "HELLO\n"
    bills = [("ann", "OK 0 0"), ("tablet", "OK 0 0"), ("bo", "ERR denied"), ("guest", "ERR denied")]
    simulate(only: [], () => _ = tasks.map(bills, ((name, bill)) => {
      reply = write_bytes_until(name, burst, 10s, reply => reply.contains("ERR unknown"))
      expect reply.bytes() == "{bill}\nERR bad\nERR denied\n".repeat(100) + "ERR unknown\n"
    }))
  })
}
