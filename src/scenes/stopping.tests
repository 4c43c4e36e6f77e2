// What happens from SIGTERM on.
import tasks
import server/scenarios { checkpoint, close, kill, send_sigterm, set_disk_fault, wait, write_bytes }
import ./helpers {
  catch_tick_2_being_saved, receive, receive_until, reconnect, restart_with, send, sold_lines,
  start_sale, stock, wait_until_ms, with_server,
}

with scenarios

test "a shutdown doesn't wait for watchers" {
  with_server(() => {
    stock(["GARMENT coat 5000 0 500", "START"])
    _ = send("screen", "WATCH")
    since = checkpoint()
    send_sigterm()
    expect since.exit_codes() == [0] and checkpoint().at - since.at < 1000
    expect receive_until("screen", "BYE").ends_with("BYE stopping\n")
  })
}

test "a shutdown doesn't hang on claims that wait for the disk" {
  with_server(() => {
    start_sale()
    set_disk_fault(:slow(1s))
    catch_tick_2_being_saved()
    _ = write_bytes("ann", "CLAIM 1 coat 5000\nCLAIM 1 hat 1000\n", 1ms)
    since = checkpoint()
    send_sigterm()
    expect since.exit_codes() == [0] and checkpoint().at - since.at < 4000
    expect receive("ann") == "OK\nOK\nBYE stopping\n"
  })
}

// The server must exit cleanly. It's then started again on the same data.
fn stop_and_restart(meanwhile: fn(), flags: List<Text> = []) {
  since = checkpoint()
  _ = tasks.all(meanwhile, send_sigterm)
  expect since.exit_codes() == [0]
  restart_with(flags)
  reconnect("seller")
}

test "while the server waits for half a line, no price falls and no tick can be won unseen" {
  with_server(() => {
    restart_with(["--tick", "200ms"])
    start_sale()
    _ = write_bytes("ann", "CLAIM 5 coat 30", 1ms)
    stop_and_restart(() => {
      wait(800ms)
      expect write_bytes("ann", "00\nCLA", 100ms).bytes() == "ERR unissued\n"
    })

    expect send("seller", "SALES 0") == "OK 0"
    expect send("late", "WATCH").starts_with("OK\nPAUSED 5\nOFFER coat 4500 coat\n")
  })
}

test "a stop voids a claim, unless the seller pauses and lets its round be settled first" {
  pauses_first = each(false, true)
  with_server(() => {
    restart_with(["--tick", "200ms"])
    start_sale()
    expect write_bytes("ann", "CLAIM 1 coat 5000\nCLA", 10ms).bytes() == "OK\n"
    if pauses_first {
      expect send("seller", "PAUSE") == "OK"
      expect sold_lines(receive_until("screen", "SOLD")) == ["SOLD 1 ann 1 coat 5000 coat"]
    }

    stop_and_restart(() => {})
    expect send("seller", "BILL ann 0")
      == if pauses_first { "OK 1 5000\nDUE 1 ann 1 coat 5000 coat" } else { "OK 0 0" }
  })
}

type Tenths = Int where 0 <= it <= 30

// The times are counted from 0.3 s into the sale. The seller's command gives the disk more to do. A
// claim that follows it has to wait for that, and so then does the next tick or the round.
data LastMoments { sync: Tenths, has_claims: Bool, command_at: Tenths, stop_at: Tenths }

// Returns the sales and the coat's price after a restart. Bo has sent half a line, so a server that
// isn't killed stays up for as long as it can.
fn left_after(moments: LastMoments, folder: Str, stop: fn()) -> Text {
  restart_with(["--data", folder])
  start_sale()
  started = checkpoint().at - 100
  set_disk_fault(:slow(100ms * moments.sync), optional: true)
  if moments.has_claims { expect send("ann", "CLAIM 1 hat 1000") == "OK" }
  _ = write_bytes("bo", "CLA", 1ms)

  // These fall between the ticks, and between the ends of the saves.
  if moments.command_at <= moments.stop_at {
    wait_until_ms(started + 330 + 100 * moments.command_at)
    _ = write_bytes("seller", "GARMENT boots 900 900 0\n", 1ms)
    if moments.has_claims { _ = write_bytes("ann", "CLAIM 1 hat 1000\n", 1ms) }
  }

  wait_until_ms(started + 370 + 100 * moments.stop_at)
  set_disk_fault(:ok)
  stop()
  restart_with(["--data", folder])
  news = send("late", "WATCH")
  for name in ["seller", "ann", "bo", "cy", "screen", "late"] { close(name) }
  news.lines().filter(line => line.starts_with("SOLD") or line.starts_with("OFFER coat")).join("\n")
}

// A kill keeps what has been written, and starts nothing more.
test "SIGTERM leaves the same sales and prices as a kill at that moment" (moments: LastMoments) {
  set_time_limit(120s)
  with_server(() => {
    since = checkpoint()
    stopped = left_after(moments, "stopped", send_sigterm)
    expect since.exit_codes().all(code => code == 0)
    expect stopped == left_after(moments, "killed", kill)
  })
}

// SIGTERM comes 0.17 s after tick 2 or the end of the round is due.
test "at SIGTERM, a tick or a round that's being saved is kept, and one that's waiting is dropped" {
  (command_at, stop_at, left) = each(
    (30, 8, "OFFER coat 4000 coat"),
    (5, 8, "OFFER coat 4500 coat"),
    (30, 28, "SOLD 1 ann 1 hat 1000 hat\nOFFER coat 3500 coat"),
    (25, 28, "OFFER coat 4000 coat"),
  )
  moments = LastMoments { sync: 5, has_claims: true, command_at, stop_at }
  with_server(() => expect left_after(moments, "stopped", send_sigterm) == left)
}
