// The limits on guests, and on one buyer's connections. test/crowd.stet tries a full server.
import tasks
import server/scenarios { checkpoint, close, kill, set_disk_fault, wait, write_bytes }
import ./helpers {
  catch_tick_2_being_saved, receive, restart_with, send, sign_in, sign_in_line, sign_in_on, stock,
  with_server,
}

with scenarios

const watching = "OK\nPAUSED 0"

// The connection must get just these replies, and be closed.
fn expect_last(connection: Str, lines: Str, replies: Str) {
  reply = write_bytes(connection, "{lines}\n", 5s)
  expect reply.bytes().utf8_lossy() == "{replies}\n" and reply.is_closed()
}

fn fill_anns_places() {
  for i in 0..16 { sign_in_on("ann{i}", "ann") }
}

test "once the guests' places are taken, only those who sign in get in" {
  with_server(() => {
    restart_with(["--guests", "2"])
    for guest in ["a", "b"] { expect send(guest, "WATCH") == watching }
    for line in ["WATCH", "START", "SALES 0", "BUYER", "WATCH\n{sign_in_line("ann")}"] {
      expect_last(line, line, "BYE full")
    }

    expect_last("guesser", "BUYER guess", "ERR token")
    expect_last("lost", "HELLO", "ERR unknown")
    expect_last("wordy", "x".repeat(5_000), "BYE too_long")

    sign_in("ann")
    expect send("ann", "WATCH") == watching
    stock(["GARMENT coat 5000 3000 500", "START"])
    for screen in ["a", "b", "ann"] { expect receive(screen).contains("TICK 1 1\n") }
  })
}

test "a guest's place is free once it signs in or hangs up" {
  with_server(() => {
    restart_with(["--guests", "1"])
    expect send("bo", "WATCH") == watching
    sign_in("bo")
    expect send("a", "WATCH") == watching
    expect_last("b", "WATCH", "BYE full")
    close("a")
    expect send("c", "WATCH") == watching
    stock(["GARMENT coat 5000 3000 500"])
    expect receive("bo") == "PAUSED 1\nOFFER coat 5000 coat\n"
  })
}

test "a guest's place is free once the server has ended its connection" {
  with_server(() => {
    restart_with(["--guests", "1"])
    expect_last("lost", "WATCH\nHELLO", "{watching}\nERR unknown")
    expect_last("wordy", "WATCH\n{"x".repeat(5_000)}", "{watching}\nBYE too_long")
    expect send("silent", "START") == "ERR denied"
    wait(301s)
    expect receive("silent") == "BYE idle\n"
    expect send("a", "WATCH") == watching
    expect_last("b", "WATCH", "BYE full")
  })
}

test "with --guests 0, watching takes a token" {
  with_server(() => {
    restart_with(["--guests", "0"])
    expect_last("stranger", "WATCH", "BYE full")
    expect send("ann", "{sign_in_line("ann")}\nWATCH") == "OK\n{watching}"
  })
}

test "--guests takes any whole number from 0 up, and nothing else" {
  with_server(() => {
    restart_with(["--guests", each("100000", "9223372036854775807", "99999999999999999999999")])
    expect send("guest", "WATCH") == watching
    kill()
    since = checkpoint()
    restart_with(["--guests", each("-1", "many", "1.5", "")])
    expect since.exit_codes() == [2]
  })
}

test "a buyer may be signed in on 16 connections, and the seller on more" {
  with_server(() => {
    fill_anns_places()
    expect_last("ann16", sign_in_line("ann"), "BYE full")
    sign_in_on("ann0", "ann")
    sign_in_on("ann1", "bo")
    sign_in_on("ann17", "ann")
    expect_last("ann18", sign_in_line("ann"), "BYE full")
    for i in 0..20 { sign_in_on("seller{i}", "seller") }
  })
}

test "a connection that's turned away is first answered, and its claim stands" {
  with_server(() => {
    fill_anns_places()
    sign_in("bo")
    stock(["GARMENT coat 5000 3000 500", "GARMENT hat 1000 500 100", "START"])
    set_disk_fault(each(:ok, :slow(1s)), optional: true)
    catch_tick_2_being_saved()  // On a sound disk, it's been saved by then.
    expect_last("bo", "CLAIM 1 coat 5000\n{sign_in_line("ann")}\nCLAIM 1 hat 1000", "OK\nBYE full")
    wait(5s)
    expect send("seller", "SALES 0") == "OK 1\nSALE 1 bo 1 coat 5000 coat"
  })
}

test "of those who ask at once for the last place, exactly one gets it" {
  (line, welcome) = each(("WATCH", watching), (sign_in_line("ann")[..], "OK"))
  with_server(() => {
    restart_with(["--guests", "1"])
    fill_anns_places()
    close("ann0")
    replies = simulate(only: [], () => tasks.map(["a", "b", "c"], name => send(name, line)))
    expect replies.sorted() == ["BYE full", "BYE full", welcome]
  })
}

type Move = watch | start | malformed | as_ann | as_bo | as_seller | wrong_token | unknown | hang_up
type Caller = a | b | c | d

// Ann has signed in on 14 other connections, so she has two places left, as do the guests.
test "a request is turned away exactly if it would go over a limit" (moves: [(Caller, Move); 20]) {
  set_time_limit(120s)
  with_server(() => {
    restart_with(["--guests", "2"])
    for i in 0..14 { sign_in_on("ann{i}", "ann") }

    var holders = Map<Caller, Text>()
    for (caller, move) in moves {
      current = holders.get(caller) else "guest"
      (line, holder, reply): (Text, Text, Text) = match move {
        :watch => ("WATCH", current, "OK")
        :start => ("START", current, if current == "seller" { "ERR empty" } else { "ERR denied" })
        :malformed => ("BUYER", current, "ERR bad")
        :as_ann => (sign_in_line("ann"), "ann", "OK")
        :as_bo => (sign_in_line("bo"), "bo", "OK")
        :as_seller => (sign_in_line("seller"), "seller", "OK")
        :wrong_token => ("BUYER guess", "nobody", "ERR token")
        :unknown => ("HELLO", "nobody", "ERR unknown")
        :hang_up => {
          if holders.swap_remove(caller) is not none { close(caller.name) }
          continue
        }
      }

      holders.swap_remove(caller)
      is_over = holder is "guest" | "ann" and holders.count((_, other) => other == holder) == 2
      if is_over or holder == "nobody" {
        expect_last(caller.name, line, if is_over { "BYE full" } else { reply })
        close(caller.name)
      } else {
        expect send(caller.name, line).cut('\n').0 == reply
        holders[caller] = holder
      }
    }
  })
}
