// A slow disk mustn't make a claim late.
import tasks
import server/scenarios { checkpoint, close, set_disk_fault, wait, write_bytes }
import ./helpers {
  catch_tick_2_being_saved, receive, receive_until, send, sign_in, sign_in_line, sold_lines,
  start_sale, wait_until_ms, with_server,
}

with scenarios

test "a slow disk doesn't shorten the time in which a tick can be quoted" {
  with_server(() => {
    start_sale()
    _ = receive("screen")
    set_disk_fault(:slow(2s))
    _ = receive_until("screen", "TICK 2")
    set_disk_fault(:ok)
    wait(1200ms)
    expect send("ann", "CLAIM 2 coat 4500") == "OK"
  })
}

test "a claim that arrives in time counts, even if it waits for a slow disk until its tick expires" {
  with_server(() => {
    start_sale()
    set_disk_fault(:slow(2s))
    catch_tick_2_being_saved()
    expect send("ann", "CLAIM 1 coat 5000") == "OK"
  })
}

test "claims that are sent together all count, even if the first waits for a slow disk" {
  with_server(() => {
    start_sale()
    set_disk_fault(:slow(1s))
    catch_tick_2_being_saved()
    expect send("ann", "CLAIM 1 coat 5000\nCLAIM 1 hat 1000") == "OK\nOK"
    wait(5s)
    expect send("ann", "SALES 0") == "OK 2\nSALE 1 ann 1 coat 5000 coat\nSALE 2 ann 1 hat 1000 hat"
  })
}

test "a line that ends the connection waits for the replies to the claims before it" {
  (line, goodbye) = each(("HELLO", "ERR unknown"), ("x".repeat(5_000)[..], "BYE too_long"))
  with_server(() => {
    start_sale()
    set_disk_fault(:slow(1s))
    catch_tick_2_being_saved()
    expect send("ann", "CLAIM 1 coat 5000\n{line}\nCLAIM 1 hat 1000") == "OK\n{goodbye}"
    wait(5s)
    expect send("bo", "SALES 0") == "OK 1\nSALE 1 ann 1 coat 5000 coat"
  })
}

test "a round isn't settled while a claim that arrived in time waits behind another" {
  with_server(() => {
    start_sale()
    expect send("seller", "PAUSE") == "OK"  // So the round ends when tick 1 expires.
    set_disk_fault(:slow(2s))
    _ = write_bytes("seller", "GARMENT boots 900 900 0\n", 100ms)
    _ = write_bytes("ann", "CLAIM 1 coat 5000\n", 100ms)
    expect send("bo", "CLAIM 1 winter 7200") == "OK"
    wait(5s)
    expect send("bo", "SALES 0") == "OK 1\nSALE 1 bo 1 winter 7200 coat hat scarf"
  })
}

test "a claim counts if its buyer hangs up while it waits for the disk" {
  with_server(() => {
    start_sale()
    set_disk_fault(:slow(1s))
    catch_tick_2_being_saved()
    _ = write_bytes("ann", "CLAIM 1 coat 5000\nCLAIM 1 hat 1000\n", 1ms)
    close("ann")
    wait(5s)
    expect send("bo", "SALES 0") == "OK 2\nSALE 1 ann 1 coat 5000 coat\nSALE 2 ann 1 hat 1000 hat"
  })
}

test "512 claims can wait on each connection, and any more are read once those are answered" {
  with_server(() => {
    start_sale()
    set_disk_fault(:slow(1s))
    catch_tick_2_being_saved()
    replies = tasks.map(
      ["ann", "bo", "cy"],
      name => send(name, "CLAIM 1 hat 1000\n".repeat(513) + "SALES 0"),
    )
    expect replies.all(text => text == "OK\n".repeat(512) + "ERR expired\nOK 0")
  })
}

test "a buyer isn't taken for idle while their claim waits for a stalled disk" {
  with_server(() => {
    start_sale()
    set_disk_fault(:slow(100s))
    catch_tick_2_being_saved()
    _ = write_bytes("ann", "CLAIM 1 coat 5000\n", 1ms)
    set_disk_fault(:ok)
    wait(110s)
    expect send("ann", "SALES 0") == "OK\nOK 1\nSALE 1 ann 1 coat 5000 coat"
  })
}

// What a buyer may send. Each claim quotes tick 1, for a garment that no other claim is for.
type Ask = good_claim | wrong_price | malformed | watch | list_sales | sign_in_as_cy

// Who writes next. The seller hangs up a garment, which gives the disk more to do.
type Turn = ann([Ask; 3]) | bo([Ask; 3]) | seller

type SyncTenths = Int where 1 <= it <= 30

data Client { buyer: Text, received: Text = "", replies_owed: List<Text> = [] }

// Nobody waits for a reply before they write again. Tick 1 expires between two of the turns.
test "a claim counts exactly if it's sent in time, whatever the disk is doing or was sent before" (
  sync: SyncTenths,
  turns: [Turn; 12],
) {
  set_time_limit(120s)
  with_server(() => {
    for name in ["seller", "ann", "bo"] { sign_in(name) }
    _ = send("seller", List.filled_by(36, i => "GARMENT g{i} 50 0 1").join("\n"))
    var clients = Map.of(["ann", "bo"], name => (name, Client { buyer: name }))
    var sales = List<Text>()
    started = checkpoint().at
    expect send("seller", "START") == "OK"
    set_disk_fault(:slow(100ms * sync))

    for at, turn in turns {
      ms = 350 + 150 * at
      wait_until_ms(started + ms)
      (name, asks) = match turn {
        :ann(asks) => ("ann", asks)
        :bo(asks) => ("bo", asks)
        :seller => {
          _ = write_bytes("seller", "GARMENT extra{at} 9 9 0\n", 1ms)
          continue
        }
      }

      edit client = clients.get(name) else panic("both buyers have a client")
      var lines = ""
      for place, ask in asks {
        garment = "g{3 * at + place}"
        (line, reply) = match ask {
          :good_claim => ("CLAIM 1 {garment} 50", if ms < 1500 { "OK" } else { "ERR expired" })
          :wrong_price =>
            ("CLAIM 1 {garment} 49", if ms < 1500 { "ERR price" } else { "ERR expired" })
          :malformed => ("CLAIM 1", "ERR bad")
          :watch => ("WATCH", "OK")
          :list_sales => ("SALES 0", "OK 0")
          :sign_in_as_cy => (sign_in_line("cy"), "OK")
        }

        if ask is :sign_in_as_cy { client.buyer = "cy" }
        if ask is :good_claim and reply == "OK" {
          sales.push("SOLD {sales.size + 1} {client.buyer} 1 {garment} 50 {garment}")
        }

        lines.add("{line}\n")
        client.replies_owed.push(reply)
      }

      client.received.add(write_bytes(name, lines, 1ms).bytes().utf8_lossy())
    }

    set_disk_fault(:ok)
    wait(10s)
    for name, client in clients {
      received = client.received + receive(name)
      replies = received.lines().filter(line => line.starts_with("OK") or line.starts_with("ERR"))
      expect replies.join("\n") == client.replies_owed.join("\n")
    }

    expect sold_lines(send("screen", "WATCH")) == sales
  })
}
