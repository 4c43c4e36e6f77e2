// What CLAIMS lists.
import tasks
import server/scenarios { kill, set_disk_fault, start, wait, write_bytes }
import ./helpers {
  catch_tick_2_being_saved, readme_rack, receive_until, reconnect, send, sign_in, sign_in_line,
  sign_in_on, sold_lines, start_sale, stock, with_server,
}

with scenarios

test "only a buyer may ask for their claims" {
  with_server(() => {
    stock(readme_rack)
    sign_in("ann")
    expect send("ann", "CLAIMS") == "OK 0"
    expect send("ann", "CLAIMS 1") == "ERR bad"
    for client in ["seller", "guest"] { expect send(client, "CLAIMS") == "ERR denied" }
  })
}

test "a buyer's claims are listed on any connection of theirs, until the round is settled" {
  with_server(() => {
    start_sale()
    claims = "CLAIM 1 scarf 2000\nCLAIM 1 pair 5700\nCLAIM 1 coat 5000\nCLAIM 1 hat 999"
    list = """
      OK 3
      CLAIMED 1 coat 5000 coat
      CLAIMED 1 pair 5700 coat hat
      CLAIMED 1 scarf 2000 scarf
      """
    expect send("ann", "{claims}\nCLAIMS") == "OK\nOK\nOK\nERR price\n{list}"
    expect send("bo", "CLAIMS") == "OK 0"

    reconnect("ann")
    wait(1600ms)
    expect send("ann", "CLAIM 1 hat 1000\nCLAIMS") == "ERR expired\n{list}"
    expect sold_lines(receive_until("screen", "PAUSED 0"))
      == ["SOLD 1 ann 1 pair 5700 coat hat", "SOLD 2 ann 1 scarf 2000 scarf"]
    expect send("ann", "CLAIMS") == "OK 0"
    expect send("ann", "BILL ann 0").starts_with("OK 2 7700\n")
  })
}

test "of a buyer's claims for the same garments, only the higher is listed" {
  with_server(() => {
    start_sale()
    wait(950ms)
    expect send("ann", "CLAIM 2 coat 4500\nCLAIMS") == "OK\nOK 1\nCLAIMED 2 coat 4500 coat"
    expect send("ann", "CLAIM 1 coat 5000\nCLAIM 2 coat 4500\nCLAIMS")
      == "OK\nOK\nOK 1\nCLAIMED 1 coat 5000 coat"
    expect send("bo", "CLAIM 2 hat 900\nCLAIMS") == "OK\nOK 1\nCLAIMED 2 hat 900 hat"
  })
}

test "of a buyer's claims for the same garments at one price, only the first is listed" {
  with_server(() => {
    sign_in("ann")
    stock(["GARMENT belt 700 700 0", "START"])
    expect send("ann", "CLAIM 1 belt 700") == "OK"
    wait(1s)
    expect send("ann", "CLAIM 2 belt 700") == "OK"
    expect send("ann", "CLAIMS") == "OK 1\nCLAIMED 1 belt 700 belt"
  })
}

test "two offers of the same garments count as one in a buyer's claims" {
  with_server(() => {
    sign_in("ann")
    stock(readme_rack + ["SET duo 5 hat coat", "SET both 0 hat coat", "START"])
    expect send("ann", "CLAIM 1 pair 5700\nCLAIM 1 duo 5700\nCLAIMS")
      == "OK\nOK\nOK 1\nCLAIMED 1 pair 5700 coat hat"
    expect send("ann", "CLAIM 1 both 6000\nCLAIMS") == "OK\nOK 1\nCLAIMED 1 both 6000 coat hat"
  })
}

test "a claim stays listed as it was made through a cancellation and a pause, but not a restart" {
  with_server(() => {
    start_sale()
    expect send("ann", "CLAIM 1 coat 5000") == "OK"
    expect sold_lines(receive_until("screen", "TICK 3")) == ["SOLD 1 ann 1 coat 5000 coat"]
    expect send("bo", "CLAIM 3 winter 2340") == "OK"
    expect send("seller", "CANCEL 1\nPAUSE") == "OK\nOK"
    expect send("bo", "CLAIMS") == "OK 1\nCLAIMED 3 winter 2340 hat scarf"
    expect send("ann", "CLAIMS") == "OK 0"

    kill()
    start([])
    reconnect("bo")
    expect send("bo", "CLAIMS") == "OK 0"
    expect send("bo", "BILL bo 0") == "OK 0 0"
  })
}

test "a buyer who claims every offer of a full rack gets them all in one reply" {
  garments = List.filled_by(64, i => "g{i.zero_pad(2)}")
  bundles = List.filled_by(20, i => ("b{i.zero_pad(2)}", garments[..i + 2].join(" ")))
  with_server(() => {
    for name in ["seller", "ann"] { sign_in(name) }
    _ = send("seller", garments.map(name => "GARMENT {name} 9 9 0").join("\n"))
    _ = send("seller", bundles.map(((name, parts)) => "BUNDLE {name} 0 {parts}").join("\n"))
    expect send("seller", "START") == "OK"
    var claims = "", list = "OK 84"
    for (offer, parts) in bundles + garments.map(name => (name, name)) {
      price = 9 * parts.words().count()
      claims = "CLAIM 1 {offer} {price}\n{claims}"
      list.add("\nCLAIMED 1 {offer} {price} {parts}")
    }

    expect send("ann", "{claims}CLAIMS") == "OK\n".repeat(84) + list
  })
}

test "a list of claims is for whoever was signed in when it was asked for" {
  with_server(() => {
    start_sale()
    expect send("ann", "CLAIM 1 coat 5000\nCLAIMS\n{sign_in_line("bo")}\nCLAIMS")
      == "OK\nOK 1\nCLAIMED 1 coat 5000 coat\nOK\nOK 0"
  })
}

test "a buyer who reconnects is told of a claim that was waiting for the disk, and a rival isn't" {
  with_server(() => {
    start_sale()
    set_disk_fault(:slow(2s))
    catch_tick_2_being_saved()
    _ = write_bytes("ann", "CLAIM 1 coat 5000\n", 1ms)
    reconnect("ann")
    expect write_bytes("ann", "CLAIMS\n", 100ms).bytes() == ""
    expect write_bytes("bo", "CLAIMS\n", 100ms).bytes() == "OK 0\n"
    expect receive_until("ann", "\n") == "OK 1\nCLAIMED 1 coat 5000 coat\n"
  })
}

test "asking for claims on a slow disk doesn't make the next claim late" {
  with_server(() => {
    start_sale()
    set_disk_fault(:slow(1s))
    catch_tick_2_being_saved()
    asks = "CLAIM 1 coat 5000\n" + "CLAIMS\n".repeat(510) + "CLAIM 1 hat 1000\n"
    _ = write_bytes("ann", asks, 1ms)

    // The hat was claimed after the asking, so it's in just the lists that follow its entry.
    replies = receive_until("ann", "\nOK\n")
    one = "OK 1\nCLAIMED 1 coat 5000 coat\n"
    both = "OK 2\nCLAIMED 1 coat 5000 coat\nCLAIMED 1 hat 1000 hat\n"
    early_count = replies.count(one)
    expect replies == "OK\n{one.repeat(early_count)}{both.repeat(510 - early_count)}OK\n"
    wait(5s)
    expect send("ann", "SALES 0") == "OK 2\nSALE 1 ann 1 coat 5000 coat\nSALE 2 ann 1 hat 1000 hat"
  })
}

test "while a round can't be saved, its claims stay listed" {
  with_server(() => {
    start_sale()
    expect send("ann", "CLAIM 1 coat 5000") == "OK"
    set_disk_fault(each(:full, :error))
    wait(10s)
    expect send("ann", "CLAIMS") == "OK 1\nCLAIMED 1 coat 5000 coat"
    set_disk_fault(:ok)
    wait(5s)
    expect send("ann", "CLAIMS\nBILL ann 0") == "OK 0\nOK 1 5000\nDUE 1 ann 1 coat 5000 coat"
  })
}

test "buyers who claim and ask at once each get their own list, on all of their connections" {
  with_server(() => {
    start_sale()
    sign_in_on("tablet", "ann")
    coat = "CLAIMED 1 coat 5000 coat"
    hat = "CLAIMED 1 hat 1000 hat"
    both = "OK 2\n{coat}\n{hat}"
    claims = [("ann", "coat 5000"), ("tablet", "hat 1000"), ("bo", "coat 5000")]
    replies = simulate(
      only: [],
      () => tasks.map(claims, ((name, quote)) => send(name, "CLAIM 1 {quote}\nCLAIMS")),
    )

    // Whichever of Ann's connections was second has to be told of both claims.
    expect replies[0] == "OK\n{both}" or replies[..2] == ["OK\nOK 1\n{coat}", "OK\n{both}"]
    expect replies[1] == "OK\n{both}" or replies[..2] == ["OK\n{both}", "OK\nOK 1\n{hat}"]
    expect replies[2] == "OK\nOK 1\n{coat}"
    for name in ["ann", "tablet"] { expect send(name, "CLAIMS") == both }
    expect send("cy", "CLAIMS") == "OK 0"
  })
}
