// Bills, and marking sales as paid.
import server/scenarios { wait }
import ./finished_show { open_old_show, play_show, show_news }
import ./helpers { receive, receive_until, send, sign_in, sold_lines, start_sale, with_server }

with scenarios

test "after a show, the seller sees what everyone owes, and a buyer sees just their own bill" {
  is_old = each(false, true)
  with_server(() => {
    if is_old { open_old_show() } else { play_show() }
    expect send("seller", "OWED") == "OK 2\nOWES ann 6800 2\nOWES bo 1000 1"
    for client in ["ann", "seller"] {
      expect send(client, "BILL ann 0")
        == "OK 2 6800\nDUE 1 ann 1 coat 5000 coat\nDUE 3 ann 3 scarf 1800 scarf"
      expect send(client, "BILL ann 1") == "OK 1 6800\nDUE 3 ann 3 scarf 1800 scarf"
      expect send(client, "BILL ann 9223372036854775807") == "OK 0 6800"
    }

    expect send("seller", "BILL zed 0") == "OK 0 0"
    for client in ["bo", "guest"] {
      for line in ["BILL ann 0", "BILL zed 0", "OWED", "PAID 2", "UNPAID 2", "CANCEL 2"] {
        expect send(client, line) == "ERR denied"
      }
    }
  })
}

test "the seller marks sales as paid or unpaid, all or none, and nobody else can tell" {
  with_server(() => {
    play_show()
    sales = send("bo", "SALES 0")
    expect send("seller", "PAID 1 9") == "ERR missing"
    expect send("ann", "BILL ann 3") == "OK 0 6800"
    expect send("seller", "PAID 1 1 2") == "OK"
    expect send("seller", "OWED") == "OK 1\nOWES ann 1800 1"
    expect send("seller", "CANCEL 1") == "ERR paid"
    expect send("seller", "CANCEL 0") == "ERR missing"
    expect send("bo", "SALES 0") == sales
    expect send("late", "WATCH") == "OK\n{show_news.join("\n")}\nPAUSED 0"

    expect send("seller", "UNPAID 1 3") == "OK"
    expect send("ann", "BILL ann 3") == "OK 0 6800"
    for line in ["PAID", "PAID one", "CANCEL 1 3"] { expect send("seller", line) == "ERR bad" }
    expect send("bo", "SALES 0") == sales
    expect receive("screen") == ""
  })
}

test "a sale can be marked when a garment of the same name has a higher floor on the next rack" {
  with_server(() => {
    play_show()
    for line in ["CLEAR", "GARMENT hat 9000 8000 0", "PAID 2", "UNPAID 2"] {
      expect send("seller", line) == "OK"
    }
  })
}

test "a bundle can be won for nothing, and is owed for until it's marked" {
  with_server(() => {
    rack = ["GARMENT sock 300 0 100", "GARMENT cap 200 0 100", "BUNDLE free 100 sock cap"]
    start_sale(rack, watcher: "ann")
    _ = receive("ann")
    expect send("ann", "CLAIM 1 free 0") == "OK"
    expect sold_lines(receive_until("ann", "SOLD")) == ["SOLD 1 ann 1 free 0 sock cap"]
    expect send("seller", "OWED") == "OK 1\nOWES ann 0 1"
    expect send("seller", "PAID 1") == "OK"
    expect send("seller", "OWED") == "OK 0"
  })
}

test "a bill covers every rack, a hundred sales at a time" {
  with_server(() => {
    for name in ["seller", "ann"] { sign_in(name) }
    for at, count in [64, 64, 2] {
      garments = List.filled_by(count, i => "GARMENT g{i} 100 100 0\n").join("")
      _ = send("seller", "CLEAR\n{garments}START\nPAUSE")
      _ = send("ann", List.filled_by(count, i => "CLAIM {at + 1} g{i} 100").join("\n"))
      wait(2s)
    }

    expect send("seller", "PAID 1") == "OK"
    due = List.filled_by(130, i => "DUE {i + 1} ann {i / 64 + 1} g{i % 64} 100 g{i % 64}")
    expect send("ann", "BILL ann 0") == "OK 100 12900\n" + due[1..101].join("\n")
    expect send("ann", "BILL ann 101") == "OK 29 12900\n" + due[101..].join("\n")
  })
}
