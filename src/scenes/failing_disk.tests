// What happens while nothing can be saved.
import server/scenarios { set_disk_fault, wait, write_bytes }
import ./helpers { receive, receive_until, send, start_sale, with_server }

with scenarios

test "while the disk is full no sale is announced, and the round is settled once there's room" {
  with_server(() => {
    start_sale()
    _ = receive("screen")
    expect send("ann", "CLAIM 1 coat 5000") == "OK"
    set_disk_fault(:full)
    wait(10s)
    expect receive("screen") == ""
    expect send("bo", "CLAIM 1 winter 7200") == "ERR expired"
    expect send("seller", "GARMENT boots 900 900 0") == "ERR down"

    set_disk_fault(:ok)
    expect receive_until("screen", "TICK").starts_with("SOLD 1 ann 1 coat 5000 coat\nTICK 2 3\n")
  })
}

test "a claim that the store can't take is told so, and the round goes on" {
  with_server(() => {
    start_sale()
    expect send("bo", "CLAIM 1 hat 1000") == "OK"
    set_disk_fault(:error)
    wait(1s)
    reply = write_bytes("ann", "CLAIM 1 coat 5000\n", 5s)
    expect reply.bytes() == "ERR down\n" and reply.is_closed()
    set_disk_fault(:ok)
    wait(5s)
    expect send("bo", "SALES 0") == "OK 1\nSALE 1 bo 1 hat 1000 hat"
  })
}
