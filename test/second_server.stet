// Starts a second copy of the built server beside one that's running. It must exit with the right
// code, and do the first no harm.
import exec
import net
import tasks
import ./harness {
  Setup, free_port, kill, launch, readme_rack, run_commands, sign_in, start_server,
}

fn expect_exit(port: net.Port, folder: Text, expected: Int) {
  server = launch(port, Setup { folder })
  :exited(code) = tasks.limit_waits(60s, () => Exec.wait(server)) else {
    panic("the second server didn't exit")
  }

  if code != expected {
    panic("the second server exited with {code}, and not {expected}")
  }
}

fn main() {
  port = free_port()
  other_port = net.Port.of(port.number() + 1) else panic("the next port is free too")
  server = start_server(port, Setup { folder: "first" })
  seller = sign_in(port, "seller")
  run_commands(seller, readme_rack)

  expect_exit(other_port, "first", 3)
  expect_exit(port, "second", 1)
  run_commands(seller, ["START"])
  kill(server)
}
