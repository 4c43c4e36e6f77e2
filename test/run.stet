// Tries the built server over real sockets. It runs in an empty folder, with the program's path in
// PROGRAM and a free port in PORT.
import exec
import net
import settings

fn main() {
  program = Env.get("PROGRAM") else panic("PROGRAM isn't set")
  port = settings.port("PORT") else panic("PORT isn't set")
  command = exec.any_program(program, ["--listen", "127.0.0.1:{port}"])
  settings = [
    exec.EnvVar { name: "SELLER_TOKEN", value: "the-secret-token-of-seller" },
    exec.EnvVar { name: "BUYER_TOKENS", value: "ann:the-secret-token-of-ann" },
  ]
  :started(server) = exec.start(command, exec.Start { output: :pipe, error: :inherit, settings })
    else panic("the server didn't start")
  if Exec.stream(server, :output)?.next() is none { panic("the server didn't start") }

  seller = net.connect("127.0.0.1", port)
  seller.add("SELLER the-secret-token-of-seller\n".bytes)
  if (seller.next() else []) != "OK\n" { panic("the seller wasn't signed in") }
  seller.add("GARMENT coat 5000 3000 500\n".bytes)
  if (seller.next() else []) != "OK\n" { panic("the garment wasn't added") }

  if exec.stop(server, :term, 10s) is not :exited(0) { panic("the server didn't stop cleanly") }
}
