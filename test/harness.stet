// What the scripts in this folder share. Each of them runs in an empty folder, with the built
// server's path in PROGRAM and a free port in PORT.
import exec
import net
import settings
import tasks

pub const readme_rack: List<Text> = [
  "GARMENT coat 5000 3000 500",
  "GARMENT hat 1000 500 100",
  "GARMENT scarf 2000 1000 100",
  "BUNDLE winter 10 coat hat scarf",
  "SET pair 5 coat hat",
]

// ## The server

pub data Setup {
  flags: List<Text> = [],
  folder: Text? = none,    // The server's data. By default it's a new folder.
  buyer_count: Size = 0,   // How many buyers there are besides ann and bo, named by number from 0.
  max_files: Int? = none,  // The server's limit on open files, if it isn't to be the script's.
}

pub fn free_port() -> net.Port { settings.port("PORT") else panic("PORT isn't set") }

fn token(name: Str) -> Text { "the-secret-token-of-{name}" }

// Doesn't wait to see whether the server starts to listen.
pub fn launch(port: net.Port, setup: Setup) -> exec.Child {
  program = Env.get("PROGRAM") else panic("PROGRAM isn't set")
  folder = setup.folder else "data-{Random.below(1 << 60)}"
  arguments = ["--listen", "127.0.0.1:{port}", "--data", folder] + setup.flags
  names = List.filled_by(setup.buyer_count, i => "{i}") + ["ann", "bo"]
  buyers = names.map(name => "{name}:{token(name)}").join(",")
  :started(server) = exec.start(exec.any_program(program, arguments), exec.Start {
    output: :pipe,
    error: :inherit,
    limits: match setup.max_files {
      some(count) => [exec.ResourceLimit { resource: :files, soft: count, hard: count }]
      none => []
    },
    settings: [exec.any_env("SELLER_TOKEN", token("seller")), exec.any_env("BUYER_TOKENS", buyers)],
  }) else panic("the server didn't start")

  server
}

pub fn start_server(port: net.Port, setup: Setup) -> exec.Child {
  server = launch(port, setup)
  if Exec.stream(server, :output)?.next() is none { panic("the server didn't start") }
  server
}

pub fn kill(server: exec.Child) { _ = exec.stop(server, :kill, 10s) }

// ## Clients

pub fn connect(port: net.Port) -> net.Conn { net.connect("127.0.0.1", port) }

pub fn send_lines(client: net.Conn, lines: [Text]) {
  client.add(lines.map(line => "{line}\n").join(""))
}

// Returns the next bytes to arrive, or none if the connection is closed.
fn receive(client: net.Conn) -> Text? {
  bytes = try tasks.limit_waits(60s, () => client.next())
  bytes.utf8_lossy()
}

// Returns "" if the connection is closed. Whatever arrives along with the line is dropped.
pub fn first_line(client: net.Conn) -> Text { (receive(client) else return "").cut('\n').0 }

pub fn read_until(client: net.Conn, is_complete: fn(Str) -> Bool) -> Text {
  var text = ""
  while not is_complete(text) {
    text.add(receive(client) else panic("the connection was closed"))
  }

  text
}

pub fn expect_replies(client: net.Conn, expected: Str) {
  text = read_until(client, text => text.size >= expected.size or not expected.starts_with(text))
  if text != expected {
    panic("expected {expected.first_bytes(60)}, got {text.first_bytes(60)}")
  }
}

// Each line must get OK.
pub fn run_commands(client: net.Conn, lines: [Text]) {
  send_lines(client, lines)
  expect_replies(client, "OK\n".repeat(lines.size))
}

pub fn sign_in_line(name: Str) -> Text {
  "{if name == "seller" { "SELLER" } else { "BUYER" }} {token(name)}"
}

pub fn sign_in(port: net.Port, name: Str) -> net.Conn {
  client = connect(port)
  run_commands(client, [sign_in_line(name)])
  client
}

pub fn sold_lines(text: Str) -> List<Text> {
  text.lines().filter(line => line.starts_with("SOLD")).map(line => line)
}
