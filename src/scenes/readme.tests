// Plays the sale in README.md, just as it's written there.
import server/scenarios { start, wait, write_bytes, write_bytes_until }
import ./helpers { restart_with, with_server }

with scenarios

const readme: [u8] = embed "../../README.md"

fn expect_shown(terminal: Str, lines: Str) {
  if lines.is_empty() { return }
  shown = write_bytes_until(terminal, "", 60s, reply => reply.bytes().size >= lines.size)
  expect shown.bytes().utf8_lossy() == lines
}

// Each line is typed at a prompt, or is shown on the terminal that was last typed in. That's Ann's
// until there's a prompt.
fn play_transcript(transcript: Str) {
  var terminal = "ann", expected = ""
  for line in transcript.lines() {
    (prompt, typed) = line.trim().cut_text("> ")
    request = typed else {
      expected.add("{line.trim()}\n")
      continue
    }

    expect_shown(terminal, expected)
    terminal = prompt
    expected = ""
    wait(5s)  // Someone is typing.
    _ = write_bytes(terminal, "{request}\n", 0s)
  }

  expect_shown(terminal, expected)
}

test "the sale in README.md runs as shown" {
  text = readme.utf8_lossy().cut_text("## A sale from start to finish").1 else panic("it's gone")
  blocks = text.cut_text("\n## ").0.split_text("\n\n").filter(block => block.starts_with("    "))
  command = blocks[0]
  expect command.contains("--tick 30s") and blocks.size > 1
  with_server(() => {
    restart_with(["--tick", "30s"])
    start(command.words().filter(word => word.has('=')).map(word => word))
    for transcript in blocks[1..] { play_transcript(transcript) }
  })
}
