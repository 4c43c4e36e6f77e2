// Which tokens the server starts with, and which sign in.
import json
import server/scenarios { checkpoint, kill, start, write_bytes }
import ./helpers { send, token, with_server }

with scenarios

test "a wrong token closes the connection" {
  with_server(() => {
    for line in ["SELLER guess", "SELLER {token("ann")}", "BUYER {token("seller")}"] {
      reply = write_bytes(line, "{line}\nGARMENT coat 5000 3000 500\n", 1s)
      expect reply.bytes() == "ERR token\n"
      expect reply.is_closed()
    }
  })
}

test "the server won't start if a buyer has a bad name or the seller's token" {
  with_server(() => {
    kill()
    since = checkpoint()
    start(["BUYER_TOKENS={each("ann lee:{token("ann")}", "ann:{token("seller")}")}"])
    expect since.exit_codes() == [2]
  })
}

// The server must exit as for a bad setting. This returns what it printed.
fn refusal_to_start(setting: Str) -> Text {
  kill()
  since = checkpoint()
  start([setting])
  expect since.exit_codes() == [2]
  since.output() + since.log_lines().join("\n")
}

test "the server won't start with a token that can't be sent, and says whose it is" {
  secret = each("a secret that is ok", "secret".repeat(700)[..])
  (prefix, owner) = each(("BUYER_TOKENS=ann:", "ann's"), ("SELLER_TOKEN=", "seller's"))
  with_server(() => {
    message = refusal_to_start("{prefix}{secret}")
    expect message.contains(owner) and not message.contains("secret")
  })
}

test "the server won't start with a token under 16 bytes, and says whose it is" {
  (setting, owner, secret) = each(
    ("SELLER_TOKEN=4821", "seller's", "4821"),
    ("BUYER_TOKENS=ann:a-secret-for-ann,bo:", "bo's", "a-secret-for"),
    ("BUYER_TOKENS=ann:a-secret-for-ann,bo:a-secret-for-bo", "bo's", "a-secret-for"),
  )
  with_server(() => {
    message = refusal_to_start(setting)
    expect message.contains(owner) and not message.contains(secret)
    start(["SELLER_TOKEN={token("seller")}", "BUYER_TOKENS=ann:a-secret-for-ann"])
    expect send("ann", "BUYER a-secret-for-ann") == "OK"
  })
}

test "a token needn't be ASCII" {
  with_server(() => {
    start(["BUYER_TOKENS=ann:un-secret-pour-andré"])
    expect send("ann", "BUYER un-secret-pour-andré") == "OK"
  })
}

// Where a token is given. A buyer's is her second, and comes between other buyers' tokens.
table TokenSource | command: Str | owner: Str {
  seller          | "SELLER"     | "seller's"
  pairs           | "BUYER"      | "ann's"
  object          | "BUYER"      | "ann's"
}

fn TokenSource.setting(self, secret: Str) -> Text {
  (a, b, c) = ("a".repeat(16), "b".repeat(16), "c".repeat(16))
  match self {
    :seller => "SELLER_TOKEN={secret}"
    :pairs => "BUYER_TOKENS=bo:{b},ann:{a},ann:{secret},cy:{c}"
    :object => "BUYER_TOKENS= "
      + json.object().put(b, "bo").put(a, "ann").put(secret, "ann").put(c, "cy").finish()
  }
}

// A request is one line of words, of up to 4,096 bytes. A token has at least 16.
fn check_token(source: TokenSource, secret: Str) {
  request = "{source.command} {secret}"
  setting = source.setting(secret)
  with_server(() => {
    if secret.size >= 16
        and request.size <= 4_096
        and not secret.bytes.any(byte => byte.is_space()) {
      start([setting])
      expect send("owner", request) == "OK"
    } else {
      message = refusal_to_start(setting)
      expect message.contains(source.owner) and not message.contains("secret")
    }
  })
}

table TokenPart | text: Str {
  nothing       | ""
  letter        | "é"
  punctuation   | ":\\'\{}="
  no_break      | "\u{a0}"
  next_line     | "\u{85}"
  space         | " "
  tab           | "\t"
  line_feed     | "\n"
  form_feed     | "\u{c}"
  return_key    | "\r"
}

test "any token either signs in, or stops the server from starting" (
  source: TokenSource,
  parts: [TokenPart; 3],
) {
  check_token(source, parts.map(part => part.text).join("-secret-"))
}

test "a token may hold odd characters, but no ASCII white space" {
  check_token(each(TokenSource.all), "a-secret{each(TokenPart.all).text}a-secret")
}

test "a token of any size signs in exactly if it has 16 bytes, however it's given" {
  head = each("", "é")
  check_token(each(TokenSource.all), head + "secret".repeat(3).first_bytes(each(1..=17)))
}

test "a token may be as long as a request has room for" {
  head = each("secret", "secret-é")
  size = each(4_089, 4_090, 4_091, 20_000)
  check_token(each(TokenSource.all), head + "x".repeat(size - head.size))
}
