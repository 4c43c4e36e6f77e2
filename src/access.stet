// Who a client is, and what they may do.
import json
import net
import settings
import server/auth_throttle
import server/config
import ./protocol { Request }
import ./refusal { Refusal }
import ./terms { Name }

// A shorter token could be guessed, since a guess that comes through a proxy isn't throttled.
const min_token_size = 16

pub type Role = guest | buyer(Name) | seller

pub fn Role.may_make(self, request: Request) -> Bool {
  match request {
    :watch | :sign_in_seller(_) | :sign_in_buyer(_) => true
    :list_sales(_) => self is not :guest
    :bill(buyer, _) => self is :seller or self == :buyer(buyer)
    :make_claim(_) | :list_claims => self is :buyer(_)
    :manage(_) | :list_debts | :mark_sales(_, _) | :cancel_sale(_) => self is :seller
  }
}

// ## Signing in

pub type Tokens { seller: config.Tokens, buyers: config.Tokens }

// Reads the seller's token from SELLER_TOKEN, and `name:token` pairs from BUYER_TOKENS.
pub fn read_tokens() -> Tokens {
  check_tokens()
  seller = config.token_from_env("SELLER_TOKEN", "seller")
  buyers = config.tokens_from_env("BUYER_TOKENS")
  if buyers.overlaps(seller) { fail config.exit_error(2, "a buyer has the seller's token") }
  if buyers.names().any(name => Name.of(name) is none) {
    fail config.exit_error(2, "a name in BUYER_TOKENS isn't 1 to 32 of a-z, 0-9, - and _")
  }

  Tokens { seller, buyers }
}

// `config` allows tokens that are too short or that the protocol can't carry, and keeps only their
// hashes, so this reads the settings for itself. It goes first, since `config` doesn't say whose
// token it has refused.
fn check_tokens() {
  if settings.secret("SELLER_TOKEN") is some(secret) {
    check_token("SELLER", "seller", secret.expose().exact_bytes())
  }

  secret = settings.secret("BUYER_TOKENS") else return
  for (name, token) in listed_tokens(secret.expose().exact_bytes()) {
    // What isn't a name may be a misplaced token, so it mustn't be shown. It's refused later.
    if Name.of(name) is not none { check_token("BUYER", name, token) }
  }
}

fn check_token(command: Str, whose: Str, token: [u8]) {
  if token.size < min_token_size {
    fail config.exit_error(
      2,
      "someone could guess {whose}'s token: it must have at least {min_token_size} bytes",
    )
  }

  if protocol.can_carry_token(command, token) { return }
  max_size = protocol.max_line_size - "{command} ".size
  fail config.exit_error(
    2,
    "can't sign in with {whose}'s token: it must be one word of UTF-8, of up to {max_size} bytes",
  )
}

// Returns each name with its token, from either form that `config.tokens_from_env` reads.
fn listed_tokens(setting: [u8]) -> List<(Text, List<u8>)> {
  if setting.trim_start().starts_with("\{") {
    names = json.decode<Map<Text, Text>>(setting) catch _ {
      fail config.invalid("BUYER_TOKENS", "its JSON must map each token to one name")
    }

    return names.map((token, name) => (name, copy token.bytes))
  }

  setting.split(',').filter_map(pair => {
    (name, token) = pair.cut(':')
    (name.utf8_lossy(), copy try token)
  })
}

pub fn Tokens.sign_in_seller(self, socket: net.Conn, token: Str) -> Role {
  claim if succeeds {
    auth_throttle.verify_token_text(_, token, @seller) returned :valid(_)
  }

  _ = owner(socket, token, @seller)
  :seller
}

pub fn Tokens.sign_in_buyer(self, socket: net.Conn, token: Str) -> Role {
  claim if succeeds {
    result is :buyer(name)
      and auth_throttle.verify_token_text(_, token, @buyers) returned :valid(name)
  }

  :buyer(Name.of(owner(socket, token, @buyers)) else panic("the names were checked at startup"))
}

fn owner(socket: net.Conn, token: Str, tokens: config.Tokens) -> Text {
  match auth_throttle.verify_token_text(socket, token, tokens) {
    :valid(name) => name
    :invalid => fail Refusal.token
    :try_later => fail Refusal.throttled
  }
}
