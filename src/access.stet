// Who a client is, and what they may do.
import net
import server/auth_throttle
import server/config
import ./refusal { Refusal }
import ./terms { Name }

pub type Role = visitor | buyer(Name) | seller

pub type Tokens { seller: config.Tokens, buyers: config.Tokens }

// Reads the seller's token from SELLER_TOKEN, and `name:token` pairs from BUYER_TOKENS.
pub fn read_tokens() -> Tokens {
  seller = config.token_from_env("SELLER_TOKEN", "seller")
  buyers = config.tokens_from_env("BUYER_TOKENS")
  if buyers.overlaps(seller) { fail config.exit_error(2, "a buyer has the seller's token") }
  if buyers.names().any(name => Name.of(name) is none) {
    fail config.exit_error(2, "a name in BUYER_TOKENS isn't 1 to 32 of a-z, 0-9, - and _")
  }

  Tokens { seller, buyers }
}

pub fn Tokens.sign_in_seller(self, socket: net.Conn, token: Str) -> Role {
  claim if succeeds {
    auth_throttle.verify_token_text(_, token, @seller) returned :valid(_)
  }

  _ = owner(socket, token, @seller)
  :seller
}

pub fn Tokens.sign_in_buyer(self, socket: net.Conn, token: Str) -> Role {
  claim if succeeds {
    result is :buyer(name)
      and auth_throttle.verify_token_text(_, token, @buyers) returned :valid(name)
  }

  :buyer(Name.of(owner(socket, token, @buyers)) else panic("the names were checked at startup"))
}

fn owner(socket: net.Conn, token: Str, tokens: config.Tokens) -> Text {
  match auth_throttle.verify_token_text(socket, token, tokens) {
    :valid(name) => name
    :invalid => fail Refusal.token
    :try_later => fail Refusal.throttled
  }
}
