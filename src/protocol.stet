// Parses a client's line into a request. README.md describes the protocol.
import ./auction { Quote }
import ./commands { SellerCommand }
import ./rack { Bundle, BundleKind, Garment }
import ./refusal { Refusal }
import ./terms { Cents, Name, Percent, Price }

pub const max_line_size = 4_096

pub type Request =
  | watch
  | sign_in_seller(token: Text)
  | sign_in_buyer(token: Text)
  | list_sales(after: Int)
  | list_debts
  | bill(buyer: Name, after: Int)
  | mark_sales(numbers: List<Int>, is_paid: Bool)
  | cancel_sale(number: Int)
  | make_claim(Quote)
  | list_claims
  | manage(SellerCommand)

pub fn parse(line: [u8]) -> Request fails Refusal {
  words = (line.utf8() else fail Refusal.unknown).words().list()
  command = words.first() else fail Refusal.unknown
  arguments = words[1..]
  match command {
    "WATCH" => without_arguments(:watch, arguments)
    "SELLER" => :sign_in_seller(only_word(arguments))
    "BUYER" => :sign_in_buyer(only_word(arguments))
    "SALES" => :list_sales(parse_number(only_word(arguments)))
    "OWED" => without_arguments(:list_debts, arguments)
    "BILL" => parse_bill(arguments)
    "PAID" => :mark_sales(parse_numbers(arguments), true)
    "UNPAID" => :mark_sales(parse_numbers(arguments), false)
    "CANCEL" => :cancel_sale(parse_number(only_word(arguments)))
    "CLAIM" => :make_claim(parse_quote(arguments))
    "CLAIMS" => without_arguments(:list_claims, arguments)
    "GARMENT" => :manage(:add_garment(parse_garment(arguments)))
    "BUNDLE" => :manage(:add_bundle(parse_bundle(:repriced, arguments)))
    "SET" => :manage(:add_bundle(parse_bundle(:withdrawn, arguments)))
    "START" => without_arguments(:manage(:start), arguments)
    "PAUSE" => without_arguments(:manage(:pause), arguments)
    "CLEAR" => without_arguments(:manage(:clear), arguments)
    else => fail Refusal.unknown
  }
}

// Whether the server would read this very token from a request to sign in with `command`.
pub fn can_carry_token(command: Str, token: [u8]) -> Bool {
  line = concat([command, " ", token])
  request = parse(line) catch _ { return false }
  line.size <= max_line_size
    and request is :sign_in_seller(word) | :sign_in_buyer(word)
    and word.bytes == token
}

fn without_arguments(take request: Request, arguments: [Str]) -> Request {
  if not arguments.is_empty() { fail Refusal.bad }
  request
}

fn only_word(arguments: [Str]) -> Text {
  [word] = arguments else fail Refusal.bad
  word
}

fn parse_bill(arguments: [Str]) -> Request {
  [buyer, after] = arguments else fail Refusal.bad
  :bill(parse_name(buyer), parse_number(after))
}

fn parse_quote(arguments: [Str]) -> Quote {
  claim if succeeds {
    arguments.size == 3
      and arguments[0].parse_digits(10) == result.tick
      and result.offer == arguments[1]
      and arguments[2].parse_digits(10) == result.price
  }

  [tick, offer, price] = arguments else fail Refusal.bad
  Quote {
    tick: parse_number(tick),
    offer: parse_name(offer),
    price: Price.of(parse_number(price)) else fail Refusal.bad,
  }
}

fn parse_garment(arguments: [Str]) -> Garment {
  claim if succeeds {
    arguments.size == 4
      and result.name == arguments[0]
      and arguments[1].parse_digits(10) == result.price
      and result.starting_price() == result.price
      and arguments[2].parse_digits(10) == result.floor
      and arguments[3].parse_digits(10) == result.drop
  }

  [name, price_word, floor_word, drop] = arguments else fail Refusal.bad
  price = parse_cents(price_word)
  floor = parse_cents(floor_word)
  if floor > price { fail Refusal.bad }
  Garment { name: parse_name(name), price, floor, drop: parse_cents(drop) }
}

fn parse_bundle(kind: BundleKind, arguments: [Str]) -> Bundle {
  [name, percent, ..] = arguments else fail Refusal.bad
  Bundle {
    name: parse_name(name),
    kind,
    percent_off: Percent.of(parse_number(percent)) else fail Refusal.bad,
    garment_names: arguments[2..].map(word => parse_name(word)),
  }
}

fn parse_name(word: Str) -> Name { Name.of(word) else fail Refusal.bad }

fn parse_number(word: Str) -> Int { word.parse_digits(10) else fail Refusal.bad }

fn parse_numbers(words: [Str]) -> List<Int> {
  if words.is_empty() { fail Refusal.bad }
  words.map(word => parse_number(word))
}

fn parse_cents(word: Str) -> Cents { Cents.of(parse_number(word)) else fail Refusal.bad }
