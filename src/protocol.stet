// Parses a client's line into a request. README.md describes the protocol.
import ./rack { Garment }
import ./refusal { Refusal }
import ./terms { Cents, Name }

pub type Request = add_garment(Garment)

pub fn parse(line: [u8]) -> Request fails Refusal {
  words = (line.utf8() else fail Refusal.unknown).words().list()
  command = words.first() else fail Refusal.unknown
  arguments = words[1..]
  request = match command {
    "GARMENT" => parse_garment(arguments)
    else => fail Refusal.unknown
  }

  request else fail Refusal.bad
}

fn parse_garment(arguments: [Str]) -> Request? {
  [name, price_word, floor_word, drop] = arguments else return none
  price = try parse_cents(price_word)
  floor = try parse_cents(floor_word)
  if floor > price { return none }
  :add_garment(Garment { name: try Name.of(name), price, floor, drop: try parse_cents(drop) })
}

fn parse_cents(word: Str) -> Cents? { Cents.of(try word.parse_digits(10)) }
