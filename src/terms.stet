// Amounts and names. Each one's range is part of its type, so it's checked once, where it's read.
import ./garment_set { max_garments }

pub const max_cents = 1_000_000_000_000

pub type Cents = Int where 0 <= it <= max_cents
pub type Price = Int where 0 <= it <= max_garments * max_cents  // A bundle adds up its garments.
pub type Percent = Int where 0 <= it <= 100

// The name of a garment, a bundle or a buyer. It's one word, so it can't pass for part of a
// message.
pub type Name = Text where is_name(it)

fn is_name(text: Str) -> Bool {
  1 <= text.size <= 32 and text.bytes.all(c => c is 'a'..='z' | '0'..='9' | '-' | '_')
}
