// A set of one rack's garments, with a bit for each position on the rack.

pub const max_garments = 64

pub type GarmentSet = u64
pub type Position = Int where 0 <= it < max_garments

pub fn only(position: Position) -> GarmentSet {
  claim every other: Position { has(result, other) == (other == position) }

  u64(1) << position
}

pub fn has(set: GarmentSet, position: Position) -> Bool { (set >> position) & 1 == 1 }

pub fn overlap(a: GarmentSet, b: GarmentSet) -> Bool {
  claim result == any position in 0..max_garments { has(a, position) and has(b, position) }

  a & b != 0
}

// Whether a rack of this many garments has all of these.
pub spec fn fits(set: GarmentSet, count: Int) -> Bool {
  every position in 0..max_garments {
    if has(set, position) { position < count }
  }
}
