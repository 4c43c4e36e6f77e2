// The seller's rack: its garments and their prices.
import server/store
import ./refusal { Refusal }
import ./terms { Cents, Name }

pub const max_garments = 64

// `price` is what the next tick will ask, and `drop` is how far it falls after each tick.
pub data Garment { name: Name, price: Cents, floor: Cents, drop: Cents } where floor <= price

pub type Rack { pub readonly garments: List<Garment> = [] } where garments.size <= max_garments

pub Rack is store.Row

pub fn Rack.new() -> Rack { Rack {} }

pub fn Rack.add_garment(edit self, garment: Garment) {
  if @garments.any(other => other.name == garment.name) { fail Refusal.exists }
  if @garments.size >= max_garments { fail Refusal.full }
  @garments.push(garment)
}
