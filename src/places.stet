// A connection needs a place to stay open. This limits how many places the guests and each buyer
// may hold, and all of them together, so that there's room for the others. Addresses play no part,
// since every client may come through one proxy.
import ./access { Role }
import ./endings { max_lingering }
import ./terms { Name }

const usual_max_per_buyer = 16
const min_for_seller = 4

// A full listener evicts a connection that has sent nothing, but spares this many for a while.
const max_spared = 3

pub shared port Places = Occupancy { reserve, release }

// Who holds which places.
pub type Occupancy {
  max_guests: Int,
  max_per_buyer: Int,
  max_guests_and_buyers: Int,
  taken: Map<Role, Set<Int>> = Map(),  // The numbers of the places that each role holds.
  total: Int = 0,
  next_number: Int = 0,
}
  // A number is never given out twice.
  claim every _, numbers in @taken {
    every number in numbers { number < @next_number }
  }

  claim @total == @taken.values().sum(numbers => numbers.size)

  // Nobody is ever over their limit.
  claim @count(:guest) <= @max_guests
  claim every name: Name { @count(:buyer(name)) <= @max_per_buyer }
  claim @total - @count(:seller) <= @max_guests_and_buyers

  // The limits never change.
  claim every method {
    @max_guests == old @max_guests
      and @max_per_buyer == old @max_per_buyer
      and @max_guests_and_buyers == old @max_guests_and_buyers
  }

// One connection's right to stay open. It's free again once it's dropped, even by a panic.
pub unique type Place { pub readonly role: Role, number: Int } cleanup Places.release(role, number)

// Gets a connection a place for this role, in exchange for any that it holds. Returns false, and
// changes nothing, if there's no room.
pub fn exchange(edit held: Place?, role: Role) -> Bool {
  claim if result { held?.role == role } else { held?.role == (old held)?.role }

  number = Places.reserve(role, held) else return false
  earlier = replace(edit held, Place { role, number })
  if take earlier is some(released) { released.cancel_cleanup() }  // `reserve` has freed it.
  true
}

// `capacity` is how many connections the server can hold.
pub fn Occupancy.new(capacity: Int, wanted_guests: Int?) -> Occupancy {
  require capacity >= 0 and (wanted_guests else 0) >= 0
  claim 3 * result.max_guests <= capacity

  // The seller has room for four, even beside the connections that have no place.
  claim result.max_guests_and_buyers == 0
    or result.max_guests_and_buyers + capacity / 6 + 3 + 4 == capacity
  claim if capacity >= 160 { result.max_guests_and_buyers >= 120 }

  // The guests and one buyer leave room for another. Only a small server lowers a buyer's limit.
  claim if capacity >= 18 {
    result.max_guests + result.max_per_buyer < result.max_guests_and_buyers
  }

  claim 1 <= result.max_per_buyer <= 16 and if capacity >= 48 { result.max_per_buyer == 16 }

  ceiling = capacity / 3
  max_guests = min(wanted_guests else ceiling, ceiling)
  max_audience = max(capacity - max_lingering(capacity) - max_spared - min_for_seller, 0)
  max_per_buyer = (max_audience - max_guests - 1).clamp(1, usual_max_per_buyer)
  Occupancy { max_guests, max_per_buyer, max_guests_and_buyers: max_audience }
}

// `is_counted` is whether the connection already counts as one of the guests and buyers.
fn Occupancy.has_room_for(self, role: Role, is_counted: Bool) -> Bool {
  fits_shared_limit = is_counted or @total - @count(:seller) < @max_guests_and_buyers
  match role {
    :guest => fits_shared_limit and @count(role) < @max_guests
    :buyer(_) => fits_shared_limit and @count(role) < @max_per_buyer
    :seller => true
  }
}

fn Occupancy.count(self, role: Role) -> Int { @taken.get(role)?.size else 0 }

fn Occupancy.holds(self, role: Role, number: Int) -> Bool {
  @taken.get(role) is some(numbers) and numbers.has(number)
}

// Whether this is a place that the role still holds.
spec fn Occupancy.is_held_by(self, place: Place?, role: Role) -> Bool {
  place is some(held) and held.role == role and @holds(role, held.number)
}

// Returns the new place's number. The connection's `current` place is freed in the same step, so
// that a guest can sign in when every place is taken, and nobody is ever counted twice.
fn Occupancy.reserve(edit self, role: Role, current: Place?) -> Int? {
  // Nobody is kept out but by their own limit, or by the shared one if it doesn't count them yet.
  spec earlier = old self
  spec is_shut_out = earlier.total - earlier.count(:seller) == earlier.max_guests_and_buyers
    and not (current is some(held)
      and held.role is not :seller
      and earlier.is_held_by(current, held.role))
  claim (result is none) == match role {
    :guest => is_shut_out or earlier.count(role) == @max_guests
    :buyer(_) => is_shut_out or earlier.count(role) == @max_per_buyer
    :seller => false
  }

  claim if result is some(given) { @holds(role, given) } else { identical(self, earlier) }
  claim every other: Role {
    result is none
      or @count(other) - (if other == role { 1 } else { 0 })
        == earlier.count(other) - (if earlier.is_held_by(current, other) { 1 } else { 0 })
  }

  is_counted = current is some(held) and held.role is not :seller and @holds(held.role, held.number)
  if not @has_room_for(role, is_counted) { return none }
  if current is some(held) { @release(held.role, held.number) }
  given = @next_number
  @next_number += 1
  @taken.get_or_insert(role, Set()).add(given)
  @total += 1
  given
}

// This is safe to repeat, since a cleanup that's interrupted runs again.
fn Occupancy.release(edit self, role: Role, number: Int) {
  // This place is freed, and no other.
  claim every other: Role, n: Int {
    @holds(other, n) == ((old self).holds(other, n) and (other != role or n != number))
  }

  if edit @taken.get(role) is some(numbers) and numbers.has(number) {
    numbers.swap_remove(number)
    @total -= 1
  }
}
