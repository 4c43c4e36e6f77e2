// Limits how many connections the guests and each buyer may hold, so that there's room for the
// others. Addresses play no part, since every client may come through one proxy.
import ./access { Role }
import ./terms { Name }

const max_per_buyer = 16

pub shared port Places = Hall { enter, leave }

pub type Hall {
  max_guests: Int,
  taken: Map<Role, Set<Int>> = Map(),  // The numbers of the places that each role holds.
  next_number: Int = 0,
}
  // A number is never given out twice.
  claim every _, numbers in @taken {
    every number in numbers { number < @next_number }
  }

  // Nobody is ever over their limit.
  claim @count(:visitor) <= @max_guests
  claim every name: Name { @count(:buyer(name)) <= 16 }

// One connection's right to stay open. It's free again once it's dropped, even by a panic.
pub unique type Place { pub readonly role: Role, number: Int } cleanup Places.leave(role, number)

// Returns none if the role has all the places that it may.
pub fn Place.reserve(role: Role) -> Place? { Place { role, number: try Places.enter(role) } }

// `capacity` is how many connections the server can hold.
pub fn Hall.new(capacity: Int, wanted_guests: Int?) -> Hall {
  require capacity >= 0 and (wanted_guests else 0) >= 0
  claim 3 * result.max_guests <= capacity

  ceiling = capacity / 3
  Hall { max_guests: min(wanted_guests else ceiling, ceiling) }
}

fn Hall.has_room_for(self, role: Role) -> Bool {
  match role {
    :visitor => @count(role) < @max_guests
    :buyer(_) => @count(role) < max_per_buyer
    :seller => true
  }
}

fn Hall.count(self, role: Role) -> Int { @taken.get(role)?.size else 0 }

spec fn Hall.holds(self, role: Role, number: Int) -> Bool {
  @taken.get(role) is some(numbers) and numbers.has(number)
}

// Returns the new place's number.
fn Hall.enter(edit self, role: Role) -> Int? {
  // Nobody is kept out by the places that others hold.
  claim (result is none) == match role {
    :visitor => (old self).count(role) == @max_guests
    :buyer(_) => (old self).count(role) == 16
    :seller => false
  }

  claim if result is some(given) { @holds(role, given) }
  claim every other: Role {
    @count(other)
      == (old self).count(other) + if other == role and result is not none { 1 } else { 0 }
  }

  if not @has_room_for(role) { return none }
  number = @next_number
  @next_number += 1
  @taken.get_or_insert(role, Set()).add(number)
  number
}

fn Hall.leave(edit self, role: Role, number: Int) {
  // This place is freed, and no other.
  claim every other: Role, n: Int {
    @holds(other, n) == ((old self).holds(other, n) and (other != role or n != number))
  }

  if edit @taken.get(role) is some(numbers) { numbers.swap_remove(number) }
}
