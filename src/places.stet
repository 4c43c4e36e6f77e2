// Limits how many connections the guests and each buyer may hold, so that there's room for the
// others. Addresses play no part, since every client may come through one proxy.
import ./access { Role }

const max_per_buyer = 16

pub shared port Places = Hall { enter, leave }

pub type Hall {
  max_guests: Int,
  taken: Map<Role, Set<Int>> = Map(),  // The numbers of the places that each role holds.
  next_number: Int = 0,
}

// One connection's right to stay open. It's free again once it's dropped, even by a panic.
pub unique type Place { pub readonly role: Role, number: Int } cleanup Places.leave(role, number)

// `capacity` is how many connections the server can hold.
pub fn Hall.new(capacity: Int, wanted_guests: Int?) -> Hall {
  ceiling = capacity / 3
  Hall { max_guests: min(wanted_guests else ceiling, ceiling) }
}

fn Hall.has_room_for(self, role: Role) -> Bool {
  match role {
    :visitor => @count(role) < @max_guests
    :buyer(_) => @count(role) < max_per_buyer
    :seller => true
  }
}

fn Hall.count(self, role: Role) -> Int { @taken.get(role)?.size else 0 }

fn Hall.enter(edit self, role: Role) -> Place? {
  if not @has_room_for(role) { return none }
  number = @next_number
  @next_number += 1
  @taken.get_or_insert(role, Set()).add(number)
  Place { role, number }
}

fn Hall.leave(edit self, role: Role, number: Int) {
  if edit @taken.get(role) is some(numbers) { numbers.swap_remove(number) }
}
