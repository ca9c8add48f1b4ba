// Swaps two people between a preview's tables.
import calls
import ./matching
import ./state { Guest, Lunch, State }

// The lunches once those two have taken each other's seats, listed furthest first.
pub fn swapped(db: State, lunches: [Lunch], one_id: Str, other_id: Str) -> List<Lunch> {
  (one, other) = (guest_in(lunches, one_id), guest_in(lunches, other_id))
  if one_id == other_id { fail calls.invalid("Pick two different people.") }
  if lunches.any(lunch => lunch.has(one_id) and lunch.has(other_id)) {
    fail calls.invalid("Those two are already at the same table.")
  }

  // The sort is stable, so tables that tie stay in order.
  revised = lunches
    .map(lunch => traded(db, lunch, one, other))
    .sorted_by(lunch => (lunch.steps is not none, -(lunch.steps else 0)))
  if not matching.is_furthest_first(db, revised) {
    fail calls.invalid(
      "That swap would pair two people ahead of two who are further apart, and the furthest apart are always paired first."
    )
  }

  revised
}

fn guest_in(lunches: [Lunch], id: Str) -> Guest {
  lunches.flat_map(lunch => lunch.guests).first_where(guest => guest.id == id)
    else fail calls.invalid("Only people who are in this preview can be swapped.")
}

fn traded(db: State, lunch: Lunch, one: Guest, other: Guest) -> Lunch {
  guests = lunch.guests.map(it => if it == one { other } else if it == other { one } else { it })
  if guests == lunch.guests { return lunch }
  Lunch { guests, steps: matching.steps_between(db, guests[0].id, guests[1].id) }
}
