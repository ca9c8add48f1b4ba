// Swaps two people between a preview's tables.
part proofs/swapping

import calls
import ./matching
import ./state { Guest, Lunch, State }

// The lunches once those two have taken each other's seats, listed furthest first.
pub fn swapped(db: State, lunches: [Lunch], one_id: Str, other_id: Str) -> List<Lunch> {
  claim if succeeds {
    matching.fits_map(db, result) and has_same_guests(lunches, result)
  }

  claim if succeeds and matching.seats_nobody_twice(lunches) {
    matching.seats_nobody_twice(result) and trades_seats(lunches, result, one_id, other_id)
  }

  (one, other) = (guest_in(lunches, one_id), guest_in(lunches, other_id))
  if one_id == other_id { fail calls.invalid("Pick two different people.") }
  if lunches.any(lunch => lunch.has(one_id) and lunch.has(other_id)) {
    fail calls.invalid("Those two are already at the same table.")
  }

  var revised = lunches.map(lunch => traded(db, lunch, one, other))
  proof trading_keeps_guests(lunches, revised, one, other)

  // The sort is stable, so tables that tie stay in order.
  spec unsorted = revised
  revised.sort_by(lunch => (lunch.steps is not none, -(lunch.steps else 0)))
  proof order_is_harmless(lunches, unsorted, revised, one_id, other_id)
  if not matching.is_furthest_first(db, revised) {
    fail calls.invalid(
      "That swap would pair two people ahead of two who are further apart, and the furthest apart are always paired first."
    )
  }

  revised
}

fn guest_in(lunches: [Lunch], id: Str) -> Guest {
  claim if succeeds { result.id == id and is_seated(lunches, result) }

  lunches.flat_map(lunch => lunch.guests).first_where(guest => guest.id == id)
    else fail calls.invalid("Only people who are in this preview can be swapped.")
}

fn traded(db: State, lunch: Lunch, one: Guest, other: Guest) -> Lunch {
  claim has_stand_ins(lunch, result, one, other)

  guests = lunch.guests.map(it => if it == one { other } else if it == other { one } else { it })
  if guests == lunch.guests { return lunch }
  Lunch { guests, steps: matching.steps_between(db, guests[0].id, guests[1].id) }
}

// ## What the claims mean

// Each has the ticket that they came with.
pub spec fn has_same_guests(before: [Lunch], after: [Lunch]) -> Bool {
  every guest: Guest { is_seated(before, guest) == is_seated(after, guest) }
}

pub spec fn is_seated(lunches: [Lunch], guest: Guest) -> Bool {
  any lunch in lunches { lunch.guests.has(guest) }
}

// Every table is still there, with each of those two in the other's seat, and the rest in their
// own.
pub spec fn trades_seats(before: [Lunch], after: [Lunch], one_id: Str, other_id: Str) -> Bool {
  after.size == before.size and every was in before {
    any now in after { is_traded(was, now, one_id, other_id) }
  }
}

spec fn is_traded(was: Lunch, now: Lunch, one_id: Str, other_id: Str) -> Bool {
  now.guests.size == was.guests.size and every seat, guest in was.guests {
    now.guests[seat].id
      == if guest.id == one_id {
        other_id
      } else if guest.id == other_id {
        one_id
      } else {
        guest.id
      }
  }
}
