// The lemmas behind swapping.stet's claims.
part of swapping

spec fn stand_in(guest: Guest, one: Guest, other: Guest) -> Guest {
  if guest == one { other } else if guest == other { one } else { guest }
}

spec fn has_stand_ins(was: Lunch, now: Lunch, one: Guest, other: Guest) -> Bool {
  now.guests.size == was.guests.size
    and every seat, guest in was.guests { now.guests[seat] == stand_in(guest, one, other) }
}

proof fn trading_keeps_guests(before: [Lunch], after: [Lunch], one: Guest, other: Guest) {
  require is_seated(before, one) and is_seated(before, other) and after.size == before.size
  require every at, was in before { has_stand_ins(was, after[at], one, other) }
  claim has_same_guests(before, after)
  claim if matching.seats_nobody_twice(before) {
    matching.seats_nobody_twice(after) and trades_seats(before, after, one.id, other.id)
  }

  prove every guest: Guest {
    is_seated(after, guest) == is_seated(before, stand_in(guest, one, other))
  }

  if matching.seats_nobody_twice(before) {
    prove every at, was in before { is_traded(was, after[at], one.id, other.id) }
  }
}

proof fn order_is_harmless(
  before: [Lunch],
  unsorted: [Lunch],
  sorted: [Lunch],
  one_id: Str,
  other_id: Str,
) {
  require is_permutation(sorted, unsorted)
  claim has_same_guests(unsorted, sorted)
  claim if matching.seats_nobody_twice(unsorted) { matching.seats_nobody_twice(sorted) }
  claim if trades_seats(before, unsorted, one_id, other_id) {
    trades_seats(before, sorted, one_id, other_id)
  }

  permutation_has_same_items(sorted, unsorted)
}
