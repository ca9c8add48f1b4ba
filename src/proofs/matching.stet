// The lemmas behind matching.stet's claims.
part of matching

proof fn within_alike(db: State, ids: [Text], office: Network, from: Int, to: Int, count: Int) {
  require is_roll(db, ids) and depicts(db, ids, office)
  require 0 <= from < ids.size and 0 <= to < ids.size
  decreases count
  claim office.is_within(from, to, count) == is_within(db, ids[from], ids[to], count)

  if count > 0 {
    prove every via in 0..ids.size {
      office.is_within(from, via, count - 1) == is_within(db, ids[from], ids[via], count - 1)
    } by {
      within_alike(db, ids, office, from, via, count - 1)
    }
  }
}

proof fn apart_alike(db: State, ids: [Text], office: Network, from: Int, to: Int, steps: Steps) {
  require is_roll(db, ids) and depicts(db, ids, office)
  require 0 <= from < ids.size and 0 <= to < ids.size and office.is_apart(from, to, steps)
  claim is_apart(db, ids[from], ids[to], steps)

  if steps is some(count) {
    within_alike(db, ids, office, from, to, count)
    within_alike(db, ids, office, from, to, count - 1)
  } else {
    prove every length: Length { not is_within(db, ids[from], ids[to], length.count) } by {
      within_alike(db, ids, office, from, to, length.count)
    }
  }
}

proof fn within_more(db: State, from: Str, to: Str, count: Int, more: Int) {
  require is_within(db, from, to, count) and count <= more
  decreases count
  claim is_within(db, from, to, more)

  if count > 0 {
    prove every via: Text {
      if is_within(db, from, via, count - 1) { is_within(db, from, via, more - 1) }
    } by {
      within_more(db, from, via, count - 1, more - 1)
    }
  }
}

proof fn apart_is_within(db: State, from: Str, to: Str, steps: Steps, count: Int) {
  require is_apart(db, from, to, steps)
  claim is_within(db, from, to, count) == (steps is some(least) and least <= count)

  if steps is some(least) {
    if least <= count { within_more(db, from, to, least, count) }
  }
}

proof fn chain_extends(db: State, first: Str, from: Str, to: Str, count: Int) {
  require are_acquainted(db, first, from) and is_within(db, from, to, count)
  decreases count
  claim is_within(db, first, to, count + 1)

  if count > 0 {
    prove every via: Text {
      if is_within(db, from, via, count - 1) { is_within(db, first, via, count) }
    } by {
      chain_extends(db, first, from, via, count - 1)
    }
  }
}

proof fn chain_reverses(db: State, from: Str, to: Str, count: Int) {
  require is_within(db, from, to, count)
  decreases count
  claim is_within(db, to, from, count)

  if count > 0 {
    prove every via: Text {
      if is_within(db, from, via, count - 1) and are_acquainted(db, via, to) {
        is_within(db, to, from, count)
      }
    } by {
      chain_reverses(db, from, via, count - 1)
      chain_extends(db, to, via, from, count - 1)
    }
  }
}

proof fn nearer_is_least(db: State, id: Str, pair: [Guest; 2], a: Steps, b: Steps, nearer: Steps) {
  require is_apart(db, id, pair[0].id, a) and is_apart(db, id, pair[1].id, b)
  require nearer == if rank(a) < rank(b) { a } else { b }
  claim is_nearer_at(db, id, pair, nearer)

  prove every count: Int {
    is_within(db, id, pair[0].id, count) == is_at_most(a, count)
      and is_within(db, id, pair[1].id, count) == is_at_most(b, count)
  } by {
    apart_is_within(db, id, pair[0].id, a, count)
    apart_is_within(db, id, pair[1].id, b, count)
  }
}

// ## The lunches that are made

spec fn are_seated_as(ids: [Text], tables: [List<Int>], lunches: [Lunch]) -> Bool {
  lunches.size == tables.size and every at, seats in tables {
    lunches[at].guests.size == seats.size and every i, seat in seats {
      0 <= seat < ids.size and lunches[at].guests[i].id == ids[seat]
    }
  }
}

proof fn tables_fit_map(
  db: State,
  ids: [Text],
  distances: Distances,
  tables: [List<Int>],
  lunches: [Lunch],
) {
  require measures(db, ids, distances) and are_seated_as(ids, tables, lunches)
  require pairing.has_no_repeats(tables) and lunches.count(lunch => lunch.guests.size == 3) <= 1
  require every turn, seats in tables {
    pairing.is_furthest_at(distances, tables, turn)
      and lunches[turn].steps == distances.between(seats[0], seats[1])
  }

  claim fits_map(db, lunches)

  prove every turn, lunch in lunches {
    is_apart(db, lunch.guests[0].id, lunch.guests[1].id, lunch.steps)
  } by {
    prove lunch.guests[0].id == ids[tables[turn][0]] and lunch.guests[1].id == ids[tables[turn][1]]
  }

  prove every turn, lunch in lunches {
    if lunch.steps is some(count) { are_all_within(db, lunches, turn, count) }
  } by {
    table_fits_map(db, ids, distances, tables, lunches, turn, lunch.steps else 0)
  }
}

proof fn table_fits_map(
  db: State,
  ids: [Text],
  distances: Distances,
  tables: [List<Int>],
  lunches: [Lunch],
  turn: Int,
  count: Int,
) {
  require measures(db, ids, distances) and are_seated_as(ids, tables, lunches)
  require pairing.has_no_repeats(tables) and 0 <= turn < tables.size
  require pairing.is_furthest_at(distances, tables, turn)
  require count >= 0 and distances.between(tables[turn][0], tables[turn][1]) == count
  claim are_all_within(db, lunches, turn, count)

  prove every id: Text {
    if is_unpaired(lunches, turn, id) {
      any person in 0..ids.size {
        ids[person] == id and pairing.is_unpaired(tables, turn, person)
      }
    }
  }

  prove every a, from in ids {
    every b, to in ids {
      if pairing.is_unpaired(tables, turn, a) and pairing.is_unpaired(tables, turn, b) {
        is_within(db, from, to, count)
      }
    }
  } by {
    apart_is_within(db, from, to, distances.between(a, b), count)
  }
}

proof fn table_suits_third(
  db: State,
  ids: [Text],
  distances: Distances,
  tables: [List<Int>],
  lunches: [Lunch],
  at: Int,
  other: Int,
) {
  require measures(db, ids, distances) and are_seated_as(ids, tables, lunches)
  require 0 <= at < tables.size and 0 <= other < tables.size
  require pairing.suits_third(distances, tables[at], tables[other])
  claim suits_third(db, lunches[at], lunches[other])

  if tables[at].get(2) is some(third) {
    prove every count: Int {
      every person, id in ids {
        is_within(db, ids[third], id, count)
          == (distances.between(third, person) is some(least) and least <= count)
      }
    } by {
      apart_is_within(db, ids[third], id, distances.between(third, person), count)
    }
  }
}

// ## The check at publishing

spec fn is_pairing_order(lunches: [Lunch], ids: [Text]) -> Bool {
  ids.size >= 2 * lunches.size
    and (every turn, lunch in lunches {
      ids[2 * turn] == lunch.guests[0].id and ids[2 * turn + 1] == lunch.guests[1].id
    })
    and every turn in 0..lunches.size { lists_unpaired(lunches, ids, turn) }
}

spec fn lists_unpaired(lunches: [Lunch], ids: [Text], turn: Size) -> Bool {
  every id: Text {
    is_unpaired(lunches, turn, id) == any at in 2 * turn..ids.size { ids[at] == id }
  }
}

spec fn passes_turn(distances: Distances, lunches: [Lunch], turn: Int) -> Bool {
  distances.between(2 * turn, 2 * turn + 1) == lunches[turn].steps
    and if lunches[turn].steps is some(count) {
      (turn + 1 == lunches.size or is_at_most(lunches[turn + 1].steps, count))
        and every later in 2 * turn + 2..distances.size() {
          is_at_most(distances.between(2 * turn, later), count)
            and is_at_most(distances.between(2 * turn + 1, later), count)
        }
    }
}

spec fn is_at_most(steps: Steps, count: Int) -> Bool { steps is some(least) and least <= count }

spec fn are_rest_within(db: State, ids: [Text], first: Size, count: Int) -> Bool {
  every a in first..ids.size {
    every b in first..ids.size { is_within(db, ids[a], ids[b], count) }
  }
}

proof fn measured_within(db: State, ids: [Text], distances: Distances, count: Int) {
  require measures(db, ids, distances)
  claim every a, from in ids {
    every b, to in ids {
      is_within(db, from, to, count) == is_at_most(distances.between(a, b), count)
    }
  } by {
    apart_is_within(db, from, to, distances.between(a, b), count)
  }
}

proof fn apart_is_unique(db: State, from: Str, to: Str, steps: Steps, other: Steps) {
  require is_apart(db, from, to, steps) and is_apart(db, from, to, other)
  claim steps == other

  if steps is some(count) { apart_is_within(db, from, to, other, count) }
  if other is some(count) { apart_is_within(db, from, to, steps, count) }
}

proof fn turns_fit_map(db: State, lunches: [Lunch], ids: [Text], distances: Distances) {
  require is_pairing_order(lunches, ids) and measures(db, ids, distances)
  require ids.size <= 2 * lunches.size + 1 and lunches.count(lunch => lunch.guests.size == 3) <= 1
  claim fits_map(db, lunches)
    == every turn in 0..lunches.size { passes_turn(distances, lunches, turn) }

  if fits_map(db, lunches) {
    prove every turn in 0..lunches.size { passes_turn(distances, lunches, turn) } by {
      fitting_turn_passes(db, lunches, ids, distances, turn)
    }
  }

  if every turn in 0..lunches.size { passes_turn(distances, lunches, turn) } {
    prove every turn, lunch in lunches {
      if lunch.steps is some(count) { are_all_within(db, lunches, turn, count) }
    } by {
      passing_turns_bound(db, lunches, ids, distances, turn, lunch.steps else 0)
    }
  }
}

proof fn fitting_turn_passes(
  db: State,
  lunches: [Lunch],
  ids: [Text],
  distances: Distances,
  turn: Size,
) {
  require is_pairing_order(lunches, ids) and measures(db, ids, distances)
  require fits_map(db, lunches) and turn < lunches.size
  claim passes_turn(distances, lunches, turn)

  (first, second) = (2 * turn, 2 * turn + 1)
  apart_is_unique(
    db,
    ids[first],
    ids[second],
    lunches[turn].steps,
    distances.between(first, second),
  )
  if lunches[turn].steps is some(count) {
    prove lists_unpaired(lunches, ids, turn) and are_all_within(db, lunches, turn, count)
    measured_within(db, ids, distances, count)
    if lunches.get(turn + 1) is some(next) {
      apart_is_within(db, ids[2 * (turn + 1)], ids[2 * (turn + 1) + 1], next.steps, count)
    }
  }
}

// By induction from the last turn back.
proof fn passing_turns_bound(
  db: State,
  lunches: [Lunch],
  ids: [Text],
  distances: Distances,
  turn: Size,
  count: Int,
) {
  require ids.size / 2 == lunches.size and measures(db, ids, distances)
  require every each in 0..lunches.size { passes_turn(distances, lunches, each) }
  require turn < lunches.size and is_at_most(lunches[turn].steps, count)
  decreases lunches.size - turn
  claim are_rest_within(db, ids, 2 * turn, count)

  measured_within(db, ids, distances, count)
  if turn + 1 < lunches.size {
    passing_turns_bound(db, lunches, ids, distances, turn + 1, count)
  }

  prove every a in 2 * turn..ids.size {
    every b in a..ids.size { is_within(db, ids[b], ids[a], count) }
  } by {
    chain_reverses(db, ids[a], ids[b], count)
  }
}
