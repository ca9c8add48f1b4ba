// The lemmas behind matching.stet's claims.
part of matching

proof fn within_alike(db: State, ids: [Text], office: Network, from: Int, to: Int, count: Int) {
  require is_roll(db, ids) and depicts(db, ids, office)
  require 0 <= from < ids.size and 0 <= to < ids.size
  decreases count
  claim office.is_within(from, to, count) == is_within(db, ids[from], ids[to], count)

  if count > 0 {
    prove every via in 0..ids.size {
      office.is_within(from, via, count - 1) == is_within(db, ids[from], ids[via], count - 1)
    } by {
      within_alike(db, ids, office, from, via, count - 1)
    }
  }
}

proof fn apart_alike(db: State, ids: [Text], office: Network, from: Int, to: Int, steps: Steps) {
  require is_roll(db, ids) and depicts(db, ids, office)
  require 0 <= from < ids.size and 0 <= to < ids.size and office.is_apart(from, to, steps)
  claim is_apart(db, ids[from], ids[to], steps)

  if steps is some(count) {
    within_alike(db, ids, office, from, to, count)
    within_alike(db, ids, office, from, to, count - 1)
  } else {
    prove every length: Length { not is_within(db, ids[from], ids[to], length.count) } by {
      within_alike(db, ids, office, from, to, length.count)
    }
  }
}

proof fn within_more(db: State, from: Str, to: Str, count: Int, more: Int) {
  require is_within(db, from, to, count) and count <= more
  decreases count
  claim is_within(db, from, to, more)

  if count > 0 {
    prove every via: Text {
      if is_within(db, from, via, count - 1) { is_within(db, from, via, more - 1) }
    } by {
      within_more(db, from, via, count - 1, more - 1)
    }
  }
}

proof fn apart_is_within(db: State, from: Str, to: Str, steps: Steps, count: Int) {
  require is_apart(db, from, to, steps)
  claim is_within(db, from, to, count) == (steps is some(least) and least <= count)

  if steps is some(least) {
    if least <= count { within_more(db, from, to, least, count) }
    if least > count and is_within(db, from, to, count) {
      within_more(db, from, to, count, least - 1)
    }
  } else {
    prove not is_within(db, from, to, Length { count }.count)
  }
}

// ## The lunches that are made

spec fn are_seated_as(ids: [Text], tables: [List<Int>], lunches: [Lunch]) -> Bool {
  lunches.size == tables.size and every at, seats in tables {
    lunches[at].guests.size == seats.size and every i, seat in seats {
      0 <= seat < ids.size and lunches[at].guests[i].id == ids[seat]
    }
  }
}

proof fn tables_fit_map(
  db: State,
  ids: [Text],
  distances: Distances,
  tables: [List<Int>],
  lunches: [Lunch],
) {
  require measures(db, ids, distances) and are_seated_as(ids, tables, lunches)
  require pairing.has_no_repeats(tables)
  require every turn, seats in tables {
    pairing.is_furthest_at(distances, tables, turn)
      and lunches[turn].steps == distances.between(seats[0], seats[1])
  }

  claim fits_map(db, lunches)

  prove every turn, lunch in lunches {
    is_apart(db, lunch.guests[0].id, lunch.guests[1].id, lunch.steps)
  } by {
    prove lunch.guests[0].id == ids[tables[turn][0]] and lunch.guests[1].id == ids[tables[turn][1]]
  }

  prove every turn, lunch in lunches {
    if lunch.steps is some(count) { are_all_within(db, lunches, turn, count) }
  } by {
    table_fits_map(db, ids, distances, tables, lunches, turn, lunch.steps else 0)
  }
}

proof fn table_fits_map(
  db: State,
  ids: [Text],
  distances: Distances,
  tables: [List<Int>],
  lunches: [Lunch],
  turn: Int,
  count: Int,
) {
  require measures(db, ids, distances) and are_seated_as(ids, tables, lunches)
  require pairing.has_no_repeats(tables) and 0 <= turn < tables.size
  require pairing.is_furthest_at(distances, tables, turn)
  require count >= 0 and distances.between(tables[turn][0], tables[turn][1]) == count
  claim are_all_within(db, lunches, turn, count)

  prove every id: Text {
    if is_unpaired(lunches, turn, id) {
      any person in 0..ids.size {
        ids[person] == id and pairing.is_unpaired(tables, turn, person)
      }
    }
  }

  prove every a, from in ids {
    every b, to in ids {
      if pairing.is_unpaired(tables, turn, a) and pairing.is_unpaired(tables, turn, b) {
        is_within(db, from, to, count)
      }
    }
  } by {
    apart_is_within(db, from, to, distances.between(a, b), count)
  }
}

proof fn table_suits_third(
  db: State,
  ids: [Text],
  distances: Distances,
  tables: [List<Int>],
  lunches: [Lunch],
  at: Int,
  other: Int,
) {
  require measures(db, ids, distances) and are_seated_as(ids, tables, lunches)
  require 0 <= at < tables.size and 0 <= other < tables.size
  require pairing.suits_third(distances, tables[at], tables[other])
  claim suits_third(db, lunches[at], lunches[other])

  if tables[at].get(2) is some(third) {
    prove every count: Int {
      every person, id in ids {
        is_within(db, ids[third], id, count)
          == (distances.between(third, person) is some(least) and least <= count)
      }
    } by {
      apart_is_within(db, ids[third], id, distances.between(third, person), count)
    }
  }
}
