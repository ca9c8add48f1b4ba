// Who sits where in a published round.
part proofs/seating

import ./access { works_here }
import ./matching
import ./state { Guest, Joining, Lunch, LunchTable, NewSeats, State }

pub fn coming(db: State, table: LunchTable) -> List<Guest> {
  table.guests.filter(guest => db.is_here(guest.id))
}

// Someone is stranded if they're the only one still coming at their table.
pub fn is_stranded(db: State, tables: [LunchTable], id: Str) -> Bool {
  claim result == any table in tables {
    any guest in table.guests { guest.id == id and is_alone_at(db, table, guest) }
  }

  tables.any(table => table.has(id) and lone_guest(db, table)?.id == id)
}

// The earliest to sign up come first.
pub fn stranded(db: State, tables: [LunchTable]) -> List<Guest> {
  claim every guest: Guest {
    result.has(guest) == any table in tables { is_alone_at(db, table, guest) }
  }

  state.earliest_first(tables.filter_map(table => lone_guest(db, table)))
}

// Whoever is stranded at this table.
pub fn lone_guest(db: State, table: LunchTable) -> Guest? {
  claim every guest: Guest { (result == guest) == is_alone_at(db, table, guest) }

  [guest] = coming(db, table) else return none
  guest
}

pub fn dropping(table: LunchTable, is_out: fn(Text) -> Bool) -> LunchTable {
  LunchTable {
    ..table,
    guests: table.guests.filter(guest => not is_out(guest.id)),
    dropped_ids: table.dropped_ids + table.guests.map(guest => guest.id).filter(id => is_out(id)),
  }
}

pub fn reseated(db: State, tables: [LunchTable], seats: NewSeats) -> List<LunchTable> {
  proved require moves_just_stranded(db, tables, seats)
  proved require if seats is :joining(it) { has_room(db, tables, it) }
  claim if seats_nobody_twice(tables) and lists_nobody_twice(seats) { seats_nobody_twice(result) }

  claim leaves_nobody_out(db, tables, result) and seats_only_stranded(db, tables, result)

  var revised = tables.map(table => vacated(db, table))
  match seats {
    :together(lunches) => {
      revised.append(lunches.map(it => LunchTable(it)))
      proof new_tables_are_safe(db, tables, lunches, revised)
    }
    :joining(it) => {
      table = without_disabled(db, tables[it.position])
      revised[it.position] = LunchTable { ..table, guests: [it.hosts[0], it.hosts[1], it.guest] }
      proof joining_is_safe(db, tables, it, revised)
    }
  }

  revised
}

fn vacated(db: State, table: LunchTable) -> LunchTable {
  claim is_vacated(db, table, result)

  guest = lone_guest(db, table) else return table
  LunchTable { ..without_disabled(db, table), guests: [], moved_ids: table.moved_ids + [guest.id] }
}

fn without_disabled(db: State, table: LunchTable) -> LunchTable {
  dropping(table, id => not db.is_here(id))
}

// ## What the claims mean

pub spec fn seats_nobody_twice(tables: [LunchTable]) -> Bool {
  every t, one in tables {
    every u, other in tables {
      every i, a in one.guests {
        every j, b in other.guests { a.id != b.id or (t == u and i == j) }
      }
    }
  }
}

pub spec fn has_seat(tables: [LunchTable], id: Str) -> Bool {
  any table in tables { table.has(id) }
}

pub spec fn is_alone_at(db: State, table: LunchTable, guest: Guest) -> Bool {
  table.guests.has(guest)
    and works_here(db, guest.id)
    and table.guests.count(it => works_here(db, it.id)) == 1
}

// Nobody who is still coming loses their lunch.
pub spec fn leaves_nobody_out(db: State, before: [LunchTable], after: [LunchTable]) -> Bool {
  every id: Text {
    if works_here(db, id) and has_seat(before, id) { has_seat(after, id) }
  }
}

spec fn seats_only_stranded(db: State, before: [LunchTable], after: [LunchTable]) -> Bool {
  every at, table in after {
    every guest in table.guests {
      (at < before.size and before[at].has(guest.id))
        or any other in before { is_alone_at(db, other, guest) }
    }
  }
}

spec fn is_vacated(db: State, before: LunchTable, after: LunchTable) -> Bool {
  if any guest in before.guests { is_alone_at(db, before, guest) } {
    after.guests.is_empty()
  } else {
    after.guests == before.guests
  }
}

pub spec fn moves_just_stranded(db: State, tables: [LunchTable], seats: NewSeats) -> Bool {
  every guest: Guest {
    moves(seats, guest) == any table in tables { is_alone_at(db, table, guest) }
  }
}

pub spec fn moves(seats: NewSeats, guest: Guest) -> Bool {
  match seats {
    :together(lunches) => any lunch in lunches { lunch.guests.has(guest) }
    :joining(it) => it.guest == guest
  }
}

pub spec fn lists_nobody_twice(seats: NewSeats) -> Bool {
  if seats is :together(lunches) { matching.seats_nobody_twice(lunches) }
}

// Just its two hosts are still coming at that table.
pub spec fn has_room(db: State, tables: [LunchTable], joining: Joining) -> Bool {
  tables.get(joining.position) is some(table)
    and table.guests.filter(it => works_here(db, it.id)) == [joining.hosts[0], joining.hosts[1]]
}
