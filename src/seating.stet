// Who sits where in a published round.
import ./state { Guest, LunchTable, NewSeats, State }

pub fn coming(db: State, table: LunchTable) -> List<Guest> {
  table.guests.filter(guest => db.is_here(guest.id))
}

// Whether they're the only one still coming at their table.
pub fn is_stranded(db: State, tables: [LunchTable], id: Str) -> Bool {
  db.is_here(id) and tables.any(table => table.has(id) and coming(db, table).size == 1)
}

// The earliest to sign up come first.
pub fn stranded(db: State, tables: [LunchTable]) -> List<Guest> {
  parties = tables.map(table => coming(db, table))
  parties.filter(party => party.size == 1).map(party => party[0]).sorted_by(guest => guest.ticket)
}

pub fn dropping(table: LunchTable, is_out: fn(Text) -> Bool) -> LunchTable {
  LunchTable {
    ..table,
    guests: table.guests.filter(guest => not is_out(guest.id)),
    dropped_ids: table.dropped_ids + table.guests.map(guest => guest.id).filter(id => is_out(id)),
  }
}

// Moves every stranded guest, so `seats` has to be for just those.
pub fn reseated(db: State, tables: [LunchTable], seats: NewSeats) -> List<LunchTable> {
  var revised = tables.map(table => vacated(db, table))
  match seats {
    :together(lunches) => revised.append(lunches.map(it => LunchTable(it)))
    :joining(it) => {
      table = without_disabled(db, revised[it.position])
      revised[it.position] = LunchTable { ..table, guests: table.guests + [it.guest] }
    }
  }

  revised
}

fn vacated(db: State, table: LunchTable) -> LunchTable {
  [guest] = coming(db, table) else return table
  LunchTable { ..without_disabled(db, table), guests: [], moved_ids: table.moved_ids + [guest.id] }
}

fn without_disabled(db: State, table: LunchTable) -> LunchTable {
  dropping(table, id => not db.is_here(id))
}

// ## What the claims mean

pub spec fn seats_nobody_twice(tables: [LunchTable]) -> Bool {
  every t, one in tables {
    every u, other in tables {
      every i, a in one.guests {
        every j, b in other.guests { a.id != b.id or (t == u and i == j) }
      }
    }
  }
}
