// Who sits where in a published round.
import ./state { Guest, LunchTable, State }

pub fn coming(db: State, table: LunchTable) -> List<Guest> {
  table.guests.filter(guest => db.is_here(guest.id))
}

// Whether they're the only one still coming at their table.
pub fn is_stranded(db: State, tables: [LunchTable], id: Str) -> Bool {
  db.is_here(id) and tables.any(table => table.has(id) and coming(db, table).size == 1)
}

// The earliest to sign up come first.
pub fn stranded(db: State, tables: [LunchTable]) -> List<Guest> {
  parties = tables.map(table => coming(db, table))
  parties.filter(party => party.size == 1).map(party => party[0]).sorted_by(guest => guest.ticket)
}

pub fn dropping(table: LunchTable, is_out: fn(Text) -> Bool) -> LunchTable {
  LunchTable {
    ..table,
    guests: table.guests.filter(guest => not is_out(guest.id)),
    dropped_ids: table.dropped_ids + table.guests.map(guest => guest.id).filter(id => is_out(id)),
  }
}

// ## What the claims mean

pub spec fn seats_nobody_twice(tables: [LunchTable]) -> Bool {
  every t, one in tables {
    every u, other in tables {
      every i, a in one.guests {
        every j, b in other.guests { a.id != b.id or (t == u and i == j) }
      }
    }
  }
}
