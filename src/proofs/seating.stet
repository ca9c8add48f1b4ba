// The lemmas behind seating.stet's claims.
part of seating

proof fn new_tables_are_safe(
  db: State,
  before: [LunchTable],
  lunches: [Lunch],
  after: [LunchTable],
) {
  require every guest: Guest {
    (any lunch in lunches { lunch.guests.has(guest) })
      == any table in before { is_alone_at(db, table, guest) }
  }

  require after.size == before.size + lunches.size
  require every at, table in before { is_vacated(db, table, after[at]) }
  require every at, lunch in lunches { after[before.size + at].guests == lunch.guests }
  claim if seats_nobody_twice(before) and matching.seats_nobody_twice(lunches) {
    seats_nobody_twice(after)
  }

  claim leaves_nobody_out(db, before, after)
  claim seats_only_stranded(db, before, after)

  prove every at in before.size..after.size { after[at].guests == lunches[at - before.size].guests }
  prove every at, table in before { stays_unless_alone(db, table, after[at]) } by {
    vacating_moves_one(db, table, after[at])
  }

  if seats_nobody_twice(before) and matching.seats_nobody_twice(lunches) {
    prove every at in 0..before.size {
      every lunch in lunches {
        every guest in lunch.guests { not after[at].has(guest.id) }
      }
    } by {
      mover_has_left(db, before, at, after[at], guest)
    }

    parts_seat_nobody_twice(before, lunches, after)
  }
}

proof fn mover_has_left(
  db: State,
  before: [LunchTable],
  at: Size,
  after: LunchTable,
  mover: Guest,
) {
  require seats_nobody_twice(before) and at < before.size and is_vacated(db, before[at], after)
  require any table in before { is_alone_at(db, table, mover) }
  claim not after.has(mover.id)
}

proof fn parts_seat_nobody_twice(before: [LunchTable], lunches: [Lunch], after: [LunchTable]) {
  require seats_nobody_twice(before) and matching.seats_nobody_twice(lunches)
  require after.size == before.size + lunches.size
  require every at, table in before {
    after[at].guests.is_empty() or after[at].guests == table.guests
  }

  require every at in before.size..after.size {
    after[at].guests == lunches[at - before.size].guests
  }

  require every at in 0..before.size {
    every later in before.size..after.size {
      every guest in after[later].guests { not after[at].has(guest.id) }
    }
  }

  claim seats_nobody_twice(after)
}

proof fn joining_is_safe(db: State, before: [LunchTable], joining: Joining, after: [LunchTable]) {
  require every guest: Guest {
    (joining.guest == guest) == any table in before { is_alone_at(db, table, guest) }
  }

  require has_room(db, before, joining) and after.size == before.size
  require every at, table in before { at == joining.position or is_vacated(db, table, after[at]) }
  require after[joining.position].guests == [joining.hosts[0], joining.hosts[1], joining.guest]
  claim if seats_nobody_twice(before) { seats_nobody_twice(after) }
  claim leaves_nobody_out(db, before, after)
  claim seats_only_stranded(db, before, after)

  hosts_are_seated(db, before[joining.position], joining.hosts)
  prove every at, table in before {
    if at != joining.position { stays_unless_alone(db, table, after[at]) }
  } by {
    vacating_moves_one(db, table, after[at])
  }
}

spec fn stays_unless_alone(db: State, before: LunchTable, after: LunchTable) -> Bool {
  every guest in before.guests {
    if works_here(db, guest.id) { after.has(guest.id) or is_alone_at(db, before, guest) }
  }
}

proof fn vacating_moves_one(db: State, before: LunchTable, after: LunchTable) {
  require is_vacated(db, before, after)
  claim stays_unless_alone(db, before, after)
}

proof fn hosts_are_seated(db: State, table: LunchTable, hosts: [Guest; 2]) {
  require table.guests.filter(it => works_here(db, it.id)) == [hosts[0], hosts[1]]
  claim any i, a in table.guests {
    any j, b in table.guests { i < j and a == hosts[0] and b == hosts[1] }
  }

  claim every guest in table.guests {
    not is_alone_at(db, table, guest)
      and if works_here(db, guest.id) { guest == hosts[0] or guest == hosts[1] }
  }
}
