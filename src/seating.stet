// Who sits where in a published round.
import ./state { LunchTable }

// ## What the claims mean

pub spec fn seats_nobody_twice(tables: [LunchTable]) -> Bool {
  every t, one in tables {
    every u, other in tables {
      every i, a in one.guests {
        every j, b in other.guests { a.id != b.id or (t == u and i == j) }
      }
    }
  }
}
