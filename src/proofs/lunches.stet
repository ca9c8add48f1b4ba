// Lemmas about what's hidden.
part of lunches

pub proof fn shows_only_own_answers(user: User, one: State, other: State, now: Now) {
  require identical(one.rounds, other.rounds) and access.have_same_people(one, other)
  require every round_id: Text {
    every id: Text {
      access.said(one, round_id, user.id, id) == access.said(other, round_id, user.id, id)
        and access.said(one, round_id, id, user.id) == access.said(other, round_id, id, user.id)
    }
  }

  claim if mine(user, one, now) returns first and mine(user, other, now) returns second {
    first == second
  }

  prove every round_id: Text {
    every id: Text {
      if describe_partner(one, user, round_id, id) returns a
          and describe_partner(other, user, round_id, id) returns b {
        a == b
      }
    }
  }

  prove every round_id: Text {
    every round: Round {
      if describe_lunch(one, user, now, round_id, round) returns a
          and describe_lunch(other, user, now, round_id, round) returns b {
        a == b
      }
    }
  }
}

// A guest's card is the same whatever happens at a table that they have no part in.
pub proof fn hides_other_table(
  user: User,
  db: State,
  now: Moment,
  id: Text,
  one: Round,
  other: Round,
  at: Size,
) {
  require other == Round { ..one, tables: other.tables }
  require at < one.tables.size and one.tables.size == other.tables.size
  require every i, table in one.tables { i == at or table == other.tables[i] }
  require every table in [one.tables[at], other.tables[at]] {
    not table.has(user.id) and not table.dropped_ids.has(user.id)
  }

  claim one.includes(user.id) == other.includes(user.id)
  claim if describe_lunch(db, user, now, id, one) returns a
      and describe_lunch(db, user, now, id, other) returns b {
    a == b
  }

  prove one.has_dropped(user.id) == other.has_dropped(user.id)
  prove one.partners_of(user.id) == other.partners_of(user.id)
}
