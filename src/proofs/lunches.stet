// A lemma for privacy.stet.
part of lunches

pub proof fn shows_only_own_answers(user: User, one: State, other: State, now: Now) {
  require identical(one.rounds, other.rounds) and access.have_same_people(one, other)
  require every round_id: Text {
    every id: Text {
      access.said(one, round_id, user.id, id) == access.said(other, round_id, user.id, id)
        and access.said(one, round_id, id, user.id) == access.said(other, round_id, id, user.id)
    }
  }

  claim if mine(user, one, now) returns first and mine(user, other, now) returns second {
    first == second
  }

  prove every round_id: Text {
    every id: Text {
      if describe_partner(one, user, round_id, id) returns a
          and describe_partner(other, user, round_id, id) returns b {
        a == b
      }
    }
  }
}
