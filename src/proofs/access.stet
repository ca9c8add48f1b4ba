// A lemma for privacy.stet.
part of access

pub proof fn shows_same_office(one: State, other: State) {
  require have_same_people(one, other)

  claim if office(one) returns first and office(other) returns second { first == second }

  prove every id: Text {
    if contact(one, id) returns a and contact(other, id) returns b { a == b }
  }
}
