// These tests break each rule in `State.rules` on purpose. The mutations never do, so nothing else
// would notice if a rule were weakened or removed.

// Olga is an organizer, and everyone else is an employee.
fn broken_rule(before: State, user_id: Str, make_edit: fn(edit State)) -> Text? {
  role = if user_id == "olga" { Role.organizer } else { Role.employee }
  var after = copy before, tx = saved_state.fake_tx(user_id, Moment.epoch(), role.rank())
  make_edit(edit after)
  saved_state.run_rules(before, after, edit tx)
  tx.broken_rule.map(rule => "{rule.text()}")
}

test "only an organizer can change someone else's record" {
  ann = Employee { profile: Profile { name: "Ann" } }
  expect broken_rule(State {}, each("ann", "olga"), db => db.employees.put("ann", ann)) is none
  expect broken_rule(State {}, "bo", db => db.employees.put("ann", ann))
    == "only an organizer can change someone else's record"
}

test "nobody ticks in someone else's name" {
  anns = Private("ann", Ticks())
  expect broken_rule(State {}, "ann", db => db.ticks.put("ann", anns)) is none
  expect broken_rule(State {}, each("bo", "olga"), db => db.ticks.put("ann", anns))
    == "nobody ticks in someone else's name"
}
