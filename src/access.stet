// Who may see and do what. Queries and mutations get their rows from these functions.
import ./state { Profile, State }

// Everyone who works here now, with their id. Any employee may see these.
pub fn office(db: State) -> List<(Text, Profile)> {
  db.employees.all()
    .to_list()
    .filter(((_, employee)) => employee.is_here())
    .map(((id, employee)) => (id, employee.profile))
}

// This also finds someone who has left, since they may be in an old round.
pub fn profile(db: State, id: Str) -> Profile {
  db.employees.get(id)?.profile else panic("every account has an employee's record")
}
