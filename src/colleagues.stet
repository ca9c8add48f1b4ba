// The office's directory.
import server/backend { User }
import ./access
import ./state { State }

pub data Colleague { key id: Text, name: Text, team: Text }

// Everyone in the office but the user.
export query list(user: User, db: State) -> List<Colleague> {
  access.office(db)
    .filter(((id, _)) => id != user.id)
    .map(((id, profile)) => Colleague { id, name: profile.name, team: profile.team })
}
