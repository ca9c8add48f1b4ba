// Joining, signing in, and a user's own account.
import calls { Edit }
import server/backend { Password, Session, User }
import ./access
import ./account_mail
import ./joining
import ./roles { Role }
import ./state { database, Employee, State }

pub type UserName = state.UserName

pub type Profile = state.Profile

pub data Me { profile: Profile, is_organizer: Bool, is_admin: Bool }

export query me(user: User, db: State) -> Me {
  Me {
    profile: access.profile(db, user.id),
    is_organizer: user.role >= Role.organizer.rank(),
    is_admin: user.role >= Role.admin.rank(),
  }
}

export mutation update_profile(user: User, edit db: State, change: Edit<Profile>) -> Profile {
  profile = change.over(access.profile(db, user.id))
  _ = db.employees.update(user.id, employee => { employee.profile = profile })
  profile
}

// The page calls this twice: the first call mails a code, and the second brings it. Without that, a
// stranger could pose as a colleague.
export mutation join(
  edit session: Session,
  name: UserName,
  email: Text,
  password: Password,
  code: Text?,
) by anyone {
  safe to repeat

  account_mail.check_can_send()
  joining.check_address(email)
  backend.sign_up_with_code(edit session, email, password, code, database, (draft, user) => {
    draft.state.put_employee(user.id, user.name, Employee { profile: Profile { name } })
  })
}

export mutation sign_in(edit session: Session, email: Text, password: Password) by anyone {
  safe to repeat

  backend.sign_in(edit session, email, password, database)
}

export mutation change_password(
  edit session: Session,
  user: User,
  old_password: Password,
  new_password: Password,
) {
  backend.change_password(edit session, user, old_password, new_password, database, (_, _) => {})
}
