// What the server saves, and the rules that it follows. Rows are held in memory, and each change is
// synced to a log on disk before the reply is sent.
import server/members
import server/private_rows { Private }
import server/saved_state
import server/store
import ./roles { Role }

// A form shows the message that follows each `where`.
pub type UserName = Text
  where not it.is_blank() and it.char_count() <= 100, "Enter a name of up to 100 characters."

pub type Team = Text where it.char_count() <= 40, "Keep the team to 40 characters."
pub type Topics = Text where it.char_count() <= 140, "Keep this to 140 characters."

// What the whole office sees of someone. `topics` gives a lunch partner something to ask about.
pub data Profile { name: UserName, team: Team = "", topics: Topics = "" }

pub data Employee { profile: Profile, is_invited: Bool = false, has_left: Bool = false }

// One person's word that they know another.
pub data Tick {}
pub type Ticks = Map<Text, Tick>  // by the other's id

pub type State {
  pub employees: store.Table<Text, Employee> = store.Table(),    // by user id
  pub ticks: store.Table<Text, Private<Ticks>> = store.Table(),  // by the id of whoever made them
}

pub State is store.Tables

pub fn State.is_here(self, id: Str) -> Bool {
  @employees.get(id) is some(employee) and not employee.is_invited and not employee.has_left
}

pub const database = saved_state.Database<State>.new()

// Users sign in with an email address that they've shown is theirs. Their session is in a cookie.
pub const store_options: saved_state.Options = saved_state.Options {
  members: members.Options {
    token_transport: :cookie,
    names: :confirmed_emails,
    // So that an admin who leaves can be removed by another.
    top_role: Role.admin.rank(),
  },
}

pub State is saved_state.Stored {
  keeps_members = true
  keeps_jobs = true
  staff_role = Role.organizer.rank()  // The lowest rank for an export that takes `Staff`.

  // This runs after every change, whichever mutation, job or sign-up made it. If a rule is broken,
  // nothing is saved.
  fn rules(before: State, after: State, edit tx: saved_state.Tx) {
    State { employees, ticks } = after
    is_organizer = tx.role >= Role.organizer.rank()

    only_own_record = employees.all_changes(before.employees, (id, _, _) => id == tx.user_id)
    tx.guard_rule(
      "only an organizer can change someone else's record",
      only_own_record or is_organizer,
    )

    only_own_ticks = ticks.all_changes(before.ticks, (id, _, _) => id == tx.user_id)
    kept_own_ticks = tx.keeps_rule("nobody ticks in someone else's name", only_own_ticks)
    proved require kept_own_ticks
  }
}
