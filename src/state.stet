// What the server saves. rules.stet says how it may change, and access.stet who may see it.
import time
import server/members
import server/private_rows { Private }
import server/saved_state
import server/store
import ./roles { Role }
import ./rules
import ./seating

// A form shows the message that follows each `where`.
pub type UserName = Text
  where not it.is_blank() and it.char_count() <= 100, "Enter a name of up to 100 characters."

pub type Team = Text where it.char_count() <= 40, "Keep the team to 40 characters."
pub type Topics = Text where it.char_count() <= 140, "Keep this to 140 characters."

// What the whole office sees of someone. `topics` gives a lunch partner something to ask about.
pub data Profile { name: UserName, team: Team = "", topics: Topics = "" }

pub data Employee { profile: Profile, is_invited: Bool = false, has_left: Bool = false }

// One person's word that they know another, with each way that they gave it: by hand, or by saying
// "We met" of a round. Unticking forgets them all.
pub data Tick { by_hand_at: Moment? = none, round_ids: List<Text> = [] }
pub type Ticks = Map<Text, Tick>  // by the other's id

pub Tick is store.Row {
  version = 2

  // A tick by hand had no time, and counted as older than any lunch.
  fn upgrade(take old: TickV1) -> Tick {
    round_id = old.round_id else return Tick { by_hand_at: Moment.from_ms(0) }
    Tick { round_ids: [round_id] }
  }
}

data TickV1 { round_id: Text? = none }
pub TickV1 is store.Row

pub type MeetingPoint = Text
  where not it.is_blank() and it.char_count() <= 100, "Say when and where, in up to 100 characters."

pub data Plan { day: time.Date, meeting_point: MeetingPoint }

// Each sign-up gets a new ticket, so one that was withdrawn can't be mistaken for a later one.
pub type Ticket = Text
pub data Guest { id: Text, ticket: Ticket }

// In the order that they signed up. A ticket comes from `tx.new_id()`, and each of those sorts
// after all the earlier ones.
pub fn earliest_first(guests: [Guest]) -> List<Guest> { guests.sorted_by(guest => guest.ticket) }

// A lunch as it was planned, in a preview or when its round was published. The first two guests are
// the pair, and `steps` is how far apart they were. A third is the round's odd one out.
pub data Lunch { guests: List<Guest>, steps: Int? } where 2 <= guests.size <= 3

pub fn Lunch.has(self, id: Str) -> Bool { @guests.any(guest => guest.id == id) }

pub data Preview { id: Text, lunches: List<Lunch> }

// A table as it is now. `guests` have its seats, which they keep while they're disabled. The others
// had one until they dropped out, or were moved to another table.
pub data LunchTable {
  guests: List<Guest>,
  steps: Int?,
  dropped_ids: List<Text> = [],
  moved_ids: List<Text> = [],
} where guests.size <= 3

pub fn LunchTable.new(lunch: Lunch) -> LunchTable {
  LunchTable { guests: lunch.guests, steps: lunch.steps }
}

pub fn LunchTable.has(self, id: Str) -> Bool { @guests.any(guest => guest.id == id) }

// A round is open until it's published, which gives it its `lunches`. Those stay on record, and
// `tables` says who sits where now.
pub data Round {
  plan: Plan,
  day_begins: Moment,
  day_ends: Moment,
  lunches: List<Lunch> = [],
  tables: List<LunchTable> = [],
  is_called_off: Bool = false,
}

pub Round is store.Row {
  version = 2

  // Seats couldn't change.
  fn upgrade(take old: RoundV1) -> Round {
    RoundV1 { plan, day_begins, day_ends, lunches } = take old
    Round { plan, day_begins, day_ends, tables: lunches.map(it => LunchTable(it)), lunches }
  }
}

pub data RoundV1 { plan: Plan, day_begins: Moment, day_ends: Moment, lunches: List<Lunch> = [] }
pub RoundV1 is store.Row

pub fn Round.is_open(self) -> Bool { @lunches.is_empty() }

pub fn Round.has_dropped(self, id: Str) -> Bool { @tables.any(table => table.dropped_ids.has(id)) }

pub fn Round.includes(self, id: Str) -> Bool {
  @tables.any(table => table.has(id)) or @has_dropped(id)
}

pub fn Round.partners_of(self, id: Str) -> List<Text> {
  claim if seating.seats_nobody_twice(@tables) {
    every other: Text {
      result.has(other)
        == (other != id and any table in @tables { table.has(id) and table.has(other) })
    }
  }

  table = @tables.first_where(it => it.has(id)) else return []
  table.guests.map(guest => guest.id).filter(other => other != id)
}

// A single stranded guest joins the two who are still coming at the table in that position. `steps`
// is how far they are from the nearer one.
pub data Joining { guest: Guest, position: Int, hosts: [Guest; 2], steps: Int? }
pub type NewSeats = together(List<Lunch>) | joining(Joining)

// The new or enlarged tables.
pub fn NewSeats.lunches(self) -> List<Lunch> {
  match self {
    :together(lunches) => lunches
    :joining(it) => [Lunch { guests: [it.hosts[0], it.hosts[1], it.guest], steps: it.steps }]
  }
}

// A preview of a reseating. `disabled_ids` has those in it who have been disabled since it was
// made.
pub data Reseating { id: Text, seats: NewSeats, disabled_ids: List<Text> = [] }

pub type Answer = met | missed

pub data RoundIndexes { open: store.Index<Text> }

pub RoundIndexes is store.Indexes<Text, Round> {
  // The key is unique, so only one round can be open.
  fn add_keys(edit self, _id: Text, round: Round) {
    if round.is_open() { @open.add_unique("open") }
  }
}

pub type State {
  pub employees: store.Table<Text, Employee> = store.Table(),    // by user id
  pub ticks: store.Table<Text, Private<Ticks>> = store.Table(),  // by the id of whoever made them
  pub rounds: store.Table<Text, Round, store.InMemory, RoundIndexes> = store.Table(),
  pub sign_ups: store.Table<(Text, Text), Ticket> = store.Table(),  // by round and person
  pub previews: store.Table<Text, Preview> = store.Table(),         // by round
  pub reseatings: store.Table<Text, Reseating> = store.Table(),     // by round

  // By round, whose answer it is, and their partner.
  pub answers: store.Table<(Text, Text, Text), Private<Answer>> = store.Table(),

  // By user id, a copy of the address that they sign in with. A query that takes the State can't
  // read the accounts.
  pub addresses: store.Table<Text, Text> = store.Table(),
}

pub State is store.Tables

pub fn State.put_employee(edit self, id: Str, address: Str, employee: Employee) {
  @employees.put(id, employee)
  @addresses.put(id, address)
}

pub fn State.is_here(self, id: Str) -> Bool {
  @employees.get(id) is some(employee) and not employee.is_invited and not employee.has_left
}

pub fn State.open_round(self) -> (Text, Round)? { @rounds.find(it => it.open, "open") }

// In the order of their days, each with its id.
pub fn State.published_rounds(self) -> List<(Text, Round)> {
  // A round is large, so this works in place.
  var rounds = @rounds.all().to_list()
  rounds.retain(((_, round)) => not round.is_open())
  rounds.sort_by(((_, round)) => round.plan.day)
  rounds
}

pub const database = saved_state.Database<State>.new()

// Users sign in with an email address that they've shown is theirs. Their session is in a cookie.
pub const store_options: saved_state.Options = saved_state.Options {
  members: members.Options {
    token_transport: :cookie,
    names: :confirmed_emails,
    // So that an admin who leaves can be removed by another.
    top_role: Role.admin.rank(),
  },
}

pub State is saved_state.Stored {
  keeps_members = true
  keeps_jobs = true
  staff_role = Role.organizer.rank()  // The lowest rank for an export that takes `Staff`.

  // This runs after every change, and nothing is saved if a rule is broken. Each `proved require`
  // shows that no mutation could break that rule.
  fn rules(before: State, after: State, edit tx: saved_state.Tx) {
    tx.guard_rule(
      "only an organizer can change someone else's record",
      rules.own_record(before, after, tx),
    )

    tx.guard_rule("a new account's address has no tag", rules.no_tagged_accounts(before, after, tx))
    tx.guard_rule(
      "someone's address is the one that they sign in with",
      rules.addresses_match_accounts(before, after, tx),
    )

    own_ticks =
      tx.keeps_rule("nobody ticks in someone else's name", rules.own_ticks(before, after, tx))
    proved require own_ticks

    own_sign_up =
      tx.keeps_rule("people sign up for themselves", rules.own_sign_up(before, after, tx))
    proved require own_sign_up

    in_time = tx.keeps_rule(
      "sign-ups end when a round is published or its day is over",
      rules.signs_up_in_time(before, after, tx),
    )
    proved require in_time

    tx.guard_rule("a new sign-up gets a new ticket", rules.tickets_are_new(before, after))

    no_leavers = tx.keeps_rule(
      "someone who has left isn't in the open round",
      rules.leavers_are_off(before, after),
    )
    proved require no_leavers

    by_organizers =
      tx.keeps_rule("only organizers run rounds", rules.run_by_organizers(before, after, tx))
    proved require by_organizers

    on_record = tx.keeps_rule(
      "a published round's plan and first tables never change",
      rules.stays_on_record(before, after),
    )
    proved require on_record

    seats_in_time = tx.keeps_rule(
      "seats don't change once the day is over",
      rules.seats_change_in_time(before, after, tx),
    )
    proved require seats_in_time

    own_seat = tx.keeps_rule(
      "only its guest or an organizer gives up a seat",
      rules.own_seat(before, after, tx),
    )
    proved require own_seat

    only_stranded = tx.keeps_rule(
      "only the stranded get a new seat, from an organizer",
      rules.reseats_only_stranded(before, after, tx),
    )
    proved require only_stranded

    tx.guard_rule("nobody has two seats in a round", rules.one_seat_each(before, after))
    tx.guard_rule("a new preview gets a new id", rules.previews_are_new(before, after))

    as_previewed = tx.keeps_rule(
      "only a preview is published, before its day is over",
      rules.publishes_preview(before, after, tx),
    )
    proved require as_previewed

    all_still_in = tx.keeps_rule(
      "nobody who has withdrawn is given a lunch",
      rules.nobody_withdrew(before, after),
    )
    proved require all_still_in

    own_answers = tx.keeps_rule(
      "people answer for their own lunches, from the day",
      rules.own_answers(before, after, tx),
    )
    proved require own_answers

    tx.guard_rule("everyone who signed up gets one lunch", rules.seats_everyone(before, after))
    tx.guard_rule("the furthest apart are paired first", rules.furthest_first(before, after))
  }
}
