// Mail to those who have signed up: who their partner is, and anything that changes their lunch.
// Each is queued in the change that it tells of, so a crash can't lose it.
import error
import json { Json }
import printf { replace_control_chars }
import smtp
import time
import server/jobs
import server/mail
import server/rules { no_caller }
import server/saved_state { Tx }
import ./access
import ./mail_settings { Mailer }
import ./seating
import ./state { database, Guest, LunchTable, Plan, Round, State }

table News   | subject: Str                          | says_lunch_is_off: Bool {
  published  | "Your lunch partner"                  | false
  moved      | "Lunch has moved"                     | false
  canceled   | "Lunch is canceled"                   | true
  taken_off  | "You've been taken off a lunch round" | true
  left       | "Your lunch partner has left"         | false
  returned   | "Your lunch partner is back"          | false
  not_coming | "Your lunch partner can't come"       | false
  dropped    | "You're out of a lunch round"         | true
  called_off | "Lunch is called off"                 | true
  reseated   | "Your lunch table has changed"        | false
}

// The partners, and any other seats on the day of a lunch that's off, are looked up when it's sent,
// since they may change while it's held up.
data Letter {
  person_id: Text,
  subject: Text,
  text: Text,
  partner_ids: List<Text> = [],
  lost_day: time.Date? = none,
}

Letter is Json { is_saved = true }

data Letters {}

Letters is jobs.Queue {
  name = "lunch_letters"
  Value = Letter
}

pub fn tell_partners(db: State, edit tx: Tx, round_id: Str, round: Round) {
  for guest in round.lunches.flat_map(lunch => lunch.guests) {
    partner_ids = round.partners_of(guest.id)
    text = introduction(db, partner_ids, round.plan)
    queue(edit tx, round_id, round.plan.day, guest.id, :published, text, partner_ids: partner_ids)
  }
}

fn introduction(db: State, partner_ids: [Text], plan: Plan) -> Text {
  "You're having lunch with {names(db, partner_ids)} on {describe(plan)}"
}

pub fn tell_of_change(edit tx: Tx, round_id: Str, guests: [Guest], plan: Plan) {
  text = "The lunch that you signed up for is now on {describe(plan)}\n\nIf you can't come, please withdraw."
  for guest in guests { queue(edit tx, round_id, plan.day, guest.id, :moved, text) }
}

pub fn tell_of_cancellation(edit tx: Tx, round_id: Str, guests: [Guest], plan: Plan) {
  text = "The lunch on {identify(plan)} has been canceled."
  for guest in guests {
    queue(edit tx, round_id, plan.day, guest.id, :canceled, text)
  }
}

pub fn tell_of_taking_off(edit tx: Tx, round_id: Str, person_id: Str, plan: Plan) {
  text = "An organizer has taken you off the round on {identify(plan)}. You can sign up again while it's open."
  queue(edit tx, round_id, plan.day, person_id, :taken_off, text)
}

// `round`, and the `table` that they sat at, are already without them.
pub fn tell_of_drop_out(
  db: State,
  edit tx: Tx,
  round_id: Str,
  round: Round,
  table: LunchTable,
  id: Str,
) {
  claim before queue(_, about, _, told, _, _, _) {
    about == round_id and access.works_here(db, told) and (told == id or table.has(told))
  }

  if id == tx.user_id {
    discard(edit tx, round_id, id)
  } else {
    text = "An organizer has dropped you out of the lunch on {identify(round.plan)}."
    queue_if_here(db, edit tx, round_id, round.plan.day, id, :dropped, text)
  }

  opening = "{names(db, [id])} can't come. "
  for reader in table.guests {
    tell_guest(db, edit tx, round_id, round, reader.id, :not_coming, opening)
  }
}

// `guests` are those at a new or enlarged table of `round`, whose tables were as in `before`.
pub fn tell_of_reseating(
  db: State,
  edit tx: Tx,
  round_id: Str,
  round: Round,
  before: [LunchTable],
  guests: [Guest],
) {
  for guest in guests {
    partner_ids = round.partners_of(guest.id)
    text = "Your table has changed. {introduction(db, partner_ids, round.plan)}"
    queue(edit tx, round_id, round.plan.day, guest.id, :reseated, text, partner_ids: partner_ids)
  }

  for guest in before.flat_map(table => table.guests) {
    if not db.is_here(guest.id) and round.has_dropped(guest.id) {
      discard(edit tx, round_id, guest.id)
    }
  }
}

// `round` still has the seats that they're losing.
pub fn tell_of_calling_off(db: State, edit tx: Tx, round_id: Str, round: Round) {
  text = "The lunch on {identify(round.plan)} has been called off."
  for guest in round.tables.flat_map(table => table.guests) {
    queue_if_here(db, edit tx, round_id, round.plan.day, guest.id, :called_off, text)
  }
}

// `db` already says that this person has left, or that they're back.
pub fn tell_of_leaving_or_return(db: State, edit tx: Tx, id: Str) {
  // Only the others at one of their tables are told, if they're here and its day isn't over.
  claim before queue(_, about, _, told, _, _, _) {
    told != id
      and access.works_here(db, told)
      and db.rounds.row(about) is some(saved)
      and (old tx).now < saved.day_ends
      and any table in saved.tables { table.has(id) and table.has(told) }
  }

  news: News = if db.is_here(id) { :returned } else { :left }
  opening: Text = if news is :returned { "{names(db, [id])} is back in the office. " } else { "" }
  for (round_id, round) in db.published_rounds() {
    if tx.now >= round.day_ends { continue }
    table = round.tables.first_where(it => it.has(id)) else continue
    for reader in table.guests {
      if reader.id == id { continue }
      tell_guest(db, edit tx, round_id, round, reader.id, news, opening)
    }
  }
}

// The letter covers their whole lunch, since it may replace any other about that round.
fn tell_guest(
  db: State,
  edit tx: Tx,
  round_id: Str,
  round: Round,
  reader_id: Str,
  news: News,
  opening: Str,
) {
  partner_ids = round.partners_of(reader_id)
  gone = partner_ids.filter(it => not db.is_here(it))
  here = partner_ids.filter(it => db.is_here(it))
  text = "{opening}{attendance(db, gone, here, round.plan)}"
  queue_if_here(db, edit tx, round_id, round.plan.day, reader_id, news, text, partner_ids: here)
}

fn attendance(db: State, gone: [Text], here: [Text], plan: Plan) -> Text {
  absences: Text = match gone.size {
    0 => ""
    1 => "{names(db, gone)} has left the office. "
    else => "{names(db, gone)} have left the office. "
  }

  who_is: Text = match here.size {
    0 => "Nobody else is"
    1 => "{names(db, here)} is still"
    else => "{names(db, here)} are still"
  }

  hope: Str = if here.is_empty() { "\n\nAn organizer may find you another table." } else { "" }
  "{absences}{who_is} coming to lunch on {describe(plan)}{hope}"
}

fn names(db: State, ids: [Text]) -> Text {
  replace_control_chars(ids.map(id => access.profile(db, id).name).join(" and "))
}

fn describe(plan: Plan) -> Text {
  "{day_name(plan.day)}: {replace_control_chars(plan.meeting_point)}"
}

// Two rounds may be on one day.
fn identify(plan: Plan) -> Text { "{day_name(plan.day)} at {quoted(plan.meeting_point)}" }

fn quoted(meeting_point: Str) -> Text { "\"{replace_control_chars(meeting_point)}\"" }

fn day_name(day: time.Date) -> Text { "{time.month_names[day.month - 1]} {day.day}" }

fn queue_if_here(
  db: State,
  edit tx: Tx,
  round_id: Str,
  day: time.Date,
  person_id: Str,
  news: News,
  text: Str,
  take partner_ids: List<Text> = [],
) {
  if db.is_here(person_id) {
    queue(edit tx, round_id, day, person_id, news, text, partner_ids: partner_ids)
  } else {
    // They may be back in time to get a held-up letter that's no longer true.
    discard(edit tx, round_id, person_id)
  }
}

fn queue(
  edit tx: Tx,
  round_id: Str,
  day: time.Date,
  person_id: Str,
  news: News,
  text: Str,
  take partner_ids: List<Text> = [],
) {
  // Letters that are held up go out in any order, so an old one could follow a newer one and
  // contradict it.
  discard(edit tx, round_id, person_id)
  for held in News.all.filter(it => replaces_in_any_round(news, it)) {
    Letters {}.remove_for(edit tx, owner(held, round_id, person_id))
  }

  lost_day = if news.says_lunch_is_off { some(day) } else { none }
  letter = Letter { person_id, subject: news.subject, text, partner_ids, lost_day }
  Letters {}.add(edit tx, owner(news, round_id, person_id), letter)
}

fn discard(edit tx: Tx, round_id: Str, person_id: Str) {
  Letters {}.remove_for(edit tx, owner(:published, round_id, person_id))
}

table replaces_in_any_round(newer: News, held: News) -> Bool {
  :published or :moved or :canceled | :moved or :canceled => true
  :taken_off                        | :moved              => true
  _                                 | _                   => false
}

// Jobs are removed by their owner. One that names a round keeps them from other rounds' news.
fn owner(news: News, round_id: Str, person_id: Str) -> Text {
  match news {
    :moved => person_id
    :canceled => "{person_id} canceled"
    else => "{person_id} in {round_id}"
  }
}

// An earlier release gave all the first letters one owner, so none of them could be replaced.
pub fn refile_old_letters() {
  database.change(no_caller(), (db, tx) => {
    if Letters {}.count_for(tx, "office") == 0 { return }
    rounds = db.published_rounds()
    var filed = Set<Text>()  // since two rounds may have sent someone the same words
    while Letters {}.first_for(tx, "office") is some(job) {
      owners = rounds.filter_map(((id, round)) => {
        if job.value.announces(round) {
          some(owner(:published, id, job.value.person_id))
        } else {
          none
        }
      })

      chosen: Text = owners.last_where(it => not filed.has(it)) else "no known round"
      filed.add(chosen)
      Letters {}.cancel(edit tx, job)
      Letters {}.add(edit tx, chosen, job.value)
    }
  })
}

// The oldest letters have no `partner_ids`.
fn Letter.announces(self, round: Round) -> Bool {
  @text.ends_with(" on {describe(round.plan)}")
    and round.lunches.any(lunch => lunch.has(@person_id) and @partner_ids.all(id => lunch.has(id)))
}

// Runs until the server stops. account_mail.stet logs what's wrong with the settings, if anything.
pub fn send_letters() {
  (mailer, site_url) = (mail_settings.mailer(), mail_settings.site_url()) catch _ { return }
  Letters {}.run_calls(database, :one_peer, job => send(mailer, site_url, job))
}

fn send(mailer: Mailer, site_url: Href, job: jobs.Job<Letter>) {
  member = database.members().get(job.value.person_id) else return
  if member.disabled { return }
  address =
    smtp.Address.parse_international(member.name) else fail jobs.give_up(error.other("bad address"))
  message = smtp.Mail {
    sender: smtp.Mailbox { name: "Lunch Across the Office", address: mailer.sender },
    to: [smtp.Mailbox { name: "", address }],
    subject: job.value.subject,
    text: "{job.value.body(database.state())}\n\n{site_url}\n",
  }

  jobs.require_sent(mail.try_send_smtp(mailer.relay, job.idempotency_key, message))
}

fn Letter.body(self, db: State) -> Text {
  // The address comes first, where a name can't imitate it.
  var lines = @partner_ids.map(id => {
    partner = access.contact(db, id)
    name = replace_control_chars(partner.name)
    email = partner.email else return "Since this was written, {name} has left the office."
    "{email} ({name})"
  })

  if @lost_day is some(day) {
    for place in places_with_seat(db, @person_id, day) {
      lines.push("You have a seat in another round that day, at {quoted(place)}.")
    }
  }

  if lines.is_empty() { @text } else { "{@text}\n\n{lines.join("\n")}" }
}

// The meeting point of each round on that day in which they have a seat, even a stranded one.
fn places_with_seat(db: State, person_id: Str, day: time.Date) -> List<Text> {
  claim every place: Text {
    result.has(place) == any id: Text {
      db.rounds.row(id) is some(round)
        and round.plan.day == day
        and round.plan.meeting_point == place
        and seating.has_seat(round.tables, person_id)
    }
  }

  // A round is large, and everyone in one may be mailed at once, so this copies none.
  db.rounds.all().keys().filter_map(id => try db.rounds.read(id, round => {
    has_seat = round.plan.day == day and round.tables.any(table => table.has(person_id))
    if has_seat { some(Text(round.plan.meeting_point)) } else { none }
  }))
}
