// What each letter says.
import printf { replace_control_chars }
import time
import ../../share/contact { Contact }
import ../access
import ../state { Plan, State }

pub table News | subject: Str {
  published    | "Your lunch partner"
  moved        | "Lunch has moved"
  canceled     | "Lunch is canceled"
  taken_off    | "You've been taken off a lunch round"
  left         | "Your lunch partner has left"
  returned     | "Your lunch partner is back"
  not_coming   | "Your lunch partner can't come"
  dropped      | "You're out of a lunch round"
  called_off   | "Lunch is called off"
  reseated     | "Your lunch table has changed"
}

// When it's sent, the text is followed by the addresses of `partner_ids`, and by any other seat
// that its reader has on `lost_day`.
pub data Message {
  news: News,
  text: Text,
  partner_ids: List<Text> = [],
  lost_day: time.Date? = none,
}

// ## A lunch that's on

pub fn published(db: State, take partner_ids: List<Text>, plan: Plan) -> Message {
  Message { news: :published, text: introduction(db, partner_ids, plan), partner_ids }
}

pub fn reseated(db: State, take partner_ids: List<Text>, plan: Plan) -> Message {
  text = "Your table has changed. {introduction(db, partner_ids, plan)}"
  Message { news: :reseated, text, partner_ids }
}

fn introduction(db: State, partner_ids: [Text], plan: Plan) -> Text {
  "You're having lunch with {names(db, partner_ids)} on {when_and_where(plan)}"
}

pub fn moved(plan: Plan) -> Message {
  text = "The lunch that you signed up for is now on {when_and_where(plan)}\n\nIf you can't come, please withdraw."
  Message { news: :moved, text }
}

// `id` has dropped out, and `partner_ids` are the reader's other partners.
pub fn not_coming(db: State, id: Str, partner_ids: [Text], plan: Plan) -> Message {
  attendance(db, :not_coming, "{names(db, [id])} can't come. ", partner_ids, plan)
}

// `db` already says that `id`, who is one of the partners, has left or is back.
pub fn left_or_returned(db: State, id: Str, partner_ids: [Text], plan: Plan) -> Message {
  if not db.is_here(id) { return attendance(db, :left, "", partner_ids, plan) }
  attendance(db, :returned, "{names(db, [id])} is back in the office. ", partner_ids, plan)
}

// This covers the reader's whole lunch, since it may replace any other letter about that round.
fn attendance(db: State, news: News, opening: Str, partner_ids: [Text], plan: Plan) -> Message {
  gone = partner_ids.filter(it => not db.is_here(it))
  here = partner_ids.filter(it => db.is_here(it))
  absences: Text = match gone.size {
    0 => ""
    1 => "{names(db, gone)} has left the office. "
    else => "{names(db, gone)} have left the office. "
  }

  who_is: Text = match here.size {
    0 => "Nobody else is"
    1 => "{names(db, here)} is still"
    else => "{names(db, here)} are still"
  }

  hope: Str = if here.is_empty() { "\n\nAn organizer may find you another table." } else { "" }
  text = "{opening}{absences}{who_is} coming to lunch on {when_and_where(plan)}{hope}"
  Message { news, text, partner_ids: here }
}

// ## A lunch that's off

pub fn canceled(plan: Plan) -> Message {
  text = "The lunch on {which_lunch(plan)} has been canceled."
  Message { news: :canceled, text, lost_day: plan.day }
}

pub fn taken_off(plan: Plan) -> Message {
  text = "An organizer has taken you off the round on {which_lunch(plan)}. You can sign up again while it's open."
  Message { news: :taken_off, text, lost_day: plan.day }
}

pub fn dropped(plan: Plan) -> Message {
  text = "An organizer has dropped you out of the lunch on {which_lunch(plan)}."
  Message { news: :dropped, text, lost_day: plan.day }
}

pub fn called_off(plan: Plan) -> Message {
  text = "The lunch on {which_lunch(plan)} has been called off."
  Message { news: :called_off, text, lost_day: plan.day }
}

// ## The lines that are added when it's sent

// The address comes first, where a name can't imitate it.
pub fn address_of(partner: Contact) -> Text {
  name = replace_control_chars(partner.name)
  email = partner.email else return "Since this was written, {name} has left the office."
  "{email} ({name})"
}

pub fn other_seat(meeting_point: Str) -> Text {
  "You have a seat in another round that day, at {quoted(meeting_point)}."
}

// ## Phrases

fn names(db: State, ids: [Text]) -> Text {
  replace_control_chars(ids.map(id => access.profile(db, id).name).join(" and "))
}

// Tells the reader where to go, at the end of a line, as in `March 4: 1pm, roof`.
fn when_and_where(plan: Plan) -> Text {
  "{day_name(plan.day)}: {replace_control_chars(plan.meeting_point)}"
}

// Tells a lunch that's off from any other on its day, within a sentence, as in
// `March 4 at "1pm, roof"`.
fn which_lunch(plan: Plan) -> Text { "{day_name(plan.day)} at {quoted(plan.meeting_point)}" }

fn quoted(meeting_point: Str) -> Text { "\"{replace_control_chars(meeting_point)}\"" }

fn day_name(day: time.Date) -> Text { "{time.month_names[day.month - 1]} {day.day}" }
