// Mail to those who have signed up: who their partner is, or that the round has moved or is off.
// Each is queued in the change that it tells of, so a crash can't lose it.
import error
import json { Json }
import printf { replace_control_chars }
import smtp
import time
import server/jobs
import server/mail
import server/saved_state { Tx }
import ./access
import ./mail_settings { Mailer }
import ./state { database, Guest, Plan, Round, State }

table News  | subject: Str {
  published | "Your lunch partner"
  moved     | "Lunch has moved"
  canceled  | "Lunch is canceled"
}

// The partners are looked up when it's sent, since one may leave while it's held up.
data Letter { person_id: Text, subject: Text, text: Text, partner_ids: List<Text> = [] }
Letter is Json { is_saved = true }

data Letters {}

Letters is jobs.Queue {
  name = "lunch_letters"
  Value = Letter
}

pub fn tell_partners(db: State, edit tx: Tx, round: Round) {
  for guest in round.lunches.flat_map(lunch => lunch.guests) {
    partner_ids = round.partners_of(guest.id)
    names = partner_ids.map(id => access.profile(db, id).name).join(" and ")
    text = "You're having lunch with {replace_control_chars(names)} on {describe(round.plan)}"
    queue(edit tx, [guest], :published, text, partner_ids: partner_ids)
  }
}

pub fn tell_of_change(edit tx: Tx, guests: [Guest], plan: Plan) {
  text = "The lunch that you signed up for is now on {describe(plan)}\n\nIf you can't come, please withdraw."
  queue(edit tx, guests, :moved, text)
}

pub fn tell_of_cancellation(edit tx: Tx, guests: [Guest], plan: Plan) {
  queue(edit tx, guests, :canceled, "The lunch on {day_name(plan.day)} has been canceled.")
}

fn describe(plan: Plan) -> Text {
  "{day_name(plan.day)}: {replace_control_chars(plan.meeting_point)}"
}

fn day_name(day: time.Date) -> Text { "{time.month_names[day.month - 1]} {day.day}" }

// Letters that are held up go out in any order. So each one replaces any notice of a move or a
// cancellation that its guest is still owed, which could otherwise arrive later and contradict it.
// A published lunch is final, so its letter is queued where nothing replaces it.
fn queue(edit tx: Tx, guests: [Guest], news: News, text: Str, partner_ids: [Text] = []) {
  for guest in guests {
    Letters {}.remove_for(edit tx, guest.id)
    owner: Str = if news is :published { "office" } else { guest.id }
    Letters {}.add(edit tx, owner, Letter {
      person_id: guest.id,
      subject: news.subject,
      text,
      partner_ids: copy partner_ids,
    })
  }
}

// Runs until the server stops. account_mail.stet logs what's wrong with the settings, if anything.
pub fn send_letters() {
  (mailer, site_url) = (mail_settings.mailer(), mail_settings.site_url()) catch _ { return }
  Letters {}.run_calls(database, :one_peer, job => send(mailer, site_url, job))
}

fn send(mailer: Mailer, site_url: Href, job: jobs.Job<Letter>) {
  member = database.members().get(job.value.person_id) else return
  if member.disabled { return }
  address =
    smtp.Address.parse_international(member.name) else fail jobs.give_up(error.other("bad address"))
  message = smtp.Mail {
    sender: smtp.Mailbox { name: "Lunch Across the Office", address: mailer.sender },
    to: [smtp.Mailbox { name: "", address }],
    subject: job.value.subject,
    text: "{job.value.body(database.state())}\n\n{site_url}\n",
  }

  jobs.require_sent(mail.try_send_smtp(mailer.relay, job.idempotency_key, message))
}

fn Letter.body(self, db: State) -> Text {
  if @partner_ids.is_empty() { return @text }

  // The address comes first, where a name can't imitate it.
  lines = @partner_ids.map(id => {
    partner = access.contact(db, id)
    name = replace_control_chars(partner.name)
    email = partner.email else return "Since this was written, {name} has left the office."
    "{email} ({name})"
  })

  "{@text}\n\n{lines.join("\n")}"
}
