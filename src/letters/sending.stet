// Hands the outbox's letters to the mail relay.
import error
import smtp
import time
import server/jobs { Queue }
import server/mail
import ../access
import ../mail_settings { Mailer }
import ../seating
import ../state { database, State }
import ./outbox { Letter, Letters }
import ./words

// Runs until the server stops. account_mail.stet logs what's wrong with the settings, if anything.
pub fn send_letters() {
  (mailer, site_url) = (mail_settings.mailer(), mail_settings.site_url()) catch _ { return }
  Letters {}.run_calls(database, :one_peer, job => send(mailer, site_url, job))
}

fn send(mailer: Mailer, site_url: Href, job: jobs.Job<Letter>) {
  member = database.members().get(job.value.person_id) else return
  if member.disabled { return }
  address =
    smtp.Address.parse_international(member.name) else fail jobs.give_up(error.other("bad address"))
  message = smtp.Mail {
    sender: smtp.Mailbox { name: "Lunch Across the Office", address: mailer.sender },
    to: [smtp.Mailbox { name: "", address }],
    subject: job.value.subject,
    text: "{body(database.state(), job.value)}\n\n{site_url}\n",
  }

  jobs.require_sent(mail.try_send_smtp(mailer.relay, job.idempotency_key, message))
}

// The partners' addresses and the reader's other seats are looked up only now, since they may
// change while a letter is held up.
fn body(db: State, letter: Letter) -> Text {
  var lines = letter.partner_ids.map(id => words.address_of(access.contact(db, id)))
  if letter.lost_day is some(day) {
    lines.append(places_with_seat(db, letter.person_id, day).map(place => words.other_seat(place)))
  }

  if lines.is_empty() { letter.text } else { "{letter.text}\n\n{lines.join("\n")}" }
}

// The meeting point of each round on that day in which they have a seat, even a stranded one.
fn places_with_seat(db: State, person_id: Str, day: time.Date) -> List<Text> {
  claim every place: Text {
    result.has(place) == any id: Text {
      db.rounds.row(id) is some(round)
        and round.plan.day == day
        and round.plan.meeting_point == place
        and seating.has_seat(round.tables, person_id)
    }
  }

  // A round is large, and everyone in one may be mailed at once, so this copies none.
  db.rounds.all().keys().filter_map(id => try db.rounds.read(id, round => {
    has_seat = round.plan.day == day and round.tables.any(table => table.has(person_id))
    if has_seat { some(Text(round.plan.meeting_point)) } else { none }
  }))
}
