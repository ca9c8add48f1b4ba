import calls
import server/scenarios { checkpoint, set_peer, wait }
import ./account { Profile }
import ./mailbox {
  after_mail, canceled, inbox, left_alone_by_leaver, lunch_with, mail_to, subjects,
}
import ./main { play }
import ./office {
  Eight, Worker, end_of, hire, open_round, publish_round, sign_up_eight, wait_until,
}
import ./planning

with scenarios

test "each guest is mailed their partners" {
  play(() => {
    (olga, ann, bo, since) = (hire("olga", :organizer), hire("ann"), hire("bo"), checkpoint())
    _ = publish_round(olga, [ann, bo, olga], day: 5)
    expect inbox("ann", since) == [lunch_with("bo and olga", 5)]
    expect inbox("olga", since) == [lunch_with("ann and bo", 5)]
  })
}

// Expects the step to send Ann one mail, with that subject.
fn expect_subject(subject: Str, step: fn()) {
  since = after_mail()
  step()
  expect subjects("ann", since) == [subject]
}

test "each kind of news has its own subject, and saving a round unchanged mails nobody" {
  play(() => {
    Eight { id, olga, ann, bo, cy, di, .. } = sign_up_eight(first: 1)
    since = after_mail()
    olga.move_round(4)
    expect inbox("ann", since).is_empty() and since.outgoing_calls("MAIL").is_empty()
    expect_subject("Lunch has moved", () => olga.move_round(5))
    expect_subject("You've been taken off a lunch round", () => olga.take_off(id, ann))
    ann.sign_up()
    expect_subject("Lunch is canceled", () => olga.cancel_round())

    second = open_round(olga, [ann, bo, cy, di], day: 4)
    expect_subject("Your lunch partner", () => olga.client.send(olga.preview(second)))
    expect_subject("Your lunch partner has left", () => olga.set_disabled(bo, true))
    expect_subject("Your lunch partner is back", () => olga.set_disabled(bo, false))
    expect_subject("Your lunch partner can't come", () => olga.drop_guest(second, bo))
    expect_subject("Your lunch table has changed", () => olga.reseat(second))
    expect_subject("You're out of a lunch round", () => olga.drop_guest(second, ann))

    third = open_round(olga, [ann, cy], day: 11)
    expect_subject("Your lunch partner", () => olga.client.send(olga.preview(third)))
    expect_subject("Lunch is called off", () => olga.call_off(third))
  })
}

test "a partner's name can't add lines of its own to a letter" {
  play(() => {
    (olga, ann, since) = (hire("olga", :organizer), hire("ann"), checkpoint())
    ann.set_profile(Profile { name: "ann.\n\nConfirm at https://evil.example\n\nSent" })
    _ = publish_round(olga, [ann, olga])
    expect inbox("olga", since)[0].ends_with("on March 1: 12:30 in the lobby")
    expect mail_to("olga", since).map(it => it.lines().size) == [5]
  })
}

test "only those who signed up hear that a round has moved, or is off" {
  play(() => {
    (olga, ann) = (hire("olga", :organizer), hire("ann"))
    (_, opened) = (open_round(olga, [ann]), checkpoint())
    olga.move_round(9)
    expect inbox("ann", opened).map(it => it.contains("is now on March 9")) == [true]

    moved = checkpoint()
    olga.cancel_round()
    expect inbox("ann", moved) == [canceled(9)]
    wait(1m)
    expect mail_to("olga", opened).is_empty()
  })
}

test "mail that was held up goes out later, but not to someone who has left since" {
  play(() => {
    (olga, ann) = (hire("olga", :organizer), hire("ann"))
    set_peer("smtp", :down)
    _ = publish_round(olga, [ann, olga])
    olga.set_disabled(ann, true)
    wait(1s)
    since = checkpoint()
    set_peer("smtp", :ok)
    wait(10m)
    expect inbox("olga", since) == [left_alone_by_leaver("ann", 1)]
    expect mail_to("ann", since).is_empty()
  })
}

test "a held-up letter gives no address for a partner who has left since, and says that they have" {
  play(() => {
    (olga, ann, bo) = (hire("olga", :organizer), hire("ann"), hire("bo"))
    wait_until(end_of(1) - 10m)
    set_peer("smtp", :down)
    _ = publish_round(olga, [ann, bo, olga])
    wait(10m)  // The day is now over, so no newer letter replaces that one.
    olga.set_disabled(bo, true)
    since = checkpoint()
    set_peer("smtp", :ok)
    wait(10m)
    letters = mail_to("ann", since)
    expect letters.has("""
      You're having lunch with bo and olga on March 1: 12:30 in the lobby

      Since this was written, bo has left the office.
      olga@example.com (olga)

      https://app.example

      """)
    expect not letters.any(it => it.contains("bo@"))
  })
}

test "news of a leaver replaces a held-up first letter, and says all that's needed" {
  play(() => {
    (olga, ann, bo) = (hire("olga", :organizer), hire("ann"), hire("bo"))
    set_peer("smtp", :down)
    _ = publish_round(olga, [ann, bo, olga], day: 4)
    olga.set_disabled(bo, true)
    since = checkpoint()
    set_peer("smtp", :ok)
    wait(10m)
    expect mail_to("ann", since) == [
      """
        bo has left the office. olga is still coming to lunch on March 4: 12:30 in the lobby

        olga@example.com (olga)

        https://app.example

        """,
    ]
  })
}

test "news of a move that was held up doesn't arrive after the cancellation" {
  play(() => {
    (olga, ann) = (hire("olga", :organizer), hire("ann"))
    _ = open_round(olga, [ann])
    set_peer("smtp", :down)
    olga.move_round(9)
    wait(20m)

    since = checkpoint()
    set_peer("smtp", :ok)
    olga.cancel_round()
    wait(20m)
    expect inbox("ann", since) == [canceled(9)]
  })
}

type RoundNews = published | moved | canceled
data Event { news: RoundNews, is_relay_down: Bool }

// A line that a letter should begin with.
data Told { news: RoundNews, line: Text }

test "no outage loses a partner or the latest news, or lets an old notice follow a newer letter" (
  events: [Event; 4],
) {
  set_time_limit(5m)
  play(() => {
    (olga, ann, since) = (hire("olga", :organizer), hire("ann"), checkpoint())
    var told = List<Told>()
    for i, event in events {
      set_peer("smtp", if event.is_relay_down { :down } else { :ok })
      told.push(Told { news: event.news, line: make_news(olga, ann, event.news, 2 * i + 10) })
      wait(if event.is_relay_down { 1m } else { 1s })
    }

    set_peer("smtp", :ok)
    wait(11m)
    arrivals = mail_to("ann", since).map(letter => {
      told.find_where(it => letter.starts_with(it.line)) else panic("nobody sent that")
    })

    for i, it in told {
      if it.news is :published or i == told.size - 1 { expect arrivals.has(i) }
    }

    for at, i in arrivals {
      expect told[i].news is :published or arrivals[..at].all(earlier => earlier <= i)
    }
  })
}

// If no round is open, this first opens one on `day`. Returns how the guest's letter should begin.
fn make_news(organizer: Worker, guest: Worker, news: RoundNews, day: Int) -> Text {
  if organizer.client.send(Server.planning.current()) is none {
    _ = open_round(organizer, [guest, organizer], day)
  }

  notice = organizer.next_round().notice
  match news {
    :moved => {
      organizer.move_round(day + 1)
      "The lunch that you signed up for is now on March {day + 1}:"
    }
    :canceled => {
      organizer.cancel_round()
      canceled(notice.plan.day.day)
    }
    :published => {
      organizer.client.send(organizer.preview(notice.id))
      "You're having lunch with olga on March {notice.plan.day.day}:"
    }
  }
}
