// A mail that says that a lunch is off says which one, and tells of any other seat on that day.
import server/scenarios { Checkpoint, wait }
import ./lost_lunches { after_mail, begin_outage, end_outage }
import ./main { play }
import ./office { hire, open_round, publish_round }

with scenarios

const lobby = "Noon, lobby"
const roof = "1pm, roof"

// The lines of each letter that they've been sent, without the blank ones or the link at the end.
fn letters(name: Str, since: Checkpoint) -> List<List<Text>> {
  wait(1s)
  since.outgoing_calls("MAIL {name}@example.com").map(letter => {
    letter.body.lines().filter(it => it != "" and it != "https://app.example").map(it => Text(it))
  })
}

fn called_off(day: Int, at: Str) -> Text {
  "The lunch on March {day} at \"{at}\" has been called off."
}

fn canceled(day: Int, at: Str) -> Text { "The lunch on March {day} at \"{at}\" has been canceled." }

fn dropped(day: Int, at: Str) -> Text {
  "An organizer has dropped you out of the lunch on March {day} at \"{at}\"."
}

fn taken_off(day: Int, at: Str) -> Text {
  "An organizer has taken you off the round on March {day} at \"{at}\". You can sign up again while it's open."
}

fn seat(at: Str) -> Text { "You have a seat in another round that day, at \"{at}\"." }

test "a held-up letter that calls a round off tells of a seat in the one that took its place" {
  (day, at) = each((4, roof), (4, lobby), (5, roof))
  play(() => {
    (olga, guests) = (hire("olga", :organizer), ["ann", "bo", "cy", "di"].map(name => hire(name)))
    (id, since) = (publish_round(olga, guests, 4, lobby), begin_outage())
    olga.call_off(id)
    _ = publish_round(olga, guests[..2], day, at)
    end_outage()
    for (name, partner) in [("ann", "bo"), ("bo", "ann")] {
      expect letters(name, since).sorted() == [
        if day == 4 { [called_off(4, lobby), seat(at)] } else { [called_off(4, lobby)] },
        [
          "You're having lunch with {partner} on March {day}: {at}",
          "{partner}@example.com ({partner})",
        ],
      ]
    }

    for name in ["cy", "di"] { expect letters(name, since) == [[called_off(4, lobby)]] }
  })
}

test "a seat counts even if its guest is stranded, and not once they've dropped out" {
  play(() => {
    (olga, ann, bo) = (hire("olga", :organizer), hire("ann"), hire("bo"))
    ids = [lobby, roof].map(at => publish_round(olga, [ann, bo], 4, at))
    published = after_mail()
    olga.drop_guest(ids[0], ann)
    expect letters("ann", published) == [[dropped(4, lobby), seat(roof)]]

    since = after_mail()
    olga.call_off(ids[1])
    expect letters("ann", since) == [[called_off(4, roof)]]
    expect letters("bo", since) == [[called_off(4, roof), seat(lobby)]]
  })
}

test "losing a sign-up for the open round tells of a seat on its day" {
  is_canceled = each(true, false)
  play(() => {
    (olga, ann) = (hire("olga", :organizer), hire("ann"))
    _ = publish_round(olga, [ann, olga], 4, lobby)
    (id, since) = (open_round(olga, [ann], 4, roof), after_mail())
    if is_canceled { olga.cancel_round() } else { olga.take_off(id, ann) }
    expect letters("ann", since)
      == [[if is_canceled { canceled(4, roof) } else { taken_off(4, roof) }, seat(lobby)]]
  })
}

test "a meeting point can't add lines of its own to such a letter" {
  play(() => {
    (olga, ann) = (hire("olga", :organizer), hire("ann"))
    ids = List.filled_by(2, _ => publish_round(olga, [ann, olga], 4, "Noon\n\nIt's on"))
    since = after_mail()
    olga.call_off(ids[0])
    expect letters("ann", since).map(lines => lines.size) == [2]
  })
}
