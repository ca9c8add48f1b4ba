// A mail that says that a lunch is off says which one, and tells of any other seat on that day.
import server/scenarios
import ./mailbox {
  after_mail, begin_outage, called_off, canceled, dropped, end_outage, letters, lunch_with,
  taken_off,
}
import ./main { play }
import ./office { hire, open_round, publish_round }

with scenarios

const lobby = "Noon, lobby"
const roof = "1pm, roof"

fn seat(at: Str) -> Text { "You have a seat in another round that day, at \"{at}\"." }

test "a held-up letter that calls a round off tells of a seat in the one that took its place" {
  (day, at) = each((4, roof), (4, lobby), (5, roof))
  play(() => {
    (olga, guests) = (hire("olga", :organizer), ["ann", "bo", "cy", "di"].map(name => hire(name)))
    (id, since) = (publish_round(olga, guests, 4, lobby), begin_outage())
    olga.call_off(id)
    _ = publish_round(olga, guests[..2], day, at)
    end_outage()
    for (name, partner) in [("ann", "bo"), ("bo", "ann")] {
      expect letters(name, since).sorted() == [
        if day == 4 { [called_off(4, lobby), seat(at)] } else { [called_off(4, lobby)] },
        [lunch_with(partner, day, at), "{partner}@example.com ({partner})"],
      ]
    }

    for name in ["cy", "di"] { expect letters(name, since) == [[called_off(4, lobby)]] }
  })
}

test "a seat counts even if its guest is stranded, and not once they've dropped out" {
  play(() => {
    (olga, ann, bo) = (hire("olga", :organizer), hire("ann"), hire("bo"))
    ids = [lobby, roof].map(at => publish_round(olga, [ann, bo], 4, at))
    published = after_mail()
    olga.drop_guest(ids[0], ann)
    expect letters("ann", published) == [[dropped(4, lobby), seat(roof)]]

    since = after_mail()
    olga.call_off(ids[1])
    expect letters("ann", since) == [[called_off(4, roof)]]
    expect letters("bo", since) == [[called_off(4, roof), seat(lobby)]]
  })
}

test "losing a sign-up for the open round tells of a seat on its day" {
  is_canceled = each(true, false)
  play(() => {
    (olga, ann) = (hire("olga", :organizer), hire("ann"))
    _ = publish_round(olga, [ann, olga], 4, lobby)
    (id, since) = (open_round(olga, [ann], 4, roof), after_mail())
    if is_canceled { olga.cancel_round() } else { olga.take_off(id, ann) }
    expect letters("ann", since)
      == [[if is_canceled { canceled(4, roof) } else { taken_off(4, roof) }, seat(lobby)]]
  })
}

test "a meeting point can't add lines of its own to such a letter" {
  play(() => {
    (olga, ann) = (hire("olga", :organizer), hire("ann"))
    ids = List.filled_by(2, _ => publish_round(olga, [ann, olga], 4, "Noon\n\nIt's on"))
    since = after_mail()
    olga.call_off(ids[0])
    expect letters("ann", since).map(lines => lines.size) == [2]
  })
}

// ## Any run of rounds on two days, against a plain model of Ann's seats

// Each step opens a round that Ann signs up for, and it ends in one of these ways.
type Ending = published | canceled | taken_off

// Then one of these happens to a published round, which may be an earlier one.
type Loss = nothing | called_off | dropped | drops_herself | stranded
type Pick = Int where 0 <= it < 6
data Step { is_on_fifth: Bool, ending: Ending, loss: Loss, pick: Pick, does_relay_return: Bool }
data Published { id: Text, day: Int, at: Text, has_seat: Bool }
data Owed { day: Int, line: Text }

test "whenever it's sent, a letter that a lunch is off gives just the seats that are left that day" (
  steps: [Step; 6],
) {
  set_time_limit(5m)
  play(() => {
    (olga, ann, bo) = (hire("olga", :organizer), hire("ann"), hire("bo"))
    var rounds = List<Published>(), owed = List<Owed>(), since = begin_outage()
    for i, step in steps {
      (day, at) = (if step.is_on_fifth { 5 } else { 4 }, "room {i}")
      id = open_round(olga, [ann, bo, olga], day, at)

      // News of a cancellation is replaced by that of the next, or of a partner.
      if step.ending is not :taken_off { owed.retain(it => not it.line.ends_with("canceled.")) }
      if step.ending is :canceled {
        olga.cancel_round()
        owed.push(Owed { day, line: canceled(day, at) })
      } else {
        if step.ending is :taken_off {
          olga.take_off(id, ann)
          owed.push(Owed { day, line: taken_off(day, at) })
        }

        olga.client.send(olga.preview(id))
        rounds.push(Published { id, day, at, has_seat: step.ending is :published })
      }

      if edit rounds.get(step.pick % max(1, rounds.size)) is some(round) {
        if round.has_seat {
          match step.loss {
            :nothing => {}
            :called_off => {
              olga.call_off(round.id)
              owed.push(Owed { day: round.day, line: called_off(round.day, round.at) })
            }
            :dropped => {
              olga.drop_guest(round.id, ann)
              owed.push(Owed { day: round.day, line: dropped(round.day, round.at) })
            }
            :drops_herself => ann.drop_out(round.id)
            :stranded => for other in [bo, olga] { other.drop_out(round.id) }
          }

          round.has_seat = step.loss is :nothing | :stranded
        }
      }

      if not step.does_relay_return and i < steps.size - 1 { continue }
      end_outage()
      expected = owed.map(it => {
        left = rounds.filter(round => round.has_seat and round.day == it.day)
        [it.line] + left.map(round => seat(round.at))
      })

      arrived = letters("ann", since).filter(lines => not is_about_a_lunch_that_is_on(lines))
      expect arrived.sorted() == expected.sorted()
      owed.clear()
      since = begin_outage()
    }
  })
}

fn is_about_a_lunch_that_is_on(lines: [Text]) -> Bool {
  (lines[0].starts_with("You're having lunch") or lines[0].contains("coming to lunch"))
    and not lines.any(line => line.contains("another round"))
}
