// Plays drawn histories of two people's ticks and answers, and judges each by the history alone.
import server/backend { fake_user }
import server/saved_state { fake_tx }
import ./colleagues
import ./lunches { Answer }
import ./office { end_of, lunch_on, start_of }
import ./office_map
import ./state { Employee, Guest, Lunch, LunchTable, Profile, Round, State }

table Person | partner: Str {
  ann        | "bo"
  bo         | "ann"
}

// They have a lunch on each of these days, and its round has that number.
type Day = Int where 1 <= it <= 3

type Act = tick | untick | answer(round: Day, Answer)
data Step { day: Day, person: Person, act: Act }

// Puts the steps in order, and moves an answer that's too early to its lunch's day.
fn history_of(drawn: [Step]) -> List<Step> {
  drawn
    .map(step => Step {
      ..step,
      day: if step.act is :answer(round, _) { max(step.day, round) } else { step.day },
    })
    .sorted_by(step => step.day)
}

fn office_after(history: [Step]) -> State {
  var db = State {}
  guests = Person.all.map(person => Guest { id: person.name, ticket: "" })
  for guest in guests {
    db.put_employee(guest.id, "{guest.id}@example.com", Employee {
      profile: Profile { name: "Someone" },
    })
  }

  for day in 1..=3 {
    db.rounds.put("{day}", Round {
      plan: lunch_on(day),
      day_begins: start_of(day),
      day_ends: end_of(day),
      lunches: [Lunch { guests, steps: none }],
      tables: [LunchTable { guests, steps: none }],
    })
  }

  for step in history {
    (user, partner) = (fake_user(step.person.name), step.person.partner)
    var tx = fake_tx(user.id, start_of(step.day))
    match step.act {
      :tick | :untick => colleagues.set_known(user, edit db, tx.now, partner, step.act is :tick)
      :answer(round, answer) => lunches.mark(user, edit db, edit tx, "{round}", partner, answer)
    }
  }

  db
}

fn since_unticking(history: [Step], person: Person) -> List<Act> {
  acts = history.filter(step => step.person == person).map(step => step.act)
  copy acts[(acts.find_last_where(act => act is :untick) else 0)..]
}

fn says_met(acts: [Act], round: Day) -> Bool {
  acts.last_where(act => act is :answer(about, _) and about == round) == :answer(round, :met)
}

fn has_confirmed(history: [Step], person: Person) -> Bool {
  acts = since_unticking(history, person)
  acts.has(:tick) or [1, 2, 3].any(round => says_met(acts, round))
}

test "a tick stands just while its maker has confirmed it since they last unticked" (
  drawn: [Step; 24],
) {
  for length in 0..=drawn.size {
    history = history_of(drawn[..length])
    db = office_after(history)
    for person in Person.all {
      expect colleagues.list(fake_user(person.name), db)[0].is_ticked
        == has_confirmed(history, person)
    }
  }
}

test "the replay shows a link from the lunch that made it, and an older one before that" (
  drawn: [Step; 24],
) {
  for length in 0..=drawn.size {
    history = history_of(drawn[..length])
    map = office_map.whole(fake_user("ann"), office_after(history), start_of(3))
    link = map.links.first() else continue
    for round in 1..=3 {
      (earlier, later) =
        (history.filter(step => step.day < round), history.filter(step => step.day >= round))
      were_acquainted = Person.all.all(person => has_confirmed(earlier, person))
      is_unbroken = later.all(step => step.act is :tick | :answer(_, :met))
      saying_met = Person.all.count(person => says_met(since_unticking(history, person), round))

      if saying_met == 2 { expect link.round <= round }
      if saying_met == 2 and not were_acquainted { expect link.round > 0 }
      if saying_met == 0 { expect link.round != round }
      if were_acquainted and is_unbroken { expect link.round < round }
    }
  }
}
