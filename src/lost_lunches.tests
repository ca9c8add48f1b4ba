// The mail to someone who is taken off a round, or whose partner leaves or comes back.
import tasks
import server/scenarios { checkpoint, set_peer, wait }
import ./account { signed_in }
import ./mailbox {
  after_mail, begin_outage, canceled, end_outage, inbox, left_alone_by_leaver, lunch_with,
  taken_off,
}
import ./main { play }
import ./office { end_of, hire, open_round, publish_round, wait_until }

with scenarios

const bo_has_left = left_alone_by_leaver("bo", 4)

const bo_is_back =
  "bo is back in the office. bo is still coming to lunch on March 4: 12:30 in the lobby"

test "a partner hears once that someone has left, and once that they're back" {
  play(() => {
    (olga, ann, bo) = (hire("olga", :organizer), hire("ann"), hire("bo"))
    _ = publish_round(olga, [ann, bo], day: 4)
    since = after_mail()
    for is_disabled in [false, true, true] { olga.set_disabled(bo, is_disabled) }
    expect inbox("ann", since) == [bo_has_left]

    wait(24h)
    olga.set_disabled(bo, false)
    expect inbox("ann", since) == [bo_has_left, bo_is_back]
    expect since.outgoing_calls("MAIL").map(it => it.contains("bo@example.com")) == [false, true]
    expect since.outgoing_calls("MAIL").map(it => it.contains("another table")) == [true, false]
  })
}

test "just the others at the table hear who is still coming, until the day is over" {
  play(() => {
    olga = hire("olga", :organizer)
    guests = ["ann", "bo", "di", "ed", "cy"].map(name => hire(name))
    _ = publish_round(olga, guests, day: 4)
    wait_until(end_of(4) - 5m)
    since = checkpoint()
    olga.set_disabled(guests[1], true)
    wait(5m)
    olga.set_disabled(guests[1], false)
    olga.set_disabled(guests[1], true)
    expect inbox("ann", since)
      == ["bo has left the office. cy is still coming to lunch on March 4: 12:30 in the lobby"]
    expect inbox("cy", since)
      == ["bo has left the office. ann is still coming to lunch on March 4: 12:30 in the lobby"]
    expect since.outgoing_calls("MAIL").size == 2
  })
}

test "only someone who loses a sign-up to an organizer hears that they were taken off" {
  play(() => {
    (olga, ann, bo, cy, di) =
      (hire("olga", :organizer), hire("ann"), hire("bo"), hire("cy"), hire("di"))
    (id, since) = (open_round(olga, [cy, ann, bo], day: 4), checkpoint())
    olga.take_off(id, cy)
    expect inbox("cy", since) == [taken_off(4)]

    olga.set_disabled(bo, true)
    ann.withdraw(id)
    for other in [ann, bo, cy, di] { olga.take_off(id, other) }
    wait(1m)
    expect since.outgoing_calls("MAIL").size == 1
  })
}

test "the letter that names a partner replaces a held-up one about being taken off" {
  play(() => {
    (olga, cy) = (hire("olga", :organizer), hire("cy"))
    (id, since) = (open_round(olga, [cy, olga], day: 4), begin_outage())
    olga.take_off(id, cy)
    cy.sign_up()
    olga.client.send(olga.preview(id))
    end_outage()
    expect inbox("cy", since) == [lunch_with("olga", 4)]
  })
}

test "news of a leaver and of another round's move both arrive, whichever came first" {
  leaves_first = each(true, false)
  play(() => {
    (olga, ann, bo) = (hire("olga", :organizer), hire("ann"), hire("bo"))
    _ = publish_round(olga, [ann, bo], day: 4)
    since = begin_outage()
    if leaves_first { olga.set_disabled(bo, true) }
    _ = open_round(olga, [ann], day: 11)
    olga.move_round(12)
    if not leaves_first { olga.set_disabled(bo, true) }
    end_outage()
    expect inbox("ann", since).sorted()
      == ["The lunch that you signed up for is now on March 12: 12:30 in the lobby", bo_has_left]
  })
}

test "being taken off replaces held-up news of a move" {
  play(() => {
    (olga, cy) = (hire("olga", :organizer), hire("cy"))
    (id, since) = (open_round(olga, [cy], day: 11), begin_outage())
    olga.move_round(12)
    olga.take_off(id, cy)
    end_outage()
    expect inbox("cy", since) == [taken_off(12)]
  })
}

test "being taken off doesn't replace news that another round was canceled" {
  play(() => {
    (olga, cy) = (hire("olga", :organizer), hire("cy"))
    (_, since) = (open_round(olga, [cy], day: 4), begin_outage())
    olga.cancel_round()
    olga.take_off(open_round(olga, [cy], day: 11), cy)
    end_outage()
    expect inbox("cy", since).sorted() == [taken_off(11), canceled(4)]
  })
}

test "two organizers who disable someone at once send one letter" {
  play(() => {
    (organizers, bo) = ([hire("olga", :organizer), hire("otto", :organizer)], hire("bo"))
    _ = publish_round(organizers[0], [organizers[0], bo], day: 4)
    since = after_mail()
    _ = tasks.map_index(2, i => organizers[i].set_disabled(bo, true))
    expect inbox("olga", since) == [bo_has_left]
  })
}

// ## Any run of comings and goings, against a plain model

type Person = ann | bo | cy | di
type Act = disable | enable | sign_up | withdraw | take_off
data Step { person: Person, act: Act }
data Table { day: Int, guests: List<Person> }
data Owed { to: Person, day: Int, line: Text }

const tables = [Table { day: 4, guests: [:ann, :bo, :cy] }, Table { day: 5, guests: [:ann, :bo] }]
const open_day = 11

type Model { gone: List<Person> = [], signed_up: List<Person>, letters: List<Owed> = [] }

fn Model.apply(edit self, step: Step) {
  Step { person, act } = step
  if act is :take_off and @signed_up.has(person) {
    @letters.push(Owed { to: person, day: open_day, line: taken_off(open_day) })
  }

  if act is :disable | :withdraw | :take_off { @signed_up.retain(it => it != person) }
  match (act, @gone.has(person)) {
    (:sign_up, false) => @signed_up.push(person)
    (:disable, false) => {
      @gone.push(person)
      @tell_tables(person, "")
    }
    (:enable, true) => {
      @gone.retain(it => it != person)
      @tell_tables(person, "{person.name} is back in the office. ")
    }
    else => {}
  }
}

fn Model.tell_tables(edit self, person: Person, opening: Str) {
  for table in tables.filter(it => it.guests.has(person)) {
    present = table.guests.filter(it => not @gone.has(it))
    absences = match table.guests.filter(it => @gone.has(it)) {
      [one] => "{one.name} has left the office. "
      [one, other] => "{one.name} and {other.name} have left the office. "
      else => ""
    }

    for to in present.filter(it => it != person) {
      coming = match present.filter(it => it != to) {
        [one] => "{one.name} is still"
        [one, other] => "{one.name} and {other.name} are still"
        else => "Nobody else is"
      }

      line = "{opening}{absences}{coming} coming to lunch on March {table.day}: 12:30 in the lobby"
      @letters.push(Owed { to, day: table.day, line })
    }
  }
}

test "everyone is told of just their own lost lunches, and after an outage the latest for each" (
  steps: [Step; 12],
  is_relay_down: Bool,
) {
  set_time_limit(5m)
  play(() => {
    olga = hire("olga", :organizer)
    var workers = Person.all.map(it => hire(it.name))
    for table in tables {
      _ = publish_round(olga, table.guests.map(it => workers[Int(it)]), table.day)
    }

    (id, since) = (open_round(olga, workers, open_day), after_mail())
    if is_relay_down { set_peer("smtp", :down, optional: true) }
    var model = Model { signed_up: Person.all }
    for step in steps {
      (worker, is_here) = (workers[Int(step.person)], not model.gone.has(step.person))
      match step.act {
        :disable | :enable => olga.set_disabled(worker, step.act is :disable)
        :sign_up => if is_here { worker.sign_up() }
        :withdraw => if is_here { worker.withdraw(id) }
        :take_off => olga.take_off(id, worker)
      }

      if step.act is :enable {
        workers[Int(step.person)].client = signed_in(step.person.name)
      }

      model.apply(step)
      wait(1s)
    }

    if is_relay_down { end_outage() }
    for person in Person.all {
      (owed, arrived) = (model.letters.filter(it => it.to == person), inbox(person.name, since))
      latest = [4, 5, open_day].filter_map(day => owed.last_where(it => it.day == day)?.line)
      if not is_relay_down {
        expect arrived.sorted() == owed.map(it => it.line).sorted()
      } else if not steps.has(Step { person, act: :disable }) {
        expect arrived.sorted() == latest.sorted()
      } else {
        // A letter is dropped if it's tried while they're disabled.
        expect arrived.all(line => latest.has(line))
      }
    }
  })
}

test "someone who was away meanwhile isn't told that a partner has left once they're back" {
  play(() => {
    (olga, ann, bo) = (hire("olga", :organizer), hire("ann"), hire("bo"))
    _ = publish_round(olga, [ann, bo], day: 4)
    since = begin_outage()
    olga.set_disabled(bo, true)
    wait(20m)
    olga.set_disabled(ann, true)
    for worker in [bo, ann] { olga.set_disabled(worker, false) }
    end_outage()
    expect inbox("ann", since).is_empty()
  })
}
