// Plays drawn runs of drop-outs, leavers and reseatings, and compares the seats and the mail with a
// plain model. Nobody knows anybody, so every choice is a tie, and goes to the earliest.
import calls { ExportCall }
import server/scenarios { Checkpoint, set_peer, wait }
import ./account { signed_in }
import ./mailbox { after_mail, end_outage, mail_to }
import ./main { play }
import ./office { hire, publish_round }

type Person = ann | bo | cy | di | ed | flo | gus
type Act = drop_self | drop_guest | disable | enable | disable_briefly

// What the organizer does after each act.
type Reaction = preview | publish | preview_and_publish
data Step { person: Person, act: Act, reaction: Reaction }
data Planned { movers: List<Person>, hosts: List<Person>, is_spoiled: Bool = false }

type Model {
  tables: List<List<Person>> = [[:ann, :bo, :gus], [:cy, :di], [:ed, :flo]],
  disabled: List<Person> = [],
  planned: Planned? = none,
  mailed: List<Person> = [],
}

fn Model.here(self, table: [Person]) -> List<Person> { table.filter(it => not @disabled.has(it)) }

fn Model.is_coming(self, person: Person) -> Bool { @tables.any(table => @here(table).has(person)) }

fn Model.partners(self, person: Person) -> List<Person> {
  @tables.filter(table => table.has(person)).flat_map(table => table.filter(it => it != person))
}

fn Model.alone(self) -> List<Person> {
  Person.all.filter(it => @is_coming(it) and @here(@partners(it)).is_empty())
}

fn Model.drop(edit self, person: Person, is_by_organizer: Bool) {
  if is_by_organizer and @is_coming(person) { @mailed.push(person) }
  @mailed.append(@here(@partners(person)))
  for edit table in @tables { table.retain(it => it != person) }
}

fn Model.set_disabled(edit self, person: Person, is_disabled: Bool) {
  if @disabled.has(person) == is_disabled { return }
  @mailed.append(@here(@partners(person)))
  if is_disabled { @disabled.push(person) } else { @disabled.retain(it => it != person) }
  if edit @planned is some(it) {
    if is_disabled and (it.movers + it.hosts).has(person) { it.is_spoiled = true }
  }
}

// This and `publish` return false for a refusal.
fn Model.preview(edit self) -> Bool {
  movers = @alone()
  var hosts = List<Person>()
  if movers.size == 1 {
    hosts = @tables.map(it => @here(it)).first_where(it => it.size == 2) else return false
  }

  if movers.is_empty() { return false }
  @planned = Planned { movers, hosts }
  true
}

fn Model.publish(edit self) -> Bool {
  Planned { movers, hosts, is_spoiled } = @planned else return false
  if is_spoiled or movers != @alone() { return false }
  if movers.size == 1 {
    at = @tables.find_where(it => @here(it) == hosts) else return false
    for edit table in @tables {
      if table.has(movers[0]) { table.clear() }
    }

    @tables[at] = hosts + movers
  } else {
    @tables.retain(table => not table.any(it => movers.has(it)))
    first = @tables.size
    for pair in movers.chunks(2) {
      if pair.size == 2 { @tables.push(pair) } else { @tables[first].push(pair[0]) }
    }
  }

  @mailed.append(movers + hosts)
  @planned = none
  true
}

// For each letter that they've been sent, the people whose addresses it gives.
fn addresses_sent(person: Person, since: Checkpoint) -> List<List<Person>> {
  mail_to(person.name, since)
    .map(letter => Person.all.filter(it => letter.contains("\n{it.name}@example.com")))
}

fn Model.company(self, person: Person) -> List<Person> {
  @here(@partners(person)).sorted_by(it => Int(it))
}

test "seats change just as the rules say, and each letter names just who else is coming" (
  steps: [Step; 7],
  is_relay_down: Bool,
) with scenarios {
  set_time_limit(5m)
  play(() => {
    olga = hire("olga", :organizer)
    var workers = Person.all.map(it => hire(it.name)), model = Model {}
    var publishing: ExportCall<()>? = none
    start = after_mail()
    if is_relay_down { set_peer("smtp", :down) }
    id = publish_round(olga, workers, day: 4)
    for step in steps {
      (person, at, since) = (step.person, Int(step.person), after_mail())
      model.mailed.clear()
      if step.act is :drop_guest or (step.act is :drop_self and not model.disabled.has(person)) {
        if step.act is :drop_guest {
          olga.drop_guest(id, workers[at])
        } else {
          workers[at].drop_out(id)
        }

        model.drop(person, step.act is :drop_guest)
      }

      if step.act is :disable | :disable_briefly {
        olga.set_disabled(workers[at], true)
        model.set_disabled(person, true)
        wait(1s)
      }

      if step.act is :enable | :disable_briefly {
        olga.set_disabled(workers[at], false)
        model.set_disabled(person, false)
        workers[at].client = signed_in(person.name)
      }

      wait(1s)
      if step.reaction is not :publish {
        if model.preview() {
          publishing = olga.preview_reseating(id)
        } else {
          expect olga.preview_reseating(id) fails e and e.kind is :invalid
        }
      }

      if step.reaction is not :preview and publishing is some(call) {
        if model.publish() {
          olga.client.send(call)
        } else {
          expect olga.client.send(call) fails e and e.kind is :invalid
        }
      }

      wait(1s)
      for it in model.here(Person.all) {
        expect workers[Int(it)].partners() == model.partners(it).map(other => Text(other.name))
        letters = addresses_sent(it, since)
        expect letters.size
          == if is_relay_down { 0 } else { model.mailed.count(other => other == it) }
        expect letters.is_empty() or letters.last() == model.company(it)
      }
    }

    if not is_relay_down { return }
    end_outage()
    for it in Person.all {
      letters = addresses_sent(it, start)

      // A letter is dropped if it's tried while they're disabled.
      was_disabled =
        steps.any(step => step.person == it and step.act is :disable | :disable_briefly)
      expect letters == [model.company(it)]
        or (letters.is_empty() and (was_disabled or not model.is_coming(it)))
    }
  })
}
