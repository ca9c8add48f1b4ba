// Beside the map: the chain of acquaintances from the user to someone that they pick.
import text_search
import widgets/combobox
import ../../share/contact { Contact }
import ../../src/office_map { OfficeMap }
import ./parts { DistanceBadge, PersonTag }

const most_suggestions = 8

// The best comes first.
type Fit = address | address_but_for_accents | name | part_of_name | part_of_address | neither

fn suggestions(people: [Contact], typed: Str) -> List<Contact> {
  claim result.size <= most_suggestions and every person in result { people.has(person) }

  // Nobody is out of reach. No two addresses differ only in case, so this is that colleague.
  claim if people.any(it => has_address(it, typed)) {
    result.first() is some(first) and has_address(first, typed)
  }

  fits = people.map(person => (fit(person, typed), person))
  matches = fits.filter(it => it.0 is not :neither).sorted_by(it => Int(it.0))
  matches[..min(matches.size, most_suggestions)].map(it => it.1)
}

fn fit(person: Contact, typed: Str) -> Fit {
  claim (result is :address) == has_address(person, typed)

  if has_address(person, typed) { return :address }
  wanted = text_search.fold(typed)
  (name, address) =
    (text_search.fold(person.name.trim()), person.email.map(it => text_search.fold(it)))
  if address == wanted { return :address_but_for_accents }
  if name == wanted { return :name }
  if name.contains(wanted) { return :part_of_name }
  if address?.contains(wanted) == true { :part_of_address } else { :neither }
}

fn has_address(person: Contact, typed: Str) -> Bool {
  person.email is some(email) and text_search.equals_no_case(email, typed)
}

// `on.pick` is given someone's id, or "" for nobody.
pub view ChainFinder(office: OfficeMap, picked: Int?, chain: List<Int>, on.pick: Text) {
  var typed = ""
  live others = office.people.filter(it => it.id != office.people[office.me].id)

  <div class="card stack">
    <h2>"How far apart are you?"</h2>
    <combobox.Combobox
      aria-label="Find a colleague"
      placeholder="Find a colleague"
      mode={:auto_highlight}
      text={@typed}
      options={suggestions(@others, @typed.trim())}
      on.input={@typed = value}
      on.pick={
        @typed = ""
        on.pick(value.id)
      }
    >
      view row(person) { <PersonTag person={person}/> }
    </combobox.Combobox>
    if picked is some(position) {
      <div class="row">
        <DistanceBadge steps={if chain.is_empty() { none } else { chain.size - 1 }}/>
        <button class="ghost small end" on.click={on.pick("")}>"Clear"</button>
      </div>
      <Chain goal={office.people[position]} people={chain.map(at => office.people[at])}/>
    } else {
      <p class="muted">"Or pick someone on the map, to see who links you."</p>
    }
  </div>
}

view Chain(goal: Contact, people: List<Contact>) {
  if people.is_empty() {
    <PersonTag person={goal}/>
    <p class="muted">"Nobody links the two of you. A lunch would join your clusters."</p>
  } else {
    <ol class="chain">
      for person in people { <li><PersonTag person={person}/></li> }
    </ol>
  }
}
