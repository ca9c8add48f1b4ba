// Small views that several screens draw.
import avatar { Avatar }
import locale
import ../../share/contact { Contact }
import ../../src/planning { Plan }
import ./wording { day_name, distance }

// A calendar's leaf, and beside it when and where to meet.
pub view PlanHeading(label: Str, plan: Plan) {
  <div class="plan">
    <div class="leaf" aria-hidden="true">
      <span>{locale.date(plan.day, :short_month)}</span>
      <b>"{plan.day.day}"</b>
    </div>
    <div>
      <p class="eyebrow">{label}</p>
      <h2>{day_name(plan.day)}</h2>
      <p class="muted">{plan.meeting_point}</p>
    </div>
  </div>
}

// A `note` takes the place of their team.
pub view PersonTag(person: Contact, note: Str? = none, is_gone: Bool = false) {
  <span class="person" class.withdrawn={is_gone}>
    <Avatar name={person.name}/>
    <span>
      <strong>{person.name}</strong>
      if person.email is some(email) { <span class="address">{email}</span> }
      <small class.note={note is not none}>{note else person.team}</small>
    </span>
  </span>
}

// The people at one lunch, side by side. Those who are out are struck through.
pub view Party(guests: List<Contact>, out_ids: List<Text> = []) {
  <span class="party">
    for guest in guests {
      is_gone = out_ids.has(guest.id)
      <PersonTag person={guest} note={if is_gone { "Withdrew" } else { none }} is_gone={is_gone}/>
    }
  </span>
}

pub view DistanceBadge(steps: Int?) {
  <span class="badge distance" class.success={steps is none} class.warning={steps == 1}>
    {distance(steps)}
  </span>
}
