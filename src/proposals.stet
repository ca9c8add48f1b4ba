// What a round's preview and a reseating's have in common: how an organizer is shown one, and what
// they agree to by publishing it.
import json { Json }
import server/backend { Staff }
import ../share/contact { Contact }
import ./access
import ./planning { Notice }
import ./state { Guest, Lunch, Plan, State }

// What an organizer agrees to by publishing.
pub data Proposal { notice: Notice, preview_id: Text }

pub fn Proposal.new(round_id: Str, plan: Plan, preview_id: Str) -> Proposal {
  Proposal { notice: Notice { id: round_id, plan }, preview_id }
}

pub data ProposedLunch { guests: List<Contact>, steps: Int? }

pub data ShownPreview {
  proposal: Proposal,
  lunches: List<ProposedLunch>,
  out_ids: List<Text>,  // those in it who have since withdrawn, dropped out or been disabled
  objection: Text?,     // why it can't be published

  // Whether a single guest joins a table that's already there. The steps are then that guest's from
  // the nearer of the other two, and not a pair's.
  is_joining: Bool = false,
}

// Tabs and scripts from earlier releases know the field by that name.
pub ShownPreview is Json { out_ids as "withdrawn_ids" }

pub fn show(
  db: State,
  staff: Staff,
  take proposal: Proposal,
  lunches: [Lunch],
  take out_ids: List<Text>,
  take objection: Text?,
  is_joining: Bool = false,
) -> ShownPreview {
  proposed = lunches.map(lunch => ProposedLunch {
    guests: lunch.guests.map(guest => access.full_contact(db, staff, guest.id)),
    steps: lunch.steps,
  })

  ShownPreview { proposal, lunches: proposed, out_ids, objection, is_joining }
}

// Begins an objection, as in "Ann has", or "Ann and 2 others have".
pub fn who_has(db: State, guests: [Guest]) -> Text {
  (name, others) = (access.profile(db, guests[0].id).name, guests.size - 1)
  if others == 0 { "{name} has" } else { "{name} and {others.with_noun("other", "others")} have" }
}
