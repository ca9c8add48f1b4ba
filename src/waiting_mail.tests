// Starts the server on letters that the last release left waiting. They and their owners are
// spelled out as it saved them, so this fails if a change would leave them unread or unreplaced.
import json { Json }
import time
import server/jobs
import server/members
import server/rules { no_caller }
import server/saved_state
import server/scenarios { checkpoint, set_peer, start }
import server/store
import ./mailbox { canceled, end_outage, inbox, left_alone_by, lunch_with, taken_off }
import ./main { play_after }
import ./office { end_of, lunch_on, start_of, worker_named }
import ./state { Employee, Guest, Lunch, LunchTable, Profile, Round, RoundIndexes, Ticket }

// Just the tables that this needs, with no rules, so that they can be filled in one change.
type SavedState {
  employees: store.Table<Text, Employee> = store.Table(),
  rounds: store.Table<Text, Round, store.InMemory, RoundIndexes> = store.Table(),
  sign_ups: store.Table<(Text, Text), Ticket> = store.Table(),
}

SavedState is store.Tables

SavedState is saved_state.Stored {
  keeps_members = true
  keeps_jobs = true

  fn rules(_before: SavedState, _after: SavedState, edit _tx: saved_state.Tx) {}
}

const saved = saved_state.Database<SavedState>.new()

data SavedLetter {
  person_id: Text,
  subject: Text,
  text: Text,
  partner_ids: List<Text> = [],
  lost_day: time.Date? = none,
}

SavedLetter is Json { is_saved = true }

data SavedLetters {}

SavedLetters is jobs.Queue {
  name = "lunch_letters"
  Value = SavedLetter
}

// Ann and Bo were published for March 4. A round for Cy and Di on that day was canceled. Ed and Flo
// have signed up for one that was moved to March 12.
fn save_waiting_letters() {
  with saved_state.Store = saved.open(state.store_options) {
    password = members.hash_password("a-password", saved)
    saved.change(no_caller(), (db, tx) => {
      var guests = List<Guest>()
      for name in ["ann", "bo", "cy", "di", "ed", "flo"] {
        it = members.add_account(edit tx, "{name}@example.com", password, saved)
        members.confirm_address(edit tx, it.id, it.name, members.allowed_by_app(), saved)
        db.employees.insert(it.id, Employee { profile: Profile { name } })
        guests.push(Guest { id: it.id, ticket: tx.new_id() })
      }

      lunch = Lunch { guests: guests[..2], steps: none }
      published = Round { ..round_on(4), lunches: [lunch], tables: [LunchTable(lunch)] }
      db.rounds.insert("published", published)
      for i, partner in ["bo", "ann"] {
        SavedLetters {}.add(edit tx, "{guests[i].id} in published", SavedLetter {
          person_id: guests[i].id,
          subject: "Your lunch partner",
          text: lunch_with(partner, 4),
          partner_ids: [guests[1 - i].id],
        })
      }

      for guest in guests[2..4] {
        SavedLetters {}.add(edit tx, "{guest.id} canceled", SavedLetter {
          person_id: guest.id,
          subject: "Lunch is canceled",
          text: canceled(4, "1pm, roof"),
          lost_day: lunch_on(4).day,
        })
      }

      db.rounds.insert("moved", round_on(12))
      for guest in guests[4..] {
        db.sign_ups.insert(("moved", guest.id), guest.ticket)
        SavedLetters {}.add(edit tx, guest.id, SavedLetter {
          person_id: guest.id,
          subject: "Lunch has moved",
          text: "The lunch that you signed up for is now on March 12: 12:30 in the lobby",
        })
      }
    })

    saved.close()
  }
}

fn round_on(day: time.Day) -> Round {
  Round { plan: lunch_on(day), day_begins: start_of(day), day_ends: end_of(day) }
}

test "letters that the last release left waiting are sent or replaced like any others"
    with scenarios {
  play_after(save_waiting_letters, autostart: false, () => {
    set_peer("smtp", :down)
    start([])
    (since, admin) = (checkpoint(), worker_named("admin"))
    worker_named("bo").drop_out("published")
    admin.take_off("moved", worker_named("ed"))
    worker_named("cy").sign_up()
    admin.client.send(admin.preview("moved"))
    end_outage()
    expect ["ann", "di", "ed", "cy", "flo"].map(name => inbox(name, since)) == [
      [left_alone_by("bo", 4)],
      [canceled(4, "1pm, roof")],
      [taken_off(12)],
      [lunch_with("flo", 12)],
      [lunch_with("cy", 12)],
    ]

    expect since.outgoing_calls("MAIL").size == 5
  })
}
