// Starts the server on what an earlier release saved.
import json { Json }
import test_tabs { css }
import server/jobs
import server/members
import server/rules { no_caller }
import server/saved_state
import server/scenarios { anonymous, checkpoint, set_peer, start }
import server/store
import ./account { signed_in }
import ./mailbox { after_mail, end_outage, inbox, left_alone_by, left_alone_by_leaver, mailed_code }
import ./main { play_after }
import ./office { end_of, lunch_on, start_of, worker_named }
import ./reset
import ./state { Employee, Guest, Lunch, Profile, RoundV1 }

// That release let an address have a tag, and kept no copy of it. Its seats couldn't change.
type OldState {
  employees: store.Table<Text, Employee> = store.Table(),
  rounds: store.Table<Text, RoundV1> = store.Table(),
}

OldState is store.Tables

OldState is saved_state.Stored {
  keeps_members = true
  keeps_jobs = true

  fn rules(_before: OldState, _after: OldState, edit _tx: saved_state.Tx) {}
}

const old_database = saved_state.Database<OldState>.new()

fn save_old_account() {
  with saved_state.Store = old_database.open(state.store_options) {
    password = members.hash_password("a-password", old_database)
    old_database.change(no_caller(), (db, tx) => {
      bo = members.add_account(edit tx, "bo+lunch@example.com", password, old_database)
      members.confirm_address(edit tx, bo.id, bo.name, members.allowed_by_app(), old_database)
      db.employees.insert(bo.id, Employee { profile: Profile { name: "Bo" } })
    })

    old_database.close()
  }
}

test "an old account whose address has a tag still signs in, and resets its password"
    with scenarios {
  play_after(save_old_account, () => {
    expect signed_in("bo+lunch").send(Server.account.me()).profile.name == "Bo"

    since = checkpoint()
    anonymous().send(Server.reset.send_link("bo+lunch@example.com"))
    anonymous().send(Server.reset.set_password(mailed_code("bo+lunch", since), "another-password"))
    expect anonymous()
      .send(Server.account.sign_in("bo+lunch@example.com", "another-password")) succeeds
  })
}

test "colleagues see an old account's address before it next signs in" with scenarios, test_tabs {
  play_after(save_old_account, () => {
    tab = signed_in("admin").open_tab("/colleagues")
    expect tab.texts(css(".colleague .words")) == ["Bo bo+lunch@example.com Not ticked"]
  })
}

data OldLetter { person_id: Text, subject: Text, text: Text, partner_ids: List<Text> }
OldLetter is Json { is_saved = true }

data OldLetters {}

OldLetters is jobs.Queue {
  name = "lunch_letters"
  Value = OldLetter
}

// These are that release's words, whatever today's are.
fn first_letter(partner: Str) -> Text {
  "You're having lunch with {partner} on March 4: 12:30 in the lobby"
}

// Ann and Bo, and Cy and Di, are published for March 4, and their letters haven't gone yet.
fn save_old_round() {
  with saved_state.Store = old_database.open(state.store_options) {
    password = members.hash_password("a-password", old_database)
    old_database.change(no_caller(), (db, tx) => {
      var guests = List<Guest>()
      for name in ["ann", "bo", "cy", "di"] {
        it = members.add_account(edit tx, "{name}@example.com", password, old_database)
        members.confirm_address(edit tx, it.id, it.name, members.allowed_by_app(), old_database)
        db.employees.insert(it.id, Employee { profile: Profile { name } })
        guests.push(Guest { id: it.id, ticket: tx.new_id() })
      }

      lunches = [0, 2].map(at => Lunch { guests: guests[at..at + 2], steps: none })
      round = RoundV1 { plan: lunch_on(4), day_begins: start_of(4), day_ends: end_of(4), lunches }
      db.rounds.insert("old", round)
      for i, partner in ["bo", "ann", "di", "cy"] {
        OldLetters {}.add(edit tx, "office", OldLetter {
          person_id: guests[i].id,
          subject: "Your lunch partner",
          text: first_letter(partner),
          partner_ids: [guests[i ^ 1].id],
        })
      }
    })

    old_database.close()
  }
}

test "an old round's guests have the seats that it was published with" with scenarios, test_tabs {
  play_after(save_old_round, () => {
    expect signed_in("ann").open_tab("/").texts(css(".partner h3")) == ["bo"]
    expect signed_in("di").open_tab("/").texts(css(".partner h3")) == ["cy"]
  })
}

test "a first letter that an earlier release queued is replaced like any other" with scenarios {
  play_after(save_old_round, autostart: false, () => {
    set_peer("smtp", :down)
    start([])
    since = checkpoint()
    worker_named("admin").set_disabled(worker_named("bo"), true)
    end_outage()
    expect inbox("ann", since) == [left_alone_by_leaver("bo", 4)]
    expect inbox("cy", since) == [first_letter("di")] and inbox("di", since) == [first_letter("cy")]
  })
}

test "an old round's guests can drop out and be reseated, and it can be called off" with scenarios {
  play_after(save_old_round, () => {
    (admin, ann, bo) = (worker_named("admin"), worker_named("ann"), worker_named("bo"))
    since = after_mail()
    bo.drop_out("old")
    expect inbox("ann", since) == [left_alone_by("bo", 4)]
    admin.reseat("old")
    expect ann.partners() == ["cy", "di"]
    admin.call_off("old")
    expect ann.partners().is_empty()
  })
}
