// Starts the server on what an earlier release saved.
import test_tabs { css }
import server/members
import server/rules { no_caller }
import server/saved_state
import server/scenarios { anonymous, checkpoint }
import server/store
import ./account { mailed_code, signed_in }
import ./main { play_after }
import ./reset
import ./state { Employee, Profile }

// That release let an address have a tag, and kept no copy of it.
type OldState { employees: store.Table<Text, Employee> = store.Table() }

OldState is store.Tables

OldState is saved_state.Stored {
  keeps_members = true
  keeps_jobs = true

  fn rules(_before: OldState, _after: OldState, edit _tx: saved_state.Tx) {}
}

const old_database = saved_state.Database<OldState>.new()

fn save_old_account() {
  with saved_state.Store = old_database.open(state.store_options) {
    password = members.hash_password("a-password", old_database)
    old_database.change(no_caller(), (db, tx) => {
      bo = members.add_account(edit tx, "bo+lunch@example.com", password, old_database)
      members.confirm_address(edit tx, bo.id, bo.name, members.allowed_by_app(), old_database)
      db.employees.insert(bo.id, Employee { profile: Profile { name: "Bo" } })
    })

    old_database.close()
  }
}

test "an old account whose address has a tag still signs in, and resets its password"
    with scenarios {
  play_after(save_old_account, () => {
    expect signed_in("bo+lunch").send(Server.account.me()).profile.name == "Bo"

    since = checkpoint()
    anonymous().send(Server.reset.send_link("bo+lunch@example.com"))
    anonymous().send(Server.reset.set_password(mailed_code("bo+lunch", since), "another-password"))
    expect anonymous()
      .send(Server.account.sign_in("bo+lunch@example.com", "another-password")) succeeds
  })
}

test "colleagues see an old account's address before it next signs in" with scenarios, test_tabs {
  play_after(save_old_account, () => {
    tab = signed_in("admin").open_tab("/colleagues")
    expect tab.texts(css(".colleague .words")) == ["Bo bo+lunch@example.com Not ticked"]
  })
}
