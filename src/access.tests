import calls { Edit, Seen }
import server/access_test { Customer }
import server/scenarios { anonymous }
import server/two_worlds
import ./account { joined, signed_in }
import ./colleagues
import ./lunches
import ./main { play }
import ./office { hire, lunch_on, publish_round }
import ./people { invited }
import ./planning
import ./previews
import ./results

// This fails if a user can see or change what's another's, or use what's only for staff. It finds
// each export by itself. What the whole office is meant to share is listed here.
test "each route keeps users apart" with scenarios {
  set_time_limit(5m)
  access_test.run(play, set_up_users, [
    :shared("/_calls/account/join"),
    :shared("/_calls/reset/*"),
    :shared_reply("/_calls/colleagues/list"),
    :shared_reply("/_calls/office_map/whole"),
    :shared_input("/_calls/colleagues/set_known", "colleague_id"),
    :shared("/_calls/sign_ups/*"),
  ])
}

test "an employee, a visitor and an organizer who has left can't run a round" with scenarios {
  play(() => {
    (olga, ann, leaver) = (hire("olga", :organizer), hire("ann"), hire("lee", :organizer))
    signed_in("admin").send(Server.people.set_disabled(leaver.id, true))
    (past_id, id) = (publish_round(olga, [olga, ann]), office.open_round(olga, [olga, ann]))
    changes = [
      olga.preview(id),
      Server.previews.make(id),
      Server.planning.open("UTC", lunch_on(5)),
      Server.planning.cancel(Seen.of(olga.next_round().notice)),
      Server.planning.take_off(id, olga.id),
    ]

    for i, caller in [ann.client, anonymous(), leaver.client] {
      refused = if i == 0 { 403 } else { 401 }
      for change in changes { expect caller.post_call(change).status() == refused }
      for reply in [
        caller.post_call(Server.planning.change(id, "UTC", Edit.of(lunch_on(1), lunch_on(5)))),
        caller.post_call(Server.planning.current()),
        caller.post_call(Server.previews.current()),
        caller.post_call(Server.results.history()),
        caller.post_call(Server.results.of_round(past_id)),
      ] {
        expect reply.status() == refused
      }
    }
  })
}

// The first test lets a `:shared` route send anything. Each of these plays a scene twice, changing
// only a secret, and fails if any route then sends an outsider something different.
test "only organizers can tell what someone's email address is" with scenarios {
  set_time_limit(5m)
  two_worlds.run(play, worlds => {
    (admin, (bo, _)) = (signed_in("admin"), invited("bo"))
    _ = worlds.secretly_either(
      owner: admin,
      outsiders: [bo, anonymous()],
      () => admin.post_call(Server.people.invite("Ann", "ann@example.com", :employee)),
      () => admin.post_call(Server.people.invite("Ann", "amy@example.com", :employee)),
    )
  })
}

test "nobody else can tell that a tick hasn't been returned" with scenarios {
  set_time_limit(5m)
  two_worlds.run(play, worlds => {
    (ann, bo, cy, olga) = (hire("ann"), hire("bo"), hire("cy"), hire("olga", :organizer))
    _ = worlds.secretly(
      owner: ann.client,
      outsiders: [cy.client, olga.client, anonymous()],
      () => ann.client.post_call(Server.colleagues.set_known(bo.id, true)),
    )

    _ = publish_round(olga, [ann, bo, cy, olga])
  })
}

test "employees can't tell that a preview has been made" with scenarios {
  set_time_limit(5m)
  two_worlds.run(play, worlds => {
    (ann, olga) = (hire("ann"), hire("olga", :organizer))
    id = office.open_round(olga, [ann, olga])
    _ = worlds.secretly(
      owner: olga.client,
      outsiders: [ann.client],
      () => olga.client.post_call(Server.previews.make(id)),
    )
  })
}

test "other employees can't tell what one partner has said about a lunch" with scenarios {
  set_time_limit(5m)
  two_worlds.run(play, worlds => {
    (ann, cy, olga) = (hire("ann"), hire("cy"), hire("olga", :organizer))
    id = publish_round(olga, [ann, olga])
    _ = worlds.secretly_either(
      owner: ann.client,
      outsiders: [cy.client],
      () => ann.client.post_call(Server.lunches.mark(id, olga.id, :met)),
      () => ann.client.post_call(Server.lunches.mark(id, olga.id, :missed)),
    )
  })
}

// List what a lower role may use after `except`, so that a route that's added later is refused too.
const only_for_admins = """
  /_calls/people/* except /_calls/people/list /_calls/people/invite /_calls/people/withdraw
  /_calls/people/set_disabled
  """

// This is called for each of two users, on one server. Each has a lunch with someone who will
// leave.
fn set_up_users(name: Str) -> Customer {
  (user, signed_out, admin) = (hire(name), joined("old-{name}"), signed_in("admin"))
  expect signed_out.post("/_calls/sign_out", "").status() == 204
  (clerk, leaver) = (hire("clerk-{name}", :organizer), hire("left-{name}", :organizer))
  user.mark(publish_round(clerk, [user, leaver]), leaver, :met)
  Customer {
    people: [user.client],
    staff: [copy admin, clerk.client],  // They may see every user's data.
    staff_only: [
      "/_calls/people/*", "/_calls/planning/*", "/_calls/previews/*", "/_calls/results/*",
    ],
    refused: [(signed_out, "/_calls/account/me"), (clerk.client, only_for_admins)],
    leavers: [(leaver.client, admin.new_call(Server.people.set_disabled(leaver.id, true)))],
  }
}
