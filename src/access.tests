import calls { Edit, Seen }
import server/access_test { Customer }
import server/scenarios { Reply, anonymous }
import server/two_worlds
import ./account { Profile, joined, signed_in }
import ./colleagues
import ./drop_outs
import ./lunches
import ./main { play }
import ./office { Worker, acquaint, hire, lunch_on, publish_round, worker_named }
import ./office_map
import ./people { invited }
import ./planning
import ./previews
import ./proposals { Proposal }
import ./reseatings
import ./results
import ./sign_ups

// This fails if a user can see or change what's another's, or use what's only for staff. It finds
// each export by itself. What the whole office is meant to share is listed here.
test "each route keeps users apart" with scenarios {
  set_time_limit(5m)
  access_test.run(play, set_up_users, [
    :shared("/_calls/account/join"),
    :shared("/_calls/reset/*"),
    :shared_reply("/_calls/colleagues/list"),
    :shared_reply("/_calls/office_map/whole"),
    :shared_input("/_calls/colleagues/set_known", "colleague_id"),
    :shared("/_calls/sign_ups/*"),
  ])
}

test "an employee, a visitor and an organizer who has left can't run a round" with scenarios {
  play(() => {
    (olga, ann, leaver) = (hire("olga", :organizer), hire("ann"), hire("lee", :organizer))
    worker_named("admin").set_disabled(leaver, true)
    (past_id, id) = (publish_round(olga, [olga, ann]), office.open_round(olga, [olga, ann]))
    changes = [
      olga.preview(id),
      Server.reseatings.publish(Seen.of(olga.current_preview().proposal)),
      Server.previews.make(id),
      olga.swapping(olga, ann),
      Server.planning.open("UTC", lunch_on(5)),
      Server.planning.cancel(Seen.of(olga.next_round().notice)),
      Server.planning.take_off(id, olga.id),
      Server.drop_outs.drop_guest(past_id, olga.id),
      Server.drop_outs.call_off(past_id),
      Server.reseatings.make(past_id),
    ]

    for i, caller in [ann.client, anonymous(), leaver.client] {
      refused = if i == 0 { 403 } else { 401 }
      for change in changes { expect caller.post_call(change).status() == refused }
      for reply in [
        caller.post_call(Server.planning.change(id, "UTC", Edit.of(lunch_on(1), lunch_on(5)))),
        caller.post_call(Server.planning.current()),
        caller.post_call(Server.previews.current()),
        caller.post_call(Server.reseatings.current(past_id)),
        caller.post_call(Server.results.history()),
        caller.post_call(Server.results.of_round(past_id)),
      ] {
        expect reply.status() == refused
      }
    }
  })
}

// The first test doesn't look at what these send, since the whole office shares it.
test "a visitor, or someone who has left, sees nothing of the office" with scenarios {
  play(() => {
    (olga, leaver) = (hire("olga", :organizer), hire("lee"))
    olga.set_disabled(leaver, true)
    for caller in [anonymous(), leaver.client] {
      expect caller.post_call(Server.colleagues.list()).status() == 401
      expect caller.post_call(Server.office_map.whole()).status() == 401
      expect caller.post_call(Server.sign_ups.next_round()).status() == 401
    }
  })
}

// The first test lets a `:shared` route send anything. Each of these plays a scene twice, changing
// only a secret, and fails if any route then sends an outsider something different.
test "only organizers can tell an invited person's email address" with scenarios {
  set_time_limit(5m)
  two_worlds.run(play, worlds => {
    (admin, (bo, _)) = (signed_in("admin"), invited("bo"))
    _ = worlds.secretly_either(
      owner: admin,
      outsiders: [bo, anonymous()],
      () => admin.post_call(Server.people.invite("Ann", "ann@example.com", :employee)),
      () => admin.post_call(Server.people.invite("Ann", "amy@example.com", :employee)),
    )

    _ = bo.post_call(Server.planning.open("UTC", lunch_on(5)))
  })
}

test "only organizers can tell the email address of a partner who has left" with scenarios {
  set_time_limit(5m)
  two_worlds.run(play, worlds => {
    (bo, olga) = (hire("bo"), hire("olga", :organizer))
    id = office.open_round(olga, [bo])
    _ = worlds.secretly_either(
      owner: olga.client,
      outsiders: [bo.client, anonymous()],
      () => pair_and_disable(olga, "ann"),
      () => pair_and_disable(olga, "amy"),
    )

    pry(bo, id, [olga])
  })
}

// The leaver has the same name, whichever `mailbox` is theirs. They change their password, since
// the outsiders would try the usual one.
fn pair_and_disable(organizer: Worker, mailbox: Str) -> Reply {
  leaver = hire(mailbox)
  leaver.set_profile(Profile { name: "Ann" })
  leaver.sign_up()
  leaver.client.send(Server.account.change_password("a-password", "their-own-password"))
  organizer.client.send(organizer.preview(organizer.next_round().notice.id))
  organizer.client.post_call(Server.people.set_disabled(leaver.id, true))
}

test "nobody else can tell that a tick hasn't been returned" with scenarios {
  set_time_limit(5m)
  two_worlds.run(play, worlds => {
    (ann, bo, cy, olga) = (hire("ann"), hire("bo"), hire("cy"), hire("olga", :organizer))
    _ = worlds.secretly(
      owner: ann.client,
      outsiders: [cy.client, olga.client, anonymous()],
      () => ann.client.post_call(Server.colleagues.set_known(bo.id, true)),
    )

    _ = publish_round(olga, [ann, bo, cy, olga])
    id = office.open_round(olga, [ann, bo, cy, olga])
    _ = olga.preview(id)
    olga.swap(bo, cy)  // This measures Ann and Bo.
    pry(olga, id, [ann, bo])
  })
}

test "the order of the map's links doesn't show that an unreturned tick was taken back"
    with scenarios {
  play(() => {
    (ann, bo, cy, di) = (hire("ann"), hire("bo"), hire("cy"), hire("di"))
    ann.tick(bo)
    for other in [cy, di] { acquaint(ann, other) }
    before = cy.client.send(Server.office_map.whole())
    ann.tick(bo, false)
    expect cy.client.send(Server.office_map.whole()).links == before.links
  })
}

test "employees can't tell that a preview has been made" with scenarios {
  set_time_limit(5m)
  two_worlds.run(play, worlds => {
    (ann, olga) = (hire("ann"), hire("olga", :organizer))
    id = office.open_round(olga, [ann, olga])
    _ = worlds.secretly(
      owner: olga.client,
      outsiders: [ann.client],
      () => olga.client.post_call(Server.previews.make(id)),
    )

    pry(ann, id, [olga])
  })
}

test "employees can't tell that they've been swapped in a preview" with scenarios {
  set_time_limit(5m)
  two_worlds.run(play, worlds => {
    (ann, bo, cy, olga) = (hire("ann"), hire("bo"), hire("cy"), hire("olga", :organizer))
    id = office.open_round(olga, [ann, bo, cy, olga])
    _ = olga.preview(id)
    swapping = olga.swapping(bo, cy)
    _ = worlds.secretly(
      owner: olga.client,
      outsiders: [ann.client, bo.client],
      () => olga.client.post_call(swapping),
    )

    _ = bo.client.post_call(swapping)
    pry(bo, id, [ann, cy])
  })
}

test "other employees can't tell what one partner has said about a lunch" with scenarios {
  set_time_limit(5m)
  two_worlds.run(play, worlds => {
    (ann, cy, olga) = (hire("ann"), hire("cy"), hire("olga", :organizer))
    id = publish_round(olga, [ann, olga])
    _ = worlds.secretly_either(
      owner: ann.client,
      outsiders: [cy.client],
      () => ann.client.post_call(Server.lunches.mark(id, olga.id, :met)),
      () => ann.client.post_call(Server.lunches.mark(id, olga.id, :missed)),
    )

    pry(cy, id, [ann, olga])
  })
}

test "employees can't tell who has signed up" with scenarios {
  set_time_limit(5m)
  two_worlds.run(play, worlds => {
    (ann, bo, cy, olga) = (hire("ann"), hire("bo"), hire("cy"), hire("olga", :organizer))
    id = office.open_round(olga, [cy])
    signing_up = Server.sign_ups.sign_up(Seen.of(cy.next_round().notice))
    _ = worlds.secretly_either(
      owner: olga.client,
      outsiders: [cy.client, anonymous()],
      () => ann.client.post_call(signing_up),
      () => bo.client.post_call(signing_up),
    )

    _ = olga.preview(id)
    pry(cy, id, [ann, bo])
  })
}

test "an organizer can't tell which partner said that they didn't meet" with scenarios {
  set_time_limit(5m)
  is_disputed = each(false, true)
  two_worlds.run(play, worlds => {
    (ann, bo, olga) = (hire("ann"), hire("bo"), hire("olga", :organizer))
    id = publish_round(olga, [ann, bo])
    _ = worlds.secretly_either(
      owner: ann.client,
      outsiders: [olga.client],
      () => {
        if is_disputed { bo.mark(id, ann, :met) }
        ann.client.post_call(Server.lunches.mark(id, bo.id, :missed))
      },
      () => {
        if is_disputed { ann.mark(id, bo, :met) }
        bo.client.post_call(Server.lunches.mark(id, ann.id, :missed))
      },
    )

    pry(olga, id, [ann, bo])
    _ = olga.preview(office.open_round(olga, [ann, bo, olga, hire("cy")]))
    olga.swap(bo, olga)
  })
}

test "the third at a table can't tell what the other two said of each other" with scenarios {
  set_time_limit(5m)
  has_bo_answered = each(false, true)
  two_worlds.run(play, worlds => {
    (ann, bo, cy, olga) = (hire("ann"), hire("bo"), hire("cy"), hire("olga", :organizer))
    id = publish_round(olga, [ann, bo, cy])
    if has_bo_answered {
      // Ann's answer now decides whether the lunch has met. A new acquaintance would be on the
      // map, so they've made theirs already.
      acquaint(ann, bo)
      bo.mark(id, ann, :met)
    }

    _ = worlds.secretly_either(
      owner: bo.client,
      outsiders: [cy.client],
      () => ann.client.post_call(Server.lunches.mark(id, bo.id, :met)),
      () => ann.client.post_call(Server.lunches.mark(id, bo.id, :missed)),
    )

    pry(cy, id, [ann, bo])
  })
}

test "employees can't tell who has dropped out at another table" with scenarios {
  set_time_limit(5m)
  two_worlds.run(play, worlds => {
    (ann, bo, cy, olga) = (hire("ann"), hire("bo"), hire("cy"), hire("olga", :organizer))
    id = publish_round(olga, [ann, bo, cy, olga])
    _ = worlds.secretly(
      owner: ann.client,
      outsiders: [cy.client],
      () => ann.client.post_call(Server.drop_outs.drop_self(id)),
    )

    _ = cy.client.post_call(Server.drop_outs.drop_guest(id, ann.id))
    pry(cy, id, [ann, bo])
  })
}

test "employees can't tell that a reseating was previewed, or one who is out that it was published"
    with scenarios {
  set_time_limit(5m)
  is_published = each(false, true)
  two_worlds.run(play, worlds => {
    (ann, bo, cy, olga) = (hire("ann"), hire("bo"), hire("cy"), hire("olga", :organizer))
    id = publish_round(olga, [ann, bo, cy, olga])
    bo.drop_out(id)
    secret = if is_published { olga.preview_reseating(id) } else { Server.reseatings.make(id) }
    outsider = if is_published { bo } else { ann }
    _ = worlds.secretly(
      owner: olga.client,
      outsiders: [outsider.client],
      () => olga.client.post_call(secret),
    )
    pry(outsider, id, [cy, olga])
  })
}

// Makes the calls whose arguments have to agree with each other, which two_worlds can't guess.
fn pry(outsider: Worker, round_id: Str, insiders: [Worker]) {
  _ = outsider.client.post_call(
    Server.planning.change(round_id, "UTC", Edit.of(lunch_on(1), lunch_on(5)))
  )
  _ = outsider.client.post_call(Server.reseatings.make(round_id))
  proposal = Proposal(round_id, lunch_on(1), "a guess")
  for insider in insiders {
    _ = outsider.client.post_call(Server.previews.swap(Seen.of(proposal), outsider.id, insider.id))
    _ = outsider.client.post_call(Server.planning.take_off(round_id, insider.id))
    _ = outsider.client.post_call(Server.people.withdraw(insider.id))
    for answer in Answer.all {
      _ = outsider.client.post_call(Server.lunches.mark(round_id, insider.id, answer))
    }

    outsider.tick(insider)
  }
}

// List what a lower role may use after `except`, so that a route that's added later is refused too.
const only_for_admins = """
  /_calls/people/* except /_calls/people/list /_calls/people/invite /_calls/people/withdraw
  /_calls/people/set_disabled
  """

// This is called for each of two users, on one server. Each has a lunch with someone who will
// leave.
fn set_up_users(name: Str) -> Customer {
  (user, signed_out, admin) = (hire(name), joined("old-{name}"), signed_in("admin"))
  expect signed_out.post("/_calls/sign_out", "").status() == 204
  (clerk, leaver) = (hire("clerk-{name}", :organizer), hire("left-{name}", :organizer))
  user.mark(publish_round(clerk, [user, leaver]), leaver, :met)
  Customer {
    people: [user.client],
    staff: [copy admin, clerk.client],  // They may see every user's data.
    staff_only: [
      "/_calls/people/*", "/_calls/planning/*", "/_calls/previews/*", "/_calls/results/*",
      "/_calls/drop_outs/drop_guest", "/_calls/drop_outs/call_off", "/_calls/reseatings/*",
    ],
    refused: [(signed_out, "/_calls/account/me"), (clerk.client, only_for_admins)],
    leavers: [(leaver.client, admin.new_call(Server.people.set_disabled(leaver.id, true)))],
  }
}
