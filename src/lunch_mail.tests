import calls { Edit, Seen }
import server/scenarios { checkpoint, set_peer, wait }
import ./account { first_mailed_line }
import ./main { play }
import ./office { hire, lunch_on, open_round, publish_round }
import ./people
import ./planning

with scenarios

test "each guest is mailed their partners" {
  play(() => {
    (olga, ann, bo, since) = (hire("olga", :organizer), hire("ann"), hire("bo"), checkpoint())
    _ = publish_round(olga, [ann, bo, olga], day: 5)
    expect first_mailed_line("ann", since)
      == "You're having lunch with bo and olga on March 5: 12:30 in the lobby"
    expect first_mailed_line("olga", since).contains("with ann and bo on")
  })
}

test "only those who signed up hear that a round has moved, or is off" {
  play(() => {
    (olga, ann) = (hire("olga", :organizer), hire("ann"))
    (id, opened) = (open_round(olga, [ann]), checkpoint())
    _ = olga.client.send(Server.planning.change(id, "UTC", Edit.of(lunch_on(1), lunch_on(9))))
    expect first_mailed_line("ann", opened).contains("is now on March 9")

    moved = checkpoint()
    olga.client.send(Server.planning.cancel(Seen.of(olga.next_round().notice)))
    expect first_mailed_line("ann", moved) == "The lunch on March 9 has been canceled."
    wait(1m)
    expect opened.outgoing_calls("MAIL olga@example.com").is_empty()
  })
}

test "mail that was held up goes out later, but not to someone who has left since" {
  play(() => {
    (olga, ann) = (hire("olga", :organizer), hire("ann"))
    set_peer("smtp", :down)
    _ = publish_round(olga, [ann, olga])
    olga.client.send(Server.people.set_disabled(ann.id, true))
    wait(1s)
    since = checkpoint()
    set_peer("smtp", :ok)
    wait(10m)
    expect first_mailed_line("olga", since).contains("with ann on")
    expect since.outgoing_calls("MAIL ann@example.com").is_empty()
  })
}

test "news of a move that was held up doesn't arrive after the cancellation" {
  play(() => {
    (olga, ann) = (hire("olga", :organizer), hire("ann"))
    id = open_round(olga, [ann])
    set_peer("smtp", :down)
    _ = olga.client.send(Server.planning.change(id, "UTC", Edit.of(lunch_on(1), lunch_on(9))))
    wait(20m)

    since = checkpoint()
    set_peer("smtp", :ok)
    olga.client.send(Server.planning.cancel(Seen.of(olga.next_round().notice)))
    wait(20m)
    expect first_mailed_line("ann", since) == "The lunch on March 9 has been canceled."
  })
}
