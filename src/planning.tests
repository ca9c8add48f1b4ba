import tasks
import test_tabs
import server/scenarios { kill, start, wait }
import ./main { play }
import ./office { end_of, hire, lunch_on, open_round, wait_until }
import ./sign_ups

with scenarios

test "a round needs a day in the coming year, by the organizer's own calendar" {
  play(() => {
    olga = hire("olga", :organizer).client
    sunday = Plan { day: time.Date { year: 2027, month: 2, day: 28 }, meeting_point: "Noon" }
    slip = Plan { ..sunday, day: time.Date { year: 9999, month: 12, day: 31 } }
    expect olga.send(Server.planning.open("UTC", sunday)) fails e
      and e.message == "That day has already passed."
    expect olga.send(Server.planning.open("UTC", slip)) fails e
      and e.message == "Choose a day in the coming year."
    expect olga.send(Server.planning.open("Mars/Olympus", lunch_on(5))) fails e
      and e.message.contains("time zone")
    expect olga.send(Server.planning.open("Pacific/Honolulu", sunday)) succeeds
  })
}

test "a round can be 366 days ahead, and no more" with test_tabs {
  play(() => {
    tab = hire("olga", :organizer).client.open_tab("/rounds")
    tab.type("When and where to meet", "Noon")
    tab.type("Day", "2028-03-02")
    tab.click("Open sign-ups")
    expect tab.is_visible("Choose a day in the coming year.")
    expect tab.attribute("Day", "aria-invalid") == "true"
    tab.type("Day", "2028-03-01")
    tab.click("Open sign-ups")
    expect tab.is_visible("Wednesday, Mar 1")
  })
}

test "sign-ups close at the office's midnight" {
  play(() => {
    olga = hire("olga", :organizer)
    olga.client.send(Server.planning.open("Asia/Tokyo", lunch_on(1)))  // It's 18:00 there.
    wait(5h + 55m)
    expect not olga.next_round().is_over
    wait(5m)
    expect olga.next_round().is_over
  })
}

test "of two organizers who open a round at once, one succeeds" {
  play(() => {
    organizers = [hire("olga", :organizer).client, hire("otto", :organizer).client]
    replies =
      tasks.map_index(2, i => organizers[i].post_call(Server.planning.open("UTC", lunch_on(5))))
    expect replies.count(reply => reply.status() == 200) == 1
    expect replies.count(reply => reply.contains("Another round is already open.")) == 1
  })
}

test "a sign-up counts once, lasts through a restart, and ends when its owner leaves" {
  play(() => {
    (olga, ann) = (hire("olga", :organizer), hire("ann"))
    _ = open_round(olga, [ann, ann])
    kill()
    start([])
    expect olga.next_round().headcount == 1 and ann.next_round().is_signed_up

    olga.set_disabled(ann, true)
    expect olga.next_round().headcount == 0
  })
}

test "nobody signs up for a round that has moved, passed or been canceled" {
  play(() => {
    (olga, ann) = (hire("olga", :organizer), hire("ann"))
    _ = open_round(olga, [], day: 5)
    for_friday = Server.sign_ups.sign_up(Seen.of(ann.next_round().notice))
    olga.move_round(1)
    expect ann.client.send(for_friday) fails e and e.code == "changed_elsewhere"

    wait_until(end_of(1))
    expect ann.sign_up() fails e and e.message == "This round's day has passed."

    olga.cancel_round()
    expect ann.client.send(for_friday) fails e and e.message == "That round has been canceled."
  })
}
