import server/scenarios { wait }
import ./main { play }
import ./office { Eight, Worker, acquaint, hire, publish_eight, publish_round }

with scenarios

// The published eight, after Ann and Cy, Cy and Ed, and Ed and Gus have confirmed each other.
fn chained_eight() -> Eight {
  it = publish_eight()
  for (a, b) in [(it.ann, it.cy), (it.cy, it.ed), (it.ed, it.gus)] { acquaint(a, b) }
  it
}

fn saved_preview(organizer: Worker, id: Str) -> Preview {
  organizer.client.send(Server.reseatings.current(id)) else panic("there's no preview")
}

fn new_preview(organizer: Worker, id: Str) -> List<(Text, Int?)> {
  organizer.client.send(Server.reseatings.make(id))
  saved_preview(organizer, id).lunches
    .map(lunch => (lunch.guests.map(it => it.name).join("+"), lunch.steps))
}

fn objects(organizer: Worker, id: Str, reason: Str) -> Bool {
  saved_preview(organizer, id).objection?.contains(reason) == true
}

test "the stranded are paired furthest first, and a later drop-out stops that preview" {
  play(() => {
    Eight { id, olga, bo, di, flo, gus, hal, .. } = chained_eight()
    for guest in [hal, bo, flo, di] { guest.drop_out(id) }
    expect new_preview(olga, id) == [("ann+gus", 3), ("cy+ed", 1)]
    expect saved_preview(olga, id).objection is none
    gus.drop_out(id)
    expect objects(olga, id, "gus has dropped out since this preview.")
    expect new_preview(olga, id) == [("ann+ed+cy", 2)]
  })
}

test "a preview is stopped for good if one of its guests is disabled, even a host" {
  play(() => {
    Eight { id, olga, bo, di, flo, gus, hal, .. } = chained_eight()
    for guest in [bo, di, flo, hal][..each(1, 4)] { guest.drop_out(id) }
    _ = new_preview(olga, id)
    for is_disabled in [true, false] { olga.set_disabled(di, is_disabled) }
    expect saved_preview(olga, id).objection is none
    for is_disabled in [true, false] { olga.set_disabled(gus, is_disabled) }
    expect objects(olga, id, "gus has been disabled since this preview.")
  })
}

test "a preview is stopped if the map makes its steps wrong" {
  play(() => {
    Eight { id, olga, ann, bo, di, flo, gus, hal, .. } = chained_eight()
    for guest in [bo, di, flo, hal][..each(1, 4)] { guest.drop_out(id) }
    _ = new_preview(olga, id)
    acquaint(ann, gus)
    expect objects(olga, id, "no longer fit")
  })
}

test "a preview is stopped if the odd one out is now further from another pair" {
  play(() => {
    olga = hire("olga", :organizer)
    guests = List.filled_by(10, n => hire("p{n}"))
    id = publish_round(olga, guests, day: 4)
    for n in 1..10 by 2 { guests[n].drop_out(id) }
    expect new_preview(olga, id) == [("p0+p2+p8", none), ("p4+p6", none)]
    acquaint(guests[8], guests[0])
    expect objects(olga, id, "no longer fit")
    acquaint(guests[8], guests[4])  // It's now a tie.
    expect saved_preview(olga, id).objection is none
  })
}

test "a single guest joins the waiting table whose nearer guest is furthest" {
  play(() => {
    Eight { id, olga, bo, ed, flo, gus, hal, .. } = chained_eight()
    bo.drop_out(id)
    expect new_preview(olga, id) == [("gus+hal+ann", 3)]
    wait(72h)
    gus.mark(id, hal, :met)
    expect saved_preview(olga, id).objection is none
    hal.mark(id, gus, :met)
    expect objects(olga, id, "no longer fits")
    expect new_preview(olga, id) == [("ed+flo+ann", 2)]
    flo.mark(id, ed, :missed)
    expect new_preview(olga, id) == [("cy+di+ann", 1)]
  })
}

test "of tables that tie, a single guest joins the first, however far its other guest is" {
  play(() => {
    Eight { id, olga, ann, bo, cy, di, ed, gus, .. } = publish_eight()
    bo.drop_out(id)
    expect new_preview(olga, id) == [("cy+di+ann", none)]
    for other in [cy, di, ed, gus] { acquaint(ann, other) }
    expect new_preview(olga, id) == [("cy+di+ann", 1)]

    ann.tick(gus, false)
    expect new_preview(olga, id) == [("gus+hal+ann", none)]
    ann.tick(ed, false)
    expect saved_preview(olga, id).objection is none
  })
}

test "a preview is stopped if different people are stranded" {
  play(() => {
    Eight { id, olga, bo, di, hal, .. } = publish_eight()
    olga.set_disabled(bo, true)
    di.drop_out(id)
    expect new_preview(olga, id) == [("ann+cy", none)]
    if each(true, false) { olga.set_disabled(bo, false) } else { hal.drop_out(id) }
    expect objects(olga, id, "Different people are stranded now.")
  })
}

test "a preview is refused, with the reason, if there's nothing to be done" {
  play(() => {
    olga = hire("olga", :organizer)
    guests = ["ann", "bo", "cy", "di", "ed"].map(name => hire(name))
    id = publish_round(olga, guests, day: 4)
    expect new_preview(olga, id) fails e and e.message == "Nobody is stranded."
    guests[3].drop_out(id)
    expect new_preview(olga, id) fails e and e.message.starts_with("No table has room for cy.")
    olga.set_disabled(guests[4], true)
    expect new_preview(olga, id) == [("ann+bo+cy", none)]
    if each(true, false) {
      wait(87h)
      expect new_preview(olga, id) fails e and e.message == "This round's day has passed."
    } else {
      olga.call_off(id)
      expect new_preview(olga, id) fails e and e.message == "This round was called off."
    }
  })
}
