import server/scenarios
import ./main { play }
import ./office { Worker, acquaint, hire, publish_round }
import ./people

with scenarios

fn links_seen_by(worker: Worker) -> List<Text> {
  map = worker.client.send(Server.office_map.whole())
  map.links
    .map(link => {
      names = [link.first, link.second].map(at => map.people[at].name).sorted()
      "{names.join("+")} {link.round}"
    })
    .sorted()
}

test "the map has a link just while both have confirmed it, and both work here" {
  play(() => {
    (olga, ann, bo) = (hire("olga", :organizer), hire("ann"), hire("bo"))
    acquaint(ann, olga)
    bo.tick(olga)
    id = publish_round(olga, [ann, bo])
    ann.mark(id, bo, :met)
    expect links_seen_by(olga) == ["ann+olga 0"]
    bo.mark(id, ann, :met)
    expect links_seen_by(olga) == ["ann+bo 1", "ann+olga 0"]
    olga.tick(ann, false)
    expect links_seen_by(olga) == ["ann+bo 1"]
    olga.client.send(Server.people.set_disabled(bo.id, true))
    expect links_seen_by(olga).is_empty()
  })
}
