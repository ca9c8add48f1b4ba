// Helpers with which a scene sets up an office, and reads back what people see. Those for mail are
// in mailbox.tests.
import calls { Edit, ExportCall, Seen }
import test_tabs { BrowserTab, css }
import time
import server/scenarios { TestClient, checkpoint, wait }
import ./account { Profile, signed_in }
import ./colleagues
import ./drop_outs
import ./lunches { Answer }
import ./office_map
import ./people { id_of, invited }
import ./planning { Plan }
import ./previews
import ./proposals { ShownPreview }
import ./reseatings
import ./roles { Role }
import ./sign_ups { NextRound }

pub data Worker { id: Text, client: TestClient }

pub fn hire(name: Str, role: Role = :employee) -> Worker {
  (client, id) = invited(name, role)
  Worker { id, client }
}

// Signs in as someone who already has an account, such as "admin".
pub fn worker_named(name: Str) -> Worker {
  Worker { id: id_of(signed_in("admin"), name), client: signed_in(name) }
}

pub fn Worker.set_profile(self, profile: Profile) {
  saved = @client.send(Server.account.me()).profile
  _ = @client.send(Server.account.update_profile(Edit.of(saved, profile)))
}

pub fn Worker.tick(self, other: Worker, is_known: Bool = true) {
  @client.send(Server.colleagues.set_known(other.id, is_known))
}

pub fn acquaint(a: Worker, b: Worker) {
  a.tick(b)
  b.tick(a)
}

pub const usual_place = "12:30 in the lobby"

// A day in March 2027. Scenes start on Monday the 1st, at 09:00 UTC.
pub fn lunch_on(day: time.Day, at: Str = usual_place) -> Plan {
  Plan { day: time.Date { year: 2027, month: 3, day }, meeting_point: at }
}

// The midnights, in UTC, at which that day in March begins and ends.
pub fn start_of(day: time.Day) -> Moment { lunch_on(day).day.start_of_day() }
pub fn end_of(day: time.Day) -> Moment { start_of(day) + 24h }

pub fn wait_until(moment: Moment) { wait(moment - Moment.from_ms(checkpoint().at)) }

// Opens a round, has `guests` sign up, and returns its id.
pub fn open_round(
  organizer: Worker,
  guests: [Worker],
  day: time.Day = 1,
  at: Str = usual_place,
) -> Text {
  organizer.client.send(Server.planning.open("UTC", lunch_on(day, at)))
  for guest in guests { guest.sign_up() }
  organizer.next_round().notice.id
}

pub fn Worker.next_round(self) -> NextRound {
  @client.send(Server.sign_ups.next_round()) else panic("no round is open")
}

pub fn Worker.sign_up(self) {
  @client.send(Server.sign_ups.sign_up(Seen.of(@next_round().notice)))
}

pub fn Worker.withdraw(self, round_id: Str) { @client.send(Server.sign_ups.withdraw(round_id)) }

pub fn Worker.current_preview(self) -> ShownPreview {
  @client.send(Server.previews.current()) else panic("there's no preview")
}

// Makes a preview, and returns the call that would publish it.
pub fn Worker.preview(self, round_id: Str) -> ExportCall<()> {
  @client.send(Server.previews.make(round_id))
  @publishing()
}

// The call that would publish the preview as it is now.
pub fn Worker.publishing(self) -> ExportCall<()> {
  Server.previews.publish(Seen.of(@current_preview().proposal))
}

// The call that would swap two people in the preview as it is now.
pub fn Worker.swapping(self, one: Worker, other: Worker) -> ExportCall<()> {
  Server.previews.swap(Seen.of(@current_preview().proposal), one.id, other.id)
}

pub fn Worker.swap(self, one: Worker, other: Worker) { @client.send(@swapping(one, other)) }

pub fn publish_round(
  organizer: Worker,
  guests: [Worker],
  day: time.Day = 1,
  at: Str = usual_place,
) -> Text {
  id = open_round(organizer, guests, day, at)
  organizer.client.send(organizer.preview(id))
  id
}

pub fn Worker.mark(self, round_id: Str, partner: Worker, answer: Answer) {
  @client.send(Server.lunches.mark(round_id, partner.id, answer))
}

pub fn Worker.knows(self, other: Worker) -> Bool {
  @client.send(Server.colleagues.list())
    .any(it => it.id == other.id and it.is_ticked and it.has_ticked_me)
}

pub fn Worker.set_disabled(self, other: Worker, is_disabled: Bool) {
  @client.send(Server.people.set_disabled(other.id, is_disabled))
}

pub fn Worker.take_off(self, round_id: Str, guest: Worker) {
  @client.send(Server.planning.take_off(round_id, guest.id))
}

pub fn Worker.move_round(self, day: time.Day) {
  notice = @next_round().notice
  _ = @client.send(Server.planning.change(notice.id, "UTC", Edit.of(notice.plan, lunch_on(day))))
}

pub fn Worker.cancel_round(self) {
  @client.send(Server.planning.cancel(Seen.of(@next_round().notice)))
}

pub fn Worker.drop_out(self, round_id: Str) { @client.send(Server.drop_outs.drop_self(round_id)) }

pub fn Worker.drop_guest(self, round_id: Str, guest: Worker) {
  @client.send(Server.drop_outs.drop_guest(round_id, guest.id))
}

pub fn Worker.call_off(self, round_id: Str) { @client.send(Server.drop_outs.call_off(round_id)) }

pub fn Worker.current_reseating(self, round_id: Str) -> ShownPreview {
  @client.send(Server.reseatings.current(round_id)) else panic("there's no preview")
}

// Previews a reseating, and returns the call that would publish it.
pub fn Worker.preview_reseating(self, round_id: Str) -> ExportCall<()> {
  @client.send(Server.reseatings.make(round_id))
  Server.reseatings.publish(Seen.of(@current_reseating(round_id).proposal))
}

pub fn Worker.reseat(self, round_id: Str) { @client.send(@preview_reseating(round_id)) }

// ## What people see

// Those at their table in their latest round.
pub fn Worker.partners(self) -> List<Text> {
  @client.send(Server.lunches.mine())[0].partners.map(it => it.contact.name)
}

// Each lunch's guests, as in "ann+bo", and its steps.
pub fn pairs_in(preview: ShownPreview) -> List<(Text, Int?)> {
  preview.lunches.map(lunch => (lunch.guests.map(guest => guest.name).join("+"), lunch.steps))
}

pub fn pairs_seen_by(organizer: Worker) -> List<(Text, Int?)> {
  pairs_in(organizer.current_preview())
}

// Each link on the map with its round, as in "ann+bo 1".
pub fn links_seen_by(worker: Worker) -> List<Text> {
  map = worker.client.send(Server.office_map.whole())
  map.links
    .map(link => {
      names = [link.first, link.second].map(at => map.people[at].name).sorted()
      "{names.join("+")} {link.round}"
    })
    .sorted()
}

// Each guest in a round's results who has a note, as in "ann Stranded".
pub fn notes(tab: BrowserTab) -> List<Text> {
  tab.texts(css(".attendee .person")).filter_map(text => {
    note = try text.cut_text("@example.com ").1
    some(Text("{text.cut('@').0.cut_last(' ').1 else ""} {note}"))
  })
}

// ## An office of eight, and its organizer

pub data Eight {
  id: Text,
  olga: Worker,
  ann: Worker,
  bo: Worker,
  cy: Worker,
  di: Worker,
  ed: Worker,
  flo: Worker,
  gus: Worker,
  hal: Worker,
}

// They sign up for March 4, or just the `first` few do. All eight would be paired as Ann+Bo, Cy+Di,
// Ed+Flo and Gus+Hal.
pub fn sign_up_eight(first: Int = 8) -> Eight {
  olga = hire("olga", :organizer)
  (ann, bo, cy, di) = (hire("ann"), hire("bo"), hire("cy"), hire("di"))
  (ed, flo, gus, hal) = (hire("ed"), hire("flo"), hire("gus"), hire("hal"))
  id = open_round(olga, [ann, bo, cy, di, ed, flo, gus, hal][..first], day: 4)
  Eight { id, olga, ann, bo, cy, di, ed, flo, gus, hal }
}

pub fn preview_eight(first: Int = 8) -> Eight {
  eight = sign_up_eight(first)
  _ = eight.olga.preview(eight.id)
  eight
}

pub fn publish_eight() -> Eight {
  eight = preview_eight()
  eight.olga.client.send(eight.olga.publishing())
  eight
}
