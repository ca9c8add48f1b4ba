// Helpers with which a scene reads people's mail, and takes the relay down.
import server/scenarios { Checkpoint, OutgoingCall, becomes_true, checkpoint, set_peer, wait }
import ./office { usual_place }

// ## Reading

// The whole text of each mail that has reached them so far.
pub fn mail_to(name: Str, since: Checkpoint) -> List<Text> {
  sent_to(name, since).map(it => it.body)
}

fn sent_to(name: Str, since: Checkpoint) -> List<OutgoingCall> {
  since.outgoing_calls("MAIL {name.lower_ascii()}@example.com")
}

pub fn subjects(name: Str, since: Checkpoint) -> List<Text> {
  wait(1s)
  sent_to(name, since).map(it => it.header("subject"))
}

// The lines of each mail to them, once any that's on its way has come.
fn delivered(name: Str, since: Checkpoint) -> List<List<Text>> {
  wait(1s)
  mail_to(name, since).map(text => text.lines().map(it => Text(it)))
}

// Just the first line of each.
pub fn inbox(name: Str, since: Checkpoint) -> List<Text> {
  delivered(name, since).map(lines => lines[0])
}

// All that each one says, without the blank lines or the link at the end.
pub fn letters(name: Str, since: Checkpoint) -> List<List<Text>> {
  delivered(name, since).map(lines => lines.filter(it => it != "" and it != "https://app.example"))
}

// Returns the code in the newest mail to them, which starts with that or with a link that ends in
// it.
pub fn mailed_code(name: Str, since: Checkpoint) -> Text {
  expect becomes_true(20s, () => not mail_to(name, since).is_empty())
  newest = mail_to(name, since).last() else panic("one has come")
  line = newest.lines()[0]
  Text(line.cut('#').1 else line)
}

// ## The relay

// Lets the mail so far go out, so that it isn't counted.
pub fn after_mail() -> Checkpoint {
  wait(1s)
  checkpoint()
}

pub fn begin_outage() -> Checkpoint {
  since = after_mail()
  set_peer("smtp", :down)
  since
}

// A held-up letter is tried again within ten minutes.
pub fn end_outage() {
  set_peer("smtp", :ok)
  wait(11m)
}

// ## What the letters should say
// These are spelled out apart from the server's own wording, which they check. Days are in March.

pub fn lunch_with(names: Str, day: Int, at: Str = usual_place) -> Text {
  "You're having lunch with {names} on March {day}: {at}"
}

pub fn canceled(day: Int, at: Str = usual_place) -> Text {
  "The lunch on March {day} at \"{at}\" has been canceled."
}

pub fn taken_off(day: Int, at: Str = usual_place) -> Text {
  "An organizer has taken you off the round on March {day} at \"{at}\". You can sign up again while it's open."
}

pub fn dropped(day: Int, at: Str = usual_place) -> Text {
  "An organizer has dropped you out of the lunch on March {day} at \"{at}\"."
}

pub fn called_off(day: Int, at: Str = usual_place) -> Text {
  "The lunch on March {day} at \"{at}\" has been called off."
}

pub fn left_alone_by(name: Str, day: Int) -> Text {
  "{name} can't come. Nobody else is coming to lunch on March {day}: {usual_place}"
}

pub fn left_alone_by_leaver(name: Str, day: Int) -> Text {
  "{name} has left the office. Nobody else is coming to lunch on March {day}: {usual_place}"
}
