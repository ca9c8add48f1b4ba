// The letters that are waiting to be sent, and which of them a newer one replaces.
import json { Json }
import time
import server/jobs
import server/saved_state { Tx }
import ./words { Message, News }

// A Message as it's saved, with its reader.
pub data Letter {
  person_id: Text,
  subject: Text,
  text: Text,
  partner_ids: List<Text> = [],
  lost_day: time.Date? = none,
}

pub Letter is Json { is_saved = true }

pub data Letters {}

pub Letters is jobs.Queue {
  name = "lunch_letters"
  Value = Letter
}

// Each person has a slot for news of a move and one for news of a cancellation, whichever round
// those are about, and one for each round's other news.
pub type Slot = any_move | any_cancellation | this_round

table slot_for(news: News) -> Slot {
  :moved    => :any_move
  :canceled => :any_cancellation
  else      => :this_round
}

// Letters that are held up go out in any order, so an old one could follow a newer one and
// contradict it. These are the slots that a newer one empties.
table replaces(newer: News, held: Slot) -> Bool {
  _                                 | :this_round                    => true
  :published or :moved or :canceled | :any_move or :any_cancellation => true
  :taken_off                        | :any_move                      => true
  _                                 | _                              => false
}

pub fn queue(edit tx: Tx, round_id: Str, person_id: Str, message: Message) {
  Message { news, text, partner_ids, lost_day } = message
  for held in Slot.all {
    if replaces(news, held) {
      Letters {}.remove_for(edit tx, owner(held, round_id, person_id))
    }
  }

  letter = Letter { person_id, subject: news.subject, text, partner_ids, lost_day }
  Letters {}.add(edit tx, owner(slot_for(news), round_id, person_id), letter)
}

// For a held-up letter that's no longer true, when there's no newer one to replace it.
pub fn discard(edit tx: Tx, round_id: Str, person_id: Str) {
  Letters {}.remove_for(edit tx, owner(:this_round, round_id, person_id))
}

// The queue knows a slot as its jobs' owner. These are saved, so changing one takes an upgrade.
pub fn owner(slot: Slot, round_id: Str, person_id: Str) -> Text {
  match slot {
    :any_move => person_id
    :any_cancellation => "{person_id} canceled"
    :this_round => "{person_id} in {round_id}"
  }
}
