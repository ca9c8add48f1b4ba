// An earlier release gave all the letters that name a partner one owner, so none of them could be
// replaced. At each start, any that are still waiting are moved to their rounds' slots.
import printf { replace_control_chars }
import time
import server/jobs { Queue }
import server/rules { no_caller }
import ../state { database, Plan, Round }
import ./outbox { Letter, Letters }

const old_owner = "office"

pub fn refile_old_letters() {
  database.change(no_caller(), (db, tx) => {
    if Letters {}.count_for(tx, old_owner) == 0 { return }
    rounds = db.published_rounds()
    var filed = Set<Text>()  // since two rounds may have sent someone the same words
    while Letters {}.first_for(tx, old_owner) is some(job) {
      owners = rounds.filter_map(((id, round)) => {
        if announces(job.value, round) {
          some(outbox.owner(:this_round, id, job.value.person_id))
        } else {
          none
        }
      })

      chosen: Text = owners.last_where(it => not filed.has(it)) else "no known round"
      filed.add(chosen)
      Letters {}.cancel(edit tx, job)
      Letters {}.add(edit tx, chosen, job.value)
    }
  })
}

// It was written when the round was published, so this goes by the record of that, and not by
// today's tables. The oldest letters have no `partner_ids`.
fn announces(letter: Letter, round: Round) -> Bool {
  letter.text.ends_with(old_ending(round.plan))
    and round.lunches.any(
      lunch => lunch.has(letter.person_id) and letter.partner_ids.all(id => lunch.has(id))
    )
}

// How that release ended those letters. Don't merge this with words.stet, whose wording is free to
// change, since saved letters keep theirs.
fn old_ending(plan: Plan) -> Text {
  month = time.month_names[plan.day.month - 1]
  " on {month} {plan.day.day}: {replace_control_chars(plan.meeting_point)}"
}
