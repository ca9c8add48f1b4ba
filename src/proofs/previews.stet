// A lemma for a swap's claim.
part of previews

proof fn same_guests_leave_nobody_out(db: State, round_id: Text, before: [Lunch], after: [Lunch]) {
  require leaves_nobody_out(db, round_id, before) and swapping.has_same_guests(before, after)
  claim leaves_nobody_out(db, round_id, after)

  prove every lunch in before {
    every guest in lunch.guests {
      swapping.is_seated(before, guest) and swapping.is_seated(after, guest)
    }
  }
}
