// The lemmas behind matching.stet's claims.
part of matching

proof fn within_alike(db: State, ids: [Text], office: Network, from: Int, to: Int, count: Int) {
  require is_roll(db, ids) and depicts(db, ids, office)
  require 0 <= from < ids.size and 0 <= to < ids.size
  decreases count
  claim office.is_within(from, to, count) == is_within(db, ids[from], ids[to], count)

  if count > 0 {
    prove every via in 0..ids.size {
      office.is_within(from, via, count - 1) == is_within(db, ids[from], ids[via], count - 1)
    } by {
      within_alike(db, ids, office, from, via, count - 1)
    }
  }
}

proof fn apart_alike(db: State, ids: [Text], office: Network, from: Int, to: Int, steps: Steps) {
  require is_roll(db, ids) and depicts(db, ids, office)
  require 0 <= from < ids.size and 0 <= to < ids.size and office.is_apart(from, to, steps)
  claim is_apart(db, ids[from], ids[to], steps)

  if steps is some(count) {
    within_alike(db, ids, office, from, to, count)
    within_alike(db, ids, office, from, to, count - 1)
  } else {
    prove every length: Length { not is_within(db, ids[from], ids[to], length.count) } by {
      within_alike(db, ids, office, from, to, length.count)
    }
  }
}
