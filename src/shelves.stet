// What a round's screen shows of its shelves, and the sorting lead's calls to fit one or take one
// off. shelf_records.stet has what's saved, and how many shelves that leaves.
part of rounds

// ## Showing

// `name` and `at` say who recorded it, and when.
pub data ShelfLine { shelf: Int, is_removal: Bool, name: Text, at: Moment }

// An added shelf that's at the bottom of its frame, and why it can't be taken off, if it can't.
pub data BottomShelf { shelf: Int, obstacle: Text? }

fn shelf_history(db: State, round: Round, day: Date) -> List<ShelfLine> {
  records = db.shelf_records_on(round, day)
  counts = state.shelf_counts(round, records)
  List.filled_by(records.size, i => ShelfLine {
    shelf: min(counts[i], counts[i + 1]),
    is_removal: records[i].change is :taken_off(_),
    name: account.name_of(db, records[i].user_id),
    at: records[i].at,
  })
}

// The one that could be fitted next, if the frame can have another.
fn next_shelf(db: State, round: Round) -> Int? {
  next = db.current_shelves(round)
  if next < frame.most_shelves { next } else { none }
}

fn bottom_shelf(db: State, user: User, round: Round, today: Date) -> BottomShelf? {
  count = db.current_shelves(round)
  if count <= round.first_shelves { return none }
  BottomShelf { shelf: count - 1, obstacle: removal_obstacle(db, user, round, today) }
}

// ## Fitting and taking off

// `shelf` counts from 0 at the top. Naming it means that two records of one shelf don't add two.
export mutation record_shelf(user: User, edit db: State, now: Now, round: Round, shelf: Int) {
  // The frame then has that shelf and no more, unless it already had. Nothing else changes.
  claim if succeeds {
    db.current_shelves(round) == max(old db.current_shelves(round), shelf + 1)
  }

  claim identical(db, State { ..old db, shelf_records: db.shelf_records })

  access.check_may_record_shelves(user)
  next = db.current_shelves(round)
  if round.first_shelves <= shelf < next { return }
  if next >= frame.most_shelves {
    fail calls.invalid("A frame has {frame.most_shelves} shelves at most.")
  }

  if shelf != next {
    fail calls.invalid("{round.title()}'s next shelf is {frame.shelf_name(next)}.")
  }

  db.add_shelf_record(round, ShelfRecord { user_id: user.id, at: now, change: :fitted })
}

// This names the shelf too, so that two records of one removal don't take off two.
export mutation take_off_shelf(user: User, edit db: State, now: Now, round: Round, shelf: Int) {
  // That shelf has then gone, and no other has. Nothing else changes.
  claim if succeeds {
    db.current_shelves(round) == min(old db.current_shelves(round), shelf)
  }

  claim if succeeds {
    db.current_shelves(round) >= old db.current_shelves(round) - 1
  }

  claim identical(db, State { ..old db, shelf_records: db.shelf_records })

  // A sorting lead isn't refused an empty, added shelf at the bottom, short of the day's limit.
  claim if roles.with_rank(user.role) is :sorting_lead
      and round.first_shelves <= shelf == old db.current_shelves(round) - 1
      and old db.is_bottom_shelf_empty(round, calendar.today(now))
      and old db.recent_shelf_records(user.id, now) < 300 {
    succeeds
  }

  access.check_may_record_shelves(user)
  if shelf < round.first_shelves {
    fail calls.invalid(
      "Only an added shelf can be taken off, and not one that the frame began with."
    )
  }

  bottom = db.current_shelves(round) - 1
  was_fitted = state.shelf_counts(round, db.shelf_records_of(round)).any(it => it > shelf)
  if shelf > bottom and was_fitted { return }
  if shelf != bottom {
    fail calls.invalid("{round.title()}'s bottom shelf is {frame.shelf_name(bottom)}.")
  }

  today = calendar.today(now)
  if removal_obstacle(db, user, round, today) is some(reason) { fail calls.invalid(reason) }

  quota.check_allows_removal(db, user.id, now)
  db.add_shelf_record(round, ShelfRecord { user_id: user.id, at: now, change: :taken_off(today) })
}

// Why the bottom shelf isn't empty, if it isn't. `user` is a sorting lead, who sees every move.
fn removal_obstacle(db: State, user: User, round: Round, today: Date) -> Text? {
  claim if roles.with_rank(user.role) is :sorting_lead {
    (result is none) == db.is_bottom_shelf_empty(round, today)
  }

  bottom = db.current_shelves(round) - 1
  (name, slots_left) = (frame.shelf_name(bottom), frame.capacity(bottom))
  editions = db.editions_of(round)
  if edition.from_day(editions, today).first_where(it => it.walk.size > slots_left) is some(full) {
    if full.starts_on <= today {
      return "Shelf {name} isn't empty, since {round.title()} has {full.walk.size} addresses."
    }

    return "Shelf {name} is needed from {calendar.in_words(full.starts_on)}, when {full.move_id} leaves {round.title()} with {full.walk.size} addresses."
  }

  spec replaced = editions.size - edition.from_day(editions, today).size
  prove every i in replaced..editions.size { editions[i].walk.size <= slots_left } by {
    prove edition.from_day(editions, today)[i - replaced].walk.size <= slots_left
  }

  // A move starts whether or not its labels have been moved, so some may still be on the shelf.
  for i, it in editions {
    invariant every done in 0..i {
      if editions[done].walk.size > slots_left
          or (done > 0 and editions[done - 1].walk.size > slots_left) {
        labelling.undone(db, user, editions[done].move_id) is none
      }
    }

    uses_shelf = it.walk.size > slots_left or (i > 0 and editions[i - 1].walk.size > slots_left)
    if uses_shelf and labelling.undone(db, user, it.move_id) is not none {
      return "Shelf {name} is needed until the labels for {it.move_id} have been moved and recorded."
    }
  }

  none
}
