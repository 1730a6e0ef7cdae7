// Whether a frame's bottom shelf is empty, so that it can be taken off.
import time { Date }
import server/backend { User }
import ../share/frame
import ../share/roles
import ../share/round { Round }
import ./calendar
import ./edition
import ./labelling
import ./state { State }

// Why it isn't, if it isn't. `user` is a sorting lead, who sees every move.
pub fn obstacle(db: State, user: User, round: Round, today: Date) -> Text? {
  claim if roles.with_rank(user.role) is :sorting_lead {
    (result is none) == db.is_bottom_shelf_empty(round, today)
  }

  bottom = db.shelves_of(round) - 1
  (name, slots_left) = (frame.shelf_name(bottom), frame.capacity(bottom))
  editions = db.editions_of(round)
  if edition.from_day(editions, today).first_where(it => it.walk.size > slots_left) is some(full) {
    if full.starts_on <= today {
      return "Shelf {name} isn't empty, since {round.title()} has {full.walk.size} addresses."
    }

    return "Shelf {name} is needed from {calendar.in_words(full.starts_on)}, when {full.move_id} leaves {round.title()} with {full.walk.size} addresses."
  }

  spec replaced = editions.size - edition.from_day(editions, today).size
  prove every i in replaced..editions.size { editions[i].walk.size <= slots_left } by {
    prove edition.from_day(editions, today)[i - replaced].walk.size <= slots_left
  }

  // A move starts whether or not its labels have been moved, so some may still be on the shelf.
  for i, it in editions {
    invariant every done in 0..i {
      if editions[done].walk.size > slots_left
          or (done > 0 and editions[done - 1].walk.size > slots_left) {
        labelling.undone(db, user, editions[done].move_id) is none
      }
    }

    uses_shelf = it.walk.size > slots_left or (i > 0 and editions[i - 1].walk.size > slots_left)
    if uses_shelf and labelling.undone(db, user, it.move_id) is not none {
      return "Shelf {name} is needed until the labels for {it.move_id} have been moved and recorded."
    }
  }

  none
}
