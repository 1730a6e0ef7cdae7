// The rounds, which everyone in the office may see, who walks each, and its frame's shelves.
import calls { Edit }
import time { Date }
import server/backend { Now, Staff, Tx, User }
import ../share/frame
import ../share/roles
import ../share/round { Round }
import ../share/town { Address }
import ../share/walk { Walk }
import ./access
import ./account
import ./calendar
import ./quota
import ./shelves
import ./state { ShelfRecord, State }

pub data Carrier { key id: Text, name: Text }

// `name` and `at` say who recorded it, and when.
pub data ShelfLine { shelf: Int, is_removal: Bool, name: Text, at: Moment }

// An added shelf that's at the bottom of its frame, and why it can't be taken off, if it can't.
pub data BottomShelf { shelf: Int, obstacle: Text? }

pub data RoundPlan {
  key round: Round,
  carrier: Carrier?,
  is_mine: Bool,
  walk: Walk,
  shelves: Int,
  shelf_history: List<ShelfLine>,  // up to that day, oldest first
  next_shelf: Int?,                // for whoever may record it, unless the day has passed
  bottom_shelf: BottomShelf?,      // likewise
}

pub data DayPlan { day: Date, rounds: List<RoundPlan>, new_houses: List<Address> }

// With no `day`, this gives today's.
export query plan(user: User, db: State, now: Now, day: Date?) -> DayPlan {
  today = calendar.today(now)
  shown_day = day else today
  may_record = shown_day >= today and access.may_record_shelves(user)
  rounds = Round.all.map(round => {
    next = db.shelves_of(round)
    RoundPlan {
      round,
      carrier: carrier_of(db, round),
      is_mine: access.walks(db, user, round),
      walk: db.walk_on(round, shown_day),
      shelves: db.shelves_on(round, shown_day),
      shelf_history: shelf_history(db, round, shown_day),
      next_shelf: if may_record and next < frame.most_shelves { next } else { none },
      bottom_shelf: if may_record and next > round.shelves {
        BottomShelf { shelf: next - 1, obstacle: shelves.obstacle(db, user, round, today) }
      } else {
        none
      },
    }
  })

  DayPlan { day: shown_day, rounds, new_houses: db.new_houses(shown_day) }
}

fn shelf_history(db: State, round: Round, day: Date) -> List<ShelfLine> {
  records = db.shelf_records_on(round, day)
  heights = state.frame_heights(round, records)
  List.filled_by(records.size, i => ShelfLine {
    shelf: min(heights[i], heights[i + 1]),
    is_removal: records[i].change is :taken_off(_),
    name: account.name_of(db, records[i].user_id),
    at: records[i].at,
  })
}

export mutation assign(
  _: Staff,
  edit db: State,
  edit tx: Tx,
  round: Round,
  carrier_id: Edit<Text?>,
) -> Text? {
  id = carrier_id.over(db.carrier_id(round)) else {
    db.carriers.remove(round.number)
    return none
  }

  member = tx.members.get(id) else fail calls.invalid("That person no longer has an account.")
  if member.disabled or roles.with_rank(member.role) is not :carrier {
    fail calls.invalid("Only a carrier who still works here can have a round.")
  }

  db.carriers.put(round.number, id)
  id
}

// `shelf` counts from 0 at the top. Naming it means that two records of one shelf don't add two.
export mutation record_shelf(user: User, edit db: State, now: Now, round: Round, shelf: Int) {
  // The frame then has that shelf and no more, unless it already had. Nothing else changes.
  claim if succeeds {
    db.shelves_of(round) == max(old db.shelves_of(round), shelf + 1)
  }

  claim identical(db, State { ..old db, shelf_records: db.shelf_records })

  access.check_may_record_shelves(user)
  next = db.shelves_of(round)
  if round.shelves <= shelf < next { return }
  if next >= frame.most_shelves {
    fail calls.invalid("A frame has {frame.most_shelves} shelves at most.")
  }

  if shelf != next {
    fail calls.invalid("{round.title()}'s next shelf is {frame.shelf_name(next)}.")
  }

  db.add_shelf_record(round, ShelfRecord { user_id: user.id, at: now, change: :fitted })
}

// This names the shelf too, so that two records of one removal don't take off two.
export mutation take_off_shelf(user: User, edit db: State, now: Now, round: Round, shelf: Int) {
  // That shelf has then gone, and no other has. Nothing else changes.
  claim if succeeds { db.shelves_of(round) == min(old db.shelves_of(round), shelf) }
  claim if succeeds { db.shelves_of(round) >= old db.shelves_of(round) - 1 }
  claim identical(db, State { ..old db, shelf_records: db.shelf_records })

  // A sorting lead isn't refused an empty, added shelf at the bottom, short of the day's limit.
  claim if roles.with_rank(user.role) is :sorting_lead
      and round.shelves <= shelf == old db.shelves_of(round) - 1
      and old db.is_bottom_shelf_empty(round, calendar.today(now))
      and old db.recent_shelf_records(user.id, now) < 300 {
    succeeds
  }

  access.check_may_record_shelves(user)
  if shelf < round.shelves {
    fail calls.invalid(
      "Only an added shelf can be taken off, and not one that the frame began with."
    )
  }

  bottom = db.shelves_of(round) - 1
  was_fitted = state.frame_heights(round, db.shelf_records_of(round)).any(it => it > shelf)
  if shelf > bottom and was_fitted { return }
  if shelf != bottom {
    fail calls.invalid("{round.title()}'s bottom shelf is {frame.shelf_name(bottom)}.")
  }

  today = calendar.today(now)
  if shelves.obstacle(db, user, round, today) is some(reason) { fail calls.invalid(reason) }

  quota.check_allows_removal(db, user.id, now)
  db.add_shelf_record(round, ShelfRecord { user_id: user.id, at: now, change: :taken_off(today) })
}

pub fn carrier_of(db: State, round: Round) -> Carrier? {
  id = try db.carrier_id(round)
  Carrier { id, name: account.name_of(db, id) }
}
