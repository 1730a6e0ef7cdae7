// The rounds, which everyone in the office may see, and who walks each.
part shelves

import calls { Edit }
import time { Date }
import server/backend { Now, Staff, Tx, User }
import ../share/frame
import ../share/roles
import ../share/round { Round }
import ../share/town { Address }
import ../share/walk { Walk }
import ./access
import ./account
import ./calendar
import ./edition
import ./labelling
import ./quota
import ./state { ShelfRecord, State }

pub data Carrier { key id: Text, name: Text }

pub data RoundPlan {
  key round: Round,
  carrier: Carrier?,
  is_mine: Bool,
  walk: Walk,
  shelves: Int,
  shelf_history: List<ShelfLine>,  // up to that day, oldest first
  next_shelf: Int?,                // for whoever may record it, unless the day has passed
  bottom_shelf: BottomShelf?,      // likewise
}

pub data DayPlan { day: Date, rounds: List<RoundPlan>, new_houses: List<Address> }

// With no `day`, this gives today's.
export query plan(user: User, db: State, now: Now, day: Date?) -> DayPlan {
  today = calendar.today(now)
  shown_day = day else today
  may_record = shown_day >= today and access.may_record_shelves(user)
  rounds = Round.all.map(round => RoundPlan {
    round,
    carrier: carrier_of(db, round),
    is_mine: access.walks(db, user, round),
    walk: db.walk_on(round, shown_day),
    shelves: db.shelves_on_day(round, shown_day),
    shelf_history: shelf_history(db, round, shown_day),
    next_shelf: if may_record { next_shelf(db, round) } else { none },
    bottom_shelf: if may_record { bottom_shelf(db, user, round, today) } else { none },
  })

  DayPlan { day: shown_day, rounds, new_houses: db.new_houses(shown_day) }
}

export mutation assign(
  _: Staff,
  edit db: State,
  edit tx: Tx,
  round: Round,
  carrier_id: Edit<Text?>,
) -> Text? {
  id = carrier_id.over(db.carrier_id(round)) else {
    db.carriers.remove(round.number)
    return none
  }

  member = tx.members.get(id) else fail calls.invalid("That person no longer has an account.")
  if member.disabled or roles.with_rank(member.role) is not :carrier {
    fail calls.invalid("Only a carrier who still works here can have a round.")
  }

  db.carriers.put(round.number, id)
  id
}

pub fn carrier_of(db: State, round: Round) -> Carrier? {
  id = try db.carrier_id(round)
  Carrier { id, name: account.name_of(db, id) }
}
