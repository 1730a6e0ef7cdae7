// For the tests in src/rules/, which break each rule in `State.rules` on purpose. The mutations
// never do, so nothing else would notice if a rule were weakened or removed.
import server/saved_state
import ../../share/proposal { Proposal }
import ../../share/roles { Role }
import ../move { Move }
import ../state { State }
import ./samples { after_bridge_street, march, mill_lane, signed_move, water_lane }

pub const everyone: List<Text> = ["priya", "tom", "uma", "lena", "sam", "admin"]

pub const at = march(1).start_of_day()

pub table role_of(name: Str) -> Role {
  "lena"  => :sorting_lead
  "sam"   => :supervisor
  "admin" => :admin
  else    => :carrier
}

// Returns the name of the first rule that the edit breaks, or "" if it breaks none.
pub fn broken_rule(
  before: State,
  user_id: Str,
  role: Role,
  day: Int = 1,
  make_edit: fn(edit State),
) -> Text {
  var after = copy before, tx = saved_state.fake_tx(user_id, march(day).start_of_day(), role.rank())
  make_edit(edit after)
  saved_state.run_rules(before, after, edit tx)
  if tx.broken_rule is some(rule) { "{rule.text()}" } else { "" }
}

pub fn is_allowed(before: State, user_id: Str, role: Role, make_edit: fn(edit State)) -> Bool {
  broken_rule(before, user_id, role, make_edit).is_empty()
}

// Priya walks Orchards and Tom walks Riverside.
pub fn office_with(saved: Move?) -> State {
  var db = State {}
  db.carriers.put(2, "priya")
  db.carriers.put(3, "tom")
  if saved is some(existing) { db.save_move("m", existing) }
  db
}

// The rule that someone breaks by saving `now` in place of `was`.
pub fn saving(user_id: Str, was: Move?, now: Move, role: Role? = none) -> Text {
  broken_rule(office_with(was), user_id, role else role_of(user_id), db => {
    db.save_move("m", now)
    if now.status is :approved and was?.status != :approved { db.carry_out("m", now) }
  })
}

pub fn signed_next(was: Move, name: Str) -> Move {
  match was.turn() else never {
    :agree => was.agreed(name, at, after_bridge_street())
    :confirm => was.confirmed(name, at)
    :approve => was.approved(name, at)
  }
}

pub fn starting_soon(signatures: Int, day: Int = 4) -> Move {
  Move { ..signed_move(signatures), proposal: mill_lane(day: day) }
}

// The admin's request for 1–8 Water Lane on Riverside, with its first few signatures.
pub fn signed_houses(signatures: Int, proposal: Proposal = water_lane(day: 15)) -> Move {
  var request = Move("admin", at, none, :riverside, proposal)
  for name in ["tom", "lena", "sam"][..signatures] { request = signed_next(request, name) }
  request
}
