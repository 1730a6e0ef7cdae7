import ../helpers/breaking { at, broken_rule, everyone, office_with, saving, signed_houses }
import ../helpers/samples { mill_lane, proposal_for, signed_move }

test "only a round's carrier makes or changes a request for it" {
  name = each(everyone)
  own = Move(name, at, :orchards, :riverside, mill_lane())
  returned = signed_move(0).sent_back("tom", at, "No")
  for broken in [
    saving(name, none, own),
    saving(name, none, signed_move(0)),
    saving(name, signed_move(1), signed_move(1).revised(at, mill_lane(day: 16))),
    saving(name, returned, returned.revised(at, mill_lane())),
  ] {
    expect if name == "priya" { broken == "" } else { broken.contains("only a round's carrier") }
  }
}

test "only an admin asks for new houses, and only that admin changes the request" {
  name = each(everyone)
  own = Move(name, at, none, :riverside, signed_houses(0).proposal)
  expect (saving(name, none, own) == "") == (name == "admin")

  role = each(Role.all)
  changed = signed_houses(1).revised(at, Proposal { ..own.proposal, note: "Plot 4" })
  broken = saving(name, signed_houses(1), changed, role: role)
  expect if name == "admin" and role is :admin {
    broken == ""
  } else {
    broken.contains("only an admin")
  }
}

test "a request only asks for addresses that are its round's" {
  others = proposal_for(:abbey, 1, 2)
  expect saving("priya", none, Move("priya", at, :orchards, :riverside, others))
    .contains("its round's")
  expect saving("priya", signed_move(0), signed_move(0).revised(at, others)).contains("its round's")
}

test "an address isn't asked for or approved as a new house" {
  var before = office_with(none)
  before.carry_out("old", signed_houses(3, proposal_for(:russet, 17, 18)))
  (first, is_taken) = each((16, true), (18, true), (19, false))
  house = proposal_for(:russet, first, first)
  asked = broken_rule(before, "admin", :admin, db => db.save_move("m", signed_houses(0, house)))

  before.save_move("m", signed_houses(2, house))
  approved = broken_rule(before, "sam", :supervisor, db => {
    db.save_move("m", signed_houses(3, house))
    db.carry_out("m", signed_houses(3, house))
  })

  for broken in [asked, approved] {
    expect if is_taken { broken.contains("added only once") } else { broken == "" }
  }
}

test "a request doesn't overlap another unfinished move" {
  before = office_with(Move("priya", at, :orchards, :riverside, mill_lane(1, 6)))
  first = each(6, 7)
  second = Move("priya", at, :orchards, :minster, mill_lane(first, 12))
  broken = broken_rule(before, "priya", :carrier, db => db.save_move("n", second))
  expect if first == 7 { broken == "" } else { broken.contains("doesn't overlap") }
}
