import ../../share/helpers { doors }
import ../helpers/breaking { at, broken_rule, office_with, saving, signed_houses }
import ../helpers/samples { after_bridge_street, march, mill_lane, proposal_for, signed_move }

test "an approval and its change to the rounds only come together, and before the start date" {
  before = office_with(signed_move(2))
  expect broken_rule(before, "sam", :supervisor, db => db.save_move("m", signed_move(3)))
    .contains("as it was signed")
  expect broken_rule(before, "sam", :supervisor, db => db.carry_out("m", signed_move(3)))
    .contains("only by an approval")
  on_the_day = signed_move(2).approved("sam", march(15).start_of_day())
  too_late = broken_rule(before, "sam", :supervisor, day: 15, db => {
    db.save_move("m", on_the_day)
    db.carry_out("m", on_the_day)
  })

  expect too_late.contains("only in the future")
}

// The rule that Sam breaks by approving Mill Lane's move, and saving these walks for it.
fn approving_with(walks: Walks, day: Int = 15) -> Text {
  broken_rule(office_with(signed_move(2)), "sam", :supervisor, db => {
    db.save_move("m", signed_move(3))
    db.add_edition(:orchards, Edition { move_id: "m", starts_on: march(day), walk: walks.giver })
    db.add_edition(:riverside, Edition {
      move_id: "m",
      starts_on: march(day),
      walk: walks.receiver,
    })
  })
}

test "an approval moves all of the stretch, to the place, direction and day that were signed for" {
  (before, stretch) = (State {}.final_walks(:orchards, :riverside), mill_lane().stretch)
  chosen = after_bridge_street()
  right = handover.hand_over(before, stretch, chosen)
  expect approving_with(right) == ""
  expect approving_with(right, day: 16).contains("as it was signed")
  for wrong in [
    copy before,
    handover.hand_over(before, mill_lane(last: 11).stretch, chosen),
    handover.hand_over(before, stretch, handover.Placement { ..chosen, is_reversed: false }),
    handover.hand_over(before, stretch, handover.Placement { ..chosen, after: none }),
    Walks { ..right, giver: right.giver.reversed() },
  ] {
    expect approving_with(wrong).contains("as it was signed")
  }
}

test "a stretch that the giver doesn't have isn't approved" {
  was = Move { ..signed_move(2), proposal: proposal_for(:abbey, 1, 2) }
  expect saving("sam", was, was.approved("sam", at)).contains("as it was signed")
}

test "an approval adds just the houses that were signed for, and a move adds none" {
  var right = State {}
  right.carry_out("m", signed_houses(3))
  edition = copy right.editions_of(:riverside)[0]
  for saved in [
    copy edition,
    Edition { ..edition, new_houses: none },
    Edition { ..edition, new_houses: doors(:water, 1, 9) },
    Edition { ..edition, walk: edition.walk.reversed() },
    Edition { ..edition, starts_on: march(16) },
    Edition { ..edition, shelf_record_count: 1 },
  ] {
    broken = broken_rule(office_with(signed_houses(2)), "sam", :supervisor, db => {
      db.save_move("m", signed_houses(3))
      db.add_edition(:riverside, saved)
    })

    expect if saved == edition { broken == "" } else { broken.contains("as it was signed") }
  }

  with_houses = broken_rule(office_with(signed_move(2)), "sam", :supervisor, db => {
    db.save_move("m", signed_move(3))
    db.carry_out("m", signed_move(3))
    db.editions.put(3, [
      Edition { ..db.editions_of(:riverside)[0], new_houses: edition.new_houses },
    ])
  })

  expect with_houses.contains("as it was signed")
}
