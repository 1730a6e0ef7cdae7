// What one move does to another that shares a round with it.
import tasks
import server/scenarios { day, wait }
import ../share/helpers { doors }
import ../share/town { Street }
import ./decisions
import ./edition
import ./helpers/actions {
  approve_move, ask, round_sizes, seen_by, sheet_for, sign, sign_in_turn, staffed_office,
}
import ./helpers/samples { at_the_start, march, mill_lane, proposal_for }
import ./main { play }

test "a stretch that's too long for the frame is only confirmed once there's room" with scenarios {
  play(() => {
    office = staffed_office()
    id = ask(office.priya, proposal_for(:russet, 1, 15))
    sign_in_turn(office, id, 1)
    expect sign(office.lena, id, :confirm) fails e
      and e.message == "Round 3's frame has 14 spare slots, and this stretch needs 15."
    approve_move(office, proposal_for(:quay, 1, 1), from: :riverside, to: :minster)
    sign(office.lena, id, :confirm)
  })
}

test "of two approvals at once that each need the last slots, one succeeds" with scenarios {
  play(() => {
    office = staffed_office()
    ids = [ask(office.priya, mill_lane(1, 10)), ask(office.priya, proposal_for(:kiln, 1, 10))]
    for id in ids { sign_in_turn(office, id, 2) }
    approvals = ids.map(id => Server.decisions.approve(seen_by(office.sam, id)))
    simulate(only: [], () => {
      replies = tasks.map_index(2, i => office.sam.post_call(approvals[i]))
      expect replies.count(reply => reply.status() == 200) == 1
      expect replies.count(reply => reply.contains("its figures have changed")) == 1
    })

    loser = ids.first_where(id => sheet_for(office.sam, id).turn is not none) else never
    expect sign(office.sam, loser, :approve) fails e and e.message.contains("has 4 spare slots")
    expect round_sizes(office, 31) == [68, 82, 68, 68]
  })
}

test "a signature isn't taken once another move has changed either round's figures" with scenarios {
  play(() => {
    office = staffed_office()
    seen = seen_by(office.tom, ask(office.priya, mill_lane()))
    (from, street) = each(
      (Round.orchards, Street.kiln),
      (Round.riverside, Street.quay),
      (Round.commons, Street.school),
    )

    approve_move(office, proposal_for(street, 2, 2), from: from, to: :minster)
    reply = office.tom.post_call(Server.decisions.agree(seen, at_the_start))
    expect if from is :commons {
      reply.status() == 200
    } else {
      reply.contains("figures have changed")
    }
  })
}

test "an approval changes both rounds once, even if the server crashes or its disk fails"
    with scenarios {
  play(() => {
    office = staffed_office()
    id = ask(office.priya, mill_lane())
    sign_in_turn(office, id, 2)
    same_call = office.sam.with_header("idempotency-key", "approval")
    approval = Server.decisions.approve(seen_by(office.sam, id))
    _ = simulate(() => same_call.post_call(approval))
    same_call.send(approval)
    expect round_sizes(office, 31) == [68, 80, 70, 68]
  })
}

test "a move isn't approved if the address that it was to follow has gone" with scenarios {
  play(() => {
    office = staffed_office()
    (id, unsigned) = (ask(office.priya, mill_lane(1, 6)), ask(office.priya, mill_lane(7, 12)))
    sign_in_turn(office, id, 2)
    approve_move(office, proposal_for(:bridge, 13, 14), from: :riverside, to: :minster)
    gone = "The stretch can't follow 14 Bridge Street, which won't be on Round 3 by then."
    expect sign(office.sam, id, :approve) fails e and e.message == gone
    expect sign_in_turn(office, unsigned, 1) fails e and e.message == gone
    expect sheet_for(office.sam, id).placement is none
  })
}

test "a move can't start before one that's approved for either of its rounds" with scenarios {
  play(() => {
    office = staffed_office()
    id = ask(office.priya, mill_lane(day: 15))
    sign_in_turn(office, id, 2)
    approve_move(office, proposal_for(:quay, 1, 2, day: 16), from: :riverside, to: :minster)
    expect sign(office.sam, id, :approve) fails e and e.message.contains("on March 16")
    expect sheet_for(office.priya, id).summary.task == :revise
    earlier = proposal_for(:quay, 3, 4, day: 15)
    expect ask(office.tom, earlier, from: :riverside, to: :commons) fails e
      and e.message.contains("on March 16")
  })
}

test "an approved move holds its addresses until it starts, and then keeps its figures"
    with scenarios {
  play(() => {
    office = staffed_office()
    id = ask(office.priya, mill_lane(day: 2))
    sign_in_turn(office, id)
    figures = sheet_for(office.lena, id).before
    expect ask(office.priya, mill_lane()) fails e and e.message.contains("isn't finished")
    expect approve_move(office, mill_lane(), from: :riverside, to: :minster) fails e
      and e.message.contains("isn't finished")

    wait(day)
    expect ask(office.priya, mill_lane()) fails e and e.message == "1 Mill Lane isn't on Round 2."
    approve_move(office, mill_lane(), from: :riverside, to: :minster)
    expect sheet_for(office.lena, id).before == figures
  })
}

test "a round keeps at least one address" {
  var db = State {}
  last_street = doors(:mill, 1, 12)
  db.editions.put(2, [
    edition.Edition { move_id: "m", starts_on: march(1), walk: last_street.addresses() },
  ])
  expect stretch_problem(db, :orchards, last_street)
    == "That would leave Round 2 with no addresses."
  expect stretch_problem(db, :orchards, doors(:mill, 1, 11)) is none
}
