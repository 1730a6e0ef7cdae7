// Fitting shelves and taking them off, and the room that a frame then has.
import tasks
import time { Date }
import server/scenarios { TestClient, day, kill, move_clock, start, stored_rows, wait }
import ../share/frame
import ./decisions
import ../share/handover { MoveRounds }
import ./helpers/actions {
  Office, approve_move, ask, record_labels, record_shelf, seen_by, sheet_for, sign, sign_in_turn,
  staffed_office, take_off_shelf,
}
import ./helpers/samples { march, mill_lane, proposal_for }
import ./main { play }
import ./rounds

fn slots_on(office: Office, date: Date?) -> List<Int> {
  office.tom.send(Server.rounds.plan(date)).rounds.map(it => frame.capacity(it.shelves))
}

fn rounds_drawn(office: Office, id: Str) -> MoveRounds {
  sheet_for(office.tom, id).before else never
}

test "a shelf makes room for a move at once, and only a sorting lead records one" with scenarios {
  play(() => {
    office = staffed_office()
    id = ask(office.priya, proposal_for(:russet, 1, 16))
    sign_in_turn(office, id, 1)
    expect sign(office.lena, id, :confirm) fails e and e.message.contains("has 14 spare slots")
    for other in [office.tom, office.sam, office.admin] {
      expect record_shelf(other, 'G') fails e and e.kind is :forbidden
    }

    record_shelf(office.lena, 'G')
    kill()
    start([])
    expect slots_on(office, none) == [84, 96, 84, 72]
    expect slots_on(office, Date.of(2027, 2, 28)) == [84, 96, 72, 72]
    sign(office.lena, id, :confirm)
    sign(office.sam, id, :approve)
  })
}

test "shelves are recorded in order, each once, and up to ten" with scenarios {
  play(() => {
    office = staffed_office()
    for wrong in [Int.min_value(), -1, 5, 7, Int.max_value()] {
      expect office.lena.send(Server.rounds.record_shelf(:riverside, wrong)) fails e
        and e.message == "Round 3's next shelf is G."
    }

    for letter in "GHIJ".bytes { record_shelf(office.lena, letter) }
    saved = stored_rows("fittings")
    wait(1m)
    for letter in "GJ".bytes { record_shelf(office.lena, letter) }
    expect record_shelf(office.lena, 'K') fails e and e.message == "A frame has 10 shelves at most."
    expect slots_on(office, none) == [84, 96, 120, 72] and stored_rows("fittings") == saved
  })
}

test "four records of one shelf that are sent at once add it once" with scenarios {
  play(() => {
    office = staffed_office()
    simulate(only: [], () => {
      replies =
        tasks.map_index(4, _ => office.lena.post_call(Server.rounds.record_shelf(:riverside, 6)))
      expect replies.all(reply => reply.status() == 200)
    })

    expect slots_on(office, none)[2] == 84
  })
}

test "an approved move keeps the shelves that it had, and an open one gains the new shelf"
    with scenarios {
  play(() => {
    office = staffed_office()
    ids = [1, 2, 3].map(door => ask(office.priya, mill_lane(door, door)))
    sign_in_turn(office, ids[0])
    record_shelf(office.lena, 'G')
    sign_in_turn(office, ids[1])
    record_shelf(office.lena, 'H')
    expect ids.map(id => rounds_drawn(office, id).receiver.shelves) == [6, 7, 8]
    expect ids.map(id => rounds_drawn(office, id).giver?.shelves else never) == [8, 8, 8]
    expect slots_on(office, march(15))[2] == 96
  })
}

test "a round isn't shown overfull if its shelf was recorded while the clock was fast"
    with scenarios {
  play(() => {
    office = staffed_office()
    move_clock(day * 4)
    record_shelf(office.lena, 'G')
    move_clock(-day * 4)
    approve_move(office, proposal_for(:russet, 1, 16, day: 3))
    expect [2, 3, 5].map(date => slots_on(office, march(date))[2]) == [72, 84, 84]
  })
}

// ## Taking a shelf off

// Round 3's slots on each of these days of March.
fn riverside_slots(office: Office, days: [Int]) -> List<Int> {
  days.map(it => slots_on(office, march(it))[2])
}

fn is_refused(office: Office, letter: u8, reason: Str) -> Bool {
  saved = stored_rows("fittings")
  take_off_shelf(office.lena, letter) catch e {
    return e.message == reason and stored_rows("fittings") == saved
  }

  false
}

// Tom hands the last two doors of Russet Row back to Priya, which leaves him with 72.
fn hand_two_back(office: Office, date: Int) {
  approve_move(office, proposal_for(:russet, 15, 16, day: date), from: :riverside, to: :orchards)
}

test "only a sorting lead takes a shelf off, and only an added one at the bottom" with scenarios {
  play(() => {
    office = staffed_office()
    original = "Only an added shelf can be taken off, and not one that the frame began with."
    expect is_refused(office, 'F', original)
    expect is_refused(office, 'G', "Round 3's bottom shelf is F.")
    for letter in "GH".bytes { record_shelf(office.lena, letter) }
    for other in [office.tom, office.sam, office.admin] {
      expect take_off_shelf(other, 'H') fails e and e.kind is :forbidden
    }

    for letter in "GI".bytes {
      expect is_refused(office, letter, "Round 3's bottom shelf is H.")
    }

    for wrong in [Int.min_value(), -1, Int.max_value()] {
      expect office.lena.send(Server.rounds.take_off_shelf(:riverside, wrong)) fails e
        and e.kind is :invalid
    }

    expect slots_on(office, none) == [84, 96, 96, 72]
    for letter in "HG".bytes { take_off_shelf(office.lena, letter) }
    saved = stored_rows("fittings")
    for letter in "GH".bytes { take_off_shelf(office.lena, letter) }
    expect saved.size == 1 and stored_rows("fittings") == saved
    expect is_refused(office, 'F', original) and slots_on(office, none) == [84, 96, 72, 72]
  })
}

test "four removals of one shelf that are sent at once take it off once" with scenarios {
  play(() => {
    office = staffed_office()
    for letter in "GH".bytes { record_shelf(office.lena, letter) }
    simulate(only: [], () => {
      replies =
        tasks.map_index(4, _ => office.lena.post_call(Server.rounds.take_off_shelf(:riverside, 7)))
      expect replies.all(reply => reply.status() == 200)
    })

    expect slots_on(office, none)[2] == 84
  })
}

test "of a removal and an approval that needs the shelf, sent at once, one is refused"
    with scenarios {
  play(() => {
    office = staffed_office()
    record_shelf(office.lena, 'G')
    id = ask(office.priya, proposal_for(:russet, 1, 16))
    sign_in_turn(office, id, 2)
    approval = Server.decisions.approve(seen_by(office.sam, id))
    removal = Server.rounds.take_off_shelf(:riverside, 6)
    simulate(only: [], () => {
      statuses = tasks.map_index(2, i => {
        if i == 0 {
          office.sam.post_call(approval).status()
        } else {
          office.lena.post_call(removal).status()
        }
      })

      plan = office.tom.send(Server.rounds.plan(march(15))).rounds[2]
      expect statuses.sorted() == [200, 400]
      expect (plan.walk.size, plan.shelves) == if statuses[0] == 200 { (74, 7) } else { (58, 6) }
    })
  })
}

test "a shelf stays while a move needs it, the round uses it, or labels may be on it"
    with scenarios {
  play(() => {
    office = staffed_office()
    record_shelf(office.lena, 'G')
    approve_move(office, proposal_for(:russet, 1, 16, day: 2))
    expect is_refused(
      office,
      'G',
      "Shelf G is needed from March 2, when 2-3-01 leaves Round 3 with 74 addresses.",
    )
    wait(day)
    hand_two_back(office, 3)
    expect is_refused(office, 'G', "Shelf G isn't empty, since Round 3 has 74 addresses.")
    wait(day)
    for id in ["2-3-01", "3-2-01"] {
      expect is_refused(
        office,
        'G',
        "Shelf G is needed until the labels for {id} have been moved and recorded.",
      )
      record_labels(office.lena, id)
    }

    take_off_shelf(office.lena, 'G')
    expect riverside_slots(office, [1, 2, 3, 4]) == [84, 84, 72, 72]
  })
}

test "a shelf that no move reaches can go before they start, and they keep it in their figures"
    with scenarios {
  play(() => {
    office = staffed_office()
    record_shelf(office.lena, 'G')
    ids = [1, 2, 3].map(door => ask(office.priya, mill_lane(door, door)))
    sign_in_turn(office, ids[0])
    take_off_shelf(office.lena, 'G')
    sign_in_turn(office, ids[1])
    expect riverside_slots(office, [1, 15]) == [72, 72]
    for letter in "GH".bytes { record_shelf(office.lena, letter) }
    expect ids.map(id => rounds_drawn(office, id).receiver.shelves) == [7, 6, 8]
  })
}

test "an open request that loses its room keeps its signatures, and waits for a shelf"
    with scenarios {
  play(() => {
    office = staffed_office()
    record_shelf(office.lena, 'G')
    id = ask(office.priya, proposal_for(:russet, 1, 16))
    sign_in_turn(office, id, 2)
    take_off_shelf(office.lena, 'G')
    expect sheet_for(office.sam, id).signatures.size == 2
    expect sign(office.sam, id, :approve) fails e and e.message.contains("has 14 spare slots")
    record_shelf(office.lena, 'G')
    sign(office.sam, id, :approve)
  })
}

test "a shelf that was fitted while the clock was fast can be taken off and fitted again"
    with scenarios {
  play(() => {
    office = staffed_office()
    move_clock(day * 4)
    record_shelf(office.lena, 'G')
    move_clock(-day * 4)
    take_off_shelf(office.lena, 'G')
    expect riverside_slots(office, [1, 4, 5]) == [72, 72, 72]
    record_shelf(office.lena, 'G')
    expect riverside_slots(office, [1, 4, 5]) == [84, 84, 84]
  })
}

test "a round isn't shown overfull if shelves were taken off while the clock was fast"
    with scenarios {
  play(() => {
    office = staffed_office()
    for letter in "GH".bytes { record_shelf(office.lena, letter) }
    approve_move(office, proposal_for(:russet, 1, 16, day: 2))
    move_clock(day * 2)
    hand_two_back(office, 4)
    move_clock(day * 2)
    for id in ["2-3-01", "3-2-01"] { record_labels(office.lena, id) }
    for letter in "HG".bytes { take_off_shelf(office.lena, letter) }
    move_clock(-day * 4)
    record_shelf(office.lena, 'G')
    expect riverside_slots(office, [1, 2, 4, 5]) == [96, 96, 96, 84]
    expect is_refused(
      office,
      'G',
      "Shelf G is needed from March 2, when 2-3-01 leaves Round 3 with 74 addresses.",
    )
  })
}
