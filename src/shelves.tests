// Recording shelves, and the room that they make.
import tasks
import time { Date }
import server/scenarios { TestClient, day, kill, move_clock, start, stored_rows, wait }
import ../share/frame
import ../share/town { doors }
import ./decisions { sign, sign_in_turn }
import ./main { play }
import ./move { Proposal, march, mill_lane }
import ./proposals { ask }
import ./requests { sheet_for }
import ./rounds
import ./sample { Office, staffed_office }

// Records a shelf of Round 3's frame, by its letter.
pub fn record_shelf(client: TestClient, letter: u8) {
  client.send(Server.rounds.record_shelf(:riverside, Int(letter) - 'A'))
}

fn slots_on(office: Office, date: Date?) -> List<Int> {
  office.tom.send(Server.rounds.plan(date)).rounds.map(it => frame.capacity(it.shelves))
}

pub fn russet_row(day_of_march: Int = 15) -> Proposal {
  Proposal { ..mill_lane(day: day_of_march), stretch: doors(:russet, 1, 16) }
}

test "a shelf makes room for a move at once, and only a sorting lead records one" with scenarios {
  play(() => {
    office = staffed_office()
    id = ask(office.priya, russet_row())
    sign_in_turn(office, id, 1)
    expect sign(office.lena, id, :confirm) fails e and e.message.contains("has 14 spare slots")
    for other in [office.tom, office.sam, office.admin] {
      expect record_shelf(other, 'G') fails e and e.kind is :forbidden
    }

    record_shelf(office.lena, 'G')
    kill()
    start([])
    expect slots_on(office, none) == [84, 96, 84, 72]
    expect slots_on(office, Date.of(2027, 2, 28)) == [84, 96, 72, 72]
    sign(office.lena, id, :confirm)
    sign(office.sam, id, :approve)
  })
}

test "shelves are recorded in order, each once, and up to ten" with scenarios {
  play(() => {
    office = staffed_office()
    for wrong in [Int.min_value(), -1, 5, 7, Int.max_value()] {
      expect office.lena.send(Server.rounds.record_shelf(:riverside, wrong)) fails e
        and e.message == "Round 3's next shelf is G."
    }

    for letter in "GHIJ".bytes { record_shelf(office.lena, letter) }
    saved = stored_rows("fittings")
    wait(1m)
    for letter in "GJ".bytes { record_shelf(office.lena, letter) }
    expect record_shelf(office.lena, 'K') fails e and e.message == "A frame has 10 shelves at most."
    expect slots_on(office, none) == [84, 96, 120, 72] and stored_rows("fittings") == saved
  })
}

test "four records of one shelf that are sent at once add it once" with scenarios {
  play(() => {
    office = staffed_office()
    simulate(only: [], () => {
      replies =
        tasks.map_index(4, _ => office.lena.post_call(Server.rounds.record_shelf(:riverside, 6)))
      expect replies.all(reply => reply.status() == 200)
    })

    expect slots_on(office, none)[2] == 84
  })
}

test "an approved move keeps the shelves that it had, and an open one gains the new shelf"
    with scenarios {
  play(() => {
    office = staffed_office()
    ids = [1, 2, 3].map(door => ask(office.priya, mill_lane(door, door)))
    sign_in_turn(office, ids[0])
    record_shelf(office.lena, 'G')
    sign_in_turn(office, ids[1])
    record_shelf(office.lena, 'H')
    expect ids.map(id => sheet_for(office.tom, id).shelves.receiver) == [6, 7, 8]
    expect ids.map(id => sheet_for(office.tom, id).shelves.giver) == [8, 8, 8]
    expect slots_on(office, march(15))[2] == 96
  })
}

test "a round isn't shown overfull if its shelf was recorded while the clock was fast"
    with scenarios {
  play(() => {
    office = staffed_office()
    move_clock(day * 4)
    record_shelf(office.lena, 'G')
    move_clock(-day * 4)
    sign_in_turn(office, ask(office.priya, russet_row(3)))
    expect [2, 3, 5].map(date => slots_on(office, march(date))[2]) == [72, 84, 84]
  })
}
