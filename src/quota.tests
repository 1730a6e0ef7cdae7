import server/scenarios { day, wait }
import ../share/proposal { Proposal }
import ../share/walk { opening_walk }
import ./helpers/actions {
  ask, record_labels, record_shelf, revise, sign_in_turn, staffed_office, take_off_shelf, withdraw,
}
import ./helpers/samples { march, mill_lane, proposal_for }
import ./main { play }
import ./requests

with scenarios

fn draft(number: Int) -> Proposal { mill_lane(day: 4, note: "Draft {number}") }

test "a request with 100 lines of history can't be changed, but can still be finished" {
  play(() => {
    office = staffed_office()
    id = ask(office.priya, draft(1))
    for number in 2..=100 { revise(office.priya, id, draft(number - 1), draft(number)) }
    expect revise(office.priya, id, draft(100), draft(101)) fails e
      and e.message.contains("changed too many times")
    if each(true, false) {
      sign_in_turn(office, id)
      record_labels(office.lena, id)
    } else {
      withdraw(office.priya, id)
      expect ask(office.priya, draft(101)) == "2-3-02"
    }
  })
}

test "a carrier who has done 300 things in a day can only finish requests until the next" {
  set_time_limit(120s)
  play(() => {
    office = staffed_office()
    for _ in 0..149 { withdraw(office.priya, ask(office.priya, mill_lane())) }
    (first, second) = (ask(office.priya, mill_lane(1, 1)), ask(office.priya, mill_lane(2, 2)))
    wait(23h)
    expect ask(office.priya, mill_lane(3, 3)) fails e and e.message.contains("24 hours")
    expect revise(office.priya, first, mill_lane(1, 1), mill_lane(3, 3)) fails e
      and e.message.contains("24 hours")
    withdraw(office.priya, second)

    // Nobody else is held up, even on her requests.
    sign_in_turn(office, first)
    toms = proposal_for(:quay, 1, 2)
    expect ask(office.tom, toms, from: :riverside, to: :minster) == "3-1-01"

    wait(61m)
    expect ask(office.priya, mill_lane(3, 3)) == "2-3-152"
  })
}

test "in one day, the longest round can offer each door by itself, change each and withdraw each" {
  set_time_limit(120s)
  play(() => {
    office = staffed_office()
    for door in opening_walk(:orchards) {
      proposal = proposal_for(door.street, door.number, door.number)
      id = ask(office.priya, proposal)
      revise(office.priya, id, proposal, Proposal { ..proposal, starts_on: march(16) })
      withdraw(office.priya, id)
    }

    expect office.priya.send(Server.requests.list()).size == 92
  })
}

test "after 300 records of shelves in 24 hours, a sorting lead can fit one but not take one off" {
  set_time_limit(2m)
  play(() => {
    office = staffed_office()
    for _ in 0..150 {
      record_shelf(office.lena, 'G')
      take_off_shelf(office.lena, 'G')
    }

    take_off_shelf(office.lena, 'G')  // It has already gone, so this saves nothing.
    record_shelf(office.lena, 'G')
    expect take_off_shelf(office.lena, 'G') fails e and e.message.contains("last 24 hours")
    wait(day)
    take_off_shelf(office.lena, 'G')
  })
}
