import tasks
import server/scenarios { day, wait }
import ./decisions
import ./helpers/actions {
  Office, approve_abbey_road, approve_move, ask, record_labels, sheet_for, sign_in_turn,
  staffed_office,
}
import ./helpers/samples { mill_lane, proposal_for }
import ./main { play }
import ./requests

fn waiting(office: Office) -> List<Text> {
  listed = office.lena.send(Server.requests.list())
  listed.filter(it => it.task == :move_labels).map(it => it.id).sorted()
}

test "labels are recorded from three days before the start date, or on any later day"
    with scenarios {
  play(() => {
    office = staffed_office()
    approve_move(office, mill_lane(1, 4, day: 8))
    wait(day * 3 + 14h + 59m)
    expect waiting(office).is_empty()
    expect record_labels(office.lena, "2-3-01") fails e
      and e.message == "These labels can't be recorded until March 5."

    wait(each(1m, day * 15 + 1m))
    expect waiting(office) == ["2-3-01"]
    record_labels(office.lena, "2-3-01")
  })
}

test "labels wait for those of an earlier move on either round" with scenarios {
  play(() => {
    office = staffed_office()
    approve_abbey_road(office)
    approve_move(office, mill_lane(1, 4, day: 3))
    history = sheet_for(office.lena, "2-3-01").history
    expect waiting(office) == ["1-3-01"]
    expect record_labels(office.lena, "2-3-01") fails e
      and e.message == "The labels for 1-3-01 have to be moved and recorded first."
    expect sheet_for(office.lena, "2-3-01").history == history

    record_labels(office.lena, "1-3-01")
    expect waiting(office) == ["2-3-01"]
    record_labels(office.lena, "2-3-01")
  })
}

test "moves that share no round are recorded in any order" with scenarios {
  play(() => {
    office = staffed_office()
    approve_move(office, proposal_for(:high, 1, 2, day: 3), from: :commons, to: :minster)
    approve_move(office, mill_lane(1, 4, day: 3))
    expect waiting(office) == ["2-3-01", "4-1-01"]
    record_labels(office.lena, "2-3-01")
  })
}

test "a refusal gives the first day, and each earlier move once, in the order of their approvals"
    with scenarios {
  play(() => {
    office = staffed_office()
    last = ask(office.priya, mill_lane(5, 6, day: 8))
    approve_abbey_road(office)
    approve_move(office, mill_lane(1, 4, day: 3))
    sign_in_turn(office, last)
    expect record_labels(office.lena, last) fails e
      and e.message
        == "These labels can't be recorded until March 5. The labels for 1-3-01, 2-3-02 have to be moved and recorded first."
  })
}

test "of two records that are sent at once, the later move's is never saved first" with scenarios {
  play(() => {
    office = staffed_office()
    approve_abbey_road(office)
    approve_move(office, mill_lane(1, 4, day: 3))
    ids = ["2-3-01", "1-3-01"]
    simulate(only: [], () => {
      replies =
        tasks.map_index(2, i => office.lena.post_call(Server.decisions.record_labels(ids[i])))
      lines = ids.map(id => sheet_for(office.lena, id).history.last() else never)
      expect lines[1].deed is :moved_labels
      expect if replies[0].status() == 200 {
        lines[0].deed is :moved_labels and lines[0].at >= lines[1].at
      } else {
        replies[0].contains("labels for 1-3-01") and lines[0].deed == :signed(:approve)
      }
    })
  })
}
