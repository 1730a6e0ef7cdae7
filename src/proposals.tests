import tasks
import server/scenarios { TestClient, kill, start, stored_rows }
import ./helpers/actions { ask, give_round, staffed_office }
import ./helpers/samples { march, mill_lane, proposal_for }
import ./main { play }

test "only a round's carrier can offer its addresses, and only to someone else" with scenarios {
  play(() => {
    office = staffed_office()
    for other in [office.tom, office.lena, office.sam, office.admin] {
      expect ask(other, mill_lane()) fails e and e.kind is :forbidden
    }

    expect ask(office.priya, proposal_for(:abbey, 1, 2)) fails e
      and e.message == "1 Abbey Road isn't on Round 2."
    expect ask(office.priya, mill_lane(), to: :orchards) fails e
      and e.message == "Choose a round that someone else walks."
    give_round(office.sam, :riverside, none)
    expect ask(office.priya, mill_lane()) fails e and e.message.contains("Round 3 has no carrier")
    expect stored_rows("moves").is_empty()
  })
}

test "a stretch that doesn't exist is refused" with scenarios {
  play(() => {
    priya = staffed_office().priya
    call = Server.proposals.propose(:orchards, :riverside, mill_lane(5, 12))
    for last in ["4", "13", "-1"] {
      expect priya.post(call.path, call.body.replace(`"last":12`, "\"last\":{last}")).status()
        == 400
    }

    expect stored_rows("moves").is_empty()
  })
}

test "a move starts between tomorrow and 90 days from now" with scenarios {
  play(() => {
    priya = staffed_office().priya
    for days in [-400, 0, 91, 900_000] {
      expect ask(priya, Proposal {
        ..mill_lane(),
        starts_on: calendar.days_after(march(1), days),
      }) fails e and e.message.starts_with("The start date has to be")
    }

    expect ask(priya, mill_lane(1, 2, day: 2)) == "2-3-01"
    expect ask(priya, Proposal { ..mill_lane(3, 4), starts_on: calendar.days_after(march(1), 90) })
      == "2-3-02"
  })
}

test "a new or changed request that overlaps another is refused, and neither is altered"
    with scenarios {
  play(() => {
    priya = staffed_office().priya
    (_, second) = (ask(priya, mill_lane(1, 6)), ask(priya, mill_lane(7, 12)))
    saved = stored_rows("moves")
    expect ask(priya, mill_lane(6, 6, day: 30), to: :minster) fails e
      and e.message.contains("in request 2-3-01, which isn't finished")
    expect actions.revise(priya, second, mill_lane(7, 12), mill_lane(6, 12)) fails e
      and e.message.contains("in request 2-3-01")
    expect saved.size == 2 and stored_rows("moves") == saved
  })
}

test "of four overlapping requests that are sent at once, one is accepted" with scenarios {
  play(() => {
    priya = staffed_office().priya
    simulate(only: [], () => {
      replies = tasks.map_index(
        4,
        i => priya.post_call(
          Server.proposals.propose(:orchards, :riverside, mill_lane(i + 1, i + 5))
        ),
      )
      expect replies.count(reply => reply.status() == 200) == 1
    })

    expect stored_rows("moves").size == 1
  })
}

test "a request whose reply was lost is made once, even across a restart" with scenarios {
  play(() => {
    same_call = staffed_office().priya.with_header("idempotency-key", "first-request")
    id = ask(same_call, mill_lane())
    kill()
    start([])
    expect ask(same_call, mill_lane()) == id and stored_rows("moves").size == 1
  })
}
