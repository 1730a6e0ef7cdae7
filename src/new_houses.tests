// Asking for new houses, and signing for them.
import tasks
import server/scenarios { TestClient, day, kill, start, stored_rows, wait }
import ../share/round { Round }
import ./decisions
import ./helpers/accounts { id_of, invited, signed_in }
import ./helpers/actions {
  approve_move, approve_russet_row, ask, ask_for_houses, give_round, revise, revising, round_sizes,
  seen_by, send_back, sheet_for, sign, sign_in_turn, staffed_office, withdraw,
}
import ./helpers/samples { at_the_start, mill_lane, proposal_for, water_lane }
import ./main { play }
import ./people
import ./proposals

with scenarios

test "new houses join their round on their start date, and survive a restart" {
  play(() => {
    office = staffed_office()
    expect ask_for_houses(office.admin, water_lane()) == "N-3-01"
    sign_in_turn(office, "N-3-01", 2)
    expect round_sizes(office, 8) == [68, 92, 58, 68]
    sign(office.sam, "N-3-01", :approve)
    kill()
    start([])
    expect round_sizes(office, 7) == [68, 92, 58, 68] and round_sizes(office, 8) == [68, 92, 66, 68]
  })
}

test "they can be handed over once they've started, with old numbers but not unbuilt ones" {
  play(() => {
    office = staffed_office()
    approve_russet_row(office)
    wait(day)
    expect ask(office.priya, proposal_for(:russet, 15, 18)) fails e
      and e.message.contains("in request N-2-01, which isn't finished")

    wait(day)
    expect ask(office.priya, proposal_for(:russet, 19, 21)) fails e
      and e.message == "21 Russet Row isn't on Round 2."
    approve_move(office, proposal_for(:russet, 15, 18, day: 8))
    expect round_sizes(office, 8) == [68, 92, 62, 68]
    expect ask_for_houses(office.admin, proposal_for(:russet, 18, 21)) fails e
      and e.message == "18 Russet Row is already an address."
  })
}

test "a number that's asked for, built or beyond the street's room is refused, with the reason" {
  play(() => {
    office = staffed_office()
    first = ask_for_houses(office.admin, water_lane())
    saved = stored_rows("moves")
    expect ask_for_houses(office.admin, proposal_for(:water, 8, 10), to: :minster) fails e
      and e.message.contains("in request N-3-01")
    expect ask_for_houses(office.admin, proposal_for(:russet, 16, 18), to: :minster) fails e
      and e.message == "16 Russet Row is already an address."
    call = Server.proposals.propose_houses(:minster, proposal_for(:russet, 28, 28))
    reply = office.admin.post(call.path, call.body.replace(`"last":28`, `"last":29`))
    expect reply.status() == 400 and reply.contains("room for 12 after its last original one")
    expect stored_rows("moves") == saved

    expect ask_for_houses(office.admin, proposal_for(:water, 11, 12), to: :minster) == "N-1-01"
    withdraw(office.sam, first)
    expect ask_for_houses(office.admin, proposal_for(:water, 8, 10), to: :minster) == "N-1-02"
    expect office.admin.send(call) == "N-1-03"
  })
}

test "only an admin asks for new houses, and only for a round that has a carrier" {
  play(() => {
    office = staffed_office()
    for other in [office.sam, office.lena, office.tom] {
      expect ask_for_houses(other, proposal_for(:corn, 1, 2)) fails e and e.kind is :forbidden
    }

    give_round(office.sam, :riverside, none)
    expect ask_for_houses(office.admin, proposal_for(:corn, 1, 2)) fails e
      and e.message.contains("Round 3 has no carrier")
    expect stored_rows("moves").is_empty()
  })
}

test "of four requests for one number that are sent at once, one is accepted" {
  play(() => {
    admin = staffed_office().admin
    simulate(only: [], () => {
      replies = tasks.map_index(4, i => {
        admin.post_call(
          Server.proposals.propose_houses(Round.all[i], proposal_for(:corn, i + 1, i + 5))
        )
      })

      expect replies.count(reply => reply.status() == 200) == 1
    })

    expect stored_rows("moves").size == 1
  })
}

test "only its author changes it, while still an admin, and never signs it" {
  play(() => {
    office = staffed_office()
    (id, fewer) = (ask_for_houses(office.admin, water_lane()), proposal_for(:water, 1, 6, day: 8))
    sign_in_turn(office, id, 2)
    revise(office.admin, id, water_lane(), fewer)
    expect sheet_for(office.tom, id).signatures.is_empty()

    (second_admin, _) = invited("ann", :admin)
    change = Server.proposals.revise(id, revising(fewer, water_lane()))
    for other in [copy office.tom, copy second_admin] {
      expect other.send(change) fails e
        and e.message == "Only the admin who made this request can change it."
    }

    send_back(office.tom, id, "Not built yet")
    expect sheet_for(office.admin, id).summary.task == :revise
    revise(office.admin, id, fewer, fewer)
    sign_in_turn(office, id, 2)

    second_admin.send(Server.people.set_role(id_of(second_admin, "admin"), :supervisor))
    author = signed_in("admin")
    expect author.send(change) fails e and e.kind is :forbidden
    expect sign(author, id, :approve) fails e and e.message.contains("your own request")
    sign(office.sam, id, :approve)
  })
}

test "any admin or supervisor withdraws it, and nobody else" {
  play(() => {
    office = staffed_office()
    id = ask_for_houses(office.admin, water_lane())
    withdrawal = Server.decisions.withdraw(seen_by(office.sam, id))
    for other in [office.tom, office.lena] {
      expect other.send(withdrawal) fails e
        and e.message == "Only an admin or a supervisor can withdraw this request."
    }

    expect office.priya.send(withdrawal) fails e and e.kind is :not_found
    each(office.admin, office.sam, invited("ann", :admin).0).send(withdrawal)
    expect sheet_for(office.tom, id).summary.stage is :withdrawn
  })
}

test "approved houses hold up earlier moves on their own round, and on no other" {
  play(() => {
    office = staffed_office()
    id = ask_for_houses(office.admin, proposal_for(:water, 1, 1))
    sign_in_turn(office, id, placement: at_the_start)
    expect ask_for_houses(office.admin, proposal_for(:water, 2, 3, day: 14)) fails e
      and e.message
        == "An approved move changes Round 3 on March 15, so this one can't start before then."
    expect ask(office.priya, mill_lane(day: 14)) fails e
      and e.message
        == "An approved move changes one of these rounds on March 15, so this one can't start before then."
    expect ask_for_houses(office.admin, proposal_for(:water, 2, 3)) == "N-3-02"
    expect ask_for_houses(office.admin, proposal_for(:water, 4, 5, day: 14), to: :minster)
      == "N-1-01"
  })
}
