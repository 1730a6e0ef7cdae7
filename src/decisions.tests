import server/scenarios { TestClient, day, kill, start, wait }
import ../share/helpers { door }
import ../share/round { Round }
import ../share/town { Address }
import ./helpers/accounts { signed_in }
import ./helpers/actions {
  Office, ask, give_round, revise, revising, seen_by, sheet_for, sign, sign_in_turn, staffed_office,
}
import ./helpers/samples { at_the_start, invisible_texts, march, mill_lane }
import ./main { play }
import ./people
import ./proposals
import ./rounds

fn rounds_with(client: TestClient, address: Address, date: Int?) -> List<Round> {
  plan = client.send(Server.rounds.plan(date.map(it => march(it))))
  plan.rounds.filter(it => it.walk.has(address)).map(it => it.round)
}

fn carrier_id(office: Office, round: Round) -> Text {
  office.sam.send(Server.rounds.plan(none)).rounds[Int(round)].carrier?.id else never
}

test "an approved stretch changes rounds on its start date, and survives a restart" with scenarios {
  play(() => {
    office = staffed_office()
    id = ask(office.priya, mill_lane(3, 12, day: 3))
    sign_in_turn(office, id, 2)
    expect rounds_with(office.owen, door(:mill, 3), 3) == [:orchards]
    sign(office.sam, id, :approve)
    kill()
    start([])
    expect rounds_with(office.owen, door(:mill, 3), none) == [:orchards]

    wait(day * 2)
    expect rounds_with(office.owen, door(:mill, 3), none) == [:riverside]
    expect rounds_with(office.owen, door(:mill, 3), 2) == [:orchards]
    expect rounds_with(office.owen, door(:mill, 2), none) == [:orchards]
    expect sheet_for(office.tom, id).summary.stage is :started
  })
}

test "every signature but the next, from anyone but its signer, is refused" with scenarios {
  play(() => {
    office = staffed_office()
    id = ask(office.priya, mill_lane())
    everyone = [office.tom, office.lena, office.sam, office.priya, office.admin]
    for turn, due in Step.all {
      seen = seen_by(office.sam, id)
      for position, client in everyone {
        for step in Step.all.filter(it => (position, it) != (turn, due)) {
          expect sign(client, id, step) fails e and e.kind is :forbidden
        }

        if position != turn {
          expect client.send(Server.decisions.send_back(seen, "No")) fails e
            and e.kind is :forbidden
        }
      }

      expect office.owen.send(Server.decisions.agree(seen, at_the_start)) fails e
        and e.kind is :not_found
      sign(everyone[turn], id, due)
    }
  })
}

test "a new round or job doesn't let anyone sign their own request, or sign twice" with scenarios {
  play(() => {
    office = staffed_office()
    (priya_id, tom_id) = (carrier_id(office, :orchards), carrier_id(office, :riverside))
    (first, second) = (ask(office.priya, mill_lane(1, 6)), ask(office.priya, mill_lane(7, 12)))
    sign_in_turn(office, second, 2)
    give_round(office.sam, :riverside, priya_id)
    expect sign(office.priya, first, :agree) fails e and e.message.contains("your own request")

    for id in [priya_id, tom_id] { office.admin.send(Server.people.set_role(id, :supervisor)) }
    expect sign(signed_in("priya"), second, :approve) fails e
      and e.message.contains("your own request")
    expect sign(signed_in("tom"), second, :approve) fails e and e.message.contains("already signed")
  })
}

test "a signature isn't taken for a request that has changed since it was seen" with scenarios {
  play(() => {
    office = staffed_office()
    id = ask(office.priya, mill_lane(1, 2))
    seen = seen_by(office.tom, id)
    revise(office.priya, id, mill_lane(1, 2), mill_lane())
    expect office.tom.send(Server.decisions.agree(seen, at_the_start)) fails e
      and e.message.contains("changed since you saw")
  })
}

test "no decision is taken on a request whose note has changed since it was seen" with scenarios {
  play(() => {
    (office, signatures) = (staffed_office(), each(0..3))
    id = ask(office.priya, mill_lane())
    sign_in_turn(office, id, signatures)
    (signer, seen) = ([office.tom, office.lena, office.sam][signatures], seen_by(office.sam, id))
    with_note = mill_lane(note: "Dog at 4")
    revise(office.priya, id, mill_lane(), with_note)
    signings = [
      Server.decisions.agree(seen, at_the_start),
      Server.decisions.confirm(seen),
      Server.decisions.approve(seen),
    ]
    for reply in [
      signer.post_call(signings[signatures]),
      signer.post_call(Server.decisions.send_back(seen, "No")),
      office.sam.post_call(Server.decisions.withdraw(seen)),
    ] {
      expect reply.contains("changed since you saw")
    }
  })
}

test "a request can't be approved once its date has come, but can be sent back" with scenarios {
  play(() => {
    office = staffed_office()
    id = ask(office.priya, mill_lane(day: 2))
    sign_in_turn(office, id, 2)
    wait(day)
    expect sign(office.sam, id, :approve) fails e
      and e.message == "The start date has to be after today."
    actions.send_back(office.sam, id, "Too late")
    expect sheet_for(office.priya, id).signatures.is_empty()
    expect ask(office.priya, mill_lane()) fails e and e.message.contains("isn't finished")
  })
}

test "a reason has to have something to read, in any script" with scenarios {
  play(() => {
    office = staffed_office()
    id = ask(office.priya, mill_lane())
    call = Server.decisions.send_back(seen_by(office.tom, id), "REASON")
    for reason in invisible_texts + ["x".repeat(501)] {
      reply = office.tom.post(call.path, call.body.replace("REASON", reason))
      expect reply.status() == 400 and reply.contains("Give a reason")
    }

    readable = each("?", "遠い", "\u{200f}بعيد", "👎")
    expect office.tom.post(call.path, call.body.replace("REASON", readable)).status() == 200
  })
}

test "only its author changes a request, and withdrawing it frees its addresses" with scenarios {
  play(() => {
    office = staffed_office()
    id = ask(office.priya, mill_lane())
    revision = Server.proposals.revise(id, revising(mill_lane(), mill_lane(day: 20)))
    withdrawal = Server.decisions.withdraw(seen_by(office.sam, id))
    expect office.sam.send(revision) fails e and e.kind is :forbidden
    for other in [office.tom, office.lena, office.admin] {
      expect other.send(revision) fails e and e.kind is :forbidden
      expect other.send(withdrawal) fails e and e.kind is :forbidden
    }

    each(office.priya, office.sam).send(withdrawal)
    expect sign(office.tom, id, :agree) fails e and e.message == "This request has been withdrawn."
    expect office.priya.send(revision) fails e and e.kind is :forbidden
    expect ask(office.priya, mill_lane()) == "2-3-02"
  })
}

test "an approved move is final, and only a sorting lead records its labels, once" with scenarios {
  play(() => {
    office = staffed_office()
    id = ask(office.priya, mill_lane(day: 4))
    recording = Server.decisions.record_labels(id)
    expect office.lena.send(recording) fails e
      and e.message.contains("until the request is approved")
    sign_in_turn(office, id)
    expect actions.withdraw(office.priya, id) fails e
      and e.message == "This request has already been approved."
    expect revise(office.priya, id, mill_lane(day: 4), mill_lane(2)) fails e
      and e.kind is :forbidden
    for other in [office.priya, office.tom, office.sam] {
      expect other.send(recording) fails e and e.kind is :forbidden
    }

    office.lena.send(recording)
    expect office.lena.send(recording) fails e
      and e.message == "The labels have already been moved."
  })
}
