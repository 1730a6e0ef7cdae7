import calls { Seen }
import server/access_test { Customer }
import server/scenarios { Reply, TestClient, anonymous, day, move_clock }
import server/two_worlds
import ../share/handover { Placement }
import ../share/proposal { Proposal }
import ../share/round { Round }
import ../share/town { Street }
import ../share/walk { opening_walk }
import ./decisions
import ./helpers/accounts { id_of, invited, signed_in }
import ./helpers/actions {
  Office, approve_abbey_road, approve_move, ask, ask_for_houses, give_round, record_labels, revise,
  revising, seen_by, send_back, sheet_for, sign, sign_in_turn, staffed_office, withdraw,
}
import ./helpers/samples { at_the_start, march, mill_lane, proposal_for, signed_move, water_lane }
import ./main { play }
import ./people
import ./proposals
import ./requests { Version, version_of }
import ./rounds
import ./state { State }

const shared_routes: List<access_test.Exception> = [
  :shared("/_calls/account/join"),
  :shared("/_calls/reset/*"),
  :shared("/_calls/rounds/plan"),
  :shared_input("/_calls/proposals/propose", "to"),  // A stretch may be offered to any round.

  // These name every round's carrier. The tests below show that they reveal no request.
  :shared_reply("/_calls/proposals/choices /_calls/proposals/choices_to_revise"),
]

// This fails if a user can see or change what's another's, or use what's only for staff. It finds
// each export by itself, and skips those that are listed as shared.
test "each route keeps users apart" with scenarios {
  set_time_limit(5m)
  access_test.run(play_with_carriers, set_up_users, shared_routes)
}

// The test above gives up on proposals/choices, since it replays one customer's second round for
// the other, who doesn't walk it. This one reaches that route.
test "each route keeps users apart, where a customer is just the giving carrier" with scenarios {
  set_time_limit(5m)
  for_receivers =
    access_test.Exception.untested("/_calls/decisions/agree /_calls/decisions/send_back")
  access_test.run(play_with_carriers, set_up_giver, shared_routes + [for_receivers])
}

test "only a round's carrier gets its choices, which show only the holds that they may see"
    with scenarios {
  play(() => {
    office = staffed_office()
    id = ask(office.priya, mill_lane())
    everyone = [
      office.owen,
      office.priya,
      office.tom,
      office.marta,
      office.lena,
      office.sam,
      office.admin,
    ]
    for round in Round.all {
      call = Server.proposals.choices(round)
      held: List<Text> = if round is :orchards | :riverside { [id] } else { [] }
      expect anonymous().send(call) fails e and e.kind is :signed_out
      for position, client in everyone {
        if position == Int(round) {
          expect client.send(call).holds.map(it => it.id) == held
        } else {
          expect client.send(call) fails e and e.kind is :forbidden
        }
      }
    }
  })
}

// The access test tries these too, but it still passes if a change to its set-up stops it.
test "no carrier can confirm or approve, whether or not the request touches their round"
    with scenarios {
  play(() => {
    office = staffed_office()
    id = ask(office.priya, mill_lane())
    sign_in_turn(office, id, 1)
    for i, signer in [office.lena, office.sam] {
      seen = seen_by(signer, id)
      call = [Server.decisions.confirm(seen), Server.decisions.approve(seen)][i]
      for name in ["priya", "tom"] {
        expect signed_in(name).send(call) fails e and e.kind is :forbidden
      }

      for name in ["owen", "marta"] {
        expect signed_in(name).send(call) fails e and e.kind is :not_found
      }

      signer.send(call)
    }
  })
}

test "a supervisor who has left can't see or sign a request that they had open" with scenarios {
  play(() => {
    office = staffed_office()
    id = ask(office.priya, mill_lane())
    sign_in_turn(office, id, 2)
    seen = seen_by(office.sam, id)
    office.admin.send(Server.people.set_disabled(id_of(office.admin, "sam"), true))
    expect sheet_for(office.sam, id) fails e and e.kind is :signed_out
    expect office.sam.send(Server.decisions.approve(seen)) fails e and e.kind is :signed_out
  })
}

// `access_test` lets a `:shared` route send anything. This test plays a scene twice, changing only
// a secret, and fails if any route then sends an outsider something different.
test "only staff can tell what a member's email address is" with scenarios {
  set_time_limit(5m)
  two_worlds.run(play, worlds => {
    (admin, (bo, _)) = (signed_in("admin"), invited("bo"))
    _ = worlds.secretly_either(
      owner: admin,
      outsiders: [bo, anonymous()],
      () => admin.post_call(Server.people.invite("Ann", "ann@example.com", :carrier)),
      () => admin.post_call(Server.people.invite("Ann", "amy@example.com", :carrier)),
    )
  })
}

type Progress = asked | changed | agreed | confirmed | sent_back | withdrawn

// Takes Priya's request to Tom as far as `progress`, and returns the reply that has its id.
fn ask_and_reach(office: Office, progress: Progress) -> Reply {
  reply = office.priya.post_call(Server.proposals.propose(:orchards, :riverside, mill_lane()))
  id = "2-3-01"
  sign_in_turn(office, id, match progress {
    :asked => 0
    :agreed => 1
    else => 2
  })

  match progress {
    :asked | :agreed | :confirmed => {}
    :changed => revise(office.priya, id, mill_lane(), mill_lane(day: 20))
    :sent_back => send_back(office.sam, id, "Too far")
    :withdrawn => withdraw(office.priya, id)
  }

  reply
}

// Owen guesses the id and the addresses of Priya's request. Then he offers Tom a stretch that would
// fill his frame, which would show whether any slots or dates were being kept for hers.
fn pry(office: Office) {
  for events in 1..=4 {
    seen = Seen.of(Version { ..version_of(State {}, "2-3-01", signed_move(0)), events })
    for decision in [
      Server.decisions.agree(seen, at_the_start),
      Server.decisions.confirm(seen),
      Server.decisions.approve(seen),
      Server.decisions.send_back(seen, "No"),
      Server.decisions.withdraw(seen),
    ] {
      _ = office.owen.post_call(decision)
    }
  }

  own = proposal_for(:abbey, 1, 14)
  _ = office.owen.post_call(Server.decisions.record_labels("2-3-01"))
  _ = office.owen.post_call(Server.proposals.revise("2-3-01", revising(mill_lane(), own)))
  id = ask(office.owen, own, from: :minster)
  _ = office.owen.send(Server.proposals.choices(:minster))
  _ = office.owen.send(Server.proposals.choices_to_revise(id))
  _ = office.owen.post_call(Server.proposals.revise(id, revising(own, mill_lane())))
  _ = office.owen.post_call(Server.proposals.propose(:minster, :riverside, mill_lane()))
  _ = office.owen.post_call(Server.proposals.propose(:orchards, :riverside, mill_lane()))
  _ = office.owen.post_call(Server.proposals.propose_houses(:minster, water_lane()))
  sign(office.tom, id, :agree)
  _ = sheet_for(office.owen, id)
}

test "a carrier can't tell that two others have a request, at any stage short of approval"
    with scenarios {
  set_time_limit(5m)
  progress = each(Progress.all)
  two_worlds.run(play, worlds => {
    office = staffed_office()
    _ = worlds.secretly(
      owner: office.priya,
      outsiders: [office.owen, anonymous()],
      () => ask_and_reach(office, progress),
    )

    pry(office)
  })
}

// Hands these stretches to Tom, each at the start of his walk.
fn hand_over_all(office: Office, proposals: [Proposal]) -> Reply {
  for proposal in proposals {
    sign_in_turn(office, ask(office.priya, proposal), placement: at_the_start)
  }

  office.priya.post_call(Server.requests.list())
}

test "a carrier sees where two others' addresses have gone, and nothing of how" with scenarios {
  set_time_limit(5m)
  two_worlds.run(play, worlds => {
    office = staffed_office()
    _ = worlds.secretly_either(
      owner: office.priya,
      outsiders: [office.owen, anonymous()],
      () => hand_over_all(office, [mill_lane(note: "Bad knee")]),
      () => hand_over_all(office, [mill_lane(7, 12), mill_lane(1, 6)]),
    )

    pry(office)
  })
}

test "nothing that a carrier is sent names a hidden move whose labels come before hers"
    with scenarios {
  play(() => {
    office = staffed_office()
    approve_abbey_road(office)
    approve_move(office, mill_lane(1, 4, day: 3))
    for reply in [
      office.priya.post_call(Server.requests.sheet("2-3-01")),
      office.priya.post_call(Server.requests.list()),
      office.priya.post_call(Server.proposals.choices(:orchards)),
      office.priya.post_call(Server.decisions.record_labels("2-3-01")),
    ] {
      expect not reply.contains("1-3-01")
    }
  })
}

// Takes the admin's request for new houses on Tom's round as far as `progress`.
fn ask_for_houses_and_reach(office: Office, progress: Progress) -> Reply {
  reply = office.admin.post_call(Server.proposals.propose_houses(:riverside, water_lane()))
  id = "N-3-01"
  sign_in_turn(office, id, if progress is :asked { 0 } else { 2 })
  if progress is :withdrawn { withdraw(office.sam, id) }

  reply
}

test "a carrier can't tell that new houses have been asked for on another round" with scenarios {
  set_time_limit(5m)
  progress = each(Progress.asked, :confirmed, :withdrawn)
  two_worlds.run(play, worlds => {
    office = staffed_office()
    _ = worlds.secretly(
      owner: office.admin,
      outsiders: [office.owen, anonymous()],
      () => ask_for_houses_and_reach(office, progress),
    )

    _ = office.owen.post_call(Server.requests.sheet("N-3-01"))
    _ = office.owen.post_call(Server.proposals.propose(:minster, :riverside, water_lane()))
    _ = sheet_for(
      office.owen,
      ask_for_houses(office.admin, proposal_for(:corn, 1, 2, day: 8), to: :minster),
    )
    pry(office)
  })
}

test "nothing that a carrier is sent names another round's request for new houses" with scenarios {
  play(() => {
    office = staffed_office()
    sign_in_turn(office, ask_for_houses(office.admin, water_lane(day: 3)))
    approve_move(office, mill_lane(1, 4, day: 3))
    for reply in [
      office.priya.post_call(Server.requests.sheet("2-3-01")),
      office.priya.post_call(Server.requests.list()),
      office.priya.post_call(Server.rounds.plan(march(3))),
      office.priya.post_call(Server.proposals.choices(:orchards)),
      office.priya.post_call(Server.proposals.choices_for_houses()),
      office.priya.post_call(Server.proposals.propose(:orchards, :riverside, water_lane())),
      office.priya.post_call(
        Server.proposals.propose(:orchards, :riverside, mill_lane(5, 6, day: 2))
      ),
      office.priya.post_call(Server.decisions.record_labels("2-3-01")),
    ] {
      expect not reply.contains("N-3-01")
    }

    for id in ["N-3-01", "N-3-99"] {
      expect sheet_for(office.priya, id) fails e
        and e.kind is :not_found
        and e.message == "There's no such request, or it doesn't touch your round."
    }
  })
}

test "a carrier can't tell whether a hidden move's labels have been recorded" with scenarios {
  set_time_limit(5m)
  two_worlds.run(play, worlds => {
    office = staffed_office()
    approve_abbey_road(office)
    approve_move(office, mill_lane(1, 4, day: 3))
    _ = worlds.secretly(
      owner: office.lena,
      outsiders: [office.priya],
      () => office.lena.post_call(Server.decisions.record_labels("1-3-01")),
    )

    _ = sheet_for(office.priya, "2-3-01")
    _ = office.priya.post_call(Server.proposals.propose_houses(:riverside, water_lane()))
    _ = office.priya.post_call(Server.rounds.record_shelf(:riverside, 6))
    _ = office.priya.post_call(Server.rounds.take_off_shelf(:riverside, 6))
    for id in ["1-3-01", "2-3-01"] {
      _ = office.priya.post_call(Server.decisions.record_labels(id))
      _ = office.priya.post_call(Server.proposals.revise(id, revising(mill_lane(), mill_lane(2))))
    }
  })
}

test "an overlap doesn't name a hidden request, even after a fast clock is put right"
    with scenarios {
  play(() => {
    office = staffed_office()
    approve_move(office, mill_lane(day: 2), to: :minster)
    move_clock(day)
    _ = ask(office.owen, mill_lane(), from: :minster, to: :commons)
    move_clock(-day)
    expect ask(office.priya, mill_lane()) fails e
      and e.message.contains("in request 2-1-01, which isn't finished")
  })
}

// List what a lower role may use after `except`, so that a route that's added later is refused too.
const only_for_admins = """
  /_calls/proposals/propose_houses /_calls/proposals/choices_for_houses
  /_calls/sample/* /_calls/people/* except /_calls/people/list /_calls/people/invite
  /_calls/people/withdraw /_calls/people/set_disabled
  """

const not_for_carriers: List<Text> = [
  "/_calls/people/*",
  "/_calls/sample/*",
  "/_calls/proposals/propose_houses",
  "/_calls/proposals/choices_for_houses",
  "/_calls/rounds/assign",
  "/_calls/rounds/record_shelf",
  "/_calls/rounds/take_off_shelf",
  "/_calls/decisions/confirm",
  "/_calls/decisions/approve",
  "/_calls/decisions/record_labels",
]

// Each customer is a pair of carriers, with requests between their two rounds.
fn rounds_of(name: Str) -> (Round, Round, Street) {
  if name == access_test.names[0] {
    (:minster, :commons, :abbey)
  } else {
    (:orchards, :riverside, :mill)
  }
}

// The rounds are given out here, since the test can't try an `assign` that comes early in a set-up.
fn play_with_carriers(scene: fn()) {
  play(() => {
    for name in access_test.names {
      (from, to, _) = rounds_of(name)
      give_round(signed_in("admin"), from, invited(name).1)
      give_round(signed_in("admin"), to, invited("next-{name}").1)
    }

    scene()
  })
}

// This is called twice on one server.
fn set_up_users(name: Str) -> Customer {
  (from, to, street) = rounds_of(name)
  (signed_out, admin) = (invited("old-{name}").0, signed_in("admin"))
  expect signed_out.post("/_calls/sign_out", "").status() == 204
  (giver, receiver) = (signed_in(name), signed_in("next-{name}"))
  ((lead, _), (supervisor, _)) =
    (invited("lead-{name}", :sorting_lead), invited("boss-{name}", :supervisor))
  (leaver, leaver_id) = invited("left-{name}", :supervisor)

  // The test copies this. If it came after the signatures, it wouldn't try those as a carrier.
  give_round(supervisor, from, id_of(admin, name))
  for shelf in to.first_shelves..to.first_shelves + 2 {
    lead.send(Server.rounds.record_shelf(to, shelf))
  }

  lead.send(Server.rounds.take_off_shelf(to, to.first_shelves + 1))
  proposals =
    List.filled_by(7, i => proposal_for(street, i + 1, i + 1, day: 4, note: "From {name}"))
  ids = proposals.map(proposal => ask(giver, proposal, from: from, to: to))
  revise(giver, ids[0], proposals[0], Proposal { ..proposals[0], starts_on: march(16) })
  leave_one_at_each_stage(ids, to, giver, receiver, lead, supervisor)

  // The test copies these, and can send each of them again.
  _ = giver.send(Server.proposals.choices(from))
  record_labels(lead, ids[5])
  new_door = street.doors + 1
  _ = ask_for_houses(
    admin,
    proposal_for(street, new_door, new_door, day: 8, note: "For {name}"),
    to: to,
  )
  _ = admin.send(Server.proposals.choices_for_houses())
  Customer {
    people: [giver, receiver],
    staff: [copy admin, copy supervisor, lead],  // They may see every request.
    staff_only: not_for_carriers,
    refused: [
      (signed_out, "/_calls/account/me"),
      (supervisor, only_for_admins),
      (lead, "/_calls/proposals/propose_houses /_calls/proposals/choices_for_houses"),
      (supervisor, "/_calls/rounds/record_shelf /_calls/rounds/take_off_shelf"),
      (admin, "/_calls/rounds/record_shelf /_calls/rounds/take_off_shelf"),
      (lead, "/_calls/people/* /_calls/sample/* /_calls/rounds/assign"),
    ],
    leavers: [(leaver, admin.new_call(Server.people.set_disabled(leaver_id, true)))],
  }
}

fn set_up_giver(name: Str) -> Customer {
  pair = set_up_users(name)
  Customer { ..pair, people: pair.people[..1] }
}

fn leave_one_at_each_stage(
  ids: [Text],
  to: Round,
  giver: TestClient,
  receiver: TestClient,
  lead: TestClient,
  supervisor: TestClient,
) {
  withdraw(giver, ids[1])
  send_back(receiver, ids[2], "Too far")
  placement = Placement { after: opening_walk(to)[0], is_reversed: false }
  for id in ids[3..] { sign(receiver, id, :agree, placement) }
  for id in ids[4..] { sign(lead, id, :confirm) }
  for id in ids[5..] { sign(supervisor, id, :approve) }
}
