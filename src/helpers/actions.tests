// The sample staff, and what they do in a scene. Each of these calls the real server.
import calls { Edit, Seen }
import server/scenarios { TestClient }
import ../../share/handover { Placement }
import ../../share/helpers { door }
import ../../share/proposal { Proposal, Revision }
import ../../share/round { Round }
import ../../share/signing { Step }
import ../decisions
import ../proposals
import ../requests { Sheet, Version }
import ../rounds
import ../sample
import ./accounts { signed_in }
import ./samples { after_bridge_street, at_the_start, march, proposal_for }

// Owen, Priya, Tom and Marta walk Rounds 1 to 4: Minster, Orchards, Riverside and Commons. Lena is
// the sorting lead, and Sam is the supervisor.
pub data Office {
  admin: TestClient,
  owen: TestClient,
  priya: TestClient,
  tom: TestClient,
  marta: TestClient,
  lena: TestClient,
  sam: TestClient,
}

pub fn staffed_office() -> Office {
  admin = signed_in("admin")
  admin.send(Server.sample.load("a-password"))
  Office {
    admin,
    owen: signed_in("owen"),
    priya: signed_in("priya"),
    tom: signed_in("tom"),
    marta: signed_in("marta"),
    lena: signed_in("lena"),
    sam: signed_in("sam"),
  }
}

fn Office.first_carrier(self, round: Round) -> TestClient {
  match round {
    :minster => @owen
    :orchards => @priya
    :riverside => @tom
    :commons => @marta
  }
}

// ## Asking

// Returns the request's id. Unless a test says otherwise, it's from Priya's round to Tom's.
pub fn ask(
  carrier: TestClient,
  proposal: Proposal,
  from: Round = :orchards,
  to: Round = :riverside,
) -> Text {
  carrier.send(Server.proposals.propose(from, to, proposal))
}

pub fn ask_for_houses(admin: TestClient, proposal: Proposal, to: Round = :riverside) -> Text {
  admin.send(Server.proposals.propose_houses(to, proposal))
}

// What the form sends to change a request.
pub fn revising(was: Proposal, now: Proposal) -> Edit<Revision> {
  Edit.of(Revision(was), Revision { ..Revision(now), stretch: was.stretch, picked: now.stretch })
}

pub fn revise(author: TestClient, id: Str, was: Proposal, now: Proposal) {
  _ = author.send(Server.proposals.revise(id, revising(was, now)))
}

// ## Deciding

pub fn sheet_for(client: TestClient, id: Str) -> Sheet { client.send(Server.requests.sheet(id)) }

pub fn seen_by(client: TestClient, id: Str) -> Seen<Version> {
  Seen.of(sheet_for(client, id).version)
}

pub fn sign(client: TestClient, id: Str, step: Step, placement: Placement = at_the_start) {
  seen = seen_by(client, id)
  client.send(match step {
    :agree => Server.decisions.agree(seen, placement)
    :confirm => Server.decisions.confirm(seen)
    :approve => Server.decisions.approve(seen)
  })
}

// Gives a request its first `count` signatures. Pass a `receiver` if the round has changed hands.
// With no `placement`, a stretch follows Bridge Street on Tom's round, and comes first on any
// other.
pub fn sign_in_turn(
  office: Office,
  id: Str,
  count: Int = 3,
  placement: Placement? = none,
  receiver: TestClient? = none,
) {
  to = sheet_for(office.lena, id).summary.receiver.round
  usual_place = if to is :riverside { after_bridge_street() } else { at_the_start }
  if count >= 1 {
    sign(receiver else office.first_carrier(to), id, :agree, placement else usual_place)
  }

  if count >= 2 { sign(office.lena, id, :confirm) }
  if count >= 3 { sign(office.sam, id, :approve) }
}

pub fn send_back(signer: TestClient, id: Str, reason: Str) {
  signer.send(Server.decisions.send_back(seen_by(signer, id), reason))
}

pub fn withdraw(client: TestClient, id: Str) {
  client.send(Server.decisions.withdraw(seen_by(client, id)))
}

pub fn record_labels(lead: TestClient, id: Str) { lead.send(Server.decisions.record_labels(id)) }

// ## Approved moves

// The giving round's carrier asks, and everyone signs.
pub fn approve_move(
  office: Office,
  proposal: Proposal,
  from: Round = :orchards,
  to: Round = :riverside,
) {
  sign_in_turn(office, ask(office.first_carrier(from), proposal, from: from, to: to))
}

// Owen's 1–2 Abbey Road goes to Tom on March 3, as 1-3-01.
pub fn approve_abbey_road(office: Office) {
  approve_move(office, proposal_for(:abbey, 1, 2, day: 3), from: :minster)
}

// Priya gets 17–20 Russet Row from March 3, after number 16, as N-2-01.
pub fn approve_russet_row(office: Office) {
  id = ask_for_houses(office.admin, proposal_for(:russet, 17, 20, day: 3), to: :orchards)
  sign_in_turn(office, id, placement: Placement { after: door(:russet, 16), is_reversed: false })
}

// ## Rounds and shelves

// How many addresses each round has on that day of March.
pub fn round_sizes(office: Office, day: Int) -> List<Int> {
  office.owen.send(Server.rounds.plan(march(day))).rounds.map(it => Int(it.walk.size))
}

pub fn give_round(staff: TestClient, round: Round, id: Text?) {
  was = staff.send(Server.rounds.plan(none)).rounds[Int(round)].carrier?.id
  _ = staff.send(Server.rounds.assign(round, Edit.of(was, id)))
}

// Records a shelf of Round 3's frame, by its letter.
pub fn record_shelf(client: TestClient, letter: u8) {
  client.send(Server.rounds.record_shelf(:riverside, Int(letter) - 'A'))
}

pub fn take_off_shelf(client: TestClient, letter: u8) {
  client.send(Server.rounds.take_off_shelf(:riverside, Int(letter) - 'A'))
}
