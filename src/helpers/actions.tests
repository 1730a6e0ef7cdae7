// The sample staff, and what they do in a scene. Each of these calls the real server.
import calls { Edit, Seen }
import server/scenarios { TestClient }
import ../../share/handover { Placement }
import ../../share/helpers { door }
import ../../share/round { Round }
import ../../share/signing { Step }
import ../decisions
import ../move { Proposal }
import ../proposals { Revision }
import ../requests { Sheet, Version }
import ../rounds
import ../sample
import ./accounts { signed_in }
import ./samples { after_bridge_street, at_the_start, mill_lane, proposal_for }

// Priya walks Orchards, Tom walks Riverside and Owen walks Minster. Lena is the sorting lead, and
// Sam is the supervisor.
pub data Office {
  admin: TestClient,
  priya: TestClient,
  tom: TestClient,
  owen: TestClient,
  lena: TestClient,
  sam: TestClient,
}

pub fn staffed_office() -> Office {
  admin = signed_in("admin")
  admin.send(Server.sample.load("a-password"))
  Office {
    admin,
    priya: signed_in("priya"),
    tom: signed_in("tom"),
    owen: signed_in("owen"),
    lena: signed_in("lena"),
    sam: signed_in("sam"),
  }
}

// ## Requests

pub fn sheet_for(client: TestClient, id: Str) -> Sheet { client.send(Server.requests.sheet(id)) }

pub fn seen_by(client: TestClient, id: Str) -> Seen<Version> {
  Seen.of(sheet_for(client, id).version)
}

// Asks to hand a stretch from Orchards to Riverside.
pub fn ask(carrier: TestClient, proposal: Proposal) -> Text {
  carrier.send(Server.proposals.propose(:orchards, :riverside, proposal))
}

pub fn ask_for_houses(admin: TestClient, proposal: Proposal, to: Round = :riverside) -> Text {
  admin.send(Server.proposals.propose_houses(to, proposal))
}

// What the form sends to change a request.
pub fn revising(was: Proposal, now: Proposal) -> Edit<Revision> {
  saved = Revision { stretch: was.stretch, starts_on: was.starts_on, note: was.note }
  Edit.of(saved, Revision {
    ..saved,
    starts_on: now.starts_on,
    note: now.note,
    picked: now.stretch,
  })
}

pub fn sign(client: TestClient, id: Str, step: Step, placement: Placement = at_the_start) {
  seen = seen_by(client, id)
  client.send(match step {
    :agree => Server.decisions.agree(seen, placement)
    :confirm => Server.decisions.confirm(seen)
    :approve => Server.decisions.approve(seen)
  })
}

// Gives a request to Tom its first `count` signatures.
pub fn sign_in_turn(
  office: Office,
  id: Str,
  count: Int = 3,
  placement: Placement = after_bridge_street(),
) {
  if count >= 1 { sign(office.tom, id, :agree, placement) }
  if count >= 2 { sign(office.lena, id, :confirm) }
  if count >= 3 { sign(office.sam, id, :approve) }
}

// ## Approved moves

// Tom hands a stretch to Owen, and everyone signs.
pub fn tom_gives_away(office: Office, proposal: Proposal) {
  id = office.tom.send(Server.proposals.propose(:riverside, :minster, proposal))
  sign(office.owen, id, :agree)
  sign(office.lena, id, :confirm)
  sign(office.sam, id, :approve)
}

// Priya's 1–4 Mill Lane goes to Tom, as 2-3-01.
pub fn approve_mill_lane(office: Office, day: Int = 15) {
  sign_in_turn(office, ask(office.priya, mill_lane(1, 4, day: day)))
}

// Owen's 1–2 Abbey Road goes to Tom on March 3, as 1-3-01.
pub fn approve_abbey_road(office: Office) {
  proposal = proposal_for(:abbey, 1, 2, day: 3)
  sign_in_turn(office, office.owen.send(Server.proposals.propose(:minster, :riverside, proposal)))
}

// Priya gets 17–20 Russet Row from March 3, after number 16, as N-2-01.
pub fn approve_russet_row(office: Office) {
  id = ask_for_houses(office.admin, proposal_for(:russet, 17, 20, day: 3), to: :orchards)
  sign(office.priya, id, :agree, Placement { after: door(:russet, 16), is_reversed: false })
  sign(office.lena, id, :confirm)
  sign(office.sam, id, :approve)
}

// ## Rounds and shelves

pub fn give_round(staff: TestClient, round: Round, id: Text?) {
  was = staff.send(Server.rounds.plan(none)).rounds[Int(round)].carrier?.id
  _ = staff.send(Server.rounds.assign(round, Edit.of(was, id)))
}

// Records a shelf of Round 3's frame, by its letter.
pub fn record_shelf(client: TestClient, letter: u8) {
  client.send(Server.rounds.record_shelf(:riverside, Int(letter) - 'A'))
}

pub fn take_off_shelf(client: TestClient, letter: u8) {
  client.send(Server.rounds.take_off_shelf(:riverside, Int(letter) - 'A'))
}
