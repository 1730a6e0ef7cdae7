// A busy fortnight on the real server, compared with a plain model of who delivers where.
import random
import time { Date }
import server/scenarios { TestClient, day, wait }
import ../share/frame
import ../share/handover { Placement }
import ../share/round { Round }
import ../share/signing { Step }
import ../share/town { Address, doors }
import ../share/walk { opening_walk }
import ./account { signed_in }
import ./decisions { seen_by, sign }
import ./main { play }
import ./move { Proposal, march }
import ./proposals
import ./rounds
import ./sample { Office, staffed_office }

data Request { id: Text, to: Round, proposal: Proposal, signatures: Int = 0 }

data Model { today: Int = 1, open: List<Request> = [], approved: List<Request> = [] }

fn Model.round_of(self, address: Address, date: Date) -> Round {
  moves = @approved.filter(it => it.proposal.stretch.has(address) and it.proposal.starts_on <= date)
  moves.last()?.to
    else (Round.all.first_where(round => opening_walk(round).has(address)) else never)
}

fn Model.is_held(self, address: Address) -> Bool {
  unfinished = @open + @approved.filter(it => it.proposal.starts_on > march(@today))
  unfinished.any(it => it.proposal.stretch.has(address))
}

// Requests keep to a few streets, so that they often overlap, and stretches are handed on again.
const contested: List<Address> = town.addresses_on([:mill, :bridge, :castle, :school])

fn propose_one(edit model: Model, edit dice: random.Rng, carriers: [TestClient]) {
  door = copy contested[dice.below(contested.size)]
  stretch = doors(door.street, door.number, min(door.number + dice.below(6), door.street.doors))
  from = model.round_of(door, march(model.today))
  to = Round.all[(Int(from) + 1 + dice.below(3)) % 4]
  proposal = Proposal { stretch, starts_on: march(model.today + 1 + dice.below(3)), note: "" }
  is_free = stretch.addresses()
    .all(it => not model.is_held(it) and model.round_of(it, march(model.today)) == from)
  id = carriers[Int(from)].send(Server.proposals.propose(from, to, proposal)) catch refusal {
    expect refusal.kind is :invalid
      and (not is_free or refusal.message.contains("can't start before"))
    return
  }

  expect is_free
  model.open.push(Request { id, to, proposal })
}

// A request that can't be signed is withdrawn.
fn sign_one(edit model: Model, edit dice: random.Rng, carriers: [TestClient], office: Office) {
  if model.open.is_empty() { return }
  var request = model.open.remove(dice.below(model.open.size))
  signer = copy [carriers[Int(request.to)], office.lena, office.sam][request.signatures]
  placement = Placement {
    after: opening_walk(request.to).get(dice.below(80)),
    is_reversed: dice.below(2) == 0,
  }

  sign(signer, request.id, Step.all[request.signatures], placement) catch refusal {
    expect refusal.kind is :invalid
    return office.sam.send(Server.decisions.withdraw(seen_by(office.sam, request.id)))
  }

  request.signatures += 1
  if request.signatures == 3 { model.approved.push(request) } else { model.open.push(request) }
}

test "every address is on the one round that the model says, on every day" with scenarios {
  set_time_limit(2m)
  play(() => {
    office = staffed_office()
    carriers = [office.owen, office.priya, office.tom, signed_in("marta")]
    var model = Model {}, dice = random.new(each(1, 2, 3, 4))
    while model.today <= 14 {
      for _ in 0..4 { propose_one(edit model, edit dice, carriers) }
      for _ in 0..7 { sign_one(edit model, edit dice, carriers, office) }
      wait(day)
      model.today += 1
    }

    expect model.approved.size >= 10
    for date in march(1).through(march(18)) {
      plans = office.sam.send(Server.rounds.plan(date)).rounds
      delivered = plans.flat_map(plan => plan.walk)
      expect delivered.size == 286 and Set.of(delivered).size == 286
      for plan in plans {
        expect plan.walk.all(address => model.round_of(address, date) == plan.round)
        expect plan.walk.size <= frame.capacity(plan.round)
      }
    }
  })
}
