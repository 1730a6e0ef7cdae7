// The rounds, which everyone in the office may see, and who walks each.
import server/backend { User }
import ../share/round { Round }
import ./account
import ./state { State }

pub data Carrier { key id: Text, name: Text }
pub data RoundPlan { key round: Round, carrier: Carrier? }

export query list(_user: User, db: State) -> List<RoundPlan> {
  Round.all.map(round => RoundPlan { round, carrier: carrier_of(db, round) })
}

pub fn carrier_of(db: State, round: Round) -> Carrier? {
  id = try db.carrier_id(round)
  Carrier { id, name: account.name_of(db, id) }
}
