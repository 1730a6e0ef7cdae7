import server/scenarios { TestClient }
import ./helpers/accounts { invited, signed_in }
import ./helpers/actions { give_round }
import ./main { play }
import ./people

fn carrier(client: TestClient, round: Round) -> Carrier? {
  copy client.send(Server.rounds.plan(none)).rounds[Int(round)].carrier
}

test "only staff give out rounds, and only to carriers" with scenarios {
  play(() => {
    ((ann, ann_id), (lead, lead_id)) = (invited("ann"), invited("lena", :sorting_lead))
    (sam, _) = invited("sam", :supervisor)
    for caller in [copy ann, lead] {
      expect give_round(caller, :minster, ann_id) fails e and e.kind is :forbidden
    }

    expect give_round(sam, :minster, lead_id) fails e and e.message.contains("Only a carrier")
    give_round(sam, :minster, ann_id)
    expect carrier(ann, :minster)?.name == "ann"
    give_round(sam, :minster, none)
    expect carrier(ann, :minster) is none
  })
}

test "a carrier who leaves or is promoted loses their round" with scenarios {
  play(() => {
    (admin, (_, ann_id), (_, bo_id)) = (signed_in("admin"), invited("ann"), invited("bo"))
    give_round(admin, :minster, ann_id)
    give_round(admin, :commons, bo_id)
    admin.send(
      each(Server.people.set_disabled(ann_id, true), Server.people.set_role(ann_id, :supervisor))
    )
    expect carrier(admin, :minster) is none and carrier(admin, :commons)?.name == "bo"
    expect give_round(admin, :minster, ann_id) fails e and e.kind is :invalid
  })
}
