import server/scenarios { TestClient, anonymous, day, wait }
import ./helpers/accounts { invited }
import ./helpers/actions { ask, give_round, sheet_for, staffed_office }
import ./helpers/samples { mill_lane }
import ./main { play }

fn ids_seen_by(client: TestClient) -> List<Text> {
  client.send(Server.requests.list()).map(it => it.id)
}

test "carriers see only the requests that touch their rounds" with scenarios {
  play(() => {
    office = staffed_office()
    to_tom = ask(office.priya, mill_lane(1, 6))
    wait(1s)
    to_owen = ask(office.priya, mill_lane(7, 12), to: :minster)
    for client in [office.priya, office.lena, office.sam, office.admin] {
      expect ids_seen_by(client) == [to_owen, to_tom]
    }

    expect ids_seen_by(office.tom) == [to_tom] and ids_seen_by(office.owen) == [to_owen]
    expect sheet_for(office.owen, to_tom) fails e and e.kind is :not_found
    expect sheet_for(anonymous(), to_tom) fails e and e.kind is :signed_out
  })
}

test "a request follows its round to a new carrier" with scenarios {
  play(() => {
    (office, (ann, ann_id)) = (staffed_office(), invited("ann"))
    id = ask(office.priya, mill_lane())
    expect ids_seen_by(ann).is_empty()
    give_round(office.sam, :riverside, ann_id)
    expect ids_seen_by(office.tom).is_empty() and sheet_for(ann, id).summary.task == :sign(:agree)
  })
}

test "a request whose date has come needs a new one from its author" with scenarios {
  play(() => {
    priya = staffed_office().priya
    id = ask(priya, mill_lane(day: 2))
    expect sheet_for(priya, id).summary.task is none
    wait(day)
    Summary { stage, task, .. } = sheet_for(priya, id).summary
    expect stage is :needs_date and task == :revise
  })
}
