// The first screen, as each person sees it.
import test_tabs { css }
import server/scenarios { TestClient, wait }
import ../helpers/actions { Office, ask, send_back, sign_in_turn, staffed_office, withdraw }
import ../helpers/samples { mill_lane }
import ../main { play }

with scenarios, test_tabs

// Doors 1 to 4 of Mill Lane have no signature, one, two and three. Door 5 has been sent back.
fn busy_office() -> Office {
  office = staffed_office()
  for number in 1..=4 {
    sign_in_turn(office, ask(office.priya, mill_lane(number, number, day: 8 - number)), number - 1)
    wait(1s)
  }

  id = ask(office.priya, mill_lane(5, 5, day: 22))
  send_back(office.tom, id, "Too far")
  office
}

fn waiting_for(client: TestClient) -> List<Text> {
  client.open_tab("/").texts(css(".waiting h3, .waiting b"))
}

test "each person is shown just what's waiting for them, soonest first" {
  play(() => {
    office = busy_office()
    expect waiting_for(office.tom) == ["1 Mill Lane", "Choose where it fits"]
    expect waiting_for(office.lena)
      == ["4 Mill Lane", "Move the labels", "2 Mill Lane", "Check the frame"]
    expect waiting_for(office.sam) == ["3 Mill Lane", "Give the last signature"]
    expect waiting_for(office.priya) == ["5 Mill Lane", "Change it or withdraw it"]
    expect waiting_for(office.admin).is_empty()
  })
}

test "the table has a carrier's own requests, latest first, and nobody else's" {
  play(() => {
    office = busy_office()
    tab = office.tom.open_tab("/")
    expect tab.texts(css("tbody td"))[..5]
      == ["5 Mill Lane", "2-3-05", "2 · Priya Nair", "3 · Tom Okafor", "Mar 22, 2027"]
    expect tab.texts(css("tbody .badge"))
      == ["Sent back", "Approved", "With supervisor", "With sorting lead", "With receiving carrier"]
    expect tab.texts(css(".round-card h3")) == ["Round 3 · Riverside"]
    expect tab.count(css(".moving .door")) == 5
    withdraw(office.priya, "2-3-01")
    expect scenarios.becomes_true(15s, () => tab.count(css(".moving .door")) == 4)
    expect office.owen.open_tab("/").screen().contains("There are none yet.")
  })
}
