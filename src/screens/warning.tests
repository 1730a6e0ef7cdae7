// What the supervisor is told that an approval would block.
import test_tabs { BrowserTab, css, wait }
import server/scenarios { becomes_true }
import ../../share/proposal { Proposal }
import ../calendar
import ../helpers/actions {
  Office, approve_move, ask, revise, send_back, sheet_for, sign_in_turn, staffed_office, withdraw,
}
import ../helpers/samples { march, mill_lane, proposal_for }
import ../main { play }

with scenarios, test_tabs

// 2-3-01 is for March 8, 1-3-01 for March 10, 4-1-01 for March 5 and 2-3-02 for May 30.
fn office_with_four_requests() -> Office {
  office = staffed_office()
  sign_in_turn(office, ask(office.priya, mill_lane(3, 12, day: 8)), 2)
  _ = ask(office.owen, proposal_for(:abbey, 1, 2, day: 10), from: :minster)
  _ = ask(office.marta, proposal_for(:high, 1, 2, day: 5), from: :commons, to: :minster)
  in_may = Proposal { ..mill_lane(1, 1), starts_on: calendar.days_after(march(1), 90) }
  sign_in_turn(office, ask(office.priya, in_may), 2)
  office
}

fn listed(tab: BrowserTab) -> List<Text> { tab.texts(css(".blocks li a")) }

test "he's told which requests would need a new date, as that changes, and may still approve" {
  play(() => {
    office = office_with_four_requests()
    tab = office.sam.open_tab("/requests/2-3-02")
    expect tab.texts(css(".blocks p, .blocks li")) == [
      "Once you approve, Rounds 2 and 3 can have no move that starts before Sun, May 30, 2027.",
      "These requests would need a new date:",
      "2-3-01 3–12 Mill Lane Mon, Mar 8, 2027 · 2 signatures",
      "1-3-01 1–2 Abbey Road Wed, Mar 10, 2027 · 0 signatures",
    ]
    expect tab.attribute("1-3-01", "href") == "/requests/1-3-01"
    expect sheet_for(office.priya, "2-3-02").warning is none

    withdraw(office.owen, "1-3-01")
    wait(5s)
    expect listed(tab) == ["2-3-01"]
    tab.click("Approve and sign")
    expect sheet_for(office.sam, "2-3-01").summary.stage is :needs_date
    expect tab.count(css(".blocks")) == 0
  })
}

test "a request for the same day or later isn't listed, and one for the day before is" {
  play(() => {
    office = office_with_four_requests()
    tab = office.sam.open_tab("/requests/2-3-01")
    expect tab.texts(css(".blocks"))
      == ["Once you approve, Rounds 2 and 3 can have no move that starts before Mon, Mar 8, 2027."]
    for (was, now) in [(10, 8), (8, 7)] {
      expect listed(tab).is_empty()
      revise(
        office.owen,
        "1-3-01",
        proposal_for(:abbey, 1, 2, day: was),
        proposal_for(:abbey, 1, 2, day: now),
      )
      wait(5s)
    }

    expect listed(tab) == ["1-3-01"]
  })
}

test "a request that was sent back, or needs a new date already, isn't listed" {
  play(() => {
    office = office_with_four_requests()
    send_back(office.sam, "2-3-01", "Not yet")
    tab = office.sam.open_tab("/requests/2-3-02")
    expect listed(tab) == ["1-3-01"]

    // This touches neither of his two rounds, but it holds up Owen's.
    approve_move(office, proposal_for(:glebe, 1, 2, day: 11), from: :minster, to: :commons)
    expect becomes_true(15s, () => listed(tab).is_empty())
  })
}

test "there's no warning once the date is tomorrow" {
  play(() => {
    office = staffed_office()
    id = ask(office.priya, mill_lane(day: 3))
    sign_in_turn(office, id, 2)
    scenarios.wait(14h + 59m)
    tab = office.sam.open_tab("/requests/{id}")
    expect tab.has_text(css(".blocks"), "before Wed, Mar 3, 2027")
    wait(2m)
    expect tab.count(css(".blocks")) == 0 and tab.is_enabled("Approve and sign")
  })
}
