// The screens that show the rounds.
import test_tabs { css }
import server/scenarios
import ../decisions { sign_in_turn }
import ../main { play }
import ../move { mill_lane }
import ../proposals { ask }
import ../sample { staffed_office }

with scenarios, test_tabs

test "the cards, the map and the index show the rounds on the chosen day" {
  play(() => {
    office = staffed_office()
    sign_in_turn(office, ask(office.priya, mill_lane(5, 12)))
    tab = office.owen.open_tab("/rounds?day=2027-03-14")
    expect tab.texts(css("article.round-2 dd"))
      == ["3 h 08 min", "8 min over target", "92 of 96 slots", "4 spare"]
    expect tab.count(css(".doors.round-3 .door")) == 58

    // Eight doors take ten minutes, and Mill Lane is on Priya's way home anyway.
    tab.type("As on", "2027-03-15")
    expect tab.texts(css("article.round-2 dd"))
      == ["2 h 58 min", "2 min under target", "84 of 96 slots", "12 spare"]
    expect tab.count(css(".doors.round-3 .door")) == 66

    tab.type(css("input[type=search]"), "Mill")
    test_tabs.wait(1s)
    expect tab.texts(css("tbody td")).join("|")
      == "Mill Lane|1–4|Round 2|Priya Nair|G9–G12|Mill Lane|12–5|Round 3|Tom Okafor|B3–B10"
  })
}
