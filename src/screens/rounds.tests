// The screens that show the rounds.
import test_tabs { css }
import server/scenarios
import ../helpers/actions { approve_move, staffed_office }
import ../helpers/samples { mill_lane }
import ../main { play }

with scenarios, test_tabs

test "the cards, the map and the index show the rounds on the chosen day" {
  play(() => {
    office = staffed_office()
    approve_move(office, mill_lane(5, 12))
    tab = office.owen.open_tab("/rounds?day=2027-03-14")
    expect tab.texts(css("article.round-2 dd"))
      == ["3 h 08 min", "8 min over target", "92 of 96 slots", "4 spare"]
    expect tab.count(css(".doors.round-3 .door")) == 58

    // Eight doors take ten minutes, and Mill Lane is on Priya's way home anyway.
    tab.type("As on", "2027-03-15")
    expect tab.texts(css("article.round-2 dd"))
      == ["2 h 58 min", "2 min under target", "84 of 96 slots", "12 spare"]
    expect tab.count(css(".doors.round-3 .door")) == 66

    tab.type(css("input[type=search]"), "Mill")
    test_tabs.wait(1s)
    expect tab.texts(css("tbody td")).join("|")
      == "Mill Lane|1–4|Round 2|Priya Nair|G9–G12|Mill Lane|12–5|Round 3|Tom Okafor|B3–B10"
  })
}

test "a round's walking order matches its frame" {
  play(() => {
    tab = staffed_office().owen.open_tab("/rounds")
    tab.click("Round 3 · Riverside")
    expect tab.texts(css(".legs span"))[..2] == ["1–14 Bridge Street", "1–12 Tannery Road"]
    expect tab.texts(css(".legs small")) == ["A1–B2", "B3–C2", "C3–C10", "C11–D10", "D11–E10"]
    expect tab.texts(css("[data-slot=B3] text")) == ["1", "TAN"]
    expect tab.count(css(".slot")) == 72 and tab.count(css(".slot.mark-none")) == 14
    expect not tab.is_visible("Save carrier")
  })
}

test "a supervisor takes a round from its carrier, and gives it to another" {
  play(() => {
    tab = staffed_office().sam.open_tab("/rounds/riverside")
    for (choice, shown) in [("Nobody", "No carrier"), ("Marta Kowal", "Marta Kowal")] {
      tab.type("Who walks this round", choice)
      tab.click("Save carrier")
      expect tab.texts(css(".round-card header span")) == [shown]
    }
  })
}
