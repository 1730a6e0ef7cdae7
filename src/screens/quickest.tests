// The place that's called the quickest, on the form and on the receiving carrier's screen.
import test_tabs { css }
import server/scenarios
import ../../share/handover { Placement }
import ../../share/town { door }
import ../main { play }
import ../requests { sheet_for }
import ../sample { staffed_office }
import ./figures { figure_text }

with scenarios, test_tabs

test "the quickest place can be partway along a street, and is chosen with one press" {
  play(() => {
    office = staffed_office()
    form = office.admin.open_tab("/new-houses")
    form.type("Street", "Quay Street")
    expect form.texts(css(".receiver b"))[2] == "+20 min"
    form.type("Start date", "2027-03-15")
    form.click("Send to Tom Okafor")

    tab = office.tom.open_tab("/requests/N-3-01")
    expect figure_text(tab, 1)[2].ends_with("the quickest: after 6 Quay Street, high numbers first")
    expect figure_text(tab, 2)[0]
      == "Fig. 2 Round 3's walking time: +20 min, ending 44 min under target"
    expect figure_text(tab, 4)[1] == "24–13 Quay Street, E5–F4"
    expect tab.texts(css(".order p, .gap"))[8..] == [
      "1–12 Ferry Road",
      "Here +26 min",
      "1–6 Quay Street",
      "Here Quickest +20 min",
      "7–12 Quay Street",
      "Here +26 min",
      "Back to the office",
    ]
    expect tab.count(css(".gap .badge")) == 1

    tab.click("After 6 Quay Street, +20 min")
    tab.click("Agree and sign")
    expect sheet_for(office.lena, "N-3-01").placement
      == Placement { after: door(:quay, 6), is_reversed: true }
  })
}
