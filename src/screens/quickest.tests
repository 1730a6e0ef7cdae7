// The place that's called the quickest, on the form and on the receiving carrier's screen.
import test_tabs { css }
import server/scenarios
import ../../share/handover { Placement }
import ../../share/helpers { door }
import ../helpers/actions { ask, sheet_for, staffed_office }
import ../helpers/samples { mill_lane, proposal_for }
import ../helpers/screens { figure_text, label_in }
import ../main { play }

with scenarios, test_tabs

test "the quickest place can be partway along a street, and is chosen with one press" {
  play(() => {
    office = staffed_office()
    form = office.admin.open_tab("/new-houses")
    form.type("Street", "Quay Street")
    expect form.texts(css(".receiver b"))[2] == "+20 min"
    form.type("Start date", "2027-03-15")
    form.click("Send to Tom Okafor")

    tab = office.tom.open_tab("/requests/N-3-01")
    expect figure_text(tab, 1)[2].ends_with("the quickest: after 6 Quay Street, high numbers first")
    expect figure_text(tab, 2)[0]
      == "Fig. 2 Round 3's walking time: +20 min, ending 44 min under target"
    expect figure_text(tab, 4)[1] == "13–24 Quay Street, E5–F4"
      and label_in(tab, 4, "E5") == "24 QUA"
    expect tab.texts(css(".order p, .gap"))[8..] == [
      "1–12 Ferry Road",
      "Here +26 min",
      "1–6 Quay Street",
      "Here Quickest +20 min",
      "7–12 Quay Street",
      "Here +26 min",
      "Back to the office",
    ]
    expect tab.count(css(".gap .badge")) == 1

    tab.click("After 6 Quay Street, +20 min")
    tab.click("Agree and sign")
    expect sheet_for(office.lena, "N-3-01").placement
      == Placement { after: door(:quay, 6), is_reversed: true }
  })
}

// Station Road makes Tom's walk 5,550 m if it comes first, and 5,570 m if it comes last. Both round
// up to 70 minutes, from 43, and the doors add 17.
test "a longer walk isn't badged, even if it rounds to the same minutes" {
  play(() => {
    office = staffed_office()
    id = ask(office.priya, proposal_for(:station, 1, 14))
    tab = office.tom.open_tab("/requests/{id}")
    places = tab.texts(css(".gap"))
    expect (places[0], places[5]) == ("Here Quickest +44 min", "Here +44 min")
  })
}

test "the tick is at the place that the figures show, even after the ticked one is pressed" {
  play(() => {
    office = staffed_office()
    tab = office.tom.open_tab("/requests/{ask(office.priya, mill_lane())}")
    expect figure_text(tab, 1)[2]
      .ends_with("the quickest: after 14 Bridge Street, low numbers first")
    for _ in 0..2 { tab.click("After 14 Bridge Street, +26 min") }
    tab.type("Or after any door", "4 Weir Lane")
    expect tab.count(css(".gap input:checked")) == 0
    tab.type("Or after any door", "8 Weir Lane")
    expect tab.texts(css(".gap:has(:checked)")) == ["1–12 Mill Lane +49 min"]
  })
}
