// A request's screen, as each person uses it.
import test_tabs { BrowserTab, css }
import server/scenarios { becomes_true }
import ../decisions { sign, sign_in_turn }
import ../main { play }
import ../move { mill_lane }
import ../proposals { ask }
import ../sample { staffed_office }

with scenarios, test_tabs

pub fn signatures(tab: BrowserTab) -> List<Text> { tab.texts(css(".signatures p")) }

test "the title block and the history follow the signatures as they're given" {
  play(() => {
    office = staffed_office()
    id = ask(office.priya, mill_lane())
    sign_in_turn(office, id, 1)
    tab = office.priya.open_tab("/requests/{id}")
    expect tab.texts(css(".particulars dd"))
      == ["Round 2 Priya Nair", "Round 3 Tom Okafor", "Mon, Mar 15, 2027", "With sorting lead"]
    expect signatures(tab) == ["Tom Okafor", "To sign next", "Not signed"]

    sign(office.lena, id, :confirm)
    expect becomes_true(
      15s,
      () => signatures(tab) == ["Tom Okafor", "Lena Fischer", "To sign next"],
    )
    expect tab.texts(css(".history p")) == [
      "Lena Fischer confirmed that the frame has room.",
      "Tom Okafor chose its place, and agreed.",
      "Priya Nair asked to move 1–12 Mill Lane from Mon, Mar 15, 2027.",
    ]
  })
}

test "a carrier who is sent the link to someone else's request sees none of it" {
  play(() => {
    office = staffed_office()
    tab = office.owen.open_tab("/requests/{ask(office.priya, mill_lane())}")
    expect tab.is_visible("There's no such request, or it doesn't touch your round.")
    expect not tab.screen().contains("Mill Lane")
  })
}
