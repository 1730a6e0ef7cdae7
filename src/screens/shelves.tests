// Recording a shelf on a round's screen, and the frames that are drawn afterward.
import test_tabs { BrowserTab, css }
import server/scenarios { becomes_true }
import ../decisions { sign_in_turn }
import ../main { play }
import ../proposals { ask }
import ../sample { staffed_office }
import ../shelves { record_shelf, russet_row }
import ./figures { figure_text }

with scenarios, test_tabs

const record_button = css(".shelves button")

fn slots(tab: BrowserTab) -> Text { tab.texts(css(".round-card dd b"))[1] }

test "a shelf that's confirmed on two screens is added once, and lets a move be confirmed" {
  play(() => {
    office = staffed_office()
    id = ask(office.priya, russet_row())
    sign_in_turn(office, id, 1)
    request = office.lena.open_tab("/requests/{id}")
    expect figure_text(request, 7)[0] == "Fig. 7 Round 3's frame after: 74 labels, 72 slots"
    expect request.is_disabled("Confirm and sign")

    [first, second] = [1, 2].map(_ => office.lena.open_tab("/rounds/riverside")) else never
    for tab in [first, second] { tab.click("Record shelf G…") }
    expect first.is_visible("Has shelf G been fitted to Round 3's frame?")
    first.click("Record shelf G")
    expect becomes_true(15s, () => second.count(css(".slot")) == 84)
    second.click("Record shelf G")
    expect [slots(first), slots(second)] == ["58 of 84 slots", "58 of 84 slots"]
    expect second.texts(css(".shelves li p")) == ["Lena Fischer recorded that shelf G was fitted."]
    expect second.texts(css(".shelves li small"))[0].starts_with("Mar 1, 2027")
    expect second.texts(css("[data-slot=E10] text")) == ["12", "QUA"]

    expect becomes_true(15s, () => request.is_enabled("Confirm and sign"))
    expect request.texts(css(".sum dd")) == ["84", "58", "16", "10"]
    expect request.count(css(".outside")) == 0
    request.click("Confirm and sign")
    expect request.is_visible("With supervisor")
  })
}

test "only a sorting lead is offered a shelf, and nothing is added unless she confirms it" {
  play(() => {
    office = staffed_office()
    for other in [office.tom, office.sam, office.admin] {
      expect other.open_tab("/rounds/riverside").count(record_button) == 0
    }

    tab = office.lena.open_tab("/rounds/riverside")
    tab.click(record_button)
    tab.click("Cancel")
    expect slots(tab) == "58 of 72 slots"
  })
}

test "an eleventh shelf isn't offered, and an earlier day keeps its shelves" {
  play(() => {
    office = staffed_office()
    record_shelf(office.lena, 'G')
    earlier = office.lena.open_tab("/rounds/riverside?day=2027-02-28")
    expect slots(earlier) == "58 of 72 slots" and earlier.count(css(".slot")) == 72
    expect earlier.count(css(".shelves li")) == 0 and earlier.count(record_button) == 0

    tab = office.lena.open_tab("/rounds/riverside")
    for letter in ["H", "I", "J"] {
      tab.click("Record shelf {letter}…")
      tab.click("Record shelf {letter}")
    }

    expect slots(tab) == "58 of 120 slots" and tab.count(css(".slot")) == 120
    expect tab.count(css(".shelves li")) == 4 and tab.count(record_button) == 0
  })
}
