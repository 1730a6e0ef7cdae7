// Fitting a shelf or taking one off on a round's screen, and the frames that are drawn afterward.
import test_tabs { BrowserTab, css }
import server/scenarios { becomes_true, day, kill, start, wait }
import ../helpers/actions {
  approve_move, ask, ask_for_houses, record_labels, record_shelf, sign_in_turn, staffed_office,
  take_off_shelf,
}
import ../helpers/samples { mill_lane, proposal_for, water_lane }
import ../helpers/screens { figure_text }
import ../main { play }
import ../rounds

with scenarios, test_tabs

const shelf_buttons = css(".shelves button")

fn slots(tab: BrowserTab) -> Text { tab.texts(css(".round-card dd b"))[1] }

test "a shelf that's confirmed on two screens is added once, and lets a move be confirmed" {
  play(() => {
    office = staffed_office()
    id = ask(office.priya, proposal_for(:russet, 1, 16))
    sign_in_turn(office, id, 1)
    request = office.lena.open_tab("/requests/{id}")
    expect figure_text(request, 7)[0] == "Fig. 7 Round 3's frame after: 74 labels, 72 slots"
    expect request.is_disabled("Confirm and sign")

    [first, second] = [1, 2].map(_ => office.lena.open_tab("/rounds/riverside")) else never
    for tab in [first, second] { tab.click("Record shelf G…") }
    expect first.is_visible("Has shelf G been fitted to Round 3's frame?")
    first.click("Record shelf G")
    expect becomes_true(15s, () => second.count(css(".slot")) == 84)
    second.click("Record shelf G")
    expect [slots(first), slots(second)] == ["58 of 84 slots", "58 of 84 slots"]
    expect second.texts(css(".shelves li p")) == ["Lena Fischer recorded that shelf G was fitted."]
    expect second.texts(css(".shelves li small"))[0].starts_with("Mar 1, 2027")
    expect second.texts(css("[data-slot=E10] text")) == ["12", "QUA"]

    expect becomes_true(15s, () => request.is_enabled("Confirm and sign"))
    expect request.texts(css(".sum dd")) == ["84", "58", "16", "10"]
    expect request.count(css(".outside")) == 0
    request.click("Confirm and sign")
    expect request.is_visible("With supervisor")
  })
}

test "only a sorting lead is offered a shelf, and nothing is added unless she confirms it" {
  play(() => {
    office = staffed_office()
    for other in [office.tom, office.sam, office.admin] {
      expect other.open_tab("/rounds/riverside").count(shelf_buttons) == 0
    }

    tab = office.lena.open_tab("/rounds/riverside")
    tab.click(shelf_buttons)
    tab.click("Cancel")
    expect slots(tab) == "58 of 72 slots"
  })
}

test "an eleventh shelf isn't offered, and an earlier day keeps its shelves" {
  play(() => {
    office = staffed_office()
    record_shelf(office.lena, 'G')
    earlier = office.lena.open_tab("/rounds/riverside?day=2027-02-28")
    expect slots(earlier) == "58 of 72 slots" and earlier.count(css(".slot")) == 72
    expect earlier.count(css(".shelves li")) == 0 and earlier.count(shelf_buttons) == 0

    tab = office.lena.open_tab("/rounds/riverside")
    for letter in ["H", "I", "J"] {
      tab.click("Record shelf {letter}…")
      tab.click("Record shelf {letter}")
    }

    expect slots(tab) == "58 of 120 slots" and tab.count(css(".slot")) == 120
    expect tab.count(css(".shelves li")) == 4 and tab.texts(shelf_buttons) == ["Take off shelf J…"]
  })
}

// ## Taking a shelf off

fn listed(tab: BrowserTab) -> List<Text> { tab.texts(css(".shelves li p")) }

const fitted_g = "Lena Fischer recorded that shelf G was fitted."
const took_off_g = "Lena Fischer recorded that shelf G was taken off."

test "a shelf that was recorded by mistake is taken off once she confirms it" {
  play(() => {
    office = staffed_office()
    tab = office.lena.open_tab("/rounds/commons")
    tab.click("Record shelf G…")
    tab.click("Record shelf G")
    expect slots(tab) == "68 of 84 slots"
    tab.click("Take off shelf G…")
    expect tab.is_visible("Has shelf G been taken off Round 4's frame?")
    tab.click("Cancel")
    expect slots(tab) == "68 of 84 slots" and listed(tab) == [fitted_g]

    wait(5m)
    tab.click("Take off shelf G…")
    tab.click("Take off shelf G")
    expect slots(tab) == "68 of 72 slots" and tab.count(css(".slot")) == 72
    expect tab.texts(css("#figure-2 .index"))[12..] == ["A", "B", "C", "D", "E", "F"]
    expect listed(tab) == [fitted_g, took_off_g]
    expect tab.texts(css(".shelves li small")) == ["Mar 1, 2027, 9:00 AM", "Mar 1, 2027, 9:05 AM"]
    expect tab.texts(shelf_buttons) == ["Record shelf G…"]
    expect office.lena.send(Server.rounds.take_off_shelf(:commons, 5)) fails e
      and e.message.contains("Only an added shelf")
  })
}

test "only a sorting lead is offered the bottom shelf, and two screens take it off once" {
  play(() => {
    office = staffed_office()
    for letter in "GH".bytes { record_shelf(office.lena, letter) }
    for other in [office.tom, office.sam, office.admin] {
      tab = other.open_tab("/rounds/riverside")
      expect slots(tab) == "58 of 96 slots" and tab.count(shelf_buttons) == 0
    }

    [first, second] = [1, 2].map(_ => office.lena.open_tab("/rounds/riverside")) else never
    expect first.texts(shelf_buttons) == ["Record shelf I…", "Take off shelf H…"]
    for tab in [first, second] { tab.click("Take off shelf H…") }
    first.click("Take off shelf H")
    expect becomes_true(15s, () => second.count(css(".slot")) == 84)
    second.click("Take off shelf H")
    expect [slots(first), slots(second)] == ["58 of 84 slots", "58 of 84 slots"]
    expect listed(second) == [
      fitted_g,
      "Lena Fischer recorded that shelf H was fitted.",
      "Lena Fischer recorded that shelf H was taken off.",
    ]
  })
}

test "each day shows the frame as its last record left it, after a restart too" {
  play(() => {
    office = staffed_office()
    record_shelf(office.lena, 'G')
    wait(day * 2)
    take_off_shelf(office.lena, 'G')
    wait(day * 2)
    record_shelf(office.lena, 'G')
    kill()
    start([])
    lines: List<Text> = [fitted_g, took_off_g, fitted_g]
    offers: List<Text> = ["Record shelf H…", "Take off shelf G…"]
    for (date, capacity, records) in [
      ("02-28", 72, 0),
      ("03-02", 84, 1),
      ("03-03", 72, 2),
      ("03-04", 72, 2),
      ("03-05", 84, 3),
    ] {
      tab = office.lena.open_tab("/rounds/riverside?day=2027-{date}")
      expect slots(tab) == "58 of {capacity} slots" and tab.count(css(".slot")) == capacity
      expect listed(tab) == lines[..records]
      expect tab.texts(shelf_buttons) == if date == "03-05" { offers } else { [] }
    }
  })
}

test "an approved move's figures and instructions stay as they were when a shelf is taken off" {
  play(() => {
    office = staffed_office()
    record_shelf(office.lena, 'G')
    id = ask(office.priya, mill_lane(day: 2))
    sign_in_turn(office, id)
    record_labels(office.lena, id)
    wait(day * 2)
    instructions = office.lena.open_tab("/requests/{id}/labels").screen()
    take_off_shelf(office.lena, 'G')
    expect slots(office.tom.open_tab("/rounds/riverside")) == "70 of 72 slots"
    expect slots(office.tom.open_tab("/rounds/riverside?day=2027-03-02")) == "70 of 84 slots"

    request = office.tom.open_tab("/requests/{id}")
    expect figure_text(request, 7)[0] == "Fig. 7 Round 3's frame after: 70 labels, 84 slots"
    expect [6, 7].map(it => request.count(css("#figure-{it} .slot"))) == [84, 84]
    expect office.lena.open_tab("/requests/{id}/labels").screen() == instructions
  })
}

test "an open request shows the smaller frame, and keeps its signatures" {
  play(() => {
    office = staffed_office()
    record_shelf(office.lena, 'G')
    id = ask_for_houses(office.admin, water_lane())
    sign_in_turn(office, id, 2)
    tab = office.sam.open_tab("/requests/{id}")
    expect figure_text(tab, 4)[0] == "Fig. 4 Round 3's frame after: 66 labels, 84 slots"
    take_off_shelf(office.lena, 'G')
    expect becomes_true(15s, () => tab.count(css("#figure-4 .slot")) == 72)
    expect figure_text(tab, 4)[0] == "Fig. 4 Round 3's frame after: 66 labels, 72 slots"
    expect tab.is_visible("With supervisor")
    tab.click("Approve and sign")
    expect tab.is_visible("Label instructions")
  })
}

test "a shelf that's needed gives the reason in place of its button, and its question closes" {
  play(() => {
    office = staffed_office()
    record_shelf(office.lena, 'G')
    tab = office.lena.open_tab("/rounds/riverside")
    tab.click("Take off shelf G…")
    approve_move(office, proposal_for(:russet, 1, 16))
    reason = "Shelf G is needed from March 15, when 2-3-01 leaves Round 3 with 74 addresses."
    expect becomes_true(15s, () => tab.texts(css(".shelves .obstacle")) == [reason])
    expect tab.has_text(css("body"), "This page changed before you could answer")
    expect slots(tab) == "58 of 84 slots" and tab.texts(shelf_buttons) == ["Record shelf H…"]

    // It names a request, so it isn't for a carrier.
    expect not office.owen.post_call(Server.rounds.plan(none)).contains("2-3-01")
  })
}
