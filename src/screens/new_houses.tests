// A request for new houses, from its figures to its labels, and the rounds afterward.
import test_tabs { BrowserTab, css }
import server/scenarios { becomes_true, day, wait }
import ../helpers/actions {
  approve_move, approve_russet_row, ask, ask_for_houses, record_labels, record_shelf, sign,
  sign_in_turn, staffed_office,
}
import ../helpers/samples { at_the_start, mill_lane, proposal_for, water_lane }
import ../helpers/screens { figure_text, open_doors, signatures }
import ../main { play }

with scenarios, test_tabs

// The town began with 286.
fn new_on_map(tab: BrowserTab) -> Int { tab.count(css(".door")) - 286 }

test "Water Lane is signed for in turn, with one round's figures, and gets eight new labels" {
  play(() => {
    office = staffed_office()
    _ = ask_for_houses(office.admin, water_lane())
    tom = office.tom.open_tab("/")
    expect tom.texts(css(".waiting a > span"))[1] == "New houses on Round 3, from Mar 8"
    expect tom.texts(css("tbody td"))[..4]
      == ["1–8 Water Lane", "N-3-01", "New houses", "3 · Tom Okafor"]
    tom.click(css(".waiting a"))
    tom.click("After 12 Quay Street, +11 min")
    expect tom.count(css("figure")) == 4
      and figure_text(tom, 1) == [
        "Fig. 1 The new houses, with Round 3's new walk shaded",
        "1–8 Water Lane, 8 addresses",
        "Walked after 12 Quay Street, low numbers first",
      ]
    expect tom.texts(css(".bar .total")) == ["1 h 56 min", "2 h 07 min"]
    expect figure_text(tom, 2)[1..] == ["On foot, 43 → 43 min", "At the doors, 73 → 84 min"]
    expect figure_text(tom, 3)[0] == "Fig. 3 Round 3's frame before: 58 labels, 72 slots"
    expect figure_text(tom, 4) == [
      "Fig. 4 Round 3's frame after: 66 labels, 72 slots",
      "1–8 Water Lane, E11–F6",
      "6 spare, F7–F12",
    ]
    expect tom.is_visible("Admin asked to add 1–8 Water Lane from Mon, Mar 8, 2027.")
    tom.click("Agree and sign")

    lena = office.lena.open_tab("/requests/N-3-01")
    expect lena.texts(css(".sum dd")) == ["72", "58", "8", "6"]
    expect lena.attribute(css(".sum a", text: "Fig. 4"), "href") == "#figure-4"
    lena.click("Confirm and sign")
    sam = office.sam.open_tab("/requests/N-3-01")
    expect sam.texts(css(".sum dd")) == ["1 h 56 min → 2 h 07 min"]
    sam.click("Approve and sign")

    sam.click("Label instructions")
    expect sam.texts(css(".procedure h2"))
      == ["Check the frame", "Write the new labels", "Check your work"]
    slots = ["E11", "E12", "F1", "F2", "F3", "F4", "F5", "F6"]
    expect sam.texts(css(".checklist li"))
      == List.filled_by(8, i => "{i + 1} Water Lane {slots[i]}")
    expect sam.screen().contains("Round 3 should have 58 labels (Fig. 3). If it differs")
    expect sam.is_visible("Write 8 labels for Round 3's E11–F6.")
    expect sam.is_visible("Round 3 now has 66 labels (Fig. 4), with no gaps.")
  })
}

test "the rounds' screens have the houses from their start date, and not before" {
  set_time_limit(120s)
  play(() => {
    office = staffed_office()
    sign_in_turn(office, ask_for_houses(office.admin, water_lane()))
    for address in ["/rounds", "/rounds/riverside", "/rounds/minster"] {
      tab = office.owen.open_tab("{address}?day=2027-03-07")
      expect new_on_map(tab) == 0 and not tab.screen().contains("66 of 72 slots")
      tab.type("As on", "2027-03-08")
      expect new_on_map(tab) == 8
      expect tab.screen().contains("66 of 72 slots") == (address != "/rounds/minster")
    }

    wait(day * 7)
    expect new_on_map(office.owen.open_tab("/")) == 8
  })
}

test "the instructions for Russet Row open a gap, and then list its new labels" {
  play(() => {
    office = staffed_office()
    approve_russet_row(office)
    tab = office.lena.open_tab("/requests/N-2-01")
    expect figure_text(tab, 2)[2] == "At the doors, 120 → 125 min"
    expect figure_text(tab, 4)[0] == "Fig. 4 Round 2's frame after: 96 labels, 96 slots"
    tab.click("Label instructions")
    expect tab.screen().contains("Move 12 labels from G9–H8 to H1–H12.")
    expect tab.texts(css(".checklist li"))[0] == "12 Mill Lane H8 → H12"
    expect tab.texts(css(".checklist li"))[11..] == [
      "1 Mill Lane G9 → H1",
      "17 Russet Row G9",
      "18 Russet Row G10",
      "19 Russet Row G11",
      "20 Russet Row G12",
    ]
    tab.click("The labels have been moved")
    expect tab.screen().contains("Lena Fischer recorded that the labels were moved")
  })
}

test "new houses and a move share their round's dates, room and order of labels" {
  play(() => {
    office = staffed_office()
    sign_in_turn(office, ask(office.priya, mill_lane(day: 8)), 2)
    sign_in_turn(office, ask_for_houses(office.admin, water_lane(day: 10)), 2)
    sam = office.sam.open_tab("/requests/N-3-01")
    expect sam.texts(css(".blocks p, .blocks li")) == [
      "Once you approve, Round 3 can have no move that starts before Wed, Mar 10, 2027.",
      "This request would need a new date:",
      "2-3-01 1–12 Mill Lane Mon, Mar 8, 2027 · 2 signatures",
    ]

    sign(office.sam, "2-3-01", :approve)
    expect becomes_true(15s, () => sam.is_disabled("Approve and sign"))
    expect figure_text(sam, 4)[0].ends_with("78 labels, 72 slots")
    expect sign(office.sam, "N-3-01", :approve) fails e and e.message.contains("has 2 spare slots")
    record_shelf(office.lena, 'G')
    sam.reload()
    expect figure_text(sam, 4)[0].ends_with("78 labels, 84 slots")
    expect sam.texts(css(".signed")) == ["Tom Okafor", "Lena Fischer"]
    sam.click("Approve and sign")
    sam.visit("/requests/2-3-01")
    expect sam.count(css("#figure-7 .slot")) == 72
    sam.close()

    wait(day * 6)
    expect office.lena.open_tab("/").texts(css(".waiting h3")) == ["1–12 Mill Lane"]
    expect record_labels(office.lena, "N-3-01") fails e
      and e.message == "The labels for 2-3-01 have to be moved and recorded first."
  })
}

test "a later move's figures include the houses, and name their request only to who may see it" {
  play(() => {
    office = staffed_office()
    sign_in_turn(office, ask_for_houses(office.admin, water_lane(day: 3)))
    approve_move(office, mill_lane(1, 4, day: 3))
    [lena, tom, priya] = [office.lena, office.tom, office.priya].map(
      it => it.open_tab("/requests/2-3-01/labels")
    ) else never
    expect figure_text(priya, 6)[0].contains("66 labels")
      and figure_text(priya, 7)[0].contains("70 labels")
    in_first_step = css(".procedure > li:first-child .alert")
    for tab in [lena, tom] {
      expect tab.texts(in_first_step) == ["Still to be done before this one: N-3-01."]
    }

    expect priya.count(in_first_step) == 0
  })
}

test "an open request's map has every approved house, and an approved one's never changes" {
  play(() => {
    office = staffed_office()
    approve_russet_row(office)
    sign_in_turn(office, ask_for_houses(office.admin, water_lane(day: 2)))
    later = ask_for_houses(office.admin, proposal_for(:high, 17, 18, day: 8), to: :minster)
    expect new_on_map(office.owen.open_tab("/requests/{later}")) == 4 + 8 + 2
    wait(day * 2)
    expect new_on_map(office.priya.open_tab("/requests/N-2-01")) == 4
  })
}

test "a withdrawn request keeps its signature, has no figures, and frees its numbers" {
  play(() => {
    office = staffed_office()
    sign_in_turn(office, ask_for_houses(office.admin, water_lane(day: 15)), 1)
    tab = office.admin.open_tab("/requests/N-3-01")
    tab.click("Withdraw")
    expect tab.is_visible("No houses are added, and it can't be reopened.")
    tab.click("Withdraw it")
    expect tab.is_visible("This request was withdrawn, so no houses are added.")
    expect tab.count(css("figure")) == 0 and signatures(tab)[0] == "Tom Okafor"

    tab.visit("/new-houses")
    tab.type("Street", "Water Lane")
    expect open_doors(tab) == "1 2 3 4 5 6 7 8 9 10 11 12"
  })
}

test "one house that comes first shifts every label, and is then written" {
  play(() => {
    office = staffed_office()
    id = ask_for_houses(office.admin, proposal_for(:water, 1, 1))
    sign_in_turn(office, id, placement: at_the_start)
    tab = office.tom.open_tab("/requests/{id}")
    expect figure_text(tab, 1)[1..]
      == ["1 Water Lane, 1 address", "Walked straight from the office, low numbers first"]
    expect figure_text(tab, 2)[0]
      == "Fig. 2 Round 3's walking time: +10 min, ending 54 min under target"
    expect figure_text(tab, 4)[1..]
      == ["1 Water Lane, A1", "58 labels shift, A2–E11", "13 spare, E12–F12"]

    tab.click("Label instructions")
    expect tab.texts(css(".procedure h2")) == [
      "Check the frame",
      "Open a gap in Round 3's frame",
      "Write the new labels",
      "Check your work",
    ]
    expect tab.screen().contains("Move 58 labels from A1–E10 to A2–E11.")
    expect tab.texts(css(".checklist li"))[0] == "12 Quay Street E10 → E11"
    expect tab.is_visible("Write 1 label for Round 3's A1.")
    expect tab.is_visible("Then tell the sorting lead, who records that it's done.")
    expect tab.count(css(".procedure button")) == 0
  })
}
