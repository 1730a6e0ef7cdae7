// A request's figures, read back and compared with answers that were worked out by hand.
import test_tabs { BrowserTab, css }
import server/scenarios
import ../../share/handover { Placement }
import ../../share/helpers { door }
import ../../share/town { Street }
import ../helpers/actions { ask, ask_for_houses, sign_in_turn, staffed_office }
import ../helpers/samples { at_the_start, mill_lane, proposal_for }
import ../helpers/screens { figure_text, label_in }
import ../main { play }
import ../rounds

with scenarios, test_tabs

fn drawn(tab: BrowserTab, selector: Str, name: Str) -> Text {
  tab.attribute(css(selector), name) else never
}

fn measure(tab: BrowserTab, selector: Str, name: Str) -> Text {
  (drawn(tab, selector, name).to_float() else never).to_fixed(1)
}

// Twelve doors take 15 minutes. Priya goes home down Mill Lane anyway, and Tom walks 420 m up it
// and back, which makes his 3,420 m into 4,260.
test "the walking times are shown before and after" {
  play(() => {
    office = staffed_office()
    tab = office.sam.open_tab("/requests/{ask(office.priya, mill_lane())}")
    expect figure_text(tab, 2) == [
      "Fig. 2 Round 2's walking time: −15 min, ending 7 min under target",
      "On foot, 68 → 68 min",
      "At the doors, 120 → 105 min",
    ]
    expect figure_text(tab, 3) == [
      "Fig. 3 Round 3's walking time: +26 min, ending 38 min under target",
      "On foot, 43 → 54 min",
      "At the doors, 73 → 88 min",
    ]
    expect tab.texts(css(".bar .total")) == ["3 h 08 min", "2 h 53 min", "1 h 56 min", "2 h 22 min"]

    // Four hours is 425 wide.
    expect measure(tab, ".bar.over .at-doors", "width") == "332.9"
    expect measure(tab, ".bar.over .on-foot", "width") == "120.4"
    expect drawn(tab, "#figure-2 .target", "d").starts_with("M318.7")
    expect figure_text(tab, 1)[2].starts_with("No place has been chosen")
  })
}

test "nothing covers the word TARGET on a very long round" {
  set_time_limit(2m)
  play(() => {
    office = staffed_office()
    for shelf in [8, 9] {
      office.lena.send(Server.rounds.record_shelf(:orchards, shelf))
    }

    for street in [Street.russet, :orchard] {
      id = ask_for_houses(office.admin, proposal_for(street, 17, 28, day: 2), to: :orchards)
      sign_in_turn(office, id, placement: Placement { after: door(street, 16), is_reversed: false })
    }

    id = ask_for_houses(office.admin, proposal_for(:corn, 1, 12, day: 9), to: :orchards)
    tab = office.admin.open_tab("/requests/{id}")
    expect tab.texts(css(".bar .total")) == ["3 h 59 min", "4 h 26 min"]
    for width in [390, 1280] {
      tab.resize(width, 800)
      word = tab.bounding_box(css("#figure-2 text", text: "TARGET"))
      others = tab.bounding_boxes(css("#figure-2 :is(.callout, .bar, .rule path)"))
      expect others.all(it => not it.overlaps(word))

      // It's below the balloons, so none could cover it on a round of any other length either.
      expect tab.bounding_boxes(css("#figure-2 .callout")).all(it => it.y + it.height <= word.y)
    }
  })
}

test "the map and the frames show what moves, what shifts and what's spare" {
  play(() => {
    office = staffed_office()
    id = ask(office.priya, mill_lane(3, 6))
    sign_in_turn(office, id, 1, Placement { after: door(:ferry, 12), is_reversed: true })
    tab = office.priya.open_tab("/requests/{id}")
    expect figure_text(tab, 1)[1..]
      == ["3–6 Mill Lane, 4 addresses", "Walked after 12 Ferry Road, high numbers first"]
    expect [".moving", ".round-2", ".round-3"].map(it => tab.count(css(".doors{it} .door")))
      == [4, 88, 58]
    expect figure_text(tab, 4) == [
      "Fig. 4 Round 2's frame before: 92 labels, 96 slots",
      "3–6 Mill Lane, G11–H2",
      "6 labels shift, H3–H8",
      "4 spare, H9–H12",
    ]
    expect figure_text(tab, 5) == [
      "Fig. 5 Round 2's frame after: 88 labels, 96 slots",
      "6 labels shift, G11–H4",
      "8 spare, H5–H12",
    ]
    expect figure_text(tab, 6)[1..] == ["12 labels shift, D11–E10", "14 spare, E11–F12"]
    expect figure_text(tab, 7)[1..]
      == ["3–6 Mill Lane, D11–E2", "12 labels shift, E3–F2", "10 spare, F3–F12"]
    expect [label_in(tab, 4, "G11"), label_in(tab, 5, "G11")] == ["3 MIL", "7 MIL"]
    expect [label_in(tab, 6, "D11"), label_in(tab, 7, "D11")] == ["1 QUA", "6 MIL"]

    // D11 is ten slots of 36 along and three shelves of 45 down, and its callout is at its foot.
    expect drawn(tab, "#figure-7 [data-slot=D11]", "transform").replace(".0", "")
      == "translate(386 157)"
    expect ["cx", "cy"].map(it => measure(tab, "#figure-7 .slot + .callout .dot", it))
      == ["404.0", "193.0"]

    // Tom's new walk reaches number 3, which stands on the east side of Mill Lane.
    expect drawn(tab, ".route", "points").contains("716.8,279.4")
    expect drawn(tab, ".moving .door:first-of-type", "transform")
      .starts_with("translate(733.8 280.4)")
  })
}

test "labels that wouldn't fit are drawn outside the frame" {
  play(() => {
    office = staffed_office()
    id = ask(office.priya, proposal_for(:russet, 1, 16))
    tab = office.priya.open_tab("/requests/{id}")
    expect tab.count(css("#figure-7 .outside")) == 2
    expect figure_text(tab, 7)[2..]
      == ["44 labels shift, C7–F12 and beyond", "2 too many, drawn below the frame"]
  })
}

test "a full frame has no legend, and a stretch that's wholly outside it has no slots" {
  play(() => {
    office = staffed_office()
    sign_in_turn(office, ask(office.priya, proposal_for(:station, 1, 14)), placement: at_the_start)
    id = ask(office.priya, mill_lane(1, 2))
    sign_in_turn(office, id, 1, Placement { after: door(:quay, 12), is_reversed: false })
    tab = office.lena.open_tab("/requests/{id}")
    expect tab.screen().contains("Round 3's frame has 0 spare slots, and this stretch needs 2.")
    expect figure_text(tab, 3)[0]
      == "Fig. 3 Round 3's walking time: +29 min, ending 9 min over target"
    expect figure_text(tab, 6) == ["Fig. 6 Round 3's frame before: 72 labels, 72 slots"]
    expect figure_text(tab, 7) == [
      "Fig. 7 Round 3's frame after: 74 labels, 72 slots",
      "1–2 Mill Lane, past the last slot",
      "2 too many, drawn below the frame",
    ]
  })
}
