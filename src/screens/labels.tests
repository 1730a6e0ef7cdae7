// The instructions for moving the labels.
import test_tabs { css }
import server/scenarios { becomes_true, day, wait }
import ../../share/handover { Placement }
import ../../share/helpers { door }
import ../helpers/actions { approve_abbey_road, approve_move, ask, sign_in_turn, staffed_office }
import ../helpers/samples { mill_lane }
import ../main { play }

with scenarios, test_tabs

test "approval produces instructions for each label, which the sorting lead records as done" {
  play(() => {
    office = staffed_office()
    id = ask(office.priya, mill_lane(8, 10, day: 4))
    sign_in_turn(office, id, 3, Placement { after: door(:quay, 10), is_reversed: true })
    tab = office.lena.open_tab("/requests/{id}")
    tab.click("Label instructions")
    expect tab.texts(css(".open_gap li")) == ["12 Quay Street E10 → F1", "11 Quay Street E9 → E12"]
    expect tab.texts(css(".carry_over li"))
      == ["10 Mill Lane H6 → E9", "9 Mill Lane H5 → E10", "8 Mill Lane H4 → E11"]
    expect tab.texts(css(".close_gap li")) == ["11 Mill Lane H7 → H4", "12 Mill Lane H8 → H5"]
    expect tab.texts(css(".procedure h2"))[1..4] == [
      "Open a gap in Round 3's frame",
      "Carry the stretch over",
      "Close the gap in Round 2's frame",
    ]
    expect tab.screen()
      .contains("Round 2 should have 92 labels (Fig. 4) and Round 3 should have 58")
    expect tab.screen().contains("Move 2 labels from E9–E10 to E12–F1.")
    expect tab.screen().contains("Move 2 labels from H7–H8 to H4–H5.")
    expect tab.is_visible("Move 3 labels from Round 2's H4–H6 to Round 3's E9–E11.")
    expect tab.is_visible(
      "Round 2 now has 89 labels (Fig. 5) and Round 3 has 61 (Fig. 7), with no gaps."
    )

    expect not office.tom.open_tab("/requests/{id}/labels").is_visible("The labels have been moved")
    tab.click("The labels have been moved")
    expect tab.screen().contains("Lena Fischer recorded that the labels were moved")
  })
}

test "there are no instructions before the last signature" {
  play(() => {
    office = staffed_office()
    id = ask(office.priya, mill_lane())
    sign_in_turn(office, id, 2)
    tab = office.lena.open_tab("/requests/{id}/labels")
    expect tab.count(css(".procedure")) == 0 and tab.screen().contains("only issued once")
  })
}

const record_button = "The labels have been moved"

test "the instructions can be printed early, and give the first day in place of the button" {
  play(() => {
    office = staffed_office()
    approve_move(office, mill_lane(1, 4, day: 8))
    wait(day * 3)
    tab = office.lena.open_tab("/requests/2-3-01/labels")
    expect tab.count(css(".carry_over li")) == 4 and tab.is_enabled("Print")
    expect tab.texts(css(".procedure .alert")) == ["These labels can't be recorded until March 5."]
    expect not tab.is_visible(record_button)
    tab.visit("/")
    expect tab.count(css(".waiting")) == 0
    tab.close()

    wait(day)
    next_day = office.lena.open_tab("/")
    next_day.click(css(".waiting a"))
    next_day.click(record_button)
    expect next_day.screen().contains("Lena Fischer recorded that the labels were moved")
  })
}

test "the first step names an earlier move to those who may see it, until it's recorded" {
  play(() => {
    office = staffed_office()
    approve_abbey_road(office)
    approve_move(office, mill_lane(1, 4, day: 3))
    [lena, tom, priya] = [office.lena, office.tom, office.priya].map(
      it => it.open_tab("/requests/2-3-01/labels")
    ) else never
    (in_first_step, reason) = (
      css(".procedure > li:first-child .alert"),
      "The labels for 1-3-01 have to be moved and recorded first.",
    )

    for tab in [lena, tom] {
      expect tab.texts(in_first_step) == ["Still to be done before this one: 1-3-01."]
    }

    expect lena.is_visible(reason) and not lena.is_visible(record_button)
    expect not tom.is_visible(reason) and priya.count(css(".procedure .alert")) == 0

    lena.click("1-3-01")
    lena.click(record_button)
    expect becomes_true(15s, () => tom.count(in_first_step) == 0)
    lena.back()
    expect becomes_true(15s, () => lena.is_visible(record_button))
    expect not lena.screen().contains("1-3-01")
  })
}
