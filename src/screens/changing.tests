// The form for changing a request: its figures, and what a save on another screen does to it.
import test_tabs { BrowserTab, css, wait }
import server/scenarios { TestClient }
import ../../share/handover { Placement }
import ../../share/helpers { door, doors }
import ../../share/proposal { Proposal }
import ../../share/town { Street, Stretch }
import ../helpers/actions {
  approve_move, ask, ask_for_houses, revise, send_back, sheet_for, sign_in_turn, staffed_office,
}
import ../helpers/samples { mill_lane, proposal_for }
import ../helpers/screens { figure_text, press_doors, shown_stretch }
import ../main { play }

with scenarios, test_tabs

fn notices(tab: BrowserTab) -> List<Text> { tab.texts(css("form .alert[role=alert]")) }

fn now_has(stretch: Stretch) -> List<Text> {
  [
    "This request has changed on another screen. It's now {stretch.title()}. Your choice is kept here.",
  ]
}

fn saved(author: TestClient, id: Str = "2-3-01") -> Proposal {
  sheet_for(author, id).summary.proposal
}

fn expect_refusal(tab: BrowserTab) {
  tab.click("Save")
  expect tab.has_text(css("form"), "changed since you opened it")
}

fn expect_place(tab: BrowserTab, place: Str, minutes: Int, slots: Str) {
  expect figure_text(tab, 1)[2] == place
  expect figure_text(tab, 3)[0].starts_with("Fig. 3 Round 3's walking time: +{minutes} min")
  expect figure_text(tab, 7)[1] == "1–12 Mill Lane, {slots}"
}

test "the figures have the place that Tom chose, until the date differs" {
  play(() => {
    office = staffed_office()
    id = ask(office.priya, mill_lane())
    sign_in_turn(office, id, 2, placement: Placement { after: door(:weir, 8), is_reversed: false })
    toms = "Walked after 8 Weir Lane, low numbers first"
    quickest = "No place has been chosen, so these figures use the quickest: after 14 Bridge Street, low numbers first"

    tab = office.priya.open_tab("/requests/{id}/change")
    tab.type("Note (optional)", "Dog at 4")
    expect_place(tab, toms, 49, "C11–D10")
    tab.type("Start date", "2027-03-22")
    expect_place(tab, quickest, 26, "B3–C2")
    tab.type("Start date", "2027-03-15")
    expect_place(tab, toms, 49, "C11–D10")
  })
}

type Progress = unsigned | agreed | sent_back | place_gone
type Entry = note | other_doors | other_doors_and_back

test "the form's figures are those that the request has once it's saved" {
  set_time_limit(2m)
  play(() => {
    office = staffed_office()
    (author, id) = if each(true, false) {
      (copy office.priya, ask(office.priya, mill_lane()))
    } else {
      (copy office.admin, ask_for_houses(office.admin, proposal_for(:water, 1, 12)))
    }

    progress = each(Progress.all)
    placement = Placement { after: door(:weir, 8), is_reversed: true }
    if progress is not :unsigned { sign_in_turn(office, id, 1, placement: placement) }
    if progress is :sent_back {
      send_back(office.lena, id, "Not now")
    } else if progress is :place_gone {
      approve_move(office, proposal_for(:weir, 7, 8), from: :riverside, to: :minster)
    }

    (tab, entry) = (author.open_tab("/requests/{id}/change"), each(Entry.all))
    street = saved(author, id: id).stretch.street.title
    tab.type("Note (optional)", "Dog at 4")
    if entry is not :note { press_doors(tab, "3 {street}", "6 {street}") }
    if entry is :other_doors_and_back { press_doors(tab, "1 {street}", "12 {street}") }
    drawn = tab.texts(css("figure"))
    tab.click(css("form button.primary"))
    expect tab.address() == "/requests/{id}" and tab.texts(css("figure")) == drawn
  })
}

test "a screen keeps the addresses that she picked there, and otherwise shows the saved ones" {
  play(() => {
    priya = staffed_office().priya
    id = ask(priya, mill_lane(1, 10))
    [first, second, third] = [1, 2, 3].map(_ => priya.open_tab("/requests/{id}/change")) else never
    press_doors(first, "3 Mill Lane", "6 Mill Lane")
    second.type("Note (optional)", "Dog at 4")
    third.type("Street", "Kiln Lane")
    third.click("Save")
    wait(5s)
    expect shown_stretch(first) == doors(:mill, 3, 6)
    expect figure_text(first, 3)[0].starts_with("Fig. 3 Round 3's walking time: +14 min")
    expect notices(first) == now_has(doors(:kiln, 1, 10))
    expect shown_stretch(second) == doors(:kiln, 1, 10) and notices(second) == []
    expect second.value("Note (optional)") == "Dog at 4"

    expect_refusal(first)
    expect saved(priya).stretch == doors(:kiln, 1, 10)
    first.click("Save")
    expect first.address() == "/requests/{id}" and saved(priya) == mill_lane(3, 6)
  })
}

test "two choices on one street aren't mixed" {
  play(() => {
    priya = staffed_office().priya
    id = ask(priya, mill_lane())
    (here, there) = each(
      (mill_lane(1, 8), mill_lane(5, 12)),
      (mill_lane(1, 4), mill_lane(9, 12)),
      (mill_lane(3, 8), mill_lane(5, 10)),
      (mill_lane(1, 12), mill_lane(5, 12)),
    )

    tab = priya.open_tab("/requests/{id}/change")
    press_doors(tab, "{here.stretch.first} Mill Lane", "{here.stretch.last} Mill Lane")
    revise(priya, id, mill_lane(), there)
    wait(5s)
    expect shown_stretch(tab) == here.stretch and notices(tab) == now_has(there.stretch)
    expect_refusal(tab)
    tab.click("Save")
    expect saved(priya) == here
  })
}

test "a save that's overtaken on its way is refused once too" {
  play(() => {
    priya = staffed_office().priya
    id = ask(priya, mill_lane())
    tab = priya.open_tab("/requests/{id}/change")
    press_doors(tab, "1 Mill Lane", "4 Mill Lane")
    tab.set_network(:lost_request(1), only: "proposals/revise")
    tab.click("Save")
    revise(priya, id, mill_lane(), mill_lane(9, 12))
    wait(45s)
    expect tab.has_text(css("form"), "changed since you saw it")
    expect saved(priya) == mill_lane(9, 12) and notices(tab) == now_has(doors(:mill, 9, 12))
    tab.click("Save")
    expect saved(priya) == mill_lane(1, 4)
  })
}

test "Save isn't refused if the request has been put back as it was" {
  play(() => {
    priya = staffed_office().priya
    id = ask(priya, mill_lane())
    tab = priya.open_tab("/requests/{id}/change")
    press_doors(tab, "1 Mill Lane", "4 Mill Lane")
    for (was, now) in [(mill_lane(), mill_lane(9, 12)), (mill_lane(9, 12), mill_lane())] {
      revise(priya, id, was, now)
      wait(5s)
      expect notices(tab) == now_has(now.stretch)
    }

    tab.click("Save")
    expect saved(priya) == mill_lane(1, 4)
  })
}

// ## Whatever is saved meanwhile

// There are few of these, so that two choices often share a street or an end.
type End = Int where 0 <= it < 4
data Choice { is_on_kiln_lane: Bool, one_end: End, other_end: End }

fn Choice.stretch(self) -> Stretch {
  street: Street = if @is_on_kiln_lane { :kiln } else { :mill }
  doors(street, 3 * min(@one_end, @other_end) + 1, 3 * max(@one_end, @other_end) + 1)
}

type Step = pick(Choice) | type_note | save_elsewhere(Choice)
type Steps = List<Step> where it.size <= 5

test "the form shows and saves her last whole choice, or else the saved one" (steps: Steps) {
  set_time_limit(5m)
  play(() => {
    priya = staffed_office().priya
    id = ask(priya, mill_lane(1, 10))
    tab = priya.open_tab("/requests/{id}/change")
    var picked: Stretch? = none
    var begun_on: Proposal? = none  // what was saved when she first entered anything
    var note = "", is_choice_overtaken = false
    for step in steps {
      was = saved(priya)
      if begun_on is none and step is not :save_elsewhere(_) { begun_on = was }
      match step {
        :pick(choice) => {
          Stretch { street, first, last } = choice.stretch()
          tab.type("Street", street.title)
          press_doors(tab, "{first} {street.title}", "{last} {street.title}")
          picked = choice.stretch()
        }
        :type_note => {
          note = "Dog at 4"
          tab.type("Note (optional)", note)
        }
        :save_elsewhere(choice) => if choice.stretch() != was.stretch {
          revise(priya, id, was, Proposal { ..was, stretch: choice.stretch() })
          wait(5s)
          is_choice_overtaken = picked is not none
        }
      }

      now = saved(priya).stretch
      expect shown_stretch(tab) == (picked else now)
      expect notices(tab) == if is_choice_overtaken and picked != now { now_has(now) } else { [] }
    }

    (was, stretch) = (saved(priya), shown_stretch(tab))
    if begun_on is not none and begun_on != was {
      expect_refusal(tab)
      expect saved(priya) == was
    }

    tab.click("Save")
    expect saved(priya) == Proposal { ..was, stretch, note }
  })
}
