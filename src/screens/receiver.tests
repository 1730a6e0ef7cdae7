// Who a new request goes to, while other people change the rounds under its form.
import test_tabs { BrowserTab, css, wait }
import server/scenarios
import ../../share/round { Round }
import ../main { play }
import ../move { Proposal, mill_lane }
import ../people { id_of }
import ../requests { sheet_for }
import ../rounds { give_round }
import ../sample { Office, staffed_office }

with scenarios, test_tabs

const send_button = css("form button.primary")

fn radio(round: Round) -> Text { css("input[value={round.name}]") }

fn picked(tab: BrowserTab) -> Round? {
  Round.all.first_where(round => tab.count(radio(round)) == 1 and tab.is_checked(radio(round)))
}

// Priya has selected Mill Lane, for which Round 3 is suggested, and typed a date and a note.
fn filled_form(office: Office) -> BrowserTab {
  tab = office.priya.open_tab("/rounds/orchards/hand-over")
  tab.type("Street", "Mill Lane")
  tab.type("Start date", "2027-03-08")
  tab.type("Note (optional)", "Dog at 4")
  tab
}

fn as_filled() -> Proposal { Proposal { ..mill_lane(day: 8), note: "Dog at 4" } }

test "if the round that she chose loses its carrier, she's told, and has to pick another" {
  play(() => {
    office = staffed_office()
    tab = filled_form(office)
    tab.click(radio(:commons))
    give_round(office.sam, :commons, none)
    wait(5s)
    expect picked(tab) is none and tab.is_disabled(send_button)
    expect tab.is_visible("Round 4 no longer has a carrier. Choose another round.")

    tab.click(radio(:riverside))
    expect tab.count(css("form .alert")) == 0
    tab.click("Send to Tom Okafor")
    expect sheet_for(office.tom, "2-3-01").summary.proposal == as_filled()
  })
}

test "if the round that was suggested loses its carrier, no other is picked" {
  play(() => {
    office = staffed_office()
    tab = filled_form(office)
    expect picked(tab) == :riverside
    give_round(office.sam, :riverside, none)
    wait(5s)
    expect picked(tab) is none and tab.is_disabled(send_button)
    expect tab.is_visible("Round 3 no longer has a carrier. Choose another round.")
  })
}

test "a round that only changes carrier stays picked, under the new name" {
  play(() => {
    office = staffed_office()
    tab = filled_form(office)
    tab.click(radio(:commons))
    give_round(office.sam, :commons, id_of(office.sam, "owen"))
    wait(5s)
    expect picked(tab) == :commons
    tab.click("Send to Owen Price")
    expect sheet_for(office.owen, "2-4-01").summary.proposal == as_filled()
  })
}
