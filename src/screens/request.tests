// A request's screen, as each person uses it.
import test_tabs { BrowserTab, css, wait }
import server/scenarios { becomes_true }
import ../helpers/actions { approve_move, ask, revise, sign, sign_in_turn, staffed_office }
import ../helpers/samples { mill_lane, proposal_for }
import ../helpers/screens { figure_text, label_in, signatures }
import ../main { play }

with scenarios, test_tabs

test "the title block and the history follow the signatures as they're given" {
  play(() => {
    office = staffed_office()
    id = ask(office.priya, mill_lane())
    sign_in_turn(office, id, 1)
    tab = office.priya.open_tab("/requests/{id}")
    expect tab.texts(css(".particulars dd"))
      == ["Round 2 Priya Nair", "Round 3 Tom Okafor", "Mon, Mar 15, 2027", "With sorting lead"]
    expect signatures(tab) == ["Tom Okafor", "To sign next", "Not signed"]

    sign(office.lena, id, :confirm)
    expect becomes_true(
      15s,
      () => signatures(tab) == ["Tom Okafor", "Lena Fischer", "To sign next"],
    )
    expect tab.texts(css(".history p")) == [
      "Lena Fischer confirmed that the frame has room.",
      "Tom Okafor chose its place, and agreed.",
      "Priya Nair asked to move 1–12 Mill Lane from Mon, Mar 15, 2027.",
    ]
  })
}

test "a carrier who is sent the link to someone else's request sees none of it" {
  play(() => {
    office = staffed_office()
    tab = office.owen.open_tab("/requests/{ask(office.priya, mill_lane())}")
    expect tab.is_visible("There's no such request, or it doesn't touch your round.")
    expect not tab.screen().contains("Mill Lane")
  })
}

test "the receiving carrier tries places, and signs for the one that the figures show" {
  play(() => {
    office = staffed_office()
    id = ask(office.priya, mill_lane())
    tab = office.tom.open_tab("/requests/{id}")
    expect tab.is_disabled("Agree and sign")

    // Going there first or last makes his 3,420 m into 5,380 or 5,540, and the doors add 15
    // minutes.
    added = tab.texts(css(".gap b"))
    expect [added[0], added[1], added[5]] == ["+40 min", "+26 min", "+42 min"]
    expect tab.texts(css(".gap .badge + b")) == ["+26 min"]
    tab.click("After 14 Bridge Street, +26 min")
    expect label_in(tab, 7, "B3") == "1 MIL"
    tab.type("Or after any door", "4 Weir Lane")
    tab.click("Walk it from 12 down to 1")
    expect label_in(tab, 7, "C7") == "12 MIL"

    tab.click("Agree and sign")
    lead = office.lena.open_tab("/requests/{id}")
    expect figure_text(lead, 1)[2] == "Walked after 4 Weir Lane, high numbers first"
  })
}

test "the sorting lead and the supervisor each see their own sum, when it's their turn" {
  play(() => {
    office = staffed_office()
    id = ask(office.priya, mill_lane())
    sign_in_turn(office, id, 1)
    (lead, supervisor) =
      (office.lena.open_tab("/requests/{id}"), office.sam.open_tab("/requests/{id}"))
    expect lead.texts(css(".sum dd")) == ["72", "58", "12", "2"]
    expect not supervisor.is_visible("Your turn") and not lead.is_visible("Withdraw")
    lead.click("Confirm and sign")

    expect becomes_true(15s, () => supervisor.is_visible("Your turn"))
    expect supervisor.texts(css(".sum dd"))
      == ["3 h 08 min → 2 h 53 min", "1 h 56 min → 2 h 22 min"]
    supervisor.set_network(each(:ok, :lost_reply(1)))
    supervisor.click("Approve and sign")
    wait(45s)
    expect signatures(supervisor) == ["Tom Okafor", "Lena Fischer", "Sam Whitlock"]
    expect not supervisor.screen().contains("already been approved")
  })
}

test "the sorting lead can't confirm a frame that's too full, and sends it back with a reason" {
  play(() => {
    office = staffed_office()
    id = ask(office.priya, proposal_for(:russet, 1, 16))
    sign_in_turn(office, id, 1)
    tab = office.lena.open_tab("/requests/{id}")
    expect tab.is_disabled("Confirm and sign") and tab.has_text(css(".result"), "Short by")
    tab.click("Send back…")
    tab.click("Send back")
    expect tab.is_visible("Give a reason, in up to 500 characters.")
    tab.type("Reason", "Two too many")
    tab.click("Send back")
    expect tab.is_visible("Lena Fischer sent this back: “Two too many”")
    expect signatures(tab) == ["Not signed", "Not signed", "Not signed"]
  })
}

test "a signer is stopped once if the request changes on their screen" {
  play(() => {
    office = staffed_office()
    id = ask(office.priya, mill_lane())
    tab = office.tom.open_tab("/requests/{id}")
    tab.click("After 14 Bridge Street, +26 min")
    revise(office.priya, id, mill_lane(), mill_lane(day: 2))
    expect becomes_true(15s, () => tab.is_visible("Tue, Mar 2, 2027"))
    tab.click("Agree and sign")
    expect tab.screen().contains("changed since") and signatures(tab)[0] == "To sign next"
    tab.click("Agree and sign")
    expect signatures(tab)[0] == "Tom Okafor"
  })
}

test "a carrier withdraws her request" {
  play(() => {
    priya = staffed_office().priya
    tab = priya.open_tab("/requests/{ask(priya, mill_lane())}")
    tab.click("Withdraw")
    tab.click("Withdraw it")
    expect tab.is_visible("This request was withdrawn, so neither round changes.")
  })
}

test "if the place that he's trying leaves his round, he has to choose again" {
  play(() => {
    office = staffed_office()
    tab = office.tom.open_tab("/requests/{ask(office.priya, mill_lane())}")
    tab.click("After 14 Bridge Street, +26 min")
    approve_move(office, proposal_for(:bridge, 13, 14), from: :riverside, to: :minster)
    expect becomes_true(15s, () => tab.is_visible("1–12 Bridge Street"))
    expect tab.is_disabled("Agree and sign")
  })
}
