// The admin's form for new houses, and the carrier's form once they're built.
import test_tabs { BrowserTab, css, role, wait }
import server/scenarios { becomes_true, day }
import ../helpers/accounts { id_of, signed_in }
import ../helpers/actions {
  approve_russet_row, ask_for_houses, give_round, send_back, sheet_for, sign_in_turn,
  staffed_office,
}
import ../helpers/samples { proposal_for, water_lane }
import ../helpers/screens { figure_text, open_doors, press_doors, signatures }
import ../main { play }
import ../requests

with scenarios, test_tabs

test "an admin compares the rounds for some new houses, and sends one request" {
  set_time_limit(120s)
  play(() => {
    admin = staffed_office().admin
    tab = admin.open_tab("/")
    tab.click("Add new houses")
    tab.type("Street", "Water Lane")
    press_doors(tab, "1 Water Lane", "8 Water Lane")
    expect tab.texts(css(".receiver small"))
      == ["8 slots to spare", "4 slots short", "6 slots to spare", "4 slots short"]

    // The doors take 11 minutes. Tom passes them anyway, and Owen walks 370 m down and back.
    expect tab.texts(css(".receiver b"))[..3] == ["+20 min", "+20 min", "+11 min"]
    expect figure_text(tab, 4)[0] == "Fig. 4 Round 3's frame after: 66 labels, 72 slots"

    tab.type("Start date", "2027-03-08")
    tab.type("Note (optional)", "Keys in March")
    tab.set_network(each(:ok, :lost_reply(1)))
    tab.click("Send to Tom Okafor")
    wait(45s)
    expect tab.address() == "/requests/N-3-01"
    expect admin.send(Server.requests.list()).map(it => it.proposal)
      == [water_lane(note: "Keys in March")]
  })
}

test "nobody else is offered the form, or can open it" {
  play(() => {
    office = staffed_office()
    tab = each(office.sam, office.lena, office.tom).open_tab("/")
    expect not tab.is_visible("Add new houses")
    tab.visit("/new-houses")
    expect tab.is_visible("Only an admin can ask for new houses.")
  })
}

test "the form says which numbers are built or asked for, and offers the rest" {
  play(() => {
    office = staffed_office()
    approve_russet_row(office)
    wait(day * 2)
    _ = ask_for_houses(office.admin, proposal_for(:russet, 23, 24, day: 8))
    _ = ask_for_houses(office.admin, proposal_for(:corn, 1, 12, day: 8))
    tab = office.admin.open_tab("/new-houses")
    expect tab.texts(css("option:disabled"))[1..] == ["Corn Alley (no numbers left)"]
    tab.type("Street", "Russet Row")
    expect open_doors(tab) == "21 22 25 26 27 28"
    expect figure_text(tab, 1)[1] == "21–22 Russet Row, 2 addresses"
    expect tab.is_visible("17–20 Russet Row is already built.")
    expect tab.is_visible("23–24 Russet Row is in request N-3-01.")
    expect tab.is_visible("New houses on Russet Row can have numbers 17 to 28.")

    tab.type("Start date", "2027-03-08")
    _ = ask_for_houses(office.admin, proposal_for(:russet, 22, 22, day: 8), to: :commons)
    tab.click(css("form button.primary"))
    expect tab.screen().contains("Some of those addresses are in request N-4-01")
  })
}

test "the form keeps the round that it shows, or says why it can't be sent" {
  play(() => {
    office = staffed_office()
    tab = office.admin.open_tab("/new-houses")
    tab.type("Street", "Water Lane")
    sign_in_turn(office, ask_for_houses(office.admin, proposal_for(:quay, 13, 24, day: 8)))
    expect becomes_true(15s, () => tab.texts(css(".receiver small"))[2] == "10 slots short")
    expect tab.is_enabled("Send to Tom Okafor")

    give_round(office.sam, :riverside, none)
    wait(5s)
    expect tab.is_visible("Round 3 no longer has a carrier. Choose another round.")
    expect tab.is_disabled("Send") and tab.count(css("input:checked")) == 0
    give_round(office.sam, :riverside, id_of(office.sam, "owen"))
    expect becomes_true(15s, () => tab.is_visible("Send to Owen Price"))
  })
}

test "the author changes the numbers, and sends it again when it comes back" {
  play(() => {
    office = staffed_office()
    id = ask_for_houses(office.admin, water_lane())
    sign_in_turn(office, id, 2)
    tom = office.tom.open_tab("/requests/{id}")
    expect not tom.is_visible("Change request") and not tom.is_visible("Withdraw")

    tab = office.admin.open_tab("/requests/{id}/change")
    press_doors(tab, "1 Water Lane", "6 Water Lane")
    expect tab.is_visible("Saving this clears 2 signatures.")
    tab.click("Save")
    expect tab.texts(css("h1")) == ["1–6 Water Lane"]
    expect signatures(tab) == ["To sign next", "Not signed", "Not signed"]

    send_back(office.tom, id, "Not built yet")
    tab.visit("/")
    expect tab.texts(css(".waiting b")) == ["Change it or withdraw it"]
    tab.click(css(".waiting a"))
    tab.click("Change request")
    tab.click("Send it again")
    expect sheet_for(office.tom, id).summary.task == :sign(:agree)
  })
}

test "a carrier can select new houses once they've started, along with old ones" {
  play(() => {
    office = staffed_office()
    approve_russet_row(office)
    before = office.priya.open_tab("/rounds/orchards/hand-over")
    before.type("Street", "Russet Row")
    expect open_doors(before).ends_with("15 16")
    before.close()

    wait(day * 2)
    tab = office.priya.open_tab("/rounds/orchards/hand-over")
    tab.type("Street", "Russet Row")
    expect open_doors(tab).ends_with("16 17 18 19 20")
    press_doors(tab, "15 Russet Row", "18 Russet Row")
    expect figure_text(tab, 1)[1] == "15–18 Russet Row, 4 addresses"
  })
}

test "a street that has only new houses can be handed over, but not across a gap" {
  play(() => {
    office = staffed_office()
    for proposal in [proposal_for(:water, 2, 3, day: 2), proposal_for(:water, 7, 7, day: 2)] {
      sign_in_turn(office, ask_for_houses(office.admin, proposal))
    }

    wait(day)
    tab = office.tom.open_tab("/rounds/riverside/hand-over")
    tab.type("Street", "Water Lane")
    expect open_doors(tab) == "2 3 7"
    press_doors(tab, "2 Water Lane", "7 Water Lane")
    expect figure_text(tab, 1)[1] == "7 Water Lane, 1 address"
  })
}

test "in an office with no staff, the form shows every round, and can't be sent" {
  play(() => {
    tab = signed_in("admin").open_tab("/")
    tab.click("Add new houses")
    expect figure_text(tab, 1)
      == ["Fig. 1 Every round. Choose a street to see its new houses here."]
    tab.type("Street", "Water Lane")
    expect tab.texts(css("form .alert")) == ["No round has a carrier yet."]
    expect not tab.is_visible("Start date") and tab.count(css("form button.primary")) == 0
    expect tab.count(css("figure")) == 1
  })
}
