// The screens where a carrier makes a request and changes it.
import test_tabs { BrowserTab, css, role, wait }
import server/scenarios
import ../helpers/accounts { id_of }
import ../helpers/actions { ask, give_round, send_back, sign_in_turn, staffed_office, withdraw }
import ../helpers/samples { mill_lane }
import ../helpers/screens { figure_text, signatures }
import ../main { play }
import ../requests

with scenarios, test_tabs

test "a carrier selects addresses, compares her colleagues and sends one request" {
  set_time_limit(120s)
  play(() => {
    priya = staffed_office().priya
    tab = priya.open_tab("/")
    tab.click("Hand over a stretch")
    tab.type("Street", "Mill Lane")
    expect tab.texts(css(".receiver small"))
      == ["4 slots to spare", "2 slots to spare", "8 slots short"]
    expect tab.texts(css(".receiver b"))[1] == "+26 min"
    tab.click(role(:button, "12 Mill Lane"))
    tab.click(role(:button, "5 Mill Lane"))
    expect figure_text(tab, 1)[1] == "5–12 Mill Lane, 8 addresses"
    expect tab.is_visible("Your round takes 2 h 58 min without these 8 addresses.")

    tab.type("Start date", "2027-03-08")
    tab.type("Note (optional)", "Too many new houses")
    tab.set_network(each(:ok, :lost_request(1), :lost_reply(1)))
    tab.click("Send to Tom Okafor")
    wait(45s)
    expect tab.address() == "/requests/2-3-01" and tab.texts(css("h1")) == ["5–12 Mill Lane"]
    expect tab.is_visible("Mon, Mar 8, 2027") and tab.is_visible("Priya Nair: Too many new houses")
    expect priya.send(Server.requests.list()).size == 1
  })
}

test "she can choose a colleague who wasn't suggested, but not a day that has passed" {
  play(() => {
    tab = staffed_office().priya.open_tab("/rounds/orchards/hand-over")
    tab.type("Street", "Mill Lane")
    tab.click(css("input[value=minster]"))
    expect figure_text(tab, 7)[0] == "Fig. 7 Round 1's frame after: 80 labels, 84 slots"
    tab.type("Start date", "2027-03-01")
    tab.click("Send to Owen Price")
    expect tab.count(css(".field-error")) == 1
    tab.type("Start date", "2027-03-02")
    tab.click("Send to Owen Price")
    expect tab.address() == "/requests/2-1-01"
  })
}

test "addresses that another request has taken are refused, and can't be picked again" {
  play(() => {
    priya = staffed_office().priya
    tab = priya.open_tab("/rounds/orchards/hand-over")
    tab.type("Street", "Mill Lane")
    tab.type("Start date", "2027-03-08")
    _ = ask(priya, mill_lane(5, 6))
    tab.click("Send to Tom Okafor")
    expect tab.screen().contains("Some of those addresses are in request 2-3-01")
    expect tab.is_disabled(role(:button, "5 Mill Lane")) and tab.value("Start date") == "2027-03-08"
    for door in ["2 Mill Lane", "9 Mill Lane", "7 Mill Lane"] { tab.click(role(:button, door)) }
    expect figure_text(tab, 1)[1] == "7–9 Mill Lane, 3 addresses"

    withdraw(priya, "2-3-01")
    expect scenarios.becomes_true(15s, () => tab.is_enabled(role(:button, "5 Mill Lane")))
  })
}

test "she's warned that changing the addresses or the date clears the signatures, and it does" {
  play(() => {
    office = staffed_office()
    id = ask(office.priya, mill_lane())
    sign_in_turn(office, id, 2)
    tab = office.priya.open_tab("/requests/{id}")
    tab.click("Change request")
    tab.type("Note (optional)", "Mind the dog")
    expect not tab.screen().contains("clears")
    if each(true, false) {
      tab.click(role(:button, "3 Mill Lane"))
    } else {
      tab.type("Start date", "2027-03-22")
    }

    expect tab.is_visible("Saving this clears 2 signatures.")
    tab.click("Save")
    expect signatures(tab) == ["To sign next", "Not signed", "Not signed"]
  })
}

test "a request that was sent back can be sent again as it is" {
  play(() => {
    office = staffed_office()
    id = ask(office.priya, mill_lane())
    send_back(office.tom, id, "Ask me on Friday")
    tab = office.priya.open_tab("/requests/{id}/change")
    expect tab.is_visible("Tom Okafor sent this back: “Ask me on Friday”")
    tab.click("Send it again")
    expect signatures(tab)[0] == "To sign next"
  })
}

test "a carrier can't open the form for someone else's round or request" {
  play(() => {
    office = staffed_office()
    tab = office.tom.open_tab("/requests/{ask(office.priya, mill_lane())}/change")
    expect tab.is_visible("Only the carrier who made this request can change it.")
    tab.visit("/rounds/orchards/hand-over")
    expect tab.is_visible("Only Round 2's carrier can hand over its addresses.")
  })
}

test "pressing a house on the map chooses its street" {
  play(() => {
    tab = staffed_office().priya.open_tab("/rounds/orchards/hand-over")
    tab.click(css(".doors:not(.faded) .door:first-of-type"))
    expect figure_text(tab, 1)[1] == "1–14 Station Road, 14 addresses"
  })
}

test "a carrier who is given a second round gets its request, and isn't offered it on the form" {
  play(() => {
    office = staffed_office()
    _ = ask(office.priya, mill_lane())
    give_round(office.sam, :riverside, id_of(office.sam, "owen"))
    tom = office.tom.open_tab("/")
    expect tom.count(css("tbody tr")) == 0
    expect tom.is_visible("You don't have a round yet. Your supervisor can give you one.")

    tab = office.owen.open_tab("/")
    expect tab.texts(css(".round-card h3")) == ["Round 1 · Minster", "Round 3 · Riverside"]
    expect tab.texts(css(".waiting h3")) == ["1–12 Mill Lane"]
    tab.click(css(".round-card.round-1 a.button"))
    tab.type("Street", "Abbey Road")
    expect tab.texts(css(".receiver .round-tag")) == ["Round 2", "Round 4"]
    expect tab.texts(css(".receiver b")) == ["+45 min", "+56 min"]
    expect tab.texts(css(".receiver small")) == ["10 slots short", "10 slots short"]
    expect tab.is_enabled("Send to Priya Nair")
    tab.click(role(:button, "1 Abbey Road"))
    expect tab.is_visible("Now press the last door.")
    expect tab.is_visible("Your round takes 2 h 29 min without this address.")
  })
}
