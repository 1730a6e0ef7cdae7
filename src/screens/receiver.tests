// Who a new request goes to, while other people change the rounds under its form.
import test_tabs { BrowserTab, css, role, wait }
import server/scenarios
import ../../share/helpers { door }
import ../../share/proposal { Proposal }
import ../../share/round { Round }
import ../../share/town { Street }
import ../helpers/accounts { id_of, signed_in }
import ../helpers/actions { Office, ask, give_round, sheet_for, sign_in_turn, staffed_office }
import ../helpers/samples { at_the_start, mill_lane, proposal_for }
import ../helpers/screens { figure_text, shown_stretch }
import ../main { play }
import ../people
import ../requests
import ../rounds

with scenarios, test_tabs

const send_button = css("form button.primary")

fn radio(round: Round) -> Text { css("input[value={round.name}]") }

fn picked(tab: BrowserTab) -> Round? {
  Round.all.first_where(round => tab.is_visible(radio(round)) and tab.is_checked(radio(round)))
}

// Priya has selected Mill Lane, for which Round 3 is suggested, and typed a date and a note.
fn filled_form(office: Office) -> BrowserTab {
  tab = office.priya.open_tab("/rounds/orchards/hand-over")
  tab.type("Street", "Mill Lane")
  tab.type("Start date", "2027-03-08")
  tab.type("Note (optional)", "Dog at 4")
  tab
}

fn as_filled() -> Proposal { mill_lane(day: 8, note: "Dog at 4") }

test "if the round that she chose loses its carrier, she's told, and has to pick another" {
  play(() => {
    office = staffed_office()
    tab = filled_form(office)
    tab.click(radio(:commons))
    give_round(office.sam, :commons, none)
    wait(5s)
    expect picked(tab) is none and tab.is_disabled(send_button)
    expect tab.is_visible("Round 4 no longer has a carrier. Choose another round.")

    tab.click(radio(:riverside))
    expect tab.count(css("form .alert")) == 0
    tab.click("Send to Tom Okafor")
    expect sheet_for(office.tom, "2-3-01").summary.proposal == as_filled()
  })
}

test "if the round that was suggested loses its carrier, no other is picked" {
  play(() => {
    office = staffed_office()
    tab = filled_form(office)
    expect picked(tab) == :riverside
    give_round(office.sam, :riverside, none)
    wait(5s)
    expect picked(tab) is none and tab.is_disabled(send_button)
    expect tab.is_visible("Round 3 no longer has a carrier. Choose another round.")

    tab.type("Street", "Kiln Lane")
    tab.press_in("Start date", "enter")
    expect picked(tab) is none and office.priya.send(Server.requests.list()).is_empty()
  })
}

test "she's told if she has been given the round herself, and if that leaves no other" {
  play(() => {
    office = staffed_office()
    tab = filled_form(office)
    give_round(office.sam, :riverside, id_of(office.sam, "priya"))
    wait(5s)
    expect tab.is_visible("You now walk Round 3 yourself. Choose another round.")
    for round in [Round.minster, :commons] { give_round(office.sam, round, none) }
    wait(5s)
    expect tab.has_text(css("form .alert"), "No other round has a carrier")
    expect tab.value("Start date") == "2027-03-08" and tab.value("Note (optional)") == "Dog at 4"
  })
}

test "a suggestion follows her addresses, and a choice doesn't" {
  play(() => {
    tab = staffed_office().priya.open_tab("/rounds/orchards/hand-over")
    tab.type("Street", "Mill Lane")
    expect picked(tab) == :riverside
    tab.type("Street", "Russet Row")
    expect picked(tab) == :minster
    tab.click(radio(:commons))
    tab.type("Street", "Mill Lane")
    expect picked(tab) == :commons
  })
}

test "pressing the round that's already ticked chooses it, and otherwise it's only a suggestion" {
  play(() => {
    tab = staffed_office().priya.open_tab("/rounds/orchards/hand-over")
    tab.type("Street", "Russet Row")
    expect picked(tab) == :minster
    is_pressed = each(true, false)
    if is_pressed { tab.click(radio(:minster)) }
    for door in ["1 Russet Row", "12 Russet Row"] { tab.click(role(:button, door)) }
    tab.type("Start date", "2027-03-15")
    caption = copy figure_text(tab, 3)[0]
    if is_pressed {
      expect picked(tab) == :minster
      expect caption == "Fig. 3 Round 1's walking time: +47 min, ending 17 min over target"
      tab.click("Send to Owen Price")
      expect tab.address() == "/requests/2-1-01"
    } else {
      expect picked(tab) == :riverside
      expect caption == "Fig. 3 Round 3's walking time: +42 min, ending 22 min under target"
      tab.click("Send to Tom Okafor")
      expect tab.address() == "/requests/2-3-01"
    }
  })
}

test "pressing the ticked round chooses it for new houses too" {
  play(() => {
    tab = staffed_office().admin.open_tab("/new-houses")
    tab.type("Street", "Water Lane")
    expect picked(tab) == :riverside
    tab.click(radio(:riverside))
    tab.type("Street", "Abbey Road")
    expect picked(tab) == :riverside and figure_text(tab, 1)[1] == "15–26 Abbey Road, 12 addresses"
    expect figure_text(tab, 2)[0].starts_with("Fig. 2 Round 3's walking time: +52 min")
    tab.type("Start date", "2027-03-15")
    tab.click("Send to Tom Okafor")
    expect tab.address() == "/requests/N-3-01"
  })
}

test "a round that only changes carrier stays picked, under the new name" {
  play(() => {
    office = staffed_office()
    tab = filled_form(office)
    tab.click(radio(:commons))
    give_round(office.sam, :commons, id_of(office.sam, "owen"))
    wait(5s)
    expect picked(tab) == :commons
    tab.click("Send to Owen Price")
    expect sheet_for(office.owen, "2-4-01").summary.proposal == as_filled()
  })
}

test "a choice from before a reload or Back doesn't wait for its round, to replace a suggestion" {
  play(() => {
    office = staffed_office()
    tab = filled_form(office)
    tab.click(radio(:commons))
    if each(true, false) {
      tab.reload()
    } else {
      tab.click("Rounds")
      tab.back()
    }

    give_round(office.sam, :commons, none)
    wait(5s)
    tab.type("Street", "Mill Lane")
    expect picked(tab) is none and tab.has_text(css("form .alert"), "Round 4 no longer has")
    expect tab.texts(css(".receiver .round-tag")) == ["Round 1", "Round 3"]
    give_round(office.sam, :commons, id_of(office.sam, "marta"))
    wait(5s)
    expect picked(tab) == :commons
  })
}

// ## Whatever other people do

type Carrier = owen | priya | tom | marta
type OtherRound = Round where it is not :orchards

// Between them, these change which rounds can receive, and which would be suggested.
type Change = give(OtherRound, Carrier) | vacate(OtherRound) | disable(OtherRound) | fill_round_3

type Changes = List<Change> where it.size <= 4

// Whoever could take a stretch for this round from Priya.
fn colleague(office: Office, round: Round) -> rounds.Carrier? {
  plan = copy office.priya.send(Server.rounds.plan(none)).rounds[Int(round)]
  if plan.is_mine { none } else { plan.carrier }
}

fn make(office: Office, change: Change) {
  match change {
    :give(round, who) => {
      office.admin.send(Server.people.set_disabled(id_of(office.admin, who.name), false))
      give_round(office.sam, round, id_of(office.sam, who.name))
    }
    :vacate(round) => give_round(office.sam, round, none)
    :disable(round) => if colleague(office, round) is some(carrier) {
      office.sam.send(Server.people.set_disabled(carrier.id, true))
    }
    :fill_round_3 => {
      carrier = colleague(office, :riverside) else return
      if not office.sam.send(Server.requests.list()).is_empty() { return }
      id = ask(office.priya, proposal_for(:station, 1, 14, day: 2))
      receiver = signed_in(carrier.name.cut(' ').0.lower_ascii())
      sign_in_turn(office, id, placement: at_the_start, receiver: receiver)
    }
  }
}

// The form has to keep the first round that it shows, and send to that or to none.
fn expect_no_swap(before: [Change], chosen: Round?, meanwhile: [Change]) {
  office = staffed_office()
  for change in before { make(office, change) }
  tab = office.priya.open_tab("/rounds/orchards/hand-over")
  tab.type("Street", "Mill Lane")
  if chosen is some(round) and colleague(office, round) is not none { tab.click(radio(round)) }

  var shown = picked(tab)
  for change in meanwhile {
    make(office, change)
    wait(3s)
    if shown is none { shown = picked(tab) }
    round = shown else {
      expect Round.all.all(it => colleague(office, it) is none)
      continue
    }

    if colleague(office, round) is some(carrier) {
      expect picked(tab) == round and tab.is_enabled("Send to {carrier.name}")
    } else {
      expect picked(tab) is none and tab.is_disabled(send_button)
      expect tab.has_text(css("form .alert"), round.title())
    }
  }
}

test "nothing that someone else does swaps the form's round" (
  before: Changes,
  chosen: OtherRound?,
  meanwhile: Changes,
) {
  set_time_limit(5m)
  play(() => expect_no_swap(before, chosen, meanwhile))
}

test "a suggestion stands when another round becomes the better one" {
  play(() => {
    nobody: List<Change> = [:vacate(:minster), :vacate(:riverside), :vacate(:commons)]
    (before, meanwhile): (List<Change>, List<Change>) = each(
      ([], [:fill_round_3]),
      ([:vacate(:riverside)], [:give(:riverside, :tom)]),
      (nobody, [:give(:commons, :marta), :give(:riverside, :tom)]),
    )

    expect_no_swap(before, none, meanwhile)
  })
}

// ## Whatever the author does

// All of these are on Round 2, and they don't all have the same suggestion.
type OwnStreet = mill | russet | kiln | station
type Door = Int where 0 <= it < 10
type Press = by_mouse | on_its_label | by_keyboard

type Step =
  | street(OwnStreet)
  | door(Door)
  | round(OtherRound, Press)
  | ticked_round(Press)
  | away_and_back(OtherRound)  // It loses its carrier for a while.

type Steps = List<Step> where it.size <= 6

const carriers: List<Text> = ["Owen Price", "Priya Nair", "Tom Okafor", "Marta Kowal"]

fn press(tab: BrowserTab, round: Round, how: Press) -> Round {
  match how {
    :by_mouse => tab.click(radio(round))
    :on_its_label => tab.click(css(".receiver .round-tag", text: round.title()))
    :by_keyboard => tab.press_in(radio(round), "space")
  }

  round
}

// Returns the round that was pressed, if one was.
fn take_step(office: Office, tab: BrowserTab, step: Step) -> Round? {
  match step {
    :street(own) => tab.type("Street", Street.from_name(own.name)?.title else never)
    :door(index) => tab.click(css(".street button:nth-of-type({index + 1})"))
    :round(round, how) => return press(tab, round, how)
    :ticked_round(how) => return press(tab, picked(tab) else never, how)
    :away_and_back(round) => for carrier in [none, colleague(office, round)?.id] {
      give_round(office.sam, round, carrier)
      wait(3s)
    }
  }

  none
}

test "the tick, the button and the figures show the round and stretch that are sent" (
  is_for_new_houses: Bool,
  steps: Steps,
) {
  set_time_limit(5m)
  play(() => {
    office = staffed_office()
    tab = if is_for_new_houses {
      office.admin.open_tab("/new-houses")
    } else {
      office.priya.open_tab("/rounds/orchards/hand-over")
    }

    var pressed: Round? = none
    for step in [Step.street(:russet)] + steps + [Step.street(:mill), :door(2), :door(5)] {
      pressed = take_step(office, tab, step) else pressed
      round = picked(tab) else never
      expect pressed is none or pressed == round
      expect tab.texts(send_button) == ["Send to {carriers[Int(round)]}"]
      expect figure_text(tab, 1)[0].ends_with("with {round.title()}'s new walk shaded")
      _ = shown_stretch(tab)
    }

    (round, stretch) = (picked(tab), shown_stretch(tab))
    tab.type("Start date", "2027-03-15")
    tab.click(send_button)
    expect office.sam.send(Server.requests.list())
        .map(it => (some(it.receiver.round), it.proposal.stretch))
      == [(round, stretch)]
  })
}
