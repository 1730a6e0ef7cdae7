// A note that changes after people have signed, and what the request and its history say of it.
import test_tabs { BrowserTab, css }
import server/scenarios { kill, start }
import ../../share/proposal { Proposal }
import ../helpers/actions { Office, ask, revise, send_back, sheet_for, sign, staffed_office }
import ../helpers/samples { march, mill_lane }
import ../helpers/screens { signatures }
import ../main { play }

with scenarios, test_tabs

const id = "2-3-01"

fn change(office: Office, note: Str, day: Int = 15) {
  was = sheet_for(office.priya, id).summary.proposal
  now = Proposal { ..was, starts_on: march(day), note }
  revise(office.priya, id, was, now)
}

fn beside_signatures(tab: BrowserTab) -> List<Text> { tab.texts(css(".title-block .note p")) }

// It's oldest first.
fn history(tab: BrowserTab) -> List<Text> { tab.texts(css(".history p")).reversed() }

test "a note that's changed after signing names who signed before, and each one is quoted" {
  play(() => {
    office = staffed_office()
    _ = ask(office.priya, mill_lane(note: "Only until June"))
    sign(office.tom, id, :agree)
    change(office, "Until September")
    sign(office.lena, id, :confirm)
    tab = office.sam.open_tab("/requests/{id}")
    expect beside_signatures(tab)
      == ["Priya Nair: Until September", "The note was changed after Tom Okafor signed."]

    change(office, "")
    tab.reload()
    both_named: List<Text> = ["The note was changed after Tom Okafor and Lena Fischer signed."]
    expect signatures(tab) == ["Tom Okafor", "Lena Fischer", "To sign next"]
    expect beside_signatures(tab) == both_named

    tab.click("Approve and sign")
    kill()
    start([])
    tab.reload()
    expect signatures(tab)[2] == "Sam Whitlock" and beside_signatures(tab) == both_named
    expect history(tab) == [
      "Priya Nair asked to move 1–12 Mill Lane from Mon, Mar 15, 2027. Note: “Only until June”",
      "Tom Okafor chose its place, and agreed.",
      "Priya Nair changed the note to “Until September”",
      "Lena Fischer confirmed that the frame has room.",
      "Priya Nair removed the note.",
      "Sam Whitlock approved it.",
    ]
  })
}

test "a note that's changed along with the date is quoted in that line, and names nobody" {
  play(() => {
    office = staffed_office()
    _ = ask(office.priya, mill_lane(note: "Only until June"))
    sign(office.tom, id, :agree)
    change(office, "For good", day: 22)
    tab = office.sam.open_tab("/requests/{id}")
    expect signatures(tab)[0] == "To sign next"
    expect history(tab)[2..] == [
      "Priya Nair changed it to 1–12 Mill Lane from Mon, Mar 22, 2027, which cleared any signatures. Note: “For good”",
    ]

    sign(office.tom, id, :agree)
    tab.reload()
    expect beside_signatures(tab) == ["Priya Nair: For good"]
  })
}

test "a note that's changed as the request is sent again is quoted in that line" {
  play(() => {
    office = staffed_office()
    _ = ask(office.priya, mill_lane(note: "Only until June"))
    send_back(office.tom, id, "Too short")
    (note, ending) = each(
      ("For good", " Note: “For good”"),
      ("", " The note was removed."),
      ("Only until June", ""),
    )

    change(office, note)
    expect history(office.tom.open_tab("/requests/{id}"))[2..]
      == ["Priya Nair sent it again.{ending}"]
  })
}
