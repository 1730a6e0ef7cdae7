// What people type can be long, with nowhere to break it. These need a real browser's layout.
import test_tabs { css }
import server/scenarios
import ../decisions { seen_by }
import ../main { play }
import ../move { mill_lane }
import ../proposals { ask }
import ../sample { staffed_office }

with scenarios, test_tabs

test "a reason with a long link in it stays on a phone's screen" {
  play(() => {
    office = staffed_office()
    id = ask(office.priya, mill_lane())
    reason = "See https://example.com/plans/0123456789abcdef0123456789abcdef0123456789abcdef first"
    office.tom.send(Server.decisions.send_back(seen_by(office.tom, id), reason))
    tab = office.priya.open_tab("/requests/{id}")
    tab.resize(390, 800)
    expect not tab.overflows_horizontally(css("html"))
  })
}
