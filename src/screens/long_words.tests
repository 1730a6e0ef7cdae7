// What people type can be long, with nowhere to break it. These need a real browser's layout.
import test_tabs { css }
import server/scenarios { anonymous, checkpoint }
import ../../share/round { Round }
import ../helpers/accounts { id_of, mailed_code, signed_in }
import ../helpers/actions { ask, give_round, send_back, sign_in_turn, staffed_office }
import ../helpers/samples { at_the_start, mill_lane }
import ../main { play }
import ../people
import ../reset

with scenarios, test_tabs

test "a reason with a long link in it stays on a phone's screen" {
  play(() => {
    office = staffed_office()
    id = ask(office.priya, mill_lane())
    reason = "See https://example.com/plans/0123456789abcdef0123456789abcdef0123456789abcdef first"
    send_back(office.tom, id, reason)
    tab = office.priya.open_tab("/requests/{id}")
    tab.resize(390, 800)
    expect not tab.overflows_horizontally(css("html"))
  })
}

test "no screen is wider than a phone or a laptop, with the longest names, notes and reasons" {
  set_time_limit(5m)
  play(() => {
    (office, words) = (staffed_office(), "W".repeat(500))
    for (name, round) in [("ann", Round.orchards), ("bo", Round.riverside)] {
      since = checkpoint()
      office.sam.send(Server.people.invite("W".repeat(100), "{name}@example.com", :carrier))
      anonymous().send(Server.reset.set_password(mailed_code(name, since), "a-password"))
      give_round(office.sam, round, id_of(office.sam, name))
    }

    (ann, bo) = (signed_in("ann"), signed_in("bo"))
    ids = [1, 2, 3].map(door => ask(ann, mill_lane(door, door, note: words)))
    send_back(bo, ids[0], words)
    sign_in_turn(office, ids[1], placement: at_the_start, receiver: bo)

    screens: List<(Text, List<Text>)> = [
      ("ann", ["/", "/account", "/requests/{ids[0]}", "/requests/{ids[0]}/change"]),
      ("bo", ["/requests/{ids[1]}/labels", "/requests/{ids[2]}", "/rounds/riverside/hand-over"]),
      ("sam", ["/people", "/rounds", "/rounds/orchards"]),
      ("admin", ["/", "/new-houses"]),
    ]
    var too_wide = List<Text>()
    for (name, addresses) in screens {
      tab = signed_in(name).open_tab("/")
      for address in addresses {
        tab.visit(address)
        if address.ends_with("hand-over") or address == "/new-houses" {
          tab.type("Street", "Quay Street")
        }

        for width in [390, 1280] {
          tab.resize(width, 800)
          if tab.overflows_horizontally(css("html")) { too_wide.push("{address} at {width}") }
        }
      }
    }

    expect too_wide.join(", ") == ""
  })
}
