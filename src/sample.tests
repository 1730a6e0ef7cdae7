import test_tabs { css }
import server/scenarios { TestClient }
import ./helpers/accounts { signed_in }
import ./helpers/actions { staffed_office }
import ./main { play }
import ./rounds

test "only an admin loads the sample staff, and only once" with scenarios {
  play(() => {
    office = staffed_office()
    names = office.tom.send(Server.rounds.plan(none)).rounds.filter_map(it => it.carrier?.name)
    expect names == ["Owen Price", "Priya Nair", "Tom Okafor", "Marta Kowal"]
    expect office.sam.send(Server.sample.load("a-password")) fails e and e.kind is :forbidden
    expect office.admin.send(Server.sample.load("another-password")) fails e
      and e.message == "This office already has its staff."
  })
}

test "the admin of a new office is led to the sample staff" with scenarios, test_tabs {
  play(() => {
    tab = signed_in("admin").open_tab("/")
    tab.click("Add the staff")
    tab.type("Their password", "a-password")
    tab.click("Load the sample staff")
    expect tab.is_visible("priya@example.com") and not tab.is_visible("Load the sample staff")
  })
}
