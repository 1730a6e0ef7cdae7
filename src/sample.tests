import test_tabs { css }
import server/scenarios { TestClient }
import ./account { signed_in }
import ./main { play }
import ./rounds

// Priya walks Orchards, Tom walks Riverside and Owen walks Minster. Lena is the sorting lead, and
// Sam is the supervisor.
pub data Office {
  admin: TestClient,
  priya: TestClient,
  tom: TestClient,
  owen: TestClient,
  lena: TestClient,
  sam: TestClient,
}

pub fn staffed_office() -> Office {
  admin = signed_in("admin")
  admin.send(Server.sample.load("a-password"))
  Office {
    admin,
    priya: signed_in("priya"),
    tom: signed_in("tom"),
    owen: signed_in("owen"),
    lena: signed_in("lena"),
    sam: signed_in("sam"),
  }
}

test "only an admin loads the sample staff, and only once" with scenarios {
  play(() => {
    office = staffed_office()
    names = office.tom.send(Server.rounds.plan(none)).rounds.filter_map(it => it.carrier?.name)
    expect names == ["Owen Price", "Priya Nair", "Tom Okafor", "Marta Kowal"]
    expect office.sam.send(Server.sample.load("a-password")) fails e and e.kind is :forbidden
    expect office.admin.send(Server.sample.load("another-password")) fails e
      and e.message == "This office already has its staff."
  })
}

test "the admin of a new office is led to the sample staff" with scenarios, test_tabs {
  play(() => {
    tab = signed_in("admin").open_tab("/")
    tab.click("Add the staff")
    tab.type("Their password", "a-password")
    tab.click("Load the sample staff")
    expect tab.is_visible("priya@example.com") and not tab.is_visible("Load the sample staff")
  })
}
