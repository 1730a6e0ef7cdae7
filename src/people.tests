import test_tabs { BrowserTab, css, open_tab }
import server/scenarios { TestClient, anonymous, checkpoint }
import ./helpers/accounts { account_of, id_of, invited, mailed_code, signed_in }
import ./helpers/actions { staffed_office }
import ./helpers/samples { invisible_texts }
import ./main { play }
import ./people
import ./reset

test "an admin invites someone as a supervisor, demotes them, and disables them"
    with scenarios, test_tabs {
  play(() => {
    (office, since) = (signed_in("admin").open_tab("/account"), checkpoint())
    office.click("People")
    office.type("Their name", "ann")
    office.type("Their email", "ann@example.com")
    office.type("Their job", "Supervisor")
    office.click("Invite")
    anonymous().send(Server.reset.set_password(mailed_code("ann", since), "a-password"))

    ann = signed_in("ann")
    expect ann.send(Server.people.list()).size == 2
    office.click("Change ann@example.com")
    office.click("Make carrier")
    expect ann.send(Server.people.list()) fails e and e.kind is :forbidden
    office.click("Change ann@example.com")
    office.click("Disable")
    expect ann.send(Server.people.list()) fails e and e.kind is :signed_out
  })
}

test "a supervisor can't give a role, or change their equals or an admin" with scenarios {
  play(() => {
    ((ann, _), _) = (invited("ann", :supervisor), invited("bo", :supervisor))
    inviting = Server.people.invite("cy", "cy@example.com", :supervisor)
    expect ann.send(inviting) fails e and e.kind is :forbidden
    for person in ann.send(Server.people.list()) {
      expect ann.send(Server.people.set_disabled(person.id, true)) fails e and e.kind is :forbidden
    }
  })
}

test "a supervisor can't change a job by inviting someone again, though an admin can"
    with scenarios {
  play(() => {
    (admin, (sam, _)) = (signed_in("admin"), invited("sam", :supervisor))
    admin.send(Server.people.invite("Lee", "lee@example.com", :sorting_lead))
    as_carrier = Server.people.invite("Lee", "lee@example.com", :carrier)
    expect sam.send(as_carrier) fails e and e.kind is :forbidden
    expect account_of(admin, "lee").role is :sorting_lead

    admin.send(as_carrier)
    sam.send(as_carrier)
    expect account_of(admin, "lee").role is :carrier
  })
}

test "a name has to have something to read, since it's what a signature shows" with scenarios {
  play(() => {
    (admin, call) = (signed_in("admin"), Server.people.invite("NAME", "lee@example.com", :carrier))
    for name in invisible_texts + ["x".repeat(101)] {
      reply = admin.post(call.path, call.body.replace("NAME", name))
      expect reply.status() == 400 and reply.contains("Enter a name")
    }
  })
}

test "an admin can disable another, even the first, but not themselves" with scenarios {
  play(() => {
    ((ann, ann_id), first) = (invited("ann", :admin), signed_in("admin"))
    ann.send(Server.people.set_disabled(id_of(ann, "admin"), true))
    expect first.send(Server.people.list()) fails e and e.kind is :signed_out
    expect ann.send(Server.people.set_disabled(ann_id, true)) fails e and e.kind is :forbidden
  })
}

// What this person's menu offers, apart from jobs.
fn offers(tab: BrowserTab, name: Str) -> List<Text> {
  if not tab.is_visible("Change {name}@example.com") { return [] }
  tab.click("Change {name}@example.com")
  items = tab.texts(css("[role=menuitem]"))
  tab.press("escape")
  items.filter(it => not it.starts_with("Make"))
}

test "a supervisor is offered and allowed only disabling a carrier, or withdrawing their invitation"
    with scenarios, test_tabs {
  play(() => {
    office = staffed_office()
    (admin, sam) = (office.admin, office.sam)
    admin.send(Server.people.set_disabled(id_of(admin, "tom"), true))
    admin.send(Server.people.invite("Ann", "ann@example.com", :sorting_lead))
    admin.send(Server.people.invite("Bo", "bo@example.com", :carrier))
    (his, theirs) = (sam.open_tab("/people"), admin.open_tab("/people"))
    names: List<Text> = ["tom", "lena", "ann", "marta", "bo", "sam", "admin"]
    expect names.map(it => offers(his, it).join(", "))
      == ["", "", "", "Disable", "Disable, Withdraw invitation", "", ""]
    expect names.map(it => offers(theirs, it).join(", ")) == [
      "Enable",
      "Disable",
      "Disable, Withdraw invitation",
      "Disable",
      "Disable, Withdraw invitation",
      "Disable",
      "",
    ]

    sam.send(Server.people.withdraw(id_of(sam, "bo")))
    his.click("Change marta@example.com")
    his.click("Disable")
    expect account_of(admin, "marta").is_disabled and offers(his, "marta").is_empty()
    for call in [
      Server.people.set_disabled(id_of(sam, "tom"), false),
      Server.people.set_disabled(id_of(sam, "marta"), false),
      Server.people.set_disabled(id_of(sam, "lena"), true),
      Server.people.set_disabled(id_of(sam, "ann"), true),
      Server.people.withdraw(id_of(sam, "ann")),
    ] {
      before = admin.send(Server.people.list())
      expect sam.send(call) fails e and e.kind is :forbidden
      expect admin.send(Server.people.list()) == before
      admin.send(call)
      expect admin.send(Server.people.list()) != before
    }
  })
}

test "a supervisor can't let a disabled person back in by inviting them afresh" with scenarios {
  play(() => {
    office = staffed_office()
    office.sam.send(Server.people.invite("Bo", "bo@example.com", :carrier))
    name = each("bo", "tom")
    id = id_of(office.sam, name)
    office.admin.send(Server.people.set_disabled(id, true))
    expect office.sam.send(Server.people.withdraw(id)) fails e and e.kind is :forbidden
    expect office.sam.send(Server.people.invite("New", "{name}@example.com", :carrier)) fails _
    expect account_of(office.admin, name).is_disabled
  })
}
