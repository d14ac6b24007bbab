import test_tabs { open_tab }
import server/scenarios { anonymous, checkpoint }
import ./main { play }
import ./people
import ./reset
import ./testing/scenes { code_mailed_to, id_of, invite, new_auditor, new_clerk, rows, signed_in }

test "an admin invites someone as a clerk, demotes them, and disables them"
    with scenarios, test_tabs {
  play(() => {
    (office, since) = (signed_in("admin").open_tab("/"), checkpoint())
    office.click("People")
    office.click("Invite someone")
    office.type("Their name", "ann")
    office.type("Their email", "ann@example.com")
    office.type("Their role", "clerk")
    office.click("Invite")
    anonymous()
      .send(Server.reset.set_password(code_mailed_to("ann@example.com", since), "a-password"))

    ann = signed_in("ann")
    expect ann.send(Server.people.list()).size == 2
    office.click("Change ann@example.com")
    office.click("Make auditor")
    office.click("Change role")
    expect ann.send(Server.people.list()) fails e and e.kind is :forbidden
    office.click("Change ann@example.com")
    office.click("Disable")
    expect rows(office).sorted() == [
      "Admin | admin@example.com | Admin | Active",
      "ann | ann@example.com | Auditor | Disabled",
    ]
    expect ann.send(Server.people.list()) fails e and e.kind is :signed_out
  })
}

test "a clerk can't give a role, or change another clerk or an admin" with scenarios {
  play(() => {
    (ann, _) = (new_clerk("ann"), new_clerk("bo"))
    inviting = Server.people.invite("cy", "cy@example.com", :clerk)
    expect ann.send(inviting) fails e and e.kind is :forbidden
    for person in ann.send(Server.people.list()) {
      expect ann.send(Server.people.set_disabled(person.id, true)) fails e and e.kind is :forbidden
    }
  })
}

test "an admin can disable another, even the first, but not themselves" with scenarios {
  play(() => {
    first = signed_in("admin")
    ann = invite(first, "ann", "ann@example.com", :admin)
    ann.send(Server.people.set_disabled(id_of(first), true))
    expect first.send(Server.people.list()) fails e and e.kind is :signed_out
    expect ann.send(Server.people.set_disabled(id_of(ann), true)) fails e and e.kind is :forbidden
  })
}

test "an auditor can't get a second account by inviting themselves" with scenarios {
  play(() => {
    ann = new_auditor("ann")
    inviting = Server.people.invite("ann", "ann2@example.com", :auditor)
    expect ann.send(inviting) fails e and e.kind is :forbidden
  })
}
