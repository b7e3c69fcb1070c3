import test_tabs
import server/scenarios { TestClient, anonymous, checkpoint }
import ./account { mailed_code, signed_in }
import ./main { play }
import ./people
import ./records
import ./reset
import ./roles { Role }
import ./helpers/shop { chop_bar, new_number, open_shop }

// Returns someone whom the owner has invited, and their account's id.
pub fn invited(name: Str, role: Role = :customer) -> (TestClient, Text) {
  (admin, since) = (signed_in("admin"), checkpoint())
  admin.send(Server.people.invite(name, "{name}@example.com", role))
  anonymous().send(Server.reset.set_password(mailed_code(name, since), "a-password"))
  (signed_in(name), id_of(admin, name))
}

fn id_of(staff: TestClient, name: Str) -> Text {
  everyone = staff.send(Server.people.list())
  copy (everyone.first_where(it => it.email == "{name}@example.com") else panic("not listed")).id
}

test "an owner invites someone as a painter, demotes them, and disables them"
    with scenarios, test_tabs {
  play(() => {
    (office, since) = (signed_in("admin").open_tab("/account"), checkpoint())
    office.click("People")
    office.click("Invite someone")
    office.type("Their name", "ann")
    office.type("Their email", "ann@example.com")
    office.type("Their role", "painter")
    office.click("Invite")
    anonymous().send(Server.reset.set_password(mailed_code("ann", since), "a-password"))

    ann = signed_in("ann")
    expect ann.send(Server.people.list()).size == 2
    office.click("Change ann@example.com")
    office.click("Make customer")
    expect ann.send(Server.people.list()) fails e and e.kind is :forbidden
    office.click("Change ann@example.com")
    office.click("Disable")
    expect ann.send(Server.people.list()) fails e and e.kind is :signed_out
  })
}

test "painters can't give a role, or change their equals or an owner" with scenarios {
  play(() => {
    ((ann, _), _) = (invited("ann", :painter), invited("bo", :painter))
    inviting = Server.people.invite("cy", "cy@example.com", :painter)
    expect ann.send(inviting) fails e and e.kind is :forbidden
    for person in ann.send(Server.people.list()) {
      expect ann.send(Server.people.set_disabled(person.id, true)) fails e and e.kind is :forbidden
    }
  })
}

test "an owner can disable another, even the first, but not themselves" with scenarios {
  play(() => {
    ((ann, ann_id), first) = (invited("ann", :owner), signed_in("admin"))
    ann.send(Server.people.set_disabled(id_of(ann, "admin"), true))
    expect first.send(Server.people.list()) fails e and e.kind is :signed_out
    expect ann.send(Server.people.set_disabled(ann_id, true)) fails e and e.kind is :forbidden
  })
}

test "an invitation can't be withdrawn from under a sign" with scenarios {
  play(() => {
    owner = signed_in("admin")
    for name in ["ama", "yaw"] {
      owner.send(Server.people.invite(name, "{name}@example.com", :customer))
    }

    _ = owner.send(Server.records.add(chop_bar(id_of(owner, "ama"))))
    expect owner.send(Server.people.withdraw(id_of(owner, "ama"))) fails e
      and e.message.contains("have a sign")
    owner.send(Server.people.withdraw(id_of(owner, "yaw")))
  })
}

test "a customer who becomes a painter keeps their sign, and still approves its quotes"
    with scenarios, test_tabs {
  play(() => {
    shop = open_shop()
    id = shop.quoted(new_number)
    signed_in("admin").send(Server.people.set_role(shop.customer_id, :painter))

    kwame = shop.painter.open_tab("/signs/{shop.sign_id}/record")
    expect kwame.value("Customer") == "ama (ama@example.com)"
    kwame.type("Where it hangs", "Madina")
    kwame.click("Save the sign")
    expect kwame.is_visible("ama · Madina")

    ama = signed_in("ama").open_tab("/alterations/{id}")
    expect ama.is_visible("Your quote is ready. Check the spelling below, and approve it.")
    ama.click("Line 3 is right")
    ama.click("Approve for GH₵ 20.00")
    expect shop.shown(id).stage is :approved
  })
}
