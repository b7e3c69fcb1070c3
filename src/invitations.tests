// Inviting an address that's already invited.
import test_tabs { css }
import server/scenarios { TestClient, anonymous, checkpoint, wait }
import ./account { mailed_code, signed_in }
import ./main { play }
import ./people { invited }
import ./records
import ./reset
import ./roles { Role }
import ./signs
import ./helpers/races { race }
import ./helpers/shop { chop_bar }

with scenarios

const already_invited = "That address is already invited, as Yaw Barber."

test "an invitation with another name or role is refused, and the first link still works" {
  (name, email, role): (Text, Text, Role) =
    each(("Efua Salon", "YAW@example.com", :customer), ("Yaw Barber", "yaw@example.com", :painter))
  play(() => {
    (owner, at_first) = (signed_in("admin"), checkpoint())
    owner.send(Server.people.invite("Yaw Barber", "yaw@example.com", :customer))
    first_code = mailed_code("yaw", at_first)
    everyone = owner.send(Server.people.list())
    yaw = everyone.first_where(it => it.is_invited) else panic("he was invited")
    sign_id = owner.send(Server.records.add(chop_bar(yaw.id)))

    since = checkpoint()
    expect owner.send(Server.people.invite(name, email, role)) fails e
      and e.message == already_invited
    wait(10m)
    expect since.outgoing_calls("MAIL").is_empty() and owner.send(Server.people.list()) == everyone
    expect owner.send(Server.signs.one(sign_id)).customer == "Yaw Barber"
    anonymous().send(Server.reset.set_password(first_code, "a-password"))
  })
}

test "the form shows that refusal, and the same name and role send a new link" with test_tabs {
  play(() => {
    (owner, at_first) = (signed_in("admin"), checkpoint())
    owner.send(Server.people.invite("Yaw Barber", "yaw@example.com", :customer))
    (first_code, since) = (mailed_code("yaw", at_first), checkpoint())
    tab = owner.open_tab("/people")
    tab.click("Invite someone")
    tab.type("Their name", "Efua Salon")
    tab.type("Their email", "YAW@example.com")
    tab.click("Invite")
    expect tab.has_text(css("form"), already_invited)

    tab.type("Their name", "Yaw Barber")
    tab.click("Invite")
    new_code = mailed_code("yaw", since)
    expect new_code != first_code
    anonymous().send(Server.reset.set_password(new_code, "a-password"))
  })
}

test "once an invitation is withdrawn, someone else can be invited at its address" with test_tabs {
  play(() => {
    (kwame, _) = invited("kwame", :painter)
    kwame.send(Server.people.invite("Yaw Barber", "yaw@example.com", :customer))
    tab = kwame.open_tab("/people")
    tab.click("Change yaw@example.com")
    tab.click("Withdraw the invitation")
    tab.click("Invite someone")
    tab.type("Their name", "Efua Salon")
    tab.type("Their email", "yaw@example.com")
    tab.click("Invite")

    expect tab.texts(css("tbody tr:has(.badge) td"))[..3]
      == ["Efua Salon Invited", "yaw@example.com", "Customer"]
    expect not tab.has_text(css("tbody"), "Yaw Barber")
  })
}

table Address | typed: Str          | mailbox: Str {
  yaw         | "yaw@example.com"   | "yaw@example.com"
  capitals    | "YAW@Example.COM"   | "yaw@example.com"
  efua        | "efua@example.com"  | "efua@example.com"
  accepted    | "kwame@example.com" | "kwame@example.com"
}

table Name | typed: Str    | meant: Str {
  yaw      | "Yaw Barber"  | "Yaw Barber"
  spaced   | "Yaw Barber " | "Yaw Barber"
  efua     | "Efua Salon"  | "Efua Salon"
}

data Attempt { is_by_owner: Bool, name: Name, address: Address, role: Role }

fn every_attempt() -> List<Attempt> {
  var attempts = List<Attempt>()
  for address in Address.all {
    for name in Name.all {
      for role in Role.all {
        for is_by_owner in [false, true] {
          attempts.push(Attempt { is_by_owner, name, address, role })
        }
      }
    }
  }

  attempts
}

test "no invitation changes anyone's name or role, and one that's refused sends no email" {
  set_time_limit(120s)
  first_role = each(Role.all)
  play(() => {
    (owner, (kwame, _)) = (signed_in("admin"), invited("kwame", :painter))
    owner.send(Server.people.invite("Yaw Barber", "yaw@example.com", first_role))
    wait(1h)
    for attempt in every_attempt() {
      Attempt { is_by_owner, name, address, role } = attempt
      (before, since) = (owner.send(Server.people.list()), checkpoint())
      sender = if is_by_owner { copy owner } else { copy kwame }
      reply = sender.post_call(Server.people.invite(name.typed, address.typed, role))
      wait(1h)
      after = owner.send(Server.people.list())
      expect before.all(person => after.has(person))

      earlier = before.first_where(person => person.email.lower_ascii() == address.mailbox)
      may_invite = (is_by_owner or role is :customer) and address is not :accepted
      is_the_same = earlier is not some(was) or (was.name.trim() == name.meant and was.role == role)
      expect (reply.status() == 200) == (may_invite and is_the_same)
      expect since.outgoing_calls("MAIL").size == if reply.status() == 200 { 1 } else { 0 }
      if may_invite and not is_the_same {
        expect reply.body.contains("That address is already invited, as ")
      }
    }
  })
}

test "of two people who are invited at one address at once, only one is" {
  play(() => {
    (owner, names): (TestClient, List<Text>) = (signed_in("admin"), ["Yaw Barber", "Efua Salon"])
    invitations = names.map(name => Server.people.invite(name, "yaw@example.com", :customer))
    replies = race(owner, invitations[0], owner, invitations[1])
    expect replies.count(reply => reply.status() == 200) == 1
    expect owner.send(Server.people.list()).filter(it => it.is_invited).map(it => Text(it.name))
      == [copy names[if replies[0].status() == 200 { 0 } else { 1 }]]
  })
}
