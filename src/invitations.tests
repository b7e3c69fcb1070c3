// Inviting an address that's already invited.
import test_tabs { css }
import server/scenarios { anonymous, checkpoint, wait }
import ./account { mailed_code, signed_in }
import ./main { play }
import ./people
import ./records
import ./reset
import ./roles { Role }
import ./shop { chop_bar }
import ./signs

with scenarios

const already_invited = "That address is already invited, as Yaw Barber."

test "an invitation with another name or role is refused, and the first link still works" {
  (name, email, role): (Text, Text, Role) =
    each(("Efua Salon", "YAW@example.com", :customer), ("Yaw Barber", "yaw@example.com", :painter))
  play(() => {
    (owner, at_first) = (signed_in("admin"), checkpoint())
    owner.send(Server.people.invite("Yaw Barber", "yaw@example.com", :customer))
    first_code = mailed_code("yaw", at_first)
    everyone = owner.send(Server.people.list())
    yaw = everyone.first_where(it => it.is_invited) else panic("he was invited")
    sign_id = owner.send(Server.records.add(chop_bar(yaw.id)))

    since = checkpoint()
    expect owner.send(Server.people.invite(name, email, role)) fails e
      and e.message == already_invited
    wait(10m)
    expect since.outgoing_calls("MAIL").is_empty() and owner.send(Server.people.list()) == everyone
    expect owner.send(Server.signs.one(sign_id)).customer == "Yaw Barber"
    anonymous().send(Server.reset.set_password(first_code, "a-password"))
  })
}

test "the form shows that refusal, and the same name and role send a new link" with test_tabs {
  play(() => {
    (owner, at_first) = (signed_in("admin"), checkpoint())
    owner.send(Server.people.invite("Yaw Barber", "yaw@example.com", :customer))
    (first_code, since) = (mailed_code("yaw", at_first), checkpoint())
    tab = owner.open_tab("/people")
    tab.click("Invite someone")
    tab.type("Their name", "Efua Salon")
    tab.type("Their email", "YAW@example.com")
    tab.click("Invite")
    expect tab.has_text(css("form"), already_invited)

    tab.type("Their name", "Yaw Barber")
    tab.click("Invite")
    new_code = mailed_code("yaw", since)
    expect new_code != first_code
    anonymous().send(Server.reset.set_password(new_code, "a-password"))
  })
}
