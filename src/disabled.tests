// A customer who can't sign in is sent nothing and given nothing, and keeps what they had.
import calls
import test_tabs
import server/scenarios { checkpoint, set_peer, wait }
import ./account { signed_in }
import ./main { play }
import ./people { invited }
import ./signs
import ./helpers/shop { Shop, new_number, offer_for, open_shop }

with scenarios

fn set_ama_disabled(shop: Shop, is_disabled: Bool) {
  shop.painter.send(Server.people.set_disabled(shop.customer_id, is_disabled))
}

const why = "This customer is disabled. Enable them under People first."

test "a disabled customer isn't given a sign, and theirs can still be corrected" {
  play(() => {
    (shop, (yaw, yaw_id)) = (open_shop(), invited("yaw"))
    yaws = shop.with_sign_for(yaw, yaw_id)
    set_ama_disabled(shop, true)

    expect shop.with_another_sign() fails e and e.message == why
    expect yaws.move_sign(shop.customer_id) fails e and e.message == why
    shop.correct_record(record => { record.place = "Madina" })
    expect shop.painter.send(Server.signs.one(shop.sign_id)).place == "Madina"
  })
}

test "the form says why a disabled customer can't have a sign" with test_tabs {
  play(() => {
    shop = open_shop()
    set_ama_disabled(shop, true)
    tab = shop.painter.open_tab("/new-sign")
    tab.type("Customer", "ama")
    tab.click("ama (ama@example.com)")
    tab.type("Name of the sign", "Kiosk")
    tab.click("Save the sign")
    expect tab.is_visible(why)
  })
}

test "a disabled customer is quoted with no email, then or later, and can approve once enabled" {
  play(() => {
    shop = open_shop()
    (id, since) = (shop.ask(new_number), checkpoint())
    set_ama_disabled(shop, true)
    shop.quote(id, offer_for(new_number))
    wait(each(0s, 1h))
    set_ama_disabled(shop, false)
    wait(1h)
    expect since.outgoing_calls("MAIL").is_empty()

    signed_in("ama").send(shop.approving(id))
    expect shop.shown(id).stage is :approved
  })
}

type Change = disable | disable_and_enable | enable

test "an email that's still waiting is dropped just if its customer is disabled meanwhile" {
  change = each(Change.all)
  play(() => {
    shop = open_shop()
    wait(1m)
    set_peer("smtp", :down)
    _ = shop.quoted(new_number)
    wait(1m)
    if change is not :enable { set_ama_disabled(shop, true) }
    if change is not :disable { set_ama_disabled(shop, false) }

    since = checkpoint()
    set_peer("smtp", :ok)
    wait(1h)
    expect since.outgoing_calls("MAIL").size == if change is :enable { 1 } else { 0 }
  })
}
