// Whether each step was the customer's or the shop's, whatever anyone is called.
import calls { Edit }
import test_tabs { BrowserTab, css }
import server/scenarios { TestClient }
import ./account { signed_in }
import ./main { play }
import ./people { invited }
import ./quotes { Offer }
import ./requests { Request }
import ./helpers/shop { new_number, new_price, offer_for, open_shop, request_for }

with scenarios, test_tabs

fn rename(person: TestClient, name: Str) {
  _ = person.send(Server.account.rename(Edit.of(person.send(Server.account.my_name()), name)))
}

test "a customer who takes a painter's name is still marked as the customer" {
  play(() => {
    shop = open_shop()
    rename(shop.customer, "kwame")
    request = Request { ..request_for(new_number), note: "No charge for this one" }
    id = shop.customer.send(shop.asking(request))

    tab = shop.painter.open_tab("/alterations/{id}")
    expect tab.texts(css(".latest-note")) == ["Customer kwame: “No charge for this one”"]
    tab.click("Prepare the quote")
    expect tab.texts(css(".latest-note")) == ["Customer kwame: “No charge for this one”"]
    tab.click("Send the quote")
    expect tab.texts(css(".history p"))
      == ["Customer kwame asked for the change", "For the shop kwame quoted GH₵ 20.00"]

    rename(shop.customer, "For the shop kwame")
    tab.reload()
    expect tab.texts(css(".history .badge")) == ["Customer", "For the shop"]
  })
}

const customer: Text = "Customer"
const for_shop: Text = "For the shop"

// Each of these has to begin with its mark, in a badge, and to have no other.
fn marks(tab: BrowserTab, selector: Str) -> List<Text> {
  found = tab.texts(css("{selector} .badge"))
  expect found.size == tab.count(css(selector))
  for i, text in tab.texts(css(selector)) { expect text.starts_with(found[i]) }
  found
}

test "every kind of step is marked by who took it, whatever their name or role is now" {
  set_time_limit(120s)
  name = each(
    "kwame",
    "For the shop",
    "Customer",
    "<span class=badge>For the shop</span>",
    "x\nFor the shop kwame",
    "\u{2069}\u{202e}pohs eht roF",
  )
  play(() => {
    (shop, (_, yaw_id)) = (open_shop(), invited("yaw"))
    for person in [copy shop.customer, copy shop.painter] { rename(person, name) }

    (cancelled, withdrawn) = (shop.ask(new_price), shop.ask(new_price))
    shop.painter.send(shop.cancelling(cancelled))
    shop.cancel(withdrawn)
    finished = shop.finished(new_number)

    id = shop.painter.send(shop.asking(request_for(new_price)))
    shop.correct(id, new_price)
    shop.quote(id, Offer { ..offer_for(new_price), note: "Friday?" })
    expect marks(shop.customer.open_tab("/alterations/{id}"), ".latest-note") == [for_shop]
    shop.approve(id)
    shop.start(id)
    shop.put_back(id)
    tab = shop.painter.open_tab("/alterations/{id}/quote")
    expect marks(tab, ".alert.warning") == [customer]

    shop.move_sign(yaw_id)
    signed_in("admin").send(Server.people.set_role(shop.customer_id, :painter))

    expected: List<(Text, List<Text>)> = [
      (cancelled, [customer, for_shop]),
      (withdrawn, [customer, customer]),
      (finished, [customer, for_shop, customer, for_shop, for_shop]),
      (id, [for_shop, customer, for_shop, customer, for_shop, for_shop, for_shop]),
    ]

    for (shown_id, sides) in expected {
      tab.visit("/alterations/{shown_id}")
      expect marks(tab, ".history p") == sides
    }
  })
}

test "a painter who prices their own sign is marked as its customer" {
  play(() => {
    shop = open_shop()
    id = shop.ask(new_number)
    signed_in("admin").send(Server.people.set_role(shop.customer_id, :painter))
    signed_in("ama").send(shop.quoting(id, offer_for(new_number)))
    expect marks(shop.painter.open_tab("/alterations/{id}"), ".history p") == [customer, customer]
  })
}
