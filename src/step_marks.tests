// Whether each step was the customer's or the shop's, whatever anyone is called.
import calls { Edit, Seen }
import test_tabs { css }
import server/scenarios { TestClient }
import ./account
import ./main { play }
import ./requests { Request }
import ./shop { new_number, offer_for, open_shop, request_for }
import ./signs

with scenarios, test_tabs

fn rename(person: TestClient, name: Str) {
  _ = person.send(Server.account.rename(Edit.of(person.send(Server.account.my_name()), name)))
}

test "a customer who takes a painter's name is still marked as the customer" {
  play(() => {
    shop = open_shop()
    rename(shop.ama, "kwame")
    seen = Seen.of(shop.ama.send(Server.signs.one(shop.sign_id)).lines)
    request = Request { ..request_for(new_number), note: "No charge for this one" }
    id = shop.ama.send(Server.requests.ask(shop.sign_id, seen, request))

    tab = shop.kwame.open_tab("/alterations/{id}")
    expect tab.texts(css(".latest-note")) == ["Customer kwame: “No charge for this one”"]
    tab.click("Prepare the quote")
    expect tab.texts(css(".latest-note")) == ["Customer kwame: “No charge for this one”"]
    tab.click("Send the quote")
    expect tab.texts(css(".history p"))
      == ["Customer kwame asked for the change", "For the shop kwame quoted GH₵ 20.00"]

    rename(shop.ama, "For the shop kwame")
    tab.reload()
    expect tab.texts(css(".history .badge")) == ["Customer", "For the shop"]
  })
}
