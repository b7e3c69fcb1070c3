// A deposit, from the quote that asks for it to the painting that waits for it.
import test_tabs { css }
import server/scenarios { TestClient }
import ./account { signed_in }
import ./main { play }
import ./quotes { Offer }
import ./helpers/races { race }
import ./helpers/shop { Shop, new_number, offer_for, open_shop }

with scenarios

test "a deposit is from nothing up to the total, after any discount" {
  play(() => {
    shop = open_shop()
    (id, offer) = (shop.ask(new_number), offer_for(new_number))
    expect shop.quote(id, Offer { ..offer, deposit: 20.01 }) fails e
      and e.message == "A deposit can't be more than the total, GH₵ 20.00."
    discounted = Offer { ..offer, adjustment: -5, reason: "Old friend", deposit: 15.01 }
    expect shop.quote(id, discounted) fails e and e.message.contains("GH₵ 15.00")

    shop.quote(id, Offer { ..offer, deposit: 20 })
    expect shop.shown(id).quote?.deposit == some(20.00)
    shop.quote(id, offer)
    expect shop.shown(id).quote?.deposit == some(0.00)
  })
}

test "the customer sees the deposit where they approve, and quoting again begins with it"
    with test_tabs {
  play(() => {
    shop = open_shop()
    id = shop.ask(new_number)
    tab = shop.painter.open_tab("/alterations/{id}/quote")
    expect tab.value("Deposit (GH₵)") == ""
    for (typed, why) in [
      ("-1", "A deposit can't be below zero."),
      ("20.01", "A deposit can't be more than the total, GH₵ 20.00."),
    ] {
      tab.type("Deposit (GH₵)", typed)
      tab.click("Send the quote")
      expect tab.is_visible(why)
    }

    tab.type("Deposit (GH₵)", "10")
    expect tab.texts(css(".deposit .amount")) == ["GH₵ 10.00"]
    tab.click("Send the quote")

    ama = shop.customer.open_tab("/alterations/{id}")
    expect ama.texts(css(".amount")) == ["GH₵ 20.00", "GH₵ 20.00", "GH₵ 10.00"]
    expect ama.texts(css(".approval .deposit"))
      == ["Painting begins once a deposit of GH₵ 10.00 is paid."]
    again = shop.painter.open_tab("/alterations/{id}/quote", browser: "phone")
    expect again.value("Deposit (GH₵)") == "10.00"
  })
}

test "painting waits for the deposit, and the refusal and the desk say how much is missing"
    with test_tabs {
  play(() => {
    shop = open_shop()
    (id, _) = (shop.approved(new_number, deposit: 10), shop.quoted(new_number, deposit: 7))
    shop.pay(id, 6)
    expect shop.start(id) fails e
      and e.message == "Painting can't begin yet. GH₵ 4.00 of the deposit is missing."
    desk = shop.painter.open_tab("/")
    expect desk.texts(css(".ticket .missing")) == ["GH₵ 4.00 of the deposit is missing"]

    shop.pay(id, 3.99)
    expect shop.start(id) fails e and e.message.contains("GH₵ 0.01 of")
    shop.pay(id, 0.01)
    desk.reload()
    expect desk.count(css(".ticket")) == 2 and desk.count(css(".missing")) == 0
    shop.start(id)
  })
}

// The badge on the alteration's page, on its sign's page and under Alterations.
fn badges(shop: Shop, reader: TestClient, id: Str) -> List<Text> {
  reader.open_tab("/alterations/{id}").texts(css("main > header .badge"))
    + reader.open_tab("/signs/{shop.sign_id}").texts(css(".alterations .badge"))
    + reader.open_tab("/alterations").texts(css("tbody .badge"))
}

test "approved work is badged as awaiting its deposit until all of that is held" with test_tabs {
  play(() => {
    shop = open_shop()
    (id, reader) =
      (shop.quoted(new_number, deposit: 10), each(copy shop.customer, copy shop.painter))
    expect badges(shop, reader, id) == List.filled(3, Text("Awaiting approval"))

    shop.approve(id)
    shop.pay(id, 6)
    expect badges(shop, reader, id) == List.filled(3, Text("Awaiting deposit"))
    expect shop.customer.open_tab("/").texts(css(".alterations .badge")) == ["Awaiting deposit"]

    shop.pay(id, 4)
    expect badges(shop, reader, id) == List.filled(3, Text("Ready to paint"))
  })
}

test "the desk and the filter count work that awaits its deposit as ready to paint" with test_tabs {
  play(() => {
    shop = open_shop()
    _ = (shop.approved(new_number, deposit: 10), shop.quoted(new_number))
    tab = shop.painter.open_tab("/")
    expect tab.texts(css(".lane h2"))
      == ["Needs a quote", "Awaiting approval", "Ready to paint", "Being painted"]
    expect tab.count(css(".lane-approved .ticket")) == 1

    tab.visit("/alterations")
    tab.click("Filter by Stage")
    tab.click("Ready to paint")
    expect tab.texts(css("tbody .badge")) == ["Awaiting deposit"]
  })
}

test "work whose deposit is reversed carries on, but can't begin again if it's put back" {
  play(() => {
    shop = open_shop()
    id = shop.approved(new_number, deposit: 10)
    shop.pay(id, 15)
    shop.start(id)
    signed_in("admin").send(shop.reversing(id, 1, "Wrong customer"))
    if each(true, false) {
      shop.put_back(id)
      expect shop.start(id) fails e and e.message.contains("GH₵ 10.00 of")
      shop.pay(id, 10)
      shop.start(id)
    }

    shop.finish(id)
  })
}

test "a start that races with the deposit's reversal only wins by coming first" {
  play(() => {
    shop = open_shop()
    id = shop.approved(new_number, deposit: 10)
    shop.pay(id, 10)
    replies = race(shop.painter, shop.starting(id), signed_in("admin"), shop.reversing(id, 1))
    expect replies.count(reply => reply.status() == 200) == 1
    expect (shop.shown(id).stage is :painting) == (shop.held(id) == 10)
  })
}
