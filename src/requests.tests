import test_tabs { css }
import server/scenarios { anonymous, kill, start }
import ./alterations
import ./main { play }
import ./people { invited }
import ./helpers/shop { new_number, new_price, old_wording, open_shop, request_for }

with scenarios

test "a customer asks, corrects and cancels, and the sign stays as it is" {
  play(() => {
    shop = open_shop()
    id = shop.ask(new_number)
    shop.correct(id, new_price)
    expect shop.customer.send(Server.alterations.list()).map(it => copy it.changed_lines)
      == [["FUFU GH₵12"]]

    shop.customer.send(Server.requests.cancel(shop.seen(id), "Next month"))
    expect shop.shown(id).stage is :cancelled and shop.sign_says() == old_wording
    expect shop.customer.send(shop.correcting(id, new_number)) fails e
      and e.message == "This alteration has been cancelled."
  })
}

test "a request has to change something, keep the sign's lines, and fit" {
  play(() => {
    shop = open_shop()
    expect shop.ask(old_wording.map(line => " {line} ")) fails e
      and e.message.contains("says already")
    expect shop.ask(["AMA"]) fails e and e.message == "This sign has 3 lines."
    expect shop.ask(["", "FUFU GH₵12.50", ""]) fails e
      and e.message == "Line 2 has 13 characters, and only has room for 12."
    _ = shop.ask(["", "FUFU GH₵12.5", ""])
  })
}

test "a stranger can't see an alteration, change it, or ask for one" {
  play(() => {
    (shop, (yaw, _)) = (open_shop(), invited("yaw"))
    id = shop.ask(new_number)
    (lines, request) = (Seen.of(shop.shown(id).basis.lines), request_for(new_price))
    expect anonymous().send(Server.alterations.one(id)) fails e and e.kind is :signed_out
    expect yaw.send(Server.alterations.one(id)) fails e and e.kind is :not_found
    expect yaw.send(Server.alterations.of_sign(shop.sign_id)).is_empty()
    expect yaw.send(shop.correcting(id, new_price)) fails e and e.kind is :not_found
    expect yaw.send(shop.cancelling(id)) fails e and e.kind is :not_found
    expect yaw.send(
      Server.requests.ask(shop.sign_id, lines, Seen.of(shop.customer_id), request)
    ) fails e and e.kind is :not_found
  })
}

test "a request is saved once, even if it's sent again after a restart" {
  play(() => {
    var shop = open_shop()
    shop.customer = shop.customer.with_header("idempotency-key", "k1")
    id = shop.ask(new_number)
    kill()
    start([])
    expect shop.ask(new_number) == id
    expect shop.painter.send(Server.alterations.list()).size == 1
  })
}

test "a customer can't pile up requests or corrections without end" {
  play(() => {
    shop = open_shop()
    ids = List.filled_by(5, _ => shop.ask(new_number))
    expect shop.ask(new_number) fails e and e.message.contains("already has 5 open")
    shop.cancel(ids[0])

    id = shop.ask(new_number)
    for _ in 1..50 { shop.correct(id, new_price) }
    expect shop.correct(id, new_price) fails e and e.message.contains("too many times")
  })
}

test "a customer can't pile up alterations by asking and cancelling" {
  play(() => {
    shop = open_shop()
    for _ in 0..20 { shop.cancel(shop.ask(new_number)) }

    expect shop.ask(new_number) fails e and e.message.contains("Ask the painter")

    // Her other signs aren't held up, and the painter can still take the request down.
    twin = shop.with_another_sign()
    _ = twin.ask(new_number)
    _ = shop.painter.send(shop.asking(request_for(new_number)))
  })
}

test "a customer who cancels one change for each that's painted is never stopped" {
  play(() => {
    shop = open_shop()
    for round in 0..25 {
      wanted = if round % 2 == 0 { new_number } else { old_wording }
      shop.cancel(shop.ask(new_price))
      _ = (shop.ask(new_price), shop.finished(wanted))
    }

    expect shop.customer.send(Server.alterations.list()).size == 75
  })
}

// ## Through the page

test "a customer sees each line's work and the estimate as they type" with test_tabs {
  play(() => {
    shop = open_shop()
    tab = shop.customer.open_tab("/signs/{shop.sign_id}")
    tab.click("Change the wording")
    tab.type("Line 3", "CALL 055  555 77 ")
    tab.type("Line 2", "FUFU GH₵120.50")
    expect tab.texts(css(".verdict")) == ["No change", "Too long by 2", "Patch 2 words"]
    expect tab.texts(css(".room")) == ["12 of 16", "14 of 12", "15 of 20"]
    expect tab.count(css(".gauge .used")) == 12 + 12 + 15 and tab.count(css(".amount")) == 0
    tab.click("Ask for a quote")
    expect tab.is_visible("Line 2 has 14 characters, and only has room for 12.")

    tab.type("Line 2", "FUFU GH₵12.5")
    expect tab.texts(css(".verdict")) == ["No change", "Repaint the line", "Patch 2 words"]
    expect tab.texts(css(".board mark")) == ["055", "77"]
    expect tab.texts(css(".amount")) == ["GH₵ 52.00", "GH₵ 27.00", "GH₵ 79.00"]
    tab.click("Ask for a quote")
    expect tab.is_visible("Needs a quote") and tab.texts(css(".total .amount")) == ["GH₵ 79.00"]
  })
}

test "a request is made once, whatever the network does" with test_tabs {
  play(() => {
    shop = open_shop()
    tab = shop.customer.open_tab("/signs/{shop.sign_id}/alter")
    tab.type("Line 2", "FUFU GH₵12")
    tab.set_network(each(:lost_request(1), :lost_reply(1), :repeat(5s)))
    tab.click("Ask for a quote")
    scenarios.wait(45s)
    expect shop.customer.send(Server.alterations.list()).size == 1
      and tab.is_visible("Alteration 1")
  })
}
