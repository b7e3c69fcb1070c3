import test_tabs { css }
import server/scenarios
import ./account { signed_in }
import ./main { play }
import ./helpers/shop { new_number, open_shop }

with scenarios

test "an owner changes the prices, and a customer's examples follow" with test_tabs {
  play(() => {
    (ama, owner) =
      (open_shop().customer.open_tab("/prices"), signed_in("admin").open_tab("/prices"))
    expect ama.texts(css(".example strong")) == ["GH₵ 10.00", "GH₵ 44.00"]
    owner.type("To paint a letter (GH₵)", "-1")
    owner.click("Save the prices")
    expect owner.is_visible("Enter a price from 0 to 1,000 cedis.")

    owner.type("To paint a letter (GH₵)", "2.50")
    owner.click("Save the prices")
    expect scenarios.becomes_true(
      15s,
      () => ama.texts(css(".stats dd")) == ["GH₵ 2.50", "GH₵ 1.00"],
    )
    expect ama.texts(css(".example strong")) == ["GH₵ 7.00", "GH₵ 30.50"]
  })
}

test "nobody else is offered that, or can do it" with test_tabs {
  play(() => {
    shop = open_shop()
    for_free = Server.prices.set_rates(Edit.of(pricing.first_rates, Rates { paint: 0, cover: 0 }))
    for person in [shop.painter, shop.customer] {
      expect not person.open_tab("/prices").is_visible("Save the prices")
      expect person.send(for_free) fails e and e.kind is :forbidden
    }
  })
}

test "estimates and new quotes use new prices, and a sent quote shows its own" with test_tabs {
  play(() => {
    shop = open_shop()
    (sent, total) = (shop.quoted(new_number), css(".total .amount"))
    rise = Edit.of(pricing.first_rates, Rates { paint: 10, cover: 2 })
    _ = signed_in("admin").send(Server.prices.set_rates(rise))

    ama = shop.customer.open_tab("/alterations/{sent}")
    expect ama.texts(total) == ["GH₵ 20.00"] and ama.is_visible("Approve for GH₵ 20.00")
    ama.visit("/signs/{shop.sign_id}/alter")
    ama.type("Line 3", "CALL 024 555 7788")
    expect ama.texts(total) == ["GH₵ 48.00"]
    ama.click("Ask for a quote")
    expect ama.is_visible("Not quoted yet") and ama.texts(total) == ["GH₵ 48.00"]
    expect shop.painter.open_tab("/alterations/{sent}/quote").texts(total) == ["GH₵ 48.00"]
  })
}
