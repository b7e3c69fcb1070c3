import calls { Edit }
import test_tabs { css }
import server/scenarios
import ../share/compare { Patch }
import ../share/pricing { Cedis }
import ../share/stage { Stage }
import ./account { signed_in }
import ./main { play }
import ./prices
import ./helpers/races { race }
import ./helpers/rows { at, moving_up, quoted_earlier }
import ./helpers/shop { new_number, new_price, offer_for, open_shop }

with scenarios

test "only a painter quotes, and only the customer approves or corrects" {
  play(() => {
    shop = open_shop()
    id = shop.quoted(new_number)
    expect shop.customer.send(shop.quoting(id, offer_for(new_number))) fails e
      and e.message == "Only a painter can do that."
    for painter in [copy shop.painter, signed_in("admin")] {
      expect painter.send(shop.approving(id)) fails e
        and e.message == "Only the customer can approve the spelling."
      expect painter.send(shop.correcting(id, new_price)) fails e
        and e.message == "Only the customer can correct their request."
    }
  })
}

test "a customer can't approve a spelling or a price that they haven't seen" {
  play(() => {
    shop = open_shop()
    id = shop.quoted(new_number)
    approval = shop.approving(id)
    dearer = Offer { ..offer_for(new_number), adjustment: 5, reason: "Ladder" }
    shop.quote(id, each(dearer, offer_for(new_price)))
    expect shop.customer.send(approval) fails e and e.code == "changed_elsewhere"
    expect shop.shown(id).stage is :quoted
  })
}

test "an approval that races with a dearer quote is never taken for that quote" {
  play(() => {
    shop = open_shop()
    id = shop.quoted(new_number)
    dearer = shop.quoting(id, offer_for(new_price))
    replies = race(shop.customer, shop.approving(id), shop.painter, dearer)
    expect replies.count(reply => reply.status() == 200) == 1

    shown = shop.shown(id)
    expected: (Stage, Cedis?) = if replies[0].status() == 200 {
      (:approved, some(20.00))
    } else {
      (:quoted, some(44.00))
    }

    expect (shown.stage, shown.quote?.total()) == expected and shown.history.size == 3
  })
}

test "a new quote takes the approval away, and a correction takes the quote too" {
  play(() => {
    shop = open_shop()
    (requoted, corrected) = (shop.approved(new_number), shop.approved(new_number))
    shop.quote(requoted, offer_for(new_price))
    expect shop.shown(requoted).stage is :quoted

    shop.correct(corrected, new_price)
    expect shop.shown(corrected).quote is none
    expect shop.approve(corrected) fails e and e.message == "There's no quote to approve yet."
  })
}

test "new prices leave a sent quote alone, and stop one that was worked out at the old ones" {
  play(() => {
    shop = open_shop()
    (id, dearer) = (shop.quoted(new_number), Rates { paint: 10, cover: 2 })
    _ = signed_in("admin").send(Server.prices.set_rates(Edit.of(pricing.first_rates, dearer)))
    expect shop.shown(id).quote?.total() == some(20.00)
    expect shop.quote(id, offer_for(new_number)) fails e
      and e.message.contains("prices have just changed")

    shop.painter.send(Server.quotes.send(shop.seen(id), Seen.of(dearer), offer_for(new_number)))
    expect shop.shown(id).quote?.total() == some(48.00)
  })
}

test "an adjustment needs a reason, and can make the work free but no cheaper" {
  nine_cedis = Quote { plan: [:repaint("9", "10")], rates: pricing.first_rates }
  expect adjusted(nine_cedis, -9, "A gift").total() == 0
  expect adjusted(nine_cedis, -9.01, "A gift") fails e and e.message.contains("takes off more")
  expect adjusted(nine_cedis, each(-1, 1), " ") fails e and e.message.contains("what this amount")
}

// ## Quotes that were sent when words were paired from the left

test "quoting an earlier quote again, with the form left alone, paints out the dropped word" {
  (sent, total): (Alteration, Cedis) =
    each((moving_up(), 18), (quoted_earlier("AMA HOT CHOP BAR", "AMA CHOP BAR", none), 53))

  expect sent.quote?.total() == some(total)
  choices = choices_of(sent)
  expect choices == Choices {}
  expect compare.plan(sent.basis.lines, sent.wanted, choices.repainted)
    == [:patch([Patch { position: 1, before: "HOT", after: "" }])]
}

test "a repaint that the painter chose on an earlier quote is still ticked" {
  sent = quoted_earlier("AMA HOT BAR", each("AMA BAR", "AMA HOT PUB", ""), none)
  expect choices_of(sent).repainted == [0]
}

test "a repaint that was needed isn't ticked" {
  sent = quoted_earlier("AMA HOT BAR", each("KOFI BAR", "AMA HOT BAR 2"), none)
  expect choices_of(sent).repainted.is_empty()
}

// ## Through the page

test "a painter takes down a request, adjusts its quote, and can reopen it as it was"
    with test_tabs {
  play(() => {
    shop = open_shop()
    tab = shop.painter.open_tab("/signs/{shop.sign_id}/alter")
    tab.type("Line 3", "CALL 024 555 7788")
    tab.click("Go on to the quote")
    expect tab.texts(css(".amount")) == ["GH₵ 20.00", "GH₵ 20.00"]

    tab.click("Repaint instead, on line 3")
    expect tab.texts(css(".verdict")) == ["No change", "No change", "Repaint the line"]
    expect tab.is_visible("Now: CALL 024 555 0192")
    tab.type("Extra or discount (GH₵)", "12.50")
    tab.click("Send the quote")
    expect tab.is_visible("Tell the customer what this amount is for.")
    tab.type("What it's for", "Ladder")
    amounts: List<Text> = ["GH₵ 70.00", "GH₵ 12.50", "GH₵ 82.50"]
    expect tab.texts(css(".amount")) == amounts
    tab.click("Send the quote")
    expect tab.is_visible("Awaiting approval") and tab.texts(css(".amount")) == amounts

    again = shop.painter.open_tab("{tab.address()}/quote", browser: "phone")
    expect again.is_checked("Repaint instead, on line 3") and again.texts(css(".amount")) == amounts
  })
}

test "after a correction, the form has the new wording and none of the last quote's choices"
    with test_tabs {
  play(() => {
    shop = open_shop()
    id = shop.ask(new_number)
    offer = Offer {
      ..offer_for(new_number),
      repainted: [2],
      adjustment: 5,
      reason: "Ladder",
      deposit: 10,
    }

    shop.quote(id, offer)
    expect shop.shown(id).quote?.total() == some(75.00)

    shop.correct(id, ["AMA CHOP BAR", "FUFU GH₵9", "CALL 024 555 7789"])
    tab = shop.painter.open_tab("/alterations/{id}/quote")
    expect tab.value("Line 3") == "CALL 024 555 7789"
    expect not tab.is_checked("Repaint instead, on line 3")
    for field in ["Extra or discount (GH₵)", "What it's for", "Deposit (GH₵)"] {
      expect tab.value(field) == ""
    }

    expect tab.texts(css(".total .amount")) == ["GH₵ 20.00"]
  })
}

test "a reason that's too long is refused at its field, and the price stays in view"
    with test_tabs {
  play(() => {
    shop = open_shop()
    tab = shop.painter.open_tab("/alterations/{shop.ask(new_number)}/quote")
    tab.type("Extra or discount (GH₵)", "35")
    tab.type(
      "What it's for",
      "Two trotro fares to Kaneshie and back, and the hire of a long ladder for the whole day",
    )
    expect tab.texts(css(".amount")) == ["GH₵ 20.00", "GH₵ 35.00", "GH₵ 55.00"]
    tab.click("Send the quote")
    expect tab.is_visible("Keep the reason to 80 characters.")
  })
}
