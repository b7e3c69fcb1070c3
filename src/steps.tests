// A customer and a painter take an alteration through its steps, each on their own screen.
import test_tabs { BrowserTab, css }
import server/scenarios { becomes_true }
import ./main { play }
import ./helpers/shop { new_number, new_price, offer_for, open_shop }
import ./helpers/tabs { both_tabs, comes_to }

with scenarios

fn offered(tab: BrowserTab) -> List<Text> { tab.texts(css("main button, main .button")) }

test "an alteration goes from request to finish, and offers each person just their own steps"
    with test_tabs {
  play(() => {
    shop = open_shop()
    both: List<Text> = ["AMA CHOP BAR", "FUFU GH₵12", "CALL 024 555 7788"]
    (ama, kwame) = both_tabs(shop, shop.ask(both))
    expect offered(ama) == ["Call it off", "Correct the wording"]
    kwame.click("Prepare the quote")
    kwame.click("Send the quote")
    expect offered(kwame) == ["Call it off", "Change the quote"]

    expect comes_to(ama, "Awaiting approval")
    ama.click("Line 2 is right")
    expect ama.is_disabled("Approve for GH₵ 64.00")
    ama.click("Line 3 is right")
    ama.click("Approve for GH₵ 64.00")

    expect comes_to(kwame, "Ready to paint")
    kwame.click("Start painting")
    kwame.click("Put it back")
    expect kwame.is_visible("For the shop kwame put the work back")
    kwame.click("Start painting")
    expect comes_to(ama, "Being painted") and offered(ama).is_empty()
    kwame.click("Mark as finished")
    kwame.click("Yes, it's done")
    expect comes_to(ama, "Finished") and offered(ama).is_empty() and shop.sign_says() == both
    expect offered(kwame) == ["Record a payment"]
  })
}

test "a customer spots a wrong digit, corrects it, and later calls the work off" with test_tabs {
  play(() => {
    shop = open_shop()
    (ama, kwame) = both_tabs(shop, shop.quoted(new_number))
    ama.click("Correct the wording")
    expect ama.value("Line 3") == "CALL 024 555 7788"
    ama.type("Line 3", "CALL 024 555 7789")
    ama.click("Send the correction")
    expect comes_to(kwame, "Needs a quote") and kwame.texts(css("#after mark")) == ["7789"]

    ama.click("Call it off")
    ama.type("Why? (optional)", "I found my old SIM.")
    ama.click("Cancel the alteration")
    expect comes_to(kwame, "Cancelled") and kwame.is_visible("I found my old SIM.")
  })
}

test "a quote that changes while it's being read has to be checked afresh" with test_tabs {
  play(() => {
    shop = open_shop()
    id = shop.quoted(new_price)
    ama = shop.customer.open_tab("/alterations/{id}")
    ama.click("Line 2 is right")

    // Ama's approval is slow, and Kwame's new quote overtakes it.
    ama.set_network(:late_request(2s))
    ama.click("Approve for GH₵ 44.00")
    shop.quote(id, offer_for(["AMA CHOP BAR", "FUFU GH₵21", "CALL 024 555 0192"]))
    expect comes_to(ama, "FUFU GH₵21")
    expect becomes_true(15s, () => ama.has_text(css("body"), "This alteration has just changed."))
    expect ama.is_disabled("Approve for GH₵ 44.00") and shop.shown(id).stage is :quoted
  })
}

test "a voided quote is asked for again, on top of the sign's new wording" with test_tabs {
  play(() => {
    shop = open_shop()
    ama = shop.customer.open_tab("/alterations/{shop.quoted(new_price)}")
    _ = shop.finished(new_number)
    expect comes_to(ama, "Alteration 2 changed the wording.") and offered(ama) == ["Ask again"]

    ama.click("Ask again")
    ama.click("Ask for a quote")
    expect ama.texts(css("#before p")) == new_number
    expect ama.texts(css("#after p")) == ["AMA CHOP BAR", "FUFU GH₵12", "CALL 024 555 7788"]
  })
}
