// Money on an alteration's page.
import test_tabs { BrowserTab, css }
import server/scenarios { becomes_true }
import ./account { signed_in }
import ./main { play }
import ./people { invited }
import ./quotes { Offer }
import ./helpers/shop { new_number, offer_for, open_shop }

with scenarios, test_tabs

fn figures(tab: BrowserTab) -> Text { tab.texts(css(".money :is(dt, dd)")).join(" ") }
fn listed(tab: BrowserTab) -> List<Text> { tab.texts(css(".entries p")) }
fn changes(tab: BrowserTab) -> List<Text> { tab.texts(css(".entries .change")) }
fn offered(tab: BrowserTab) -> List<Text> { tab.texts(css(".money button")) }

fn type_payment(tab: BrowserTab, amount: Str) {
  tab.click("Record a payment")
  tab.type("Amount (GH₵)", amount)
}

test "a painter takes a deposit and then the rest, and the customer sees each entry" {
  play(() => {
    shop = open_shop()
    id = shop.quoted(new_number, deposit: 10)
    tab = shop.painter.open_tab("/alterations/{id}")
    expect figures(tab) == "Held GH₵ 0.00" and offered(tab).is_empty()
    shop.approve(id)
    expect becomes_true(15s, () => offered(tab) == ["Record a payment"])

    type_payment(tab, "6")
    tab.click("Save the payment")
    expect figures(tab) == "Held GH₵ 6.00 Left to pay GH₵ 14.00"
    expect tab.has_text(css(".next-step"), "waits for the deposit. GH₵ 4.00 is missing.")
    tab.click("Start painting")
    expect tab.has_text(css("body"), "GH₵ 4.00 of the deposit is missing.")

    type_payment(tab, "4")
    tab.type("In", "mobile money")
    tab.type("Reference (optional)", "MP2703")
    tab.click("Save the payment")
    for button in ["Start painting", "Mark as finished", "Yes, it's done"] { tab.click(button) }

    tab.click("Record a payment")
    for (typed, why) in [
      ("0", "Enter an amount above zero."),
      ("10.01", "Alteration 1 has GH₵ 10.00 left to pay."),
    ] {
      tab.type("Amount (GH₵)", typed)
      tab.click("Save the payment")
      expect tab.is_visible(why)
    }

    tab.type("Amount (GH₵)", "9.999")
    tab.click("Save the payment")
    expect shop.held(id) == 10
    tab.type("Amount (GH₵)", "10")
    tab.click("Save the payment")

    for reader in [copy tab, shop.customer.open_tab("/alterations/{id}")] {
      expect figures(reader) == "Held GH₵ 20.00 Left to pay GH₵ 0.00" and offered(reader).is_empty()
      expect listed(reader) == [
        "No. 1 Payment in cash",
        "No. 2 Payment in mobile money, reference MP2703",
        "No. 3 Payment in cash",
      ]
      expect changes(reader) == ["GH₵ 6.00", "GH₵ 4.00", "GH₵ 10.00"]
      expect reader.texts(css(".entries small"))[0] == "For the shop kwame"
      expect reader.texts(css(".entries small"))[1].contains("Mar 1, 2027")
      expect reader.count(css(".history li")) == 5
    }
  })
}

test "the top of finished work's page says what's left to pay, until that's paid" {
  play(() => {
    shop = open_shop()
    id = shop.approved(new_number, deposit: 10)
    shop.pay(id, 10)
    shop.start(id)
    tab = each(copy shop.customer, copy shop.painter).open_tab("/alterations/{id}")
    expect not tab.has_text(css(".next-step"), "left to pay")

    done: Text = "The work is done, and the sign's record has been updated."
    shop.finish(id)
    tab.reload()
    expect tab.texts(css(".next-step p")) == ["{done} GH₵ 10.00 is left to pay."]

    shop.pay(id, 10)
    expect becomes_true(15s, () => tab.texts(css(".next-step p")) == [done])
  })
}

test "work that was given free is never owed for" {
  play(() => {
    shop = open_shop()
    id = shop.ask(new_number)
    shop.quote(id, Offer { ..offer_for(new_number), adjustment: -20, reason: "Gift" })

    ama = shop.customer.open_tab("/alterations/{id}")
    ama.click("Line 3 is right")
    ama.click("Approve for GH₵ 0.00")

    tab = shop.painter.open_tab("/alterations/{id}")
    for button in ["Start painting", "Mark as finished", "Yes, it's done"] { tab.click(button) }
    expect tab.texts(css(".next-step p"))
      == ["The work is done, and the sign's record has been updated."]
    expect offered(tab).is_empty()
    tab.visit("/money")
    expect tab.is_visible("Nobody owes anything, or has spare money.")
  })
}

test "spare money is moved and refunded, and a move shows on both alterations" {
  play(() => {
    shop = open_shop()
    (number, price) = shop.owing_and_spare()
    expect offered(shop.customer.open_tab("/alterations/{price}")).is_empty()
    tab = shop.painter.open_tab("/alterations/{price}")
    expect figures(tab) == "Held GH₵ 30.00 Spare GH₵ 30.00"
    expect offered(tab) == ["Record a refund", "Move spare money"]

    tab.click("Move spare money")
    tab.type("Amount (GH₵)", "25")
    tab.click("Move it")
    expect tab.is_visible("Choose the alteration to move it to.")
    tab.click("Alteration 1, with GH₵ 20.00 left to pay")
    tab.click("Move it")
    expect tab.is_visible("Alteration 1 has GH₵ 20.00 left to pay.")
    tab.type("Amount (GH₵)", "20")
    tab.click("Move it")

    tab.click("Move spare money")
    expect tab.is_visible("None of this customer's other alterations can take a payment.")
    tab.click("Back")
    tab.click("Record a refund")
    tab.type("Amount (GH₵)", "10")
    tab.click("Save the refund")
    expect listed(tab)
      == ["No. 1 Payment in cash", "No. 2 Move to alteration 1", "No. 3 Refund in cash"]
    expect changes(tab) == ["GH₵ 30.00", "−GH₵ 20.00", "−GH₵ 10.00"]
    expect figures(tab) == "Held GH₵ 0.00"

    tab.click("alteration 1")
    expect tab.address() == "/alterations/{number}" and changes(tab) == ["GH₵ 20.00"]
    expect listed(tab) == ["No. 2 Move from alteration 2"]
  })
}

test "an owner reverses a payment, and both entries stay listed" {
  play(() => {
    shop = open_shop()
    id = shop.being_painted(new_number)
    shop.pay(id, 15)
    expect offered(shop.painter.open_tab("/alterations/{id}")) == ["Record a payment"]

    tab = signed_in("admin").open_tab("/alterations/{id}")
    tab.click("Reverse entry 1")
    tab.click("Reverse it")
    expect tab.is_visible("Say why it's being reversed.")
    tab.type("Reason", "Wrong customer")
    tab.click("Reverse it")
    expect listed(tab)
      == ["No. 1 Payment in cash Reversed", "No. 2 Reversal of no. 1: Wrong customer"]
    expect figures(tab) == "Held GH₵ 0.00 Left to pay GH₵ 20.00"
    expect offered(tab) == ["Record a payment"]
  })
}

test "a payment that two painters type at once is saved once, whether or not a page hears in time" {
  play(() => {
    (shop, (esi, _)) = (open_shop(), invited("esi", :painter))
    id = shop.approved(new_number)
    (first, second) =
      (shop.painter.open_tab("/alterations/{id}"), esi.open_tab("/alterations/{id}"))
    type_payment(first, "5")
    type_payment(second, "5")
    if each(true, false) {
      second.set_network(:late_request(2s))
      second.click("Save the payment")
      first.click("Save the payment")
    } else {
      first.click("Save the payment")
      expect becomes_true(15s, () => listed(second).size == 1)
      second.click("Save the payment")
    }

    expect becomes_true(15s, () => second.count(css(".money [role=alert]")) == 1)
    expect shop.held(id) == 5 and shop.money(id).entries.size == 1
  })
}

test "a payment whose reply is lost is saved once" {
  play(() => {
    shop = open_shop()
    id = shop.approved(new_number)
    tab = shop.painter.open_tab("/alterations/{id}")
    type_payment(tab, "5")
    tab.set_network(:lost_reply(1))
    tab.click("Save the payment")
    expect becomes_true(30s, () => offered(tab) == ["Record a payment"])
    expect changes(tab) == ["GH₵ 5.00"]
  })
}

test "a painter who enters money on their own sign is marked as its customer" {
  play(() => {
    shop = open_shop()
    id = shop.approved(new_number)
    signed_in("admin").send(Server.people.set_role(shop.customer_id, :painter))
    ama = signed_in("ama")
    ama.send(shop.paying(id, 5))
    expect ama.open_tab("/alterations/{id}").texts(css(".entries small"))[0] == "Customer ama"
  })
}
