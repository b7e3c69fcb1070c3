// These read back what the page shows, and compare it with figures that were worked out by hand.
import test_tabs { css }
import server/scenarios
import ./main { play }
import ./quotes { Offer }
import ./helpers/shop { new_number, new_price, offer_for, old_wording, open_shop, open_shop_saying }

with scenarios

test "a quote marks the work on both boards, spells it out, and adds it up" with test_tabs {
  play(() => {
    shop = open_shop()
    both: List<Text> = ["AMA CHOP BAR", "FUFU GH₵12", "CALL 055 555 77"]
    id = shop.ask(both)
    offer = Offer { ..offer_for(both), adjustment: -6.50, reason: "Old friend", note: "Friday?" }
    shop.quote(id, offer)

    tab = shop.customer.open_tab("/alterations/{id}")
    expect tab.texts(css("#before p")) == old_wording and tab.texts(css("#after p")) == both
    expect tab.texts(css("#before mark")) == ["024", "0192"]
    expect tab.texts(css("#after mark")) == ["055", "77"]
    expect tab.texts(css(".repainted")) == ["FUFU GH₵9", "FUFU GH₵12"]
    expect tab.texts(css(".tile")).join("") == "FUFUGH₵12CALL05555577"
    expect tab.texts(css(".fresh .tile")).join("") == "FUFUGH₵1205577"
    expect tab.texts(css(".bill p"))
      == ["Line 2: Repaint the whole line", "Line 3: Patch 024 → 055, 0192 → 77"]
    expect tab.texts(css(".bill small"))
      == ["9 letters to paint, 8 to paint out", "5 letters to paint, 7 to paint out"]
    expect tab.texts(css(".amount")) == ["GH₵ 44.00", "GH₵ 27.00", "−GH₵ 6.50", "GH₵ 64.50"]
    expect tab.is_visible("GH₵ 4.00 to paint a letter, and GH₵ 1.00 to paint one out.")
    expect tab.texts(css(".history blockquote")) == ["Friday?"]
    expect tab.texts(css(".latest-note")) == ["For the shop kwame: “Friday?”"]
  })
}

test "a sign lists its alterations, and each says who did what" with test_tabs {
  play(() => {
    shop = open_shop()
    _ = (shop.quoted(new_price), shop.finished(new_number))
    tab = shop.customer.open_tab("/signs/{shop.sign_id}")
    expect tab.texts(css(".board p")) == new_number
    expect tab.texts(css(".alterations a")) == ["CALL 024 555 7788", "FUFU GH₵12"]
    expect tab.texts(css(".alterations .number")) == ["GH₵ 20.00", "GH₵ 44.00"]
    expect tab.texts(css(".alterations .badge")) == ["Finished", "Void"]

    tab.click(css("a", text: "CALL 024 555 7788"))
    expect tab.texts(css("#before p")) == old_wording
    expect tab.texts(css(".history p")) == [
      "Customer ama asked for the change",
      "For the shop kwame quoted GH₵ 20.00",
      "Customer ama approved the spelling and GH₵ 20.00",
      "For the shop kwame began painting",
      "For the shop kwame finished the work",
    ]
  })
}

test "the desk sorts the open work by stage and by wait, and adds up each stage" with test_tabs {
  play(() => {
    shop = open_shop()
    tab = shop.painter.open_tab("/")
    expect tab.texts(css(".tally")) == List.filled(4, Text("None right now"))

    shop.cancel(shop.quoted(new_price))
    _ = (
      shop.ask(new_price),
      shop.quoted(new_price),
      shop.quoted(new_number),
      shop.being_painted(new_number),
    )
    tab.reload()
    expect tab.texts(css(".tally"))
      == ["1 alteration", "2 alterations · GH₵ 64.00", "None right now", "1 alteration · GH₵ 20.00"]
    expect tab.texts(css(".lane-quoted strong")) == ["FUFU GH₵12", "CALL 024 555 7788"]
    expect tab.texts(css(".lane-quoted b")) == ["GH₵ 44.00", "GH₵ 20.00"]
  })
}

test "a customer's first screen leads to the quote that's waiting for them" with test_tabs {
  play(() => {
    shop = open_shop()
    (_, id) = (shop.approved(new_number), shop.quoted(new_price))
    tab = shop.customer.open_tab("/")
    expect tab.texts(css(".next-step p")) == ["Your quote for FUFU GH₵12 is ready."]
    expect tab.texts(css(".alterations .badge")) == ["Awaiting approval", "Ready to paint"]
    expect tab.texts(css(".board p")) == old_wording
    tab.click("Check the spelling")
    expect tab.address() == "/alterations/{id}"
  })
}

test "the Alterations page lists everything, and adds up only finished work" with test_tabs {
  play(() => {
    shop = open_shop()
    _ = (shop.approved(new_price), shop.finished(new_number), shop.ask(old_wording))
    tab = shop.painter.open_tab("/alterations")
    expect tab.is_visible("1 finished so far, worth GH₵ 20.00.")
    expect tab.texts(css(".row-link")) == ["CALL 024 555 0192", "CALL 024 555 7788", "FUFU GH₵12"]
    expect tab.texts(css("tbody .badge")) == ["Needs a quote", "Finished", "Void"]
    expect tab.texts(css("td")).filter(cell => cell.starts_with("GH₵"))
      == ["GH₵ 20.00", "GH₵ 44.00"]
  })
}

test "people are told of the sign's other open alterations, and of no closed one" with test_tabs {
  play(() => {
    shop = open_shop()
    cancelled = shop.ask(new_number)
    shop.cancel(cancelled)
    first = shop.quoted(new_price)
    for id in [cancelled, first] {
      expect shop.customer.open_tab("/alterations/{id}").count(css(".others")) == 0
    }

    tab = shop.customer.open_tab("/signs/{shop.sign_id}/alter")
    expect tab.texts(css(".others a")) == ["No. 2 (FUFU GH₵12)"]
    tab.type("Line 3", "CALL 024 555 7788")
    tab.click("Ask for a quote")
    tab.click("No. 2 (FUFU GH₵12)")
    expect tab.address() == "/alterations/{first}"
    expect tab.texts(css(".others a")) == ["No. 3 (CALL 024 555 7788)"]
  })
}

test "the painter's work sheet spells out what was approved, with any line to clear"
    with test_tabs {
  play(() => {
    shop = open_shop()
    _ = shop.being_painted(["AMA CHOP", "", "CALL 024 555 7788"])
    tab = shop.painter.open_tab("/alterations")
    expect tab.is_visible("0 finished so far, worth GH₵ 0.00.")

    tab.click("AMA CHOP / (blank) / CALL 024 555 7788")
    expect tab.texts(css(".tile")).join("") == "AMACHOPCALL0245557788"
    expect tab.texts(css(".fresh .tile")).join("") == "7788" and tab.is_visible("Left blank")
    expect tab.texts(css("#before mark")) == ["BAR", "FUFU", "GH₵9", "0192"]
    expect tab.texts(css(".amount")) == ["GH₵ 3.00", "GH₵ 8.00", "GH₵ 20.00", "GH₵ 31.00"]
  })
}

test "a blank line is painted whole, with nothing to paint out" with test_tabs {
  play(() => {
    shop = open_shop_saying("")
    tab = shop.customer.open_tab("/alterations/{shop.quoted(["OPEN DAILY"])}")
    expect tab.texts(css(".bill p")) == ["Line 1: Repaint the whole line"]
    expect tab.texts(css(".bill small")) == ["9 letters to paint, 0 to paint out"]
    expect tab.texts(css(".total .amount")) == ["GH₵ 36.00"]
  })
}

test "a wait is counted from the last step, and each step has its own time" with test_tabs {
  play(() => {
    shop = open_shop()
    (first, _) = (shop.ask(new_price), shop.quoted(new_number))
    scenarios.wait(2h)
    shop.quote(first, offer_for(new_price))

    tab = shop.painter.open_tab("/")
    expect tab.texts(css(".ticket strong")) == ["CALL 024 555 7788", "FUFU GH₵12"]
    expect tab.texts(css(".ticket > span")) == ["Chop bar · ama", "Chop bar · ama"]
    expect tab.texts(css(".ticket time")) == ["2 hours ago", "now"]
    tab.visit("/alterations/{first}")
    expect tab.texts(css(".history small")) == ["Mar 1, 2027, 9:00 AM", "Mar 1, 2027, 11:00 AM"]
  })
}
