// Correcting a line's room while the sign has open work.
import calls { ExportCall }
import test_tabs { css }
import server/scenarios { becomes_true, checkpoint, kill, last_as_reply, start, wait }
import ../share/wording { Room }
import ./alterations
import ./main { play }
import ./people { invited }
import ./records { RecordLine, SignRecord }
import ./signs
import ./helpers/races { race }
import ./helpers/shop { Shop, new_number, new_price, offer_for, old_wording, open_shop }

with scenarios

// `line` counts from 1.
fn measuring(shop: Shop, line: Int, room: Room) -> ExportCall<SignRecord> {
  shop.correcting_record(record => { record.lines[line - 1].room = room })
}

fn measure(shop: Shop, line: Int, room: Room) { _ = shop.painter.send(measuring(shop, line, room)) }

fn rooms(shop: Shop) -> List<Int> {
  shop.painter.send(Server.signs.one(shop.sign_id)).lines.map(line => Int(line.room))
}

test "approved work keeps its approval and its deposit, and finishing keeps the new room" {
  play(() => {
    shop = open_shop()
    id = shop.approved(new_number, deposit: 10)
    shop.pay(id, 10)
    wait(1m)
    since = checkpoint()
    measure(shop, 2, 14)
    wait(1m)

    (shown, funds) = (shop.shown(id), shop.money(id).funds)
    expect shown.stage is :approved and shown.quote?.total() == some(20.00)
    expect shown.history.size == 3 and funds.held == 10 and funds.spare == 0
    expect since.outgoing_calls("MAIL ama@example.com").is_empty()

    kill()
    start([])
    shop.start(id)
    shop.finish(id)
    expect shop.sign_says() == new_number and rooms(shop) == [16, 14, 20]
  })
}

test "a request is corrected and quoted by the new room, from a form that was already open"
    with test_tabs {
  play(() => {
    shop = open_shop()
    id = shop.ask(new_price)
    ama = shop.customer.open_tab("/alterations/{id}/correct")
    ama.type("Line 2", "FUFU GH₵12.50")
    expect ama.is_visible("Too long by 1")

    measure(shop, 2, 14)
    expect becomes_true(15s, () => ama.is_visible("13 of 14"))
    expect ama.count(css(".clash")) == 0
    ama.click("Send the correction")
    expect ama.address() == "/alterations/{id}"

    kwame = shop.painter.open_tab("/alterations/{id}/quote")
    expect kwame.texts(css(".room")) == ["12 of 16", "13 of 14", "17 of 20"]
    kwame.click("Send the quote")
    expect kwame.is_visible("For the shop kwame quoted GH₵ 56.00")
  })
}

test "a smaller room limits corrections and quotes too, and a change of room isn't new wording" {
  play(() => {
    shop = open_shop()
    id = shop.ask(new_number)
    measure(shop, 2, 9)
    for (lines, why) in [
      (new_price, "Line 2 has 10 characters, and only has room for 9."),
      (old_wording, "That's what the sign says already. Change a word first."),
    ] {
      expect shop.correct(id, lines) fails e and e.message == why
      expect shop.quote(id, offer_for(lines)) fails e and e.message == why
    }

    shop.quote(id, offer_for(new_number))
    expect shop.customer.send(Server.alterations.list())[0].changed_lines == ["CALL 024 555 7788"]
  })
}

test "a quote is approved at the first press, from a page that was already open" with test_tabs {
  play(() => {
    shop = open_shop()
    id = shop.quoted(new_number)
    ama = shop.customer.open_tab("/alterations/{id}")
    ama.click("Line 3 is right")
    approve = "Approve for GH₵ 20.00"

    kwame = shop.painter.open_tab("/signs/{shop.sign_id}/record")
    expect kwame.has_text(css("hgroup"), "text, the number of lines or the customer voids")
    expect kwame.has_text(css("hgroup"), "the room, name, place or colours voids nothing")
    kwame.type("Room on line 1", "14")
    kwame.type("Where it hangs", "Osu")

    // Her page may hear of the correction before she presses, or her press may be on its way.
    hears_in_time = each(true, false)
    if not hears_in_time {
      ama.set_network(:late_request(2s))
      ama.click(approve)
    }

    kwame.click("Save the sign")
    expect rooms(shop) == [14, 12, 20] and shop.shown(id).stage is :quoted
    if hears_in_time {
      expect becomes_true(15s, () => ama.has_text(css("h1 + p"), "Osu"))
      ama.click(approve)
    }

    expect becomes_true(15s, () => shop.shown(id).stage is :approved)
  })
}

test "the room can be corrected during painting, though the text can't" {
  play(() => {
    shop = open_shop()
    ids = [shop.being_painted(new_number), shop.quoted(new_price)]
    earlier = ids.map(id => shop.shown(id))
    measure(shop, 3, 24)
    for i, id in ids {
      var expected = copy earlier[i]
      (expected.basis.lines[2].room, expected.wanted[2].room) = (24, 24)
      expect shop.shown(id) == expected
    }

    renaming = shop.correcting_record(record => { record.lines[0].text = "AMA CHOP SPOT" })
    expect shop.painter.send(renaming) fails e and e.message.contains("is being painted")

    shop.finish(ids[0])
    expect shop.shown(ids[1]).stage is :voided
    expect shop.sign_says() == new_number and rooms(shop) == [16, 12, 24]
  })
}

type Extra = text | blank_line | customer

test "a correction that changes more than the room still voids, and tells the customer" {
  play(() => {
    (shop, (_, yaw_id)) = (open_shop(), invited("yaw"))
    (id, extra) = (shop.approved(new_number), each(Extra.all))
    wait(1m)
    since = checkpoint()
    shop.correct_record(record => {
      if extra is not :blank_line { record.lines[1].room = 14 }
      match extra {
        :text => record.lines[0].text = "AMA CHOP SPOT"
        :blank_line => record.lines.push(RecordLine { id: 3 })
        :customer => record.customer_id = copy yaw_id
      }
    })

    wait(1m)
    mails = since.outgoing_calls("MAIL ama@example.com")
    expect shop.shown(id).stage is :voided and mails.size == 1
    expect last_as_reply(mails).body.contains("Alteration 1: void, since the sign has changed.")
  })
}

test "closed work stays as it is, and needn't fit the new room" {
  play(() => {
    shop = open_shop()
    ids = [shop.quoted(new_price), shop.finished(new_number), shop.ask(new_price)]
    shop.cancel(ids[2])
    earlier = ids.map(id => shop.shown(id))
    measure(shop, 2, 9)
    expect ids.map(id => shop.shown(id)) == earlier
  })
}

const too_small =
  "Alteration 2 needs room for 10 on line 2. Shorten its wording or cancel it first."

test "a room that open work wouldn't fit is refused, at every stage" {
  play(() => {
    shop = open_shop()
    _ = shop.ask(new_number)
    id = match each(0..4) {
      0 => shop.ask(new_price)
      1 => shop.quoted(new_price)
      2 => shop.approved(new_price)
      else => shop.being_painted(new_price)
    }

    earlier = shop.shown(id)
    expect shop.painter.send(measuring(shop, 2, 9)) fails e and e.message == too_small
    expect shop.shown(id) == earlier and rooms(shop) == [16, 12, 20]
    measure(shop, 2, 10)
    expect shop.shown(id).stage == earlier.stage
  })
}

test "the form names the work that's in the way, and saves once that's shorter" with test_tabs {
  play(() => {
    shop = open_shop()
    (_, id) = (shop.ask(new_number), shop.approved(new_price))
    tab = shop.painter.open_tab("/signs/{shop.sign_id}/record")
    tab.type("Room on line 2", "9")
    tab.click("Save the sign")
    expect tab.is_visible(too_small)

    shop.quote(id, offer_for(["AMA CHOP BAR", "FUFU ₵12", "CALL 024 555 0192"]))
    tab.click("Save the sign")
    expect tab.is_visible("Line 2 uses 9 of 9 characters") and shop.shown(id).stage is :quoted
  })
}

test "of a smaller room and longer wording that are sent at once, only one is saved" {
  play(() => {
    shop = open_shop()
    id = shop.ask(new_number)
    (smaller, longer) = (measuring(shop, 2, 9), shop.correcting(id, new_price))
    replies = race(shop.painter, smaller, shop.customer, longer)
    expect replies.map(reply => reply.status()).sorted() == [200, 400]
    expect (rooms(shop)[1] == 9) == (shop.shown(id).wanted[1].text == "FUFU GH₵9")
  })
}

test "a finish that races with a correction of the room undoes neither" {
  play(() => {
    (shop, (esi, _)) = (open_shop(), invited("esi", :painter))
    id = shop.being_painted(new_number)
    replies = race(esi, measuring(shop, 3, 24), shop.painter, shop.finishing(id))
    expect shop.shown(id).stage is :finished and shop.sign_says() == new_number
    expect rooms(shop)[2] == if replies[0].status() == 200 { 24 } else { 20 }
  })
}
