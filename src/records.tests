import test_tabs { BrowserTab, css }
import server/scenarios
import ./alterations
import ./main { play }
import ./people { invited }
import ./signs
import ./helpers/shop { chop_bar, lines_saying, new_number, new_price, open_shop }

with scenarios

test "a sign is seen by its customer and the painters, and by nobody else" {
  play(() => {
    (shop, (yaw, _)) = (open_shop(), invited("yaw"))
    expect shop.sign_says() == ["AMA CHOP BAR", "FUFU GH₵9", "CALL 024 555 0192"]
    expect shop.customer.send(Server.signs.list()).map(it => copy it.id) == [shop.sign_id]
    expect yaw.send(Server.signs.list()).is_empty()
    expect yaw.send(Server.signs.one(shop.sign_id)) fails e and e.kind is :not_found
  })
}

test "a customer can't add, correct or remove a record, even their own" {
  play(() => {
    shop = open_shop()
    (id, record) = (shop.sign_id, chop_bar(shop.customer_id))
    expect shop.customer.send(Server.records.add(record)) fails e and e.kind is :forbidden
    expect shop.customer.send(Server.records.correct(id, Edit.of(record, record))) fails e
      and e.kind is :forbidden
    expect shop.customer.send(Server.records.remove(id, Seen.of(record))) fails e
      and e.kind is :forbidden
  })
}

test "a sign has to belong to a customer" {
  play(() => {
    (kwame, kwame_id) = invited("kwame", :painter)
    for id in [kwame_id, "nobody"] {
      expect kwame.send(Server.records.add(chop_bar(id))) fails e and e.message == choose_customer
    }
  })
}

test "a line may fill its room, but not go over it" {
  expect to_lines([RecordLine { id: 0, text: " YƐ  YIE ", room: 6 }])
    == [Line { text: "YƐ YIE", room: 6 }]
  expect to_lines([RecordLine { id: 0, text: "YƐ YIE", room: 5 }]) fails e
    and e.message == "Line 1 has 6 characters, and only has room for 5."
}

test "a sign has one to eight lines" {
  expect to_lines(List.filled(8, RecordLine { id: 0 })).size == 8
  expect to_lines(List.filled(each(0, 9), RecordLine { id: 0 })) fails e
    and e.message == "A sign has 1 to 8 lines."
}

test "correcting a line's text voids the open quotes, and correcting its room or the place doesn't" {
  play(() => {
    shop = open_shop()
    id = shop.quoted(new_number)
    shop.correct_record(record => { record.place = "Madina" })
    expect shop.shown(id).stage is :quoted
    shop.correct_record(record => { record.lines[2].room = 18 })
    expect shop.shown(id).stage is :quoted
    shop.correct_record(record => { record.lines[0].text = "AMA CHOP SPOT" })
    expect shop.shown(id).stage is :voided
  })
}

test "a sign's new customer doesn't get the old one's alterations" {
  play(() => {
    (shop, (yaw, yaw_id)) = (open_shop(), invited("yaw"))
    id = shop.approved(new_number)
    shop.move_sign(yaw_id)
    expect yaw.send(Server.alterations.of_sign(shop.sign_id)).is_empty()
    left_with_ama = shop.customer.send(Server.alterations.one(id))
    expect left_with_ama.stage is :voided and not left_with_ama.can_see_sign
    expect shop.customer.send(Server.signs.list()).is_empty()
  })
}

test "a sign that's being painted can't be reworded on record, or removed" {
  play(() => {
    shop = open_shop()
    (_, record) = (shop.being_painted(new_number), chop_bar(shop.customer_id))
    expect shop.correct_record(it => { it.lines = lines_saying([""]) }) fails e
      and e.message.contains("is being painted")
    expect shop.painter.send(Server.records.remove(shop.sign_id, Seen.of(record))) fails e
      and e.message.contains("has had alterations")
  })
}

// ## Through the page

test "a painter records a sign, and is stopped at a line that doesn't fit" with test_tabs {
  play(() => {
    tab = open_shop().painter.open_tab("/signs")
    tab.click("Record a sign")
    tab.type("Customer", "ama")
    tab.click("ama (ama@example.com)")
    tab.type("Name of the sign", "Kiosk")
    tab.type("Line 1", "MOMO  HERE")
    tab.type("Room on line 1", "8")
    tab.click("Remove the last line")
    tab.click("Save the sign")
    expect tab.is_visible("Line 1 has 9 characters, and only has room for 8.")

    tab.type("Room on line 1", "10")
    tab.click("Save the sign")
    expect tab.texts(css("h1")) == ["Kiosk"] and tab.texts(css(".board p")) == ["MOMO HERE", ""]
    expect tab.texts(css(".line-room small"))
      == ["Line 1 uses 9 of 10 characters", "Line 2 uses 0 of 20 characters"]
  })
}

test "a painter corrects a record, and then removes it" with test_tabs {
  play(() => {
    shop = open_shop()
    tab = shop.painter.open_tab("/signs/{shop.sign_id}")
    tab.click("Correct the record")
    tab.type("Line 1", "AMA'S CHOP BAR")
    tab.click("Save the sign")
    expect tab.texts(css(".board p")) == ["AMA'S CHOP BAR", "FUFU GH₵9", "CALL 024 555 0192"]

    tab.click("Correct the record")
    tab.click("Remove the sign")
    tab.click("Remove")
    expect tab.is_visible("No signs are on record yet.")
  })
}

test "a corrected name, place and colours reach the desk and the work sheet" with test_tabs {
  play(() => {
    shop = open_shop()
    id = shop.approved(new_number)
    shop.correct_record(record => {
      record.name = "Kiosk"
      record.place = "Madina"
      record.paint = :blue
    })

    tab = shop.painter.open_tab("/alterations/{id}")
    expect tab.texts(css("h1 + p")) == ["Kiosk · ama · Madina"]
    expect tab.count(css(".board.paint-blue")) == 2
    tab.visit("/")
    expect tab.texts(css(".ticket > span")) == ["Kiosk · ama"]
  })
}

// Kwame has been warned that the record changed while he was correcting it, and saves anyway.
fn insist_on_saving(tab: BrowserTab) {
  tab.click("Save the sign")
  if tab.is_visible("Keep mine") { tab.click("Keep mine") }
  tab.click("Save the sign")
  expect tab.is_visible("Change the wording")
}

test "correcting one line's room doesn't put back the number that was just painted out"
    with test_tabs {
  play(() => {
    shop = open_shop()
    tab = shop.painter.open_tab("/signs/{shop.sign_id}/record")
    tab.type("Room on line 1", "18")
    _ = shop.finished(new_number)
    scenarios.wait(15s)

    insist_on_saving(tab)
    expect shop.sign_says() == new_number and tab.is_visible("Line 1 uses 12 of 18 characters")
  })
}

type Correction = text(line: Int) | room(line: Int) | added_line | removed_line

test "a correction of a record changes only what the painter touched" with test_tabs {
  set_time_limit(120s)
  correction: Correction =
    each(:text(0), :text(1), :text(2), :room(0), :room(1), :room(2), :added_line, :removed_line)
  painted = each(new_price, new_number)
  play(() => {
    shop = open_shop()
    tab = shop.painter.open_tab("/signs/{shop.sign_id}/record")
    var expected = List.filled_by(3, i => Line { text: painted[i], room: [16, 12, 20][i] })
    match correction {
      :text(i) => {
        tab.type("Line {i + 1}", "MOMO")
        expected[i] = Line { ..expected[i], text: "MOMO" }
      }
      :room(i) => {
        tab.type("Room on line {i + 1}", "30")
        expected[i] = Line { ..expected[i], room: 30 }
      }
      :added_line => {
        tab.click("Add a line")
        expected.push(Line { text: "", room: 20 })
      }
      :removed_line => {
        tab.click("Remove the last line")
        expected.truncate(2)
      }
    }

    _ = shop.finished(painted)
    scenarios.wait(15s)
    insist_on_saving(tab)
    expect shop.painter.send(Server.signs.one(shop.sign_id)).lines == expected
  })
}
