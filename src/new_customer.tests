// What becomes of one customer's request when the sign is moved to another.
import calls { Edit }
import test_tabs { css }
import server/scenarios { wait }
import ./account
import ./alterations
import ./main { play }
import ./people { invited }
import ./helpers/shop { Shop, lines_saying, new_number, open_shop }
import ./helpers/tabs { Away, while_away }

with scenarios, test_tabs

test "a request that's being typed when the sign is moved is stopped once, and says whose it is" {
  hears_in_time = each(true, false)
  play(() => {
    (shop, (yaw, yaw_id)) = (open_shop(), invited("yaw"))
    tab = shop.painter.open_tab("/signs/{shop.sign_id}/alter")
    tab.type("Line 3", "CALL 024 555 7788")
    if not hears_in_time {
      tab.set_network(:late_request(2s))
      tab.click("Go on to the quote")
    }

    shop.move_sign(yaw_id)
    wait(15s)
    if hears_in_time { tab.click("Go on to the quote") }
    expect shop.painter.send(Server.alterations.list()).is_empty()
    expect tab.has_text(css("form"), "This sign now belongs to yaw")
    expect tab.value("Line 3") == "CALL 024 555 7788"

    tab.click("Go on to the quote")
    expect yaw.send(Server.alterations.list()).map(it => copy it.changed_lines)
      == [["CALL 024 555 7788"]]
  })
}

test "a sign that's moved away and back still stops the first press, and says whose it is" {
  play(() => {
    (shop, (_, yaw_id)) = (open_shop(), invited("yaw"))
    tab = shop.painter.open_tab("/signs/{shop.sign_id}/alter")
    tab.type("Line 3", "CALL 024 555 7788")
    for (name, id) in [("yaw", yaw_id), ("ama", copy shop.customer_id)] {
      shop.move_sign(id)
      wait(15s)
      expect tab.has_text(css("form"), "This sign now belongs to {name}")
    }

    expect tab.value("Line 3") == "CALL 024 555 7788"
    tab.click("Go on to the quote")
    expect not has_open_work(shop)
    tab.click("Go on to the quote")
    expect shop.customer.open_tab("/").texts(css(".alterations a")) == ["CALL 024 555 7788"]
  })
}

test "an alteration is only asked for again while the sign is its customer's" {
  play(() => {
    (shop, (_, yaw_id)) = (open_shop(), invited("yaw"))
    id = shop.quoted(new_number)
    shop.move_sign(yaw_id)
    tab = shop.painter.open_tab("/alterations/{id}")
    expect tab.is_visible("Void") and not tab.is_visible("Ask again")
    tab.visit("/signs/{shop.sign_id}/alter/{id}")
    expect tab.value("Line 3") == "CALL 024 555 0192"

    shop.move_sign(shop.customer_id)
    tab.visit("/alterations/{id}")
    tab.click("Ask again")
    expect tab.value("Line 3") == "CALL 024 555 7788"
  })
}

// Yaw takes Ama's name, so that only who he is tells them apart.
fn shop_with_two_amas() -> (Shop, Text) {
  (shop, (yaw, yaw_id)) = (open_shop(), invited("yaw"))
  _ = yaw.send(Server.account.rename(Edit.of("yaw", "ama")))
  (shop, yaw_id)
}

fn has_open_work(shop: Shop) -> Bool { not shop.painter.send(Server.alterations.open()).is_empty() }

test "wherever the painter is when the sign is moved, his first press saves nothing" {
  set_time_limit(120s)
  away = each(Away.all)
  play(() => {
    (shop, yaw_id) = shop_with_two_amas()
    tab = shop.painter.open_tab("/signs/{shop.sign_id}/alter")
    tab.type("Line 3", "CALL 024 555 7788")
    while_away(tab, away, () => shop.move_sign(yaw_id))

    // Typing that can't go back in its field is quoted.
    expect tab.screen().contains("CALL 024 555 7788")
    tab.click("Go on to the quote")
    wait(1m)
    expect not has_open_work(shop)

    // A form that was only drawn again after the move has nothing in it to save.
    if away is not :watching | :offline and tab.value("Line 3") == "CALL 024 555 0192" { return }

    expect tab.has_text(css("form"), "This sign now belongs to ama")
    tab.click("Go on to the quote")
    expect has_open_work(shop)
  })
}

test "wherever he is, what \"Ask again\" filled in goes with the old customer, and his typing stays" {
  set_time_limit(120s)
  (away, has_typed) = (each(Away.all), each(false, true))
  play(() => {
    (shop, yaw_id) = shop_with_two_amas()
    id = shop.ask(new_number)
    shop.cancel(id)
    tab = shop.painter.open_tab("/signs/{shop.sign_id}/alter/{id}")
    if has_typed { tab.type("Line 2", "FUFU GH₵8") }
    while_away(tab, away, () => shop.move_sign(yaw_id))

    expect tab.screen().contains("FUFU GH₵8") == has_typed
    tab.click("Go on to the quote")
    wait(1m)
    expect not has_open_work(shop) and not tab.screen().contains("7788")
  })
}

test "nothing of the old customer's is left if the sign is reworded as it's moved" {
  lines: List<Text> = each(["YAW", "CUTS", "CALL 020"], ["YAW", "CUTS"], ["YAW", "", "", "CUTS"])
  play(() => {
    (shop, (_, yaw_id)) = (open_shop(), invited("yaw"))
    id = shop.ask(new_number)
    _ = shop.finished(["AMA CHOP BAR", "FUFU GH₵9", "CALL 055 555 0192"])
    tab = shop.painter.open_tab("/signs/{shop.sign_id}/alter/{id}")
    expect tab.count(css(".clash")) == 1

    shop.correct_record(record => {
      record.customer_id = copy yaw_id
      record.lines = lines_saying(lines)
    })

    wait(15s)
    expect List.filled_by(lines.size, i => tab.value("Line {i + 1}")) == lines
    expect tab.count(css(".clash, .left-over")) == 0

    // The two changes stop just one press between them.
    tab.type("Line 1", "YAW'S")
    for is_second in [false, true] {
      tab.click("Go on to the quote")
      expect has_open_work(shop) == is_second
    }
  })
}
