import calls { Edit }
import test_tabs { BrowserTab, css, open_blank_tab }
import server/backend { fake_user }
import server/scenarios { kill, start, wait }
import ./account { sign_in_by_form, signed_in }
import ./alteration { Alteration }
import ./main { play }
import ./people { invited }
import ./helpers/rows { at, shop_with }
import ./helpers/shop { Shop, new_number, old_wording, open_shop }

with scenarios, test_tabs

fn names(tab: BrowserTab) -> List<Text> { tab.texts(css("tbody bdi")) }
fn sums(tab: BrowserTab) -> List<Text> { tab.texts(css(".sum")) }
fn links(tab: BrowserTab) -> List<Text> { tab.texts(css(".parts small")) }
fn taken(tab: BrowserTab) -> List<Text> { tab.texts(css(".takings dd")) }

// A new scene starts on this day.
fn monday() -> time.Date { time.Date.parse("2027-03-01") else panic("it's a date") }

fn shop_for(shop: Shop, name: Str) -> Shop {
  (customer, customer_id) = invited(name)
  shop.with_sign_for(customer, customer_id)
}

test "only finished work is owed for, and the takings keep cash and mobile money apart" {
  play(() => {
    shop = open_shop()
    id = shop.being_painted(new_number)
    shop.pay(id, 6)
    shop.painter.send(shop.paying(id, 4, method: :mobile_money))
    tab = shop.painter.open_tab("/money")
    expect tab.is_visible("Nobody owes anything, or has spare money.")

    shop.finish(id)
    tab.reload()
    expect names(tab) == ["ama"] and sums(tab) == ["GH₵ 10.00", "GH₵ 0.00"]
    shop.pay(id, 10)
    tab.reload()
    expect names(tab).is_empty() and taken(tab) == ["GH₵ 16.00", "GH₵ 4.00", "GH₵ 20.00"]
  })
}

test "a debt and spare money aren't netted, and a move isn't takings" {
  play(() => {
    shop = open_shop()
    (number, price) = shop.owing_and_spare()
    for reader in [copy shop.painter, copy shop.customer] {
      page = reader.open_tab("/money")
      expect sums(page) == ["GH₵ 20.00", "GH₵ 30.00"]
      expect links(page) == ["Alteration 1", "Alteration 2"]
      page.click("Alteration 2")
      expect page.address() == "/alterations/{price}"
    }

    shop.move(price, number, 20)
    shop.refund(price, 10)
    tab = shop.painter.open_tab("/money")
    expect names(tab).is_empty() and taken(tab) == ["GH₵ 20.00", "GH₵ 0.00", "GH₵ 20.00"]
  })
}

test "the largest debt comes first, and ties go by name" {
  play(() => {
    shop = open_shop()
    _ = shop_for(shop, "yaw").finished(new_number)
    _ = shop.finished(new_number)
    (abena, kofi, esi) = (shop_for(shop, "abena"), shop_for(shop, "kofi"), shop_for(shop, "esi"))
    (settled, _) = abena.owing_and_spare()
    abena.pay(settled, 20)
    _ = esi.finished(new_number)
    _ = esi.customer.send(Server.account.rename(Edit.of("esi", "Esi")))
    kofi.pay(kofi.finished(new_number), 11)
    _ = kofi.finished(old_wording)

    tab = shop.painter.open_tab("/money")
    expect names(tab) == ["kofi", "ama", "Esi", "yaw", "abena"]
    expect sums(tab)[..2] == ["GH₵ 29.00", "GH₵ 0.00"]
      and sums(tab)[8..] == ["GH₵ 0.00", "GH₵ 30.00"]
    expect links(tab)[..2] == ["Alteration 6: GH₵ 9.00", "Alteration 7: GH₵ 20.00"]

    // Sorting by hand goes by the amount, and not by how it's written.
    tab.click("Owes")
    expect names(tab)[0] == "abena"
  })
}

test "a customer sees only their own amounts, even once their sign has gone to another" {
  play(() => {
    (shop, (yaw, yaw_id)) = (open_shop(), invited("yaw"))
    shop.pay(shop.approved(new_number), 10)
    shop.move_sign(yaw_id)

    (amas, yaws) = (shop.customer.open_tab("/money"), yaw.open_tab("/money"))
    expect sums(amas) == ["GH₵ 0.00", "GH₵ 10.00"] and links(amas) == ["Alteration 1"]
    expect sums(yaws) == ["GH₵ 0.00", "GH₵ 0.00"] and links(yaws).is_empty()
    expect not amas.is_visible("Takings")
    expect shop.customer.send(Server.balances.takings(monday())) fails e and e.kind is :forbidden
  })
}

test "a day is Ghana's, whatever the reader's time zone" {
  play(() => {
    shop = open_shop()
    id = shop.approved(new_number)
    wait(14h + 59m)
    shop.pay(id, 5)
    expect "{shop.money(id).entries[0].at}".starts_with("2027-03-01T23:59")
    wait(1m)
    shop.pay(id, 2)
    kill()
    start([])

    tab = open_blank_tab()
    tab.set_time_zone(each("Pacific/Auckland", "America/Los_Angeles"))
    tab.visit("/money")
    sign_in_by_form(tab, "kwame", "a-password")
    expect tab.value("Day") == "2027-03-02" and taken(tab)[0] == "GH₵ 2.00"
    tab.type("Day", "2027-03-01")
    expect taken(tab)[0] == "GH₵ 5.00"
    tab.type("Day", "")
    expect taken(tab).is_empty()
  })
}

test "a refund counts on its own day, and a reversed entry on none" {
  play(() => {
    shop = open_shop()
    (_, price) = shop.owing_and_spare()
    wait(24h)
    shop.refund(price, 12, method: :mobile_money)
    days = [monday(), monday().plus_days(1) else panic("it's a date")]
    expect days.map(day => shop.painter.send(Server.balances.takings(day)))
      == [Takings { cash: 30 }, Takings { mobile_money: -12 }]

    for number in [2, 1] { signed_in("admin").send(shop.reversing(price, number)) }
    expect days.all(day => shop.painter.send(Server.balances.takings(day)) == Takings {})
  })
}

test "a reversal changes the day of the mistake, and not its own" {
  play(() => {
    shop = open_shop()
    id = shop.approved(new_number)
    shop.pay(id, 15)
    wait(24h)
    expect shop.painter.send(Server.balances.takings(monday())) == Takings { cash: 15 }

    signed_in("admin").send(shop.reversing(id, 1))
    for day in [monday(), monday().plus_days(1) else panic("it's a date")] {
      expect shop.painter.send(Server.balances.takings(day)) == Takings {}
    }
  })
}

test "work that was finished before the app recorded money owes nothing" {
  earlier = Alteration { ..at(:finished), is_billed: false }
  expect list(fake_user("ama"), shop_with(earlier)).is_empty()
  expect list(fake_user("ama"), shop_with(at(:finished))).map(own => own.owes) == [10.00]
}
