import calls
import server/backend { fake_user }
import server/scenarios { checkpoint, kill, last_as_reply, start, wait }
import ../share/stage { Stage }
import ./account { signed_in }
import ./alteration { Alteration }
import ./main { play }
import ./money
import ./people { invited }
import ./quotes { Choices, Offer }
import ./helpers/races { race }
import ./helpers/rows { at, shop_with }
import ./helpers/shop { Shop, new_number, new_price, offer_for, open_shop }

with scenarios

// ## Payments

test "a payment is taken once the work is approved, and only up to its total" {
  play(() => {
    shop = open_shop()
    id = shop.quoted(new_number)
    expect shop.pay(id, 6) fails e and e.message.contains("until the customer approves")

    shop.approve(id)
    before = shop.shown(id)
    shop.pay(id, 6)
    expect shop.money(id).funds == Funds { held: 6, left_to_pay: 14 }
    expect shop.pay(id, 14.01) fails e and e.message == "Alteration 1 has GH₵ 14.00 left to pay."
    shop.pay(id, 14)
    expect shop.money(id).entries.map(made => made.number) == [1, 2] and shop.shown(id) == before
  })
}

test "cancelled or void work takes no payment" {
  play(() => {
    shop = open_shop()
    (cancelled, voided) = (shop.approved(new_price), shop.approved(new_price))
    shop.cancel(cancelled)
    _ = shop.finished(new_number)
    for id in [cancelled, voided] {
      expect shop.pay(id, 1) fails e and e.message.contains("nothing to pay")
    }
  })
}

test "work that was finished before the app recorded money takes no payment, but open work does" {
  (ama, stage): (User, Stage) = (fake_user("ama"), each(:approved, :painting, :finished))
  db = shop_with(Alteration { ..at(stage), is_billed: false })
  found = access.one_alteration(db, ama, "1")
  expect funds.missing_deposit(found.alteration, 0) == 0
  if stage is :finished {
    expect check_can_take(db, ama, found, 1) fails e and e.message.contains("was settled before")
  } else {
    check_can_take(db, ama, found, 10)
  }
}

test "the server refuses an amount that isn't whole pesewas above zero, or a long reference" {
  play(() => {
    shop = open_shop()
    id = shop.approved(new_number)
    details = Details { method: :mobile_money, reference: "₵".repeat(40) }
    call = shop.painter.new_call(Server.entries.pay(shop.page(id), 7.77, details))
    for amount in ["0", "-1", "0.005", "1.005", "92233720368547758.07"] {
      var forged = copy call
      forged.body = call.body.replace("7.77", amount)
      expect forged.send().status() is 400..=499
    }

    var too_long = copy call
    too_long.body = call.body.replace("₵".repeat(40), "₵".repeat(41))
    expect too_long.send().status() is 400..=499 and shop.held(id) == 0
    expect call.send().status() == 200 and shop.money(id).entries[0].kind == :payment(details)
  })
}

test "a payment emails its receipt, which is numbered across the shop" {
  play(() => {
    shop = open_shop()
    (first, second) = (shop.approved(new_number), shop.approved(new_price))
    shop.pay(second, 1)
    wait(1m)
    since = checkpoint()
    shop.pay(first, 6)
    wait(1m)
    mails = since.outgoing_calls("MAIL ama@example.com")
    expect mails.size == 1 and last_as_reply(mails).body.contains("Alteration 1: receipt 2.")
    expect last_as_reply(mails).body.contains("https://app.example/alterations/{first}")
  })
}

test "of two painters who enter one payment at once, one is refused and uses up no number" {
  play(() => {
    shop = open_shop()
    id = shop.approved(new_number)
    paying = shop.paying(id, 5)
    replies = race(shop.painter, paying, signed_in("admin"), paying)
    expect replies.count(reply => reply.status() == 200) == 1
    expect replies.count(reply => reply.contains("has a new entry or step")) == 1

    kill()
    start([])
    expect shop.held(id) == 5
    shop.pay(id, 1)
    expect shop.money(id).entries.map(made => made.number) == [1, 2]
  })
}

test "a page that missed a step can't enter a payment, but an entry doesn't hold up a step" {
  play(() => {
    shop = open_shop()
    id = shop.approved(new_number)
    (paying, starting) = (shop.paying(id, 5), shop.starting(id))
    shop.pay(id, 1)
    late = shop.paying(id, 5)
    shop.painter.send(starting)
    for call in [paying, late] {
      expect shop.painter.send(call) fails e and e.message.contains("has a new entry or step")
    }
  })
}

// ## Spare money

test "only spare money is refunded or moved, and only as much as the other can take" {
  play(() => {
    shop = open_shop()
    (number, price) = (shop.being_painted(new_number), shop.approved(new_price))
    shop.pay(price, 30)
    expect shop.refund(price, 1) fails e and e.message == "Alteration 2 has GH₵ 0.00 spare."
    expect shop.move(price, number, 1) fails e and e.message == "Alteration 2 has GH₵ 0.00 spare."

    shop.finish(number)
    expect shop.money(price).funds == Funds { held: 30, spare: 30 }
    expect shop.move(price, number, 25) fails e
      and e.message == "Alteration 1 has GH₵ 20.00 left to pay."
    expect shop.move(price, price, 1) fails e and e.message.contains("another alteration")
    wait(1m)
    since = checkpoint()
    shop.move(price, number, 20)
    expect shop.money(number).entries.map(made => (made.number, made.change)) == [(2, 20.00)]

    expect shop.refund(price, 10.01) fails e and e.message == "Alteration 2 has GH₵ 10.00 spare."
    shop.refund(price, 10)
    expect shop.money(price).entries.map(made => made.change) == [30.00, -20.00, -10.00]
    expect shop.held(price) == 0 and shop.held(number) == 20
    wait(1m)
    mails = since.outgoing_calls("MAIL ama@example.com")
    expect mails.size == 1 and last_as_reply(mails).body.contains("Alteration 2: receipt 3.")
  })
}

test "money stays through a correction and a new quote, and none is spare until that's approved" {
  play(() => {
    shop = open_shop()
    (id, cheaper): (Text, List<Text>) =
      (shop.approved(new_price), ["AMA CHOP BAR", "FUFU GH₵8", "CALL 024 555 0192"])
    shop.pay(id, 44)
    shop.correct(id, cheaper)
    expect_money_waits(shop, id)
    shop.quote(id, Offer { ..offer_for(cheaper), deposit: 10 })
    expect shop.painter.send(Server.quotes.last_choices(id)) == Choices { deposit: 10 }
    expect shop.shown(id).wanted.map(line => Text(line.text)) == cheaper
    expect_money_waits(shop, id)

    shop.approve(id)
    expect shop.money(id).funds == Funds { held: 44, left_to_pay: 0, spare: 24 }
    shop.start(id)
    expect shop.refund(id, 24.01) fails e and e.message.contains("GH₵ 24.00 spare")
    shop.refund(id, 24)
  })
}

fn expect_money_waits(shop: Shop, id: Str) {
  expect shop.money(id).funds == Funds { held: 44 }
  expect shop.pay(id, 1) fails e and e.message.contains("until the customer approves")
  expect shop.refund(id, 1) fails e and e.message.contains("GH₵ 0.00 spare")
}

test "a move is refused if either alteration has had an entry since it was seen" {
  play(() => {
    shop = open_shop()
    (number, price) = shop.owing_and_spare()
    moving = Server.entries.move(shop.page(price), shop.page(number), 5)
    if each(true, false) { shop.pay(number, 1) } else { shop.refund(price, 1) }
    expect shop.painter.send(moving) fails e and e.message.contains("has a new entry or step")
  })
}

test "when a sign changes hands, its money stays with the customer who paid it" {
  play(() => {
    (shop, (yaw, yaw_id)) = (open_shop(), invited("yaw"))
    amas = shop.approved(new_number)
    shop.pay(amas, 10)
    shop.move_sign(yaw_id)
    yaws = Shop { ..shop, customer: yaw, customer_id: yaw_id }.approved(new_number)

    expect shop.move(amas, yaws, 10) fails e and e.message.contains("of the same customer")
    expect yaw.send(Server.money.of_alteration(amas)) fails e and e.kind is :not_found
    expect yaw.send(Server.money.of_alteration(yaws)).entries.is_empty()
    expect shop.customer.send(Server.money.of_alteration(amas)).funds
      == Funds { held: 10, spare: 10 }
    refunding = Server.entries.refund(shop.page(amas), 10, Details { method: :cash })
    expect shop.customer.send(refunding) fails e and e.kind is :forbidden

    wait(1m)
    since = checkpoint()
    shop.painter.send(Server.people.set_disabled(shop.customer_id, true))
    shop.painter.send(refunding)
    shop.painter.send(Server.people.set_disabled(shop.customer_id, false))
    wait(1h)
    expect shop.held(amas) == 0 and since.outgoing_calls("MAIL").is_empty()
  })
}

// ## Reversals

test "only an owner reverses an entry, just once, and with a reason" {
  play(() => {
    (shop, owner) = (open_shop(), signed_in("admin"))
    (id, other) = (shop.being_painted(new_number), shop.approved(new_price))
    shop.pay(id, 15)
    expect shop.painter.send(shop.reversing(id, 1)) fails e and e.kind is :forbidden
    for blank in ["", " ", "\u{a0}\u{200b}"] {
      expect owner.send(shop.reversing(id, 1, blank)) fails e and e.message.contains("Say why")
    }

    expect owner.send(shop.reversing(other, 1)) fails e and e.kind is :not_found
    wait(1m)
    since = checkpoint()
    owner.send(shop.reversing(id, 1, "Wrong customer"))
    expect shop.money(id).entries.map(made => made.change) == [15.00, -15.00]
    expect shop.money(id).entries[1].kind == :reversal(1, "Wrong customer") and shop.held(id) == 0
    wait(1m)
    expect since.outgoing_calls("MAIL").is_empty() and shop.shown(id).stage is :painting

    // There's enough to take out again, so only the rule about reversing once stops it.
    shop.pay(id, 15)
    expect owner.send(shop.reversing(id, 1)) fails e and e.message.contains("already been reversed")
    expect owner.send(shop.reversing(id, 2)) fails e and e.message.contains("can't be reversed")
  })
}

test "a payment that has been moved and refunded is reversed only after those are" {
  play(() => {
    (shop, owner) = (open_shop(), signed_in("admin"))
    (number, price) = shop.owing_and_spare()
    shop.move(price, number, 20)
    shop.refund(price, 10)
    for (id, later) in [(each(copy number, copy price), 2), (copy price, 3)] {
      expect owner.send(shop.reversing(price, 1)) fails e
        and e.message == "Alteration 2 would hold less than nothing."
      owner.send(shop.reversing(id, later))
    }

    expect shop.held(price) == 30 and shop.held(number) == 0
    owner.send(shop.reversing(price, 1))
    expect shop.held(price) == 0 and shop.money(price).entries.last()?.number == 6
  })
}

test "a move isn't reversed once its money has gone from the other end" {
  play(() => {
    (shop, owner) = (open_shop(), signed_in("admin"))
    (_, price) = shop.owing_and_spare()
    again = shop.approved(new_price)
    shop.move(price, again, 20)
    shop.cancel(again)
    shop.refund(again, 0.01)
    expect owner.send(shop.reversing(price, 2)) fails e
      and e.message == "Alteration 3 would hold less than nothing."
    expect shop.held(price) == 10 and shop.held(again) == 19.99
  })
}

test "a crash can't move money out of one alteration without putting it in the other" {
  set_time_limit(120s)
  play(() => {
    shop = open_shop()
    (number, price) = shop.owing_and_spare()
    kwame = shop.painter.with_header("idempotency-key", "k1")
    moving = Server.entries.move(shop.page(price), shop.page(number), 20)
    _ = simulate(() => kwame.post_call(moving))
    expect shop.held(price) + shop.held(number) == 30

    kwame.send(moving)
    expect shop.held(price) == 10 and shop.money(number).entries.map(made => made.number) == [2]
  })
}
