import tasks
import server/scenarios { checkpoint, kill, last_as_reply, start, wait }
import ./account { signed_in }
import ./main { play }
import ./painting
import ./quotes
import ./requests
import ./shop { new_number, new_price, open_shop }

with scenarios

// ## Payments

test "a payment is taken once the work is approved, and only up to its total" {
  play(() => {
    shop = open_shop()
    id = shop.quoted(new_number)
    expect shop.pay(id, 6) fails e and e.message.contains("until the customer approves")

    shop.ama.send(Server.quotes.approve(shop.seen(id)))
    before = shop.shown(id)
    shop.pay(id, 6)
    expect shop.money(id).funds == Funds { held: 6, left_to_pay: 14 }
    expect shop.pay(id, 14.01) fails e and e.message == "Alteration 1 has GH₵ 14.00 left to pay."
    shop.pay(id, 14)
    expect shop.money(id).entries.map(made => made.number) == [1, 2] and shop.shown(id) == before
  })
}

test "cancelled or void work takes no payment" {
  play(() => {
    shop = open_shop()
    (cancelled, voided) = (shop.approved(new_price), shop.approved(new_price))
    shop.ama.send(Server.requests.cancel(shop.seen(cancelled), ""))
    _ = shop.finished(new_number)
    for id in [cancelled, voided] {
      expect shop.pay(id, 1) fails e and e.message.contains("nothing to pay")
    }
  })
}

test "the server refuses an amount that isn't whole pesewas above zero, or a long reference" {
  play(() => {
    shop = open_shop()
    id = shop.approved(new_number)
    details = Details { method: :mobile_money, reference: "₵".repeat(40) }
    call = shop.kwame.new_call(Server.entries.pay(shop.page(id), 7.77, details))
    for amount in ["0", "-1", "0.005", "1.005", "92233720368547758.07"] {
      var forged = copy call
      forged.body = call.body.replace("7.77", amount)
      expect forged.send().status() is 400..=499
    }

    var too_long = copy call
    too_long.body = call.body.replace("₵".repeat(40), "₵".repeat(41))
    expect too_long.send().status() is 400..=499 and shop.held(id) == 0
    expect call.send().status() == 200 and shop.money(id).entries[0].kind == :payment(details)
  })
}

test "a payment emails its receipt, which is numbered across the shop" {
  play(() => {
    shop = open_shop()
    (first, second) = (shop.approved(new_number), shop.approved(new_price))
    shop.pay(second, 1)
    wait(1m)
    since = checkpoint()
    shop.pay(first, 6)
    wait(1m)
    mails = since.outgoing_calls("MAIL ama@example.com")
    expect mails.size == 1 and last_as_reply(mails).body.contains("Alteration 1: receipt 2.")
    expect last_as_reply(mails).body.contains("https://app.example/alterations/{first}")
  })
}

test "of two painters who enter one payment at once, one is refused and uses up no number" {
  play(() => {
    shop = open_shop()
    (painters, id) = ([copy shop.kwame, signed_in("admin")], shop.approved(new_number))
    paying = shop.paying(id, 5)
    replies = simulate(only: [], () => tasks.map_index(2, i => painters[i].post_call(paying)))
    expect replies.count(reply => reply.status() == 200) == 1
    expect replies.count(reply => reply.contains("has a new entry or step")) == 1

    kill()
    start([])
    expect shop.held(id) == 5
    shop.pay(id, 1)
    expect shop.money(id).entries.map(made => made.number) == [1, 2]
  })
}

test "a page that missed a step can't enter a payment, but an entry doesn't hold up a step" {
  play(() => {
    shop = open_shop()
    id = shop.approved(new_number)
    (paying, starting) = (shop.paying(id, 5), Server.painting.start(shop.seen(id)))
    shop.pay(id, 1)
    late = shop.paying(id, 5)
    shop.kwame.send(starting)
    for call in [paying, late] {
      expect shop.kwame.send(call) fails e and e.message.contains("has a new entry or step")
    }
  })
}
