import server/scenarios { checkpoint, last_as_reply, wait }
import ./main { play }
import ./helpers/shop { new_number, new_price, open_shop }

with scenarios

test "a customer is mailed a link to their quote" {
  play(() => {
    shop = open_shop()
    since = checkpoint()
    id = shop.approved(new_price)
    wait(1m)
    mails = since.outgoing_calls("MAIL ama@example.com")
    expect mails.size == 1
    expect last_as_reply(mails).body.contains("Alteration 1: your quote is ready to approve.")
    expect last_as_reply(mails).body.contains("https://app.example/alterations/{id}")
  })
}

test "a customer is told of finished work, and of each quote that it voids" {
  play(() => {
    shop = open_shop()
    _ = shop.ask(new_price)
    since = checkpoint()
    _ = shop.finished(new_number)
    wait(1m)
    mails = since.outgoing_calls("MAIL ama@example.com")
    expect mails.map(one => Text(last_as_reply([one]).body.lines()[0])).sorted() == [
      "Alteration 1: void, since the sign has changed.",
      "Alteration 2: your quote is ready to approve.",
      "Alteration 2: your sign is done.",
    ]
  })
}

test "a customer is told when a painter cancels, and not when they do" {
  play(() => {
    shop = open_shop()
    (first, second) = (shop.ask(new_price), shop.ask(new_number))
    since = checkpoint()
    shop.painter.send(shop.cancelling(first))
    shop.cancel(second)
    wait(1m)
    mails = since.outgoing_calls("MAIL ama@example.com")
    expect mails.size == 1
    expect last_as_reply(mails).body.contains("Alteration 1: cancelled by the shop.")
    expect last_as_reply(mails).body.contains("https://app.example/alterations/{first}")
  })
}
