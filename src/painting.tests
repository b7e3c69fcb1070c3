import server/scenarios
import ./account { signed_in }
import ./main { play }
import ./requests
import ./helpers/races { race }
import ./helpers/shop { new_number, new_price, offer_for, old_wording, open_shop, request_for }

with scenarios

test "work doesn't begin without approval, or finish without beginning" {
  play(() => {
    shop = open_shop()
    for id in [shop.ask(new_number), shop.quoted(new_number)] {
      expect shop.start(id) fails e and e.message == "The customer hasn't approved the spelling."
    }

    seen = shop.seen(shop.approved(new_number))
    expect shop.painter.send(Server.painting.finish(seen)) fails e
      and e.message == "Painting hasn't begun."
    for call in [
      Server.painting.start(seen),
      Server.painting.put_back(seen),
      Server.painting.finish(seen),
    ] {
      expect shop.customer.send(call) fails e and e.message == "Only a painter can do that."
    }
  })
}

test "nothing changes under the brush, unless the painter puts the work back" {
  play(() => {
    shop = open_shop()
    (id, too_late) = (shop.being_painted(new_number), "Painting has already begun.")
    expect shop.correct(id, new_price) fails e and e.message == too_late
    expect shop.cancel(id) fails e and e.message == too_late
    expect shop.quote(id, offer_for(new_price)) fails e and e.message == too_late

    shop.put_back(id)
    shop.cancel(id)
    expect shop.sign_says() == old_wording
  })
}

test "finishing rewords the sign and voids its other open alterations, but no other sign's" {
  play(() => {
    shop = open_shop()
    twin = shop.with_another_sign()
    others = [
      shop.ask(new_price),
      shop.quoted(new_price),
      shop.approved(new_price),
      twin.quoted(new_price),
    ]
    late_approval = shop.approving(others[1])
    done = shop.finished(new_number)

    expect shop.sign_says() == new_number and twin.sign_says() == old_wording
    expect others.map(id => shop.shown(id).stage) == [:voided, :voided, :voided, :quoted]
    expect shop.customer.send(late_approval) fails e
      and e.message == "This alteration is void, since the sign has changed."

    old_screen = Seen.of(shop.shown(done).basis.lines)
    expect shop.customer.send(
      Server.requests.ask(
        shop.sign_id,
        old_screen,
        Seen.of(shop.customer_id),
        request_for(new_price),
      )
    ) fails e and e.message.contains("wording has just changed")

    // Going back to the old wording doesn't bring a quote back to life.
    _ = shop.finished(old_wording)
    expect shop.shown(others[1]).stage is :voided and shop.shown(done).stage is :finished
  })
}

test "of two painters who start on one sign at once, only one does" {
  play(() => {
    shop = open_shop()
    (number, price) = (shop.approved(new_number), shop.approved(new_price))
    replies = race(shop.painter, shop.starting(number), signed_in("admin"), shop.starting(price))
    expect replies.count(reply => reply.status() == 200) == 1
    expect replies.count(reply => reply.contains("This sign is being painted.")) == 1
  })
}

test "an approval that races with a finish ends up void" {
  play(() => {
    shop = open_shop()
    (other, id) = (shop.quoted(new_price), shop.being_painted(new_number))
    _ = race(shop.customer, shop.approving(other), shop.painter, shop.finishing(id))
    expect shop.shown(other).stage is :voided and shop.sign_says() == new_number
  })
}

test "a crash can't reword the sign without voiding the other quote" {
  set_time_limit(120s)
  play(() => {
    shop = open_shop()
    (other, id) = (shop.quoted(new_price), shop.being_painted(new_number))
    (kwame, finishing) = (shop.painter.with_header("idempotency-key", "k1"), shop.finishing(id))
    _ = simulate(() => kwame.post_call(finishing))
    expect (shop.sign_says() == new_number) == (shop.shown(other).stage is :voided)

    kwame.send(finishing)
    expect shop.sign_says() == new_number
    expect shop.shown(other).history.map(step => step.stage) == [:requested, :quoted, :voided]
  })
}
