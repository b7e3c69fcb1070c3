import calls { Seen }
import server/access_test { Customer }
import server/scenarios { TestClient, anonymous }
import server/two_worlds
import ../share/cash { Details }
import ./account { joined, signed_in }
import ./entries { PageVersion }
import ./main { play }
import ./people { invited }
import ./quotes { Offer }
import ./records { SignRecord }
import ./requests
import ./steps { Version }
import ./helpers/shop { Shop, chop_bar, new_number, new_price, offer_for, open_shop, request_for }

// This fails if a user can see or change what's another's, or use what's only for staff. It finds
// each export by itself. What the app is meant to share is listed here.
test "each route keeps users apart" with scenarios {
  set_time_limit(5m)
  access_test.run(play, set_up_users, [
    :shared("/_calls/account/join"),
    :shared("/_calls/reset/*"),
    :shared("/_calls/prices/rates"),
  ])
}

// The test above lets a `:shared` route send anything. This one plays a scene twice, changing only
// a secret, and fails if any route then sends an outsider something different.
test "only painters can tell what a customer's email address is" with scenarios {
  set_time_limit(5m)
  two_worlds.run(play, worlds => {
    (admin, (bo, _)) = (signed_in("admin"), invited("bo"))
    _ = worlds.secretly_either(
      owner: admin,
      outsiders: [bo, anonymous()],
      () => admin.post_call(Server.people.invite("Ann", "ann@example.com", :customer)),
      () => admin.post_call(Server.people.invite("Ann", "amy@example.com", :customer)),
    )

    for outsider in [copy bo, anonymous()] {
      _ = outsider.post_call(Server.records.add(chop_bar("ann@example.com")))
      _ = outsider.post_call(
        Server.requests.ask(
          "ann@example.com",
          Seen.of([]),
          Seen.of("ann@example.com"),
          request_for([]),
        )
      )
    }
  })
}

test "a rival can't tell what a customer is having painted, or for how much" with scenarios {
  set_time_limit(5m)
  two_worlds.run(play, worlds => {
    (shop, (yaw, yaw_id)) = (open_shop(), invited("yaw"))
    id = shop.ask(new_number)
    discounted = Offer { ..offer_for(new_price), adjustment: -5, reason: "Old friend" }
    _ = worlds.secretly_either(
      owner: shop.customer,
      outsiders: [copy yaw, anonymous()],
      () => shop.painter.post_call(shop.quoting(id, offer_for(new_number))),
      () => shop.painter.post_call(shop.quoting(id, discounted)),
    )

    _ = shop.with_sign_for(yaw, yaw_id).approved(new_number)
  })
}

test "a rival can't tell how much a customer has paid" with scenarios {
  set_time_limit(5m)
  two_worlds.run(play, worlds => {
    (shop, (yaw, yaw_id)) = (open_shop(), invited("yaw"))
    id = shop.finished(new_number)
    _ = worlds.secretly_either(
      owner: shop.customer,
      outsiders: [copy yaw, anonymous()],
      () => shop.painter.post_call(shop.paying(id, 5)),
      () => shop.painter.post_call(shop.paying(id, 20, method: :mobile_money)),
    )

    _ = shop.with_sign_for(yaw, yaw_id).owing_and_spare()
  })
}

test "a rival can't tell that a sign has been recorded" with scenarios {
  set_time_limit(5m)
  two_worlds.run(play, worlds => {
    (shop, (yaw, yaw_id)) = (open_shop(), invited("yaw"))
    _ = shop.painter.send(Server.records.add(chop_bar(yaw_id)))
    kiosk = SignRecord { ..chop_bar(shop.customer_id), name: "Kiosk" }
    _ = worlds.secretly(
      owner: shop.customer,
      outsiders: [copy yaw, anonymous()],
      () => shop.painter.post_call(Server.records.add(kiosk)),
    )
  })
}

// List what a lower role may use after `except`, so that a route that's added later is refused too.
const only_for_owners = """
  /_calls/prices/set_rates /_calls/entries/reverse
  /_calls/people/* except /_calls/people/list /_calls/people/invite /_calls/people/withdraw
  /_calls/people/set_disabled
  """

// This is called for each of two users, on one server. If the test can't make an export work, it
// prints a line to add here, and a release waits for that.
fn set_up_users(name: Str) -> Customer {
  ((user, user_id), signed_out, admin) = (invited(name), joined("old-{name}"), signed_in("admin"))
  expect signed_out.post("/_calls/sign_out", "").status() == 204
  ((clerk, _), (leaver, leaver_id)) =
    (invited("clerk-{name}", :painter), invited("left-{name}", :painter))
  use_the_shop(name, admin, clerk, user, user_id)
  Customer {
    people: [user],
    staff: [copy admin, copy clerk],  // They may see every user's data.
    staff_only: [
      "/_calls/people/*", "/_calls/prices/set_rates", "/_calls/records/*", "/_calls/painting/*",
      "/_calls/quotes/send", "/_calls/quotes/last_choices", "/_calls/entries/*",
      "/_calls/money/destinations", "/_calls/balances/takings",
    ],
    refused: [(signed_out, "/_calls/account/my_name"), (clerk, only_for_owners)],
    leavers: [(leaver, admin.new_call(Server.people.set_disabled(leaver_id, true)))],
  }
}

// Sends each of the shop's calls once, and leaves a quote open for the other customer to attack.
fn use_the_shop(
  name: Str,
  owner: TestClient,
  painter: TestClient,
  customer: TestClient,
  customer_id: Str,
) {
  record = SignRecord { ..chop_bar(customer_id), name: "{name}'s sign" }
  sign_id = painter.send(Server.records.add(record))
  shop = Shop { painter, customer, customer_id, sign_id }
  shop.put_back(shop.being_painted(new_price))
  _ = shop.approved(new_price)  // Finishing the next one voids this.
  (done, dropped) = (shop.finished(new_number), shop.approved(new_price))

  id = shop.ask(new_price)
  shop.correct(id, [Text(name), "", ""])
  customer.send(Server.requests.cancel(shop.seen(id), "{name} has no money"))

  offer = Offer { ..offer_for(new_price), adjustment: 5, reason: "{name}'s ladder", deposit: 5 }
  shop.quote(shop.ask(new_price), offer)

  // An entry only works once, and the test only has the customer try such a call if no later reply
  // has their id. So these come last, and don't read the alterations again.
  (owing, approved) = (shop.shown(done).version, shop.shown(dropped).version)
  spare = Version { ..approved, steps: approved.steps + 1 }
  cash = Details { method: :cash }
  painter.send(Server.entries.pay(page(approved, 0), 30, cash))
  painter.send(Server.requests.cancel(Seen.of(approved), ""))
  painter.send(Server.entries.move(page(spare, 1), page(owing, 0), 5))
  painter.send(Server.entries.refund(page(spare, 2), 5, cash))
  moved = shop.money(done).entries[0].number
  owner.send(Server.entries.reverse(page(owing, 1), moved, "{name}'s slip"))
}

fn page(alteration: Version, entries: Int) -> Seen<PageVersion> {
  Seen.of(PageVersion { alteration, entries })
}
