// Like shop_rules.tests, these break each rule on purpose.
import server/private_rows { Private }
import ../share/stage { Stage }
import ../share/wording
import ./alteration
import ./entry { Holding }
import ./helpers/rows {
  amas_sign, at, broken_rule, moving_up, quoted, saying, shop_with, shop_with_one_sign, with_room,
  with_step,
}

fn refusal_as_given(user_id: Str, was: Alteration, now: Alteration, id: Str = "1") -> Text? {
  broken_rule(shop_with(was), user_id, db => db.alterations.put(id, Private("ama", now)))
}

// This adds the step to the history, so that only the change itself can break a rule.
fn refusal(user_id: Str, was: Alteration, now: Alteration, id: Str = "1") -> Text? {
  refusal_as_given(user_id, was, with_step(now, user_id), id: id)
}

test "an alteration stays its customer's, and a closed one never changes" {
  rule = "an alteration stays its customer's, and a closed one never changes"
  expect refusal("kwame", at(each(:finished, :cancelled, :voided)), at(:requested)) == rule
  shop = shop_with(at(:quoted))
  expect broken_rule(shop, "owner", db => db.alterations.remove("1")) == rule
  expect broken_rule(shop, "owner", db => db.alterations.put("1", Private("yaw", at(:quoted))))
    == rule
}

test "only a painter quotes or paints" {
  (was, now): (Stage, Stage) =
    each((:requested, :quoted), (:approved, :painting), (:painting, :approved))
  expect refusal("kwame", at(was), at(now)) is none
  expect refusal("ama", at(was), at(now)) == "only a painter quotes or paints"
}

test "only its customer or a painter changes an alteration" {
  rule = "only its customer or a painter changes an alteration"
  cancelled = Alteration { ..at(:approved), stage: :cancelled }
  expect refusal(each("ama", "kwame"), at(:approved), cancelled) is none
  expect refusal("yaw", at(:approved), each(cancelled, at(:requested, "FUFU 26"))) == rule
  expect refusal("yaw", at(:approved), at(:requested), id: "2") == rule
}

test "only the customer corrects their request" {
  (was, corrected) = (at(each(:requested, :quoted, :approved)), at(:requested, "FUFU 26"))
  expect refusal("ama", was, corrected) is none
  expect refusal("kwame", was, corrected, id: "2") is none
  expect refusal("kwame", was, corrected) == "only the customer corrects their request"
}

test "a quote is for the work that its wording needs, and isn't below zero" {
  below_zero = at(:quoted).quote.map(quote => Quote { ..quote, adjustment: -10.01 })
  unfair = Alteration {
    ..at(:quoted),
    quote: each(none, below_zero, at(:quoted, "BANKU 25").quote),
  }

  expect refusal("kwame", at(:requested), unfair)
    == "a quote is for the work that its wording needs, and isn't below zero"
}

test "only a correction or a quote changes what's asked for" {
  rule = "only a correction or a quote changes what's asked for"
  expect refusal("kwame", at(:approved), at(:cancelled)) is none
  expect refusal("kwame", at(:approved), at(:cancelled, "FUFU 26")) == rule
  expect refusal("kwame", at(:approved), Alteration { ..at(:cancelled), quote: none }) == rule

  var renamed = at(:requested)
  renamed.basis.name = "Kiosk"
  expect refusal("ama", at(:requested), renamed) == rule
}

test "new wording has just the sign's lines and their room" {
  wanted: List<Line> = each(
    [Line { text: "FUFU AND LIGHT SOUP 25", room: 22 }],
    [Line { text: "FUFU 25", room: 19 }],
    saying("FUFU 25") + saying("BANKU 9"),
    [],
  )

  expect refusal("ama", at(:requested), Alteration { ..at(:requested), wanted }, id: each("1", "2"))
    == "new wording has just the sign's lines and their room"
}

test "a quote is sent at the shop's rates, with a reason for any other amount" {
  rule = "a quote is sent at the shop's rates, with a reason for any other amount"
  was = at(each(:requested, :quoted, :approved))
  expect refusal("kwame", was, quoted(quote => { quote.rates.paint = 9 })) == rule
  expect refusal("kwame", was, quoted(quote => { quote.rates.cover = 0 })) == rule
  expect refusal("kwame", was, quoted(quote => { quote.adjustment = 5 })) == rule
  expect refusal("kwame", was, quoted(quote => {
    quote.adjustment = 5
    quote.reason = "Ladder"
  })) is none
}

test "a deposit isn't more than its quote's total" {
  expect refusal("kwame", at(:requested), quoted(quote => { quote.deposit = 10 })) is none
  expect refusal("kwame", at(:requested), quoted(quote => { quote.deposit = 10.01 }))
    == "a deposit isn't more than its quote's total"
}

test "a quote that was sent at older rates can still be approved" {
  sent = quoted(quote => { quote.rates.paint = 3 })
  expect refusal("ama", sent, Alteration { ..sent, stage: :approved }) is none
}

test "a quote whose words were paired from the left can be finished, but not sent afresh" {
  sent = moving_up()
  (approved, begun) =
    (Alteration { ..sent, stage: :approved }, Alteration { ..sent, stage: :painting })
  expect refusal("ama", sent, approved) is none and refusal("kwame", approved, begun) is none

  var shop = shop_with(begun)
  shop.put_sign("sign", amas_sign("AMA HOT BAR"))
  expect broken_rule(shop, "kwame", db => {
    db.alterations.put(
      "1",
      Private("ama", with_step(Alteration { ..sent, stage: :finished, is_billed: true }, "kwame")),
    )
    db.put_sign("sign", amas_sign("AMA BAR"))
  }) is none

  expect refusal("kwame", approved, sent)
    == "a quote is for the work that its wording needs, and isn't below zero"
}

test "a correction takes the quote away" {
  expect refusal("ama", at(:approved), Alteration { ..at(:approved), stage: :requested })
    == "a request has no quote"
}

test "only what the customer approved is painted" {
  rule = "only what the customer approved is painted"
  expect refusal("ama", at(:quoted), at(:approved)) is none
  expect refusal(each("kwame", "owner", "yaw"), at(:quoted), at(:approved)) == rule
  expect refusal("kwame", at(:quoted), at(:painting)) == rule
  expect refusal("kwame", at(:approved), at(:approved), id: "2") == rule
  expect refusal("kwame", at(:approved), at(:painting, "FUFU 26")) == rule

  dearer = at(:approved).quote.map(quote => Quote { ..quote, adjustment: 5 })
  expect refusal("kwame", at(:approved), Alteration { ..at(:approved), quote: dearer }) == rule

  with_deposit = Alteration { ..quoted(quote => { quote.deposit = 5 }), stage: :approved }
  expect refusal("kwame", with_deposit, at(each(:approved, :painting))) == rule
}

test "a sign has one alteration being painted at a time" {
  var shop = shop_with(at(:painting))
  shop.alterations.insert("2", Private("ama", at(:approved)))
  expect broken_rule(shop, "kwame", db => db.alterations.put("2", Private("ama", at(:painting))))
    == "a sign has one alteration being painted at a time"
}

fn finish(edit db: State, painted: Str) {
  db.alterations.put("1", Private("ama", with_step(at(:finished), "kwame")))
  db.put_sign("sign", amas_sign(painted))
}

test "an alteration starts from what its customer's sign says" {
  rule = "an alteration starts from what its customer's sign says"
  var stale = at(:requested)
  stale.basis.lines = saying("FUFU 15")
  expect refusal("ama", at(:requested), stale, id: "2") == rule
  expect broken_rule(
    shop_with_one_sign(),
    "yaw",
    db => db.alterations.put("1", Private("yaw", at(:requested))),
  ) == rule
}

test "finishing puts the new wording on the sign" {
  rule = "finishing puts the new wording on the sign"
  shop = shop_with(at(:painting))
  expect broken_rule(shop, "kwame", db => finish(edit db, "FUFU 25")) is none
  expect broken_rule(shop, "kwame", db => finish(edit db, each("FUFU 20", "FUFU 26"))) == rule
}

test "new wording goes by the room that's on record now" {
  var shop = shop_with(at(:requested))
  shop.put_sign("sign", with_room("FUFU 20", 9))
  correcting = with_step(at(:requested, "FUFU 26"), "ama")
  expect broken_rule(shop, "ama", db => db.alterations.put("1", Private("ama", correcting)))
    == "new wording has just the sign's lines and their room"

  fitted = Alteration { ..correcting, wanted: with_room("FUFU 26", 9).lines }
  expect broken_rule(shop, "ama", db => db.alterations.put("1", Private("ama", fitted))) is none
}

test "finishing leaves the sign's room as it is" {
  var shop = shop_with(at(:painting))
  shop.put_sign("sign", with_room("FUFU 20", 9))
  expect broken_rule(shop, "kwame", db => finish(edit db, "FUFU 25"))
    == "finishing leaves the sign's room as it is"
  expect broken_rule(shop, "kwame", db => {
    finish(edit db, "FUFU 25")
    db.put_sign("sign", with_room("FUFU 25", 9))
  }) is none
}

test "correcting only the room changes no alteration or money" {
  rule = "correcting only the room changes no alteration or money"
  (was, measured) = (at(each(:requested, :quoted, :approved)), with_room("FUFU 20", 9))
  expect broken_rule(shop_with(was), "kwame", db => db.put_sign("sign", measured)) is none
  expect reword(was, each(:voided, :cancelled), measured) == rule
  expect broken_rule(shop_with(was), "kwame", db => {
    db.put_sign("sign", measured)
    db.holdings.put("1", Private("ama", Holding { amount: 5 }))
  }) == rule
}

test "only work that has begun is finished" {
  expect broken_rule(shop_with(at(:approved)), "kwame", db => finish(edit db, "FUFU 25"))
    == "only work that has begun is finished"
}

test "work that has begun can only be finished or put back" {
  rule = "work that has begun can only be finished or put back"
  expect refusal("kwame", at(:painting), at(each(:quoted, :cancelled, :voided))) == rule
  expect reword(at(:painting), :voided, amas_sign("FUFU 15")) == rule
}

// Kwame corrects the sign's record, and closes its alteration.
fn reword(was: Alteration, closed_as: Stage, corrected: Sign) -> Text? {
  closed = with_step(Alteration { ..was, stage: closed_as }, "kwame")
  broken_rule(shop_with(was), "kwame", db => {
    db.alterations.put("1", Private("ama", closed))
    db.put_sign("sign", corrected)
  })
}

test "an alteration is voided just when its sign changes under it" {
  rule = "an alteration is voided just when its sign changes under it"
  (was, sign) = (at(each(:requested, :quoted, :approved)), amas_sign("FUFU 20"))
  changed = each(amas_sign("FUFU 15"), Sign { ..sign, customer_id: "yaw" })
  expect reword(was, :voided, changed) is none
  expect reword(was, :cancelled, changed) == rule
  expect reword(was, :voided, sign) == rule
  expect reword(was, :voided, Sign { ..sign, place: "Madina" }) == rule
}

test "a sign that has had an alteration isn't removed" {
  expect broken_rule(shop_with_one_sign(), "kwame", db => db.remove_sign("sign")) is none
  expect broken_rule(shop_with(at(:cancelled)), "kwame", db => db.remove_sign("sign"))
    == "a sign that has had an alteration isn't removed"
}

test "a change of wording leaves no alteration open" {
  rule = "a change of wording leaves no alteration open"
  var shop = shop_with(at(:painting))
  shop.alterations.insert("2", Private("ama", at(each(:requested, :quoted, :approved))))
  expect broken_rule(shop, "kwame", db => finish(edit db, "FUFU 25")) == rule
  expect broken_rule(shop, "kwame", db => db.remove_sign("sign")) == rule
}

const history_rule = "each change adds one true step to the history"

test "a quote's spelling or price can't change without a step in its history" {
  sent = with_step(at(:quoted), "kwame")
  changed = Alteration { ..at(:quoted, each("FUFU 26", "FUFU 250")), history: sent.history }
  expect refusal("kwame", sent, changed) is none
  expect refusal_as_given("kwame", sent, changed) == history_rule
}

type Forgery = person | stage | time | total | earlier_step | dropped_step | extra_step

test "a history can't be forged" {
  sent = with_step(at(:quoted), "kwame")
  var approved = with_step(Alteration { ..sent, stage: :approved }, "ama")
  expect refusal_as_given("ama", sent, approved) is none

  match each(Forgery.all) {
    :person => approved.history[1].by_id = "kwame"
    :stage => approved.history[1].stage = :cancelled
    :time => approved.history[1].at += 1h
    :total => approved.history[1].total = some(1.00)
    :earlier_step => approved.history[0].note = "It's free."
    :dropped_step => _ = approved.history.remove(0)
    :extra_step => approved = with_step(approved, "ama")
  }

  expect refusal_as_given("ama", sent, approved) == history_rule
}

test "a new request has no past" {
  expect refusal("ama", at(:requested), at(:requested), id: "2") is none
  expect refusal_as_given("ama", at(:requested), at(:requested), id: "2") == history_rule
  expect refusal("ama", at(:requested), with_step(at(:requested), "ama"), id: "2") == history_rule
}

const growth_rule = "a customer can't pile up alterations or steps"

fn refusal_to_ask(user_id: Str, earlier: [Stage], earlier_customer: Str = "ama") -> Text? {
  var shop = shop_with_one_sign()
  for i, stage in earlier {
    shop.alterations.insert("{i}", Private(earlier_customer, at(stage)))
  }

  asked = with_step(at(:requested), user_id)
  broken_rule(shop, user_id, db => db.alterations.put("new", Private("ama", asked)))
}

test "a customer can't pile up alterations" {
  (stage, limit): (Stage, Int) = each((:requested, 5), (:cancelled, 20))
  expect refusal_to_ask("ama", List.filled(limit - 1, stage)) is none
  expect refusal_to_ask("ama", List.filled(limit, stage)) == growth_rule
  expect refusal_to_ask("kwame", List.filled(limit, stage)) is none
}

test "finished work earns a customer more requests, and another's cancellations cost none" {
  cancelled = List.filled(20, Stage.cancelled)
  expect refusal_to_ask("ama", cancelled + [:finished]) is none
  expect refusal_to_ask("ama", cancelled + [:finished, :cancelled]) == growth_rule
  expect refusal_to_ask("ama", cancelled, earlier_customer: "yaw") is none
}

test "a customer can't pile up steps, but can always answer a quote" {
  var long = at(:quoted)
  for _ in 0..50 { long = with_step(long, "kwame") }

  corrected = Alteration { ..long, stage: :requested, quote: none }
  approved = Alteration { ..long, stage: :approved }
  expect refusal("ama", long, corrected) == growth_rule
  expect refusal("ama", approved, approved) == growth_rule
  expect refusal("ama", long, each(approved, Alteration { ..long, stage: :cancelled })) is none
}
