// Like shop_rules.tests, these break each rule on purpose. Each alteration's total is GH₵ 10.
import server/private_rows { Private }
import ../share/cash { Amount, Details, Kind }
import ../share/stage { Stage }
import ./entry { Held, Holding }
import ./helpers/rows { amas_sign, at, broken_rule, quoted, shop_with, with_step }

const in_cash = Details { method: :cash }

fn entry_of(kind: Kind, amount: Amount, from_id: Text?, to_id: Text?) -> Entry {
  Entry { kind, amount, from_id, to_id, at: Moment.epoch(), by_id: "owner" }
}

fn payment(amount: Amount, id: Str = "1") -> Entry {
  entry_of(:payment(in_cash), amount, none, Text(id))
}

fn refund(amount: Amount) -> Entry { entry_of(:refund(in_cash), amount, "1", none) }
fn move(amount: Amount, to_id: Str) -> Entry { entry_of(:move, amount, "1", Text(to_id)) }
fn reversal(of: Int) -> Entry { entry_of(:reversal(of, "A slip"), 6, "1", none) }

fn hold(edit db: State, id: Str, amount: Held, customer_id: Str = "ama") {
  db.holdings.put(id, Private(customer_id, Holding { amount }))
}

// Saves the entry as a mutation would, with no checks.
fn post(edit db: State, made: Entry) {
  if made.from_id is some(id) { hold(edit db, id, held(db, id) - made.amount) }
  if made.to_id is some(id) { hold(edit db, id, held(db, id) + made.amount) }
  db.entries.insert(db.entries.size() + 1, Private("ama", made))
}

// Ama has paid on alteration 1. She and Yaw each have another that's approved.
fn shop_holding(amount: Amount, stage: Stage = :approved) -> State {
  var db = shop_with(at(stage))
  db.alterations.insert("2", Private("ama", at(:approved)))
  db.alterations.insert("yaw's", Private("yaw", at(:approved)))
  post(edit db, payment(amount))
  db
}

fn refusal(shop: State, made: Entry) -> Text? {
  broken_rule(shop, made.by_id, db => post(edit db, made))
}

test "no entry is edited or deleted" {
  (shop, rule) = (shop_holding(6), "no entry is edited or deleted")
  expect broken_rule(shop, "owner", db => db.entries.remove(1)) == rule
  expect broken_rule(shop, "owner", db => db.entries.put(1, Private("ama", payment(5)))) == rule
  expect broken_rule(shop, "owner", db => db.entries.put(1, Private("yaw", payment(6)))) == rule
}

test "only a painter makes an entry, and only an owner a reversal" {
  (shop, rule) = (shop_holding(6), "only a painter makes an entry, and only an owner a reversal")
  expect refusal(shop, Entry { ..payment(1), by_id: "kwame" }) is none
  expect refusal(shop, Entry { ..payment(1), by_id: "ama" }) == rule
  expect refusal(shop, Entry { ..reversal(1), by_id: "kwame" }) == rule
}

test "an entry has the next number, and its true person and time" {
  (shop, rule) = (shop_holding(6), "an entry has the next number, and its true person and time")
  expect refusal(shop, Entry { ..payment(1), at: Moment.epoch() + 1s }) == rule
  expect broken_rule(shop, "kwame", db => post(edit db, payment(1))) == rule
  expect broken_rule(shop, "owner", db => db.entries.put(each(0, 3), Private("ama", payment(1))))
    == rule
}

test "an entry changes no alteration" {
  expect broken_rule(shop_holding(6), "owner", db => {
    post(edit db, payment(1))
    db.alterations.put("1", Private("ama", with_step(at(:painting), "owner")))
  }) == "an entry changes no alteration"
}

test "an entry is on its own customer's alterations" {
  other = each("yaw's", "missing")
  expect refusal(shop_holding(6, :voided), each(payment(1, other), move(1, other)))
    == "an entry is on its own customer's alterations"
}

const amount_rule = "money comes in up to an approved total, and goes out if it's spare"

test "money comes in up to an approved total" {
  shop = shop_holding(6, each(:approved, :painting, :finished))
  expect refusal(shop, payment(4)) is none and refusal(shop, payment(4.01)) == amount_rule
  expect refusal(shop_holding(6, each(:requested, :quoted, :cancelled, :voided)), payment(1))
    == amount_rule

  expect refusal(shop_holding(20, :voided), move(10, "2")) is none
  expect refusal(shop_holding(20, :voided), move(10.01, "2")) == amount_rule
  settled = shop_with(Alteration { ..at(:finished), is_billed: false })
  expect refusal(settled, payment(1)) == amount_rule
}

test "money goes out if it's spare" {
  shop = shop_holding(14, each(:approved, :painting, :finished))
  expect refusal(shop, refund(4)) is none and refusal(shop, move(4, "2")) is none
  expect refusal(shop, each(refund(4.01), move(4.01, "2"))) == amount_rule
  expect refusal(shop_holding(14, each(:cancelled, :voided)), refund(14)) is none
  expect refusal(shop_holding(14, each(:requested, :quoted)), refund(1)) == amount_rule
}

test "a reversal undoes one entry, once, with a reason" {
  rule = "a reversal undoes one entry, once, with a reason"
  var shop = shop_holding(6)
  expect refusal(shop, reversal(1)) is none and refusal(shop, reversal(9)) == rule
  expect refusal(shop, Entry { ..reversal(1), amount: 5 }) == rule
  expect refusal(shop, Entry { ..reversal(1), to_id: "2" }) == rule
  expect refusal(shop, Entry { ..reversal(1), kind: :reversal(1, " ") }) == rule

  post(edit shop, reversal(1))
  post(edit shop, payment(6))
  expect refusal(shop, reversal(1)) == rule
  expect refusal(shop, entry_of(:reversal(2, "Another"), 6, none, "1")) == rule
}

test "an entry changes what's held by just its amount" {
  (id, amount): (Str, Held) = each(("1", 6), ("1", 4.99), ("2", 0), ("2", 1.01))
  expect broken_rule(shop_holding(6, :voided), "owner", db => {
    post(edit db, move(1, "2"))
    hold(edit db, id, amount)
  }) == "an entry changes what's held by just its amount"
}

test "only its own entry changes what an alteration holds" {
  (shop, rule) = (shop_holding(6), "only its own entry changes what an alteration holds")
  expect broken_rule(shop, "owner", db => hold(edit db, each("1", "2"), 5)) == rule
  expect broken_rule(shop, "owner", db => db.holdings.remove("1")) == rule
  expect broken_rule(shop, "owner", db => {
    post(edit db, payment(1))
    if each(true, false) { hold(edit db, "2", 1) } else { hold(edit db, "1", 7, "yaw") }
  }) == rule
}

fn refusal_to_begin(paid: Amount) -> Text? {
  sent = quoted(quote => { quote.deposit = 5 })
  var shop = shop_with(Alteration { ..sent, stage: :approved })
  post(edit shop, payment(paid))
  begun = with_step(Alteration { ..sent, stage: :painting }, "kwame")
  broken_rule(shop, "kwame", db => db.alterations.put("1", Private("ama", begun)))
}

test "painting doesn't begin until its deposit is held" {
  expect refusal_to_begin(5) is none
  expect refusal_to_begin(4.99) == "painting doesn't begin until its deposit is held"
}

test "work that's finished from now on has to be paid for" {
  free = with_step(Alteration { ..at(:finished), is_billed: false }, "kwame")
  expect broken_rule(shop_with(at(:painting)), "kwame", db => {
    db.alterations.put("1", Private("ama", free))
    db.put_sign("sign", amas_sign("FUFU 25"))
  }) == "work that's finished from now on has to be paid for"
}
