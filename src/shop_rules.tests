// These tests break each rule on purpose. The mutations never do, so nothing else would notice if a
// rule were weakened or removed.
import server/members
import ./sign { Sign }
import ./state { database, empty_shop }
import ./helpers/rows { amas_sign, broken_rule, shop_with_one_sign }

fn is_allowed(user_id: Str, make_edit: fn(edit State)) -> Bool {
  broken_rule(shop_with_one_sign(), user_id, make_edit) is none
}

test "only a painter sets someone else's name" {
  expect is_allowed(each("ama", "kwame"), db => db.names.put("ama", "Ama"))
  expect not is_allowed("yaw", db => db.names.put("ama", "Ama"))
}

test "nobody renames someone else" {
  var before = empty_shop()
  before.names.put("ama", "Ama")
  expect broken_rule(before, "ama", db => db.names.put("ama", "Efua")) is none
  expect broken_rule(before, each("kwame", "owner"), db => db.names.put("ama", "Efua"))
    == "nobody renames someone else"
}

test "only a painter keeps the record of a sign" {
  expect is_allowed("kwame", db => db.put_sign("sign", amas_sign("BANKU")))
  expect not is_allowed("ama", db => db.put_sign(each("sign", "new"), amas_sign("BANKU")))
  expect not is_allowed("ama", db => db.remove_sign("sign"))
}

test "a disabled customer isn't given a sign" {
  var tx = saved_state.fake_tx("kwame", Moment.epoch(), Role.painter.rank())
  yaw = members.add_account(edit tx, "yaw@example.com", members.no_password(), database)
  members.disable(edit tx, yaw.id, members.allowed_by_app(), database)

  before = shop_with_one_sign()
  var after = copy before
  after.put_sign(each("sign", "new"), Sign { ..amas_sign("FUFU 20"), customer_id: yaw.id })
  saved_state.run_rules(before, after, edit tx)
  expect tx.broken_rule.map(rule => "{rule.text()}") == "a disabled customer isn't given a sign"
}

test "only an owner sets the prices" {
  expect is_allowed("owner", db => { db.rates.paint = 9 })
  expect not is_allowed(each("kwame", "ama"), db => { db.rates.paint = 9 })
}
