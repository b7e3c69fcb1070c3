// No mutation could save these, so only these tests would notice if `is_valid` were weakened.
import ../share/stage { Stage }
import ./helpers/rows { amas_sign, at, shop_with, with_room }

test "a release doesn't start if an open alteration is out of step with its sign" {
  stage: Stage = each(:requested, :quoted, :approved, :painting)
  var db = shop_with(at(stage))
  expect has_valid_rows(db)

  db.put_sign("sign", each(amas_sign("FUFU 15"), Sign {
    ..amas_sign("FUFU 20"),
    customer_id: "yaw",
  }))

  expect not has_valid_rows(db)
  db.remove_sign("sign")
  expect not has_valid_rows(db)
  expect not has_valid_rows(shop_with(at(stage, "FUFU 20")))
}

test "an open alteration may be from before its sign's room was corrected, but has to fit" {
  stage: Stage = each(:requested, :quoted, :approved, :painting)
  var db = shop_with(at(stage, "FUFU 250"))
  db.put_sign("sign", with_room("FUFU 20", 8))
  expect has_valid_rows(db)
  db.put_sign("sign", with_room("FUFU 20", 7))
  expect not has_valid_rows(db)

  db.alterations.put("1", Private("ama", at(stage, "FUFU 20")))
  expect not has_valid_rows(db)
}

test "a closed alteration may be of wording that has gone" {
  var db = shop_with(at(each(:finished, :cancelled, :voided)))
  db.put_sign("sign", amas_sign("BANKU 9"))
  expect has_valid_rows(db)
}

test "a release doesn't start if a sign has two alterations being painted" {
  var db = shop_with(at(:painting))
  db.put_sign("twin", amas_sign("FUFU 20"))
  db.alterations.put("2", Private("ama", Alteration { ..at(:painting), sign_id: "twin" }))
  expect has_valid_rows(db)
  db.alterations.put("2", Private("ama", at(:painting)))
  expect not has_valid_rows(db)
}
