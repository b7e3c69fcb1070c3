test "a line that the request left alone keeps its new wording" {
  expect onto(["FUFU 9", "CALL 1"], ["FUFU 12", "CALL 1"], ["FUFU 9", "CALL US 2"])
    == ["FUFU 12", "CALL US 2"]
}

test "a line clashes only if both have changed it, and differently" {
  was = List.filled(5, Text("FUFU 9"))
  wanted: List<Text> = [" FUFU  9", "FUFU 12", "FUFU 12", "FUFU 12", "FUFU 9"]
  now: List<Text> = ["FUFU 10", "FUFU 9", "FUFU 12", "YAM 9", "FUFU 9"]
  expect clashes(was, wanted, now) == [3]
  expect clashes(was, wanted, now[..4]).is_empty()
}

test "where the two clash, the request is kept" {
  expect onto(["FUFU 9"], ["FUFU 12"], [each("FUFU 10", "HOT FUFU 9")]) == ["FUFU 12"]
}

test "a change whose line may have moved is left over" {
  expect onto(["FUFU 9"], ["FUFU 12"], ["AMA", "FUFU 9"]) == ["AMA", "FUFU 9"]
  expect left_over(["FUFU 9"], ["FUFU 12"], ["AMA", "FUFU 9"]) == ["FUFU 12"]
}

test "a new price isn't carried onto another dish" {
  now = each("RICE 5 FUFU 9", "RICE 9 FUFU 9", "BANKU 9 RICE 5")
  expect onto(["FUFU 9 RICE 5"], ["FUFU 12 RICE 5"], [now]) == ["FUFU 12 RICE 5"]
}

test "two new phone numbers aren't mixed into a third" {
  expect onto(["TEL 024 555 0192"], ["TEL 024 555 7788"], ["TEL 055 555 0192"])
    == ["TEL 024 555 7788"]
}
