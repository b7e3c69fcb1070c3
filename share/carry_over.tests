test "a line that the request left alone keeps its new wording" {
  expect onto(["FUFU 9", "CALL 1"], ["FUFU 12", "CALL 1"], ["FUFU 9", "CALL US 2"])
    == ["FUFU 12", "CALL US 2"]
}

test "changes to different words of a line are both kept" {
  expect onto(["FUFU 9 RICE 5"], ["FUFU 12 RICE 5"], ["FUFU 9 RICE 7"]) == ["FUFU 12 RICE 7"]
}

test "where the two clash, the request is kept" {
  expect onto(["FUFU 9"], ["FUFU 12"], [each("FUFU 10", "HOT FUFU 9")]) == ["FUFU 12"]
}

test "nothing is carried onto a sign with another number of lines" {
  expect onto(["FUFU 9"], ["FUFU 12"], ["AMA", "FUFU 9"]) == ["AMA", "FUFU 9"]
}
