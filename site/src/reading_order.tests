fn numbers_in(line: Str) -> List<Text> {
  runs(line).filter(run => run.stands_as == :right_to_left).map(run => run.text())
}

test "two numbers side by side are one, unless something else comes between them" {
  expect numbers_in("اتصل 024 555 055 777") == ["024 555 055 777"]
  expect numbers_in("اتصل 024 555 / 055 777") == ["024 555", "055 777"]
  expect numbers_in("اتصل 024 555, 055 777") == ["024 555", "055 777"]
  expect numbers_in("اتصل 024 555 +233 24") == ["024 555", "+233 24"]
}

test "a number ends with a digit, and begins with one or with its plus" {
  expect numbers_in("اتصل - 024 555 - الآن") == ["024 555"]
  expect numbers_in("شاي + 2 3.") == ["2 3"]
}

test "a number that the browser gets right is left to it" {
  line = each("CALL +233 24-555", "024 555 اتصل", "اتصل 0245557788", "بس A / 024 555", "")
  expect numbers_in(line).is_empty()
}

test "the runs hold the whole line, in order" (parts: List<u8>, rest: Text) {
  choices: List<Text> = ["1", "٢", "+", "-", " ", ".", "بس", "A", "★"]
  line = parts.map(part => copy choices[Int(part) % choices.size]).join("") + rest
  expect runs(line).map(run => run.text()).join("") == words(line).join(" ")
}
