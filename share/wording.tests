test "a character is what a reader sees as one" {
  expect width("") == 0
  expect width("NYAME YƐ") == 8
  expect width("GH₵ 25") == 6
  expect width("lɔ\u{303}") == 2
}

test "tidying drops extra spaces, and the invisible marks around a pasted number" {
  expect tidy("  CALL \t 024\u{a0}555\n") == "CALL 024 555"
  expect tidy("\u{202a}024 555\u{202c} \u{200b}") == "024 555"
  expect tidy(" ") == ""
}

test "an accent is the same however it was typed" {
  expect tidy("CAFE\u{301}") == tidy("CAF\u{c9}")
}

test "tidying twice changes nothing more" (typed: Text) { expect tidy(tidy(typed)) == tidy(typed) }
