const rates = Rates { paint: 3.50, cover: 0.25 }

fn price_to_change(before: Str, after: Str) -> Cedis {
  price(compare.least_work(before, after), rates)
}

test "a patch is charged for its own words alone" {
  // Three letters are painted, and four are painted out.
  expect price_to_change("CALL 024 555 0192", "CALL 024 555 777") == 11.50
}

test "a repaint is charged for every letter of the line, and for no space" {
  // Five letters are painted, and six are painted out.
  expect price_to_change("BANKU 9", "YAM 10") == 19.00
}

test "clearing a line isn't free, and leaving it alone is" {
  expect price_to_change("NYAME YƐ", "") == 1.75
  expect price_to_change("NYAME YƐ", "NYAME YƐ") == 0
}

test "amounts are written in cedis and pesewas" {
  expect in_cedis(0) == "GH₵ 0.00"
  expect in_cedis(1234.05) == "GH₵ 1,234.05"
  expect in_cedis(-0.50) == "−GH₵ 0.50"
}
