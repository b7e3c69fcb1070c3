import ./compare { choices }

const rates = Rates { paint: 3.50, cover: 0.25 }

fn price_to_change(before: Str, after: Str) -> Cedis {
  price(compare.least_work(before, after), rates)
}

test "a patch is charged for its own words alone" {
  // Three letters are painted, and four are painted out.
  expect price_to_change("CALL 024 555 0192", "CALL 024 555 777") == 11.50
}

test "a repaint is charged for every letter of the line, and for no space" {
  // Five letters are painted, and six are painted out.
  expect price_to_change("BANKU 9", "YAM 10") == 19.00
}

test "clearing a line isn't free, and leaving it alone is" {
  expect price_to_change("NYAME YƐ", "") == 1.75
  expect price_to_change("NYAME YƐ", "NYAME YƐ") == 0
}

// The proofs take `width` and `words` on trust. So this builds text from letters whose count is
// known, types it untidily, and prices it without them.
table Letter | typed: Str {
  plain      | "A"
  digit      | "7"
  open_e     | "Ɛ"
  cedi       | "₵"
  nasal      | "ɔ\u{303}"
  accented   | "E\u{301}"
}

type Word = List<Letter> where 1 <= it.size <= 3
type Words = List<Word> where it.size <= 4

fn as_typed(line: [Word], gap: Str) -> Text {
  typed_words = line.map(word => word.map(letter => Text(letter.typed)).join(""))
  "{gap}{typed_words.join(gap)}{gap}"
}

fn letter_count(line: [Word]) -> Int { line.sum(word => Int(word.size)) }

test "any change is priced by its letters, however it was typed" (was: Words, now: Words) {
  var pesewas = 350 * letter_count(now) + 25 * letter_count(was)
  for way in choices(was.size, now.size) {
    var fits = true, painted = 0, covered = letter_count(was)
    for i, word in now {
      if word.size > was[way[i]].size { fits = false }
      if word == was[way[i]] { covered -= word.size } else { painted += word.size }
    }

    if fits { pesewas = min(pesewas, 350 * painted + 25 * covered) }
  }

  before = wording.tidy(as_typed(was, " "))
  after = wording.tidy(as_typed(now, each(" ", "\t  ", "\u{a0}", "\u{202c} \u{200b}")))
  expect price_to_change(before, after).units == pesewas
  expect width(after) == letter_count(now) + max(now.size - 1, 0)
}

test "an amount that's written out reads back as itself" (amount: Adjustment) {
  digits = in_cedis(amount).replace("GH₵ ", "").replace(",", "").replace("−", "-")
  expect Cedis.read(digits) == some(Cedis(amount))
}

test "amounts are written in cedis and pesewas" {
  expect in_cedis(0) == "GH₵ 0.00"
  expect in_cedis(1234.05) == "GH₵ 1,234.05"
  expect in_cedis(-0.50) == "−GH₵ 0.50"
}
