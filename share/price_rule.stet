// What a change of wording costs in pesewas, as NOTES.md has it. This is for claims. It's written
// apart from compare.stet and pricing.stet, so that a slip in those doesn't change it too.
import ./pricing { Rates }
import ./wording { Line, width, words }

// `repainted` has the positions of the lines that the painter chose to repaint.
pub spec fn cost_of_sign(current: [Line], wanted: [Line], repainted: [Int], rates: Rates) -> Int {
  require wanted.size == current.size

  range_list(0, current.size)
    .sum(i => cost_of_line(current[i].text, wanted[i].text, repainted.has(i), rates))
}

pub spec fn cost_of_line(before: Str, after: Str, is_repainted: Bool, rates: Rates) -> Int {
  if before == after { return 0 }
  (was, now) = (words(before), words(after))
  places = max(was.size, now.size)
  has_longer_word = any i in 0..places { width(word(now, i)) > width(word(was, i)) }
  if is_repainted or has_longer_word {
    return rates.paint.units * all_letters(now) + rates.cover.units * all_letters(was)
  }

  rates.paint.units * changed_letters(now, was, places)
    + rates.cover.units * changed_letters(was, now, places)
}

spec fn all_letters(line: [Text]) -> Int { line.sum(one => width(one)) }

// The letters in those of the line's first `places` words that differ from the other line's.
pub spec fn changed_letters(line: [Text], other: [Text], places: Int) -> Int {
  range_list(0, places)
    .sum(i => if word(line, i) == word(other, i) { 0 } else { width(word(line, i)) })
}

spec fn word(line: [Text], place: Int) -> Str { line.get(place) else "" }
