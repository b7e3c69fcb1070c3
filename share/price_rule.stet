// How words are paired, and what a change of wording costs in pesewas, as NOTES.md has it. This is
// for claims. It's written apart from pairing.stet, compare.stet and pricing.stet, so that a slip
// in those doesn't change it too.
import ./pricing { Rates }
import ./wording { Line, width, words }

// `repainted` has the positions of the lines that the painter chose to repaint.
pub spec fn cost_of_sign(current: [Line], wanted: [Line], repainted: [Int], rates: Rates) -> Int {
  require wanted.size == current.size

  range_list(0, current.size)
    .sum(i => cost_of_line(current[i].text, wanted[i].text, repainted.has(i), rates))
}

// Every letter is paid for, apart from those of the words that are left untouched.
pub spec fn cost_of_line(before: Str, after: Str, is_repainted: Bool, rates: Rates) -> Int {
  if before == after { return 0 }
  (was, now) = (words(before), words(after))
  untouched = if is_repainted { 0 } else { max(most_untouched(was, now, 0, 0), 0) }
  rates.paint.units * (all_letters(now) - untouched)
    + rates.cover.units * (all_letters(was) - untouched)
}

pub spec fn all_letters(line: [Text]) -> Int { line.sum(one => width(one)) }

// Whether `placed`, which has what stands in each old word's place, is a way to get the new words.
pub spec fn is_way(was: [Text], now: [Text], placed: [Text]) -> Bool {
  placed.size == was.size
    and (every i in 0..was.size { width(placed[i]) <= width(was[i]) })
    and painted_words(placed) == now
}

pub spec fn painted_words(placed: [Text]) -> [Text] { placed.filter(word => not word.is_empty()) }

pub spec fn untouched_letters(was: [Text], placed: [Text], places: Int) -> Int {
  require 0 <= places <= was.size and places <= placed.size

  range_list(0, places).sum(i => if placed[i] == was[i] { width(was[i]) } else { 0 })
}

// Of all the ways to put `now[j..]` over `was[i..]`. It's -1 if there's none.
pub spec fn most_untouched(was: [Text], now: [Text], i: Int, j: Int) -> Int {
  require 0 <= i <= was.size and 0 <= j <= now.size
  claim result >= -1

  if j == now.size { return 0 }
  if i == was.size { return -1 }
  (painted_out, rest) = (most_untouched(was, now, i + 1, j), most_untouched(was, now, i + 1, j + 1))
  if rest < 0 or width(now[j]) > width(was[i]) { return painted_out }
  max(painted_out, rest + if now[j] == was[i] { width(was[i]) } else { 0 })
}

// Whether, in the first `places` places, the next new word only passes one by if taking it would
// leave fewer letters untouched, or no way at all. That's how a tie is broken.
pub spec fn goes_early(was: [Text], now: [Text], placed: [Text], places: Int) -> Bool {
  require 0 <= places <= was.size and places <= placed.size

  every i in 0..places {
    if placed[i].is_empty() {
      is_worse_to_take(was, now, i, painted_words(placed[..i]).size)
    }
  }
}

spec fn is_worse_to_take(was: [Text], now: [Text], i: Int, j: Int) -> Bool {
  require 0 <= i < was.size and 0 <= j

  if j >= now.size or width(now[j]) > width(was[i]) { return true }
  rest = most_untouched(was, now, i + 1, j + 1)
  rest < 0
    or rest + (if now[j] == was[i] { width(was[i]) } else { 0 })
      < most_untouched(was, now, i + 1, j)
}

pub proof fn too_many_words(was: [Text], now: [Text], i: Int, j: Int) {
  require 0 <= i <= was.size and 0 <= j <= now.size
  claim if now.size - j > was.size - i { most_untouched(was, now, i, j) < 0 }
}

// So `most_untouched` is what its name says.
pub proof fn no_way_leaves_more(was: [Text], now: [Text], placed: [Text]) {
  require is_way(was, now, placed)
  claim 0 <= untouched_letters(was, placed, was.size) <= most_untouched(was, now, 0, 0)

  no_start_leaves_more(was, now, placed, was.size)
}

// Following a way for its first `places` places, and then doing the best, gains nothing.
proof fn no_start_leaves_more(was: [Text], now: [Text], placed: [Text], places: Int) {
  require is_way(was, now, placed) and 0 <= places <= was.size

  spec used = painted_words(placed[..places]).size
  claim used <= now.size
  claim if most_untouched(was, now, places, used) >= 0 {
    untouched_letters(was, placed, places) + most_untouched(was, now, places, used)
      <= most_untouched(was, now, 0, 0)
  }

  if places > 0 { no_start_leaves_more(was, now, placed, places - 1) }
}
