// Moves a change that was asked of some old wording onto the new wording. The result is only a
// suggestion, which the person reads before they send it.
//
// `was` is the old wording, `wanted` is what was asked of it, and `now` is the new wording.
import ./wording { tidy }

// A line is carried whole, since mixing the words of two could make up a phone number, or put a
// price on the wrong dish.
pub fn onto(was: [Text], wanted: [Text], now: [Text]) -> List<Text> {
  claim result.size == now.size
  claim every i in 0..now.size { result[i] == now[i] or wanted.get(i) == result[i] }

  if not lines_match_up(was, wanted, now) { return now }
  List.filled_by(now.size, i => if tidy(wanted[i]) == was[i] {
    copy now[i]
  } else {
    copy wanted[i]
  })
}

// The positions of the lines where `onto` would undo the newer change.
pub fn clashes(was: [Text], wanted: [Text], now: [Text]) -> List<Int> {
  if not lines_match_up(was, wanted, now) { return [] }
  var positions = List<Int>()
  for i, line in now {
    asked = tidy(wanted[i])
    if line != was[i] and asked != was[i] and asked != line { positions.push(i) }
  }

  positions
}

// If a line has been added to the record or taken from it, there's no telling which is which.
fn lines_match_up(was: [Text], wanted: [Text], now: [Text]) -> Bool {
  was.size == now.size and wanted.size == now.size
}
