// Moves a change that was asked of some old wording onto the new wording. The result is only a
// suggestion, which the person reads before they send it.
//
// `was` is the old wording, `wanted` is what was asked of it, and `now` is the new wording.
import ./wording { tidy }

// A line is carried whole, since mixing the words of two could make up a phone number, or put a
// price on the wrong dish.
pub fn onto(was: [Text], wanted: [Text], now: [Text]) -> List<Text> {
  require wanted.size == was.size
  claim result.size == now.size

  // No old word comes back: a line is the sign's, unless the person had changed it.
  claim every i in 0..now.size {
    result[i] == now[i] or (i < was.size and tidy(wanted[i]) != was[i] and result[i] == wanted[i])
  }

  List.filled_by(now.size, i => if is_in_place(was, now, i) and tidy(wanted[i]) != was[i] {
    copy wanted[i]
  } else {
    copy now[i]
  })
}

// The positions of the lines where `onto` would undo the newer change.
pub fn clashes(was: [Text], wanted: [Text], now: [Text]) -> List<Int> {
  require wanted.size == was.size

  var positions = List<Int>()
  for i, line in now {
    if not is_in_place(was, now, i) { continue }
    asked = tidy(wanted[i])
    if line != was[i] and asked != was[i] and asked != line { positions.push(i) }
  }

  positions
}

// The changed lines that `onto` has no place for.
pub fn left_over(was: [Text], wanted: [Text], now: [Text]) -> List<Text> {
  require wanted.size == was.size

  // No change is lost.
  claim every i in 0..was.size {
    tidy(wanted[i]) == was[i] or onto(was, wanted, now).get(i) == wanted[i] or result.has(wanted[i])
  }

  var lines = List<Text>()
  for i, line in wanted {
    if tidy(line) != was[i] and not is_in_place(was, now, i) { lines.push(line) }
  }

  lines
}

// If the record has gained or lost a line, the others may have moved. So then a line is only taken
// to be in its place if that still has the same words.
fn is_in_place(was: [Text], now: [Text], position: Size) -> Bool {
  position < min(was.size, now.size) and (was.size == now.size or was[position] == now[position])
}
