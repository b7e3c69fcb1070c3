// Compares a line's old wording with its new, to decide what has to be painted. The page uses this
// for its preview, and the server for the quote.
import ./pairing
import ./wording { Line, width, words }

// A word that's painted over where it stands. `position` counts the old line's words, and `after`
// is empty if the word is only painted out.
pub data Patch { position: Int, before: Text, after: Text } where width(after) <= width(before)

// What's done to one line.
pub type Work = keep | patch(List<Patch>) | repaint(before: Text, after: Text)

// A line's words before the work or after it. Those that follow a dropped word move up.
pub type Side = before | after

pub fn Work.patches_word(self, side: Side, position: Int) -> Bool {
  :patch(found) = self else return false
  if side is :before { return found.any(patch => patch.position == position) }

  var dropped = 0
  for patch in found {
    if patch.after.is_empty() {
      dropped += 1
    } else if patch.position - dropped == position {
      return true
    }
  }

  false
}

// The least work that makes a line read `after`. Both texts have been tidied.
pub fn least_work(before: Str, after: Str) -> Work {
  claim (result is :keep) == (before == after)

  if before == after { return :keep }
  old_words = words(before)
  placed = pairing.pair(old_words, words(after)) else return :repaint(before, after)
  :patch(patches(old_words, placed))
}

// `placed` has what's to stand in each old word's place.
fn patches(old_words: [Text], placed: [Text]) -> List<Patch> {
  var needed = List<Patch>()
  for position, before in old_words {
    after = placed[position]
    if after != before { needed.push(Patch { position, before, after }) }
  }

  needed
}

// The work for each line of a sign. `repainted` has the positions of the lines that the painter
// would rather repaint than patch.
pub fn plan(current: [Line], wanted: [Line], repainted: [Int]) -> List<Work> {
  require wanted.size == current.size
  claim is_plan_for(result, current, wanted)
  claim every i in 0..result.size { (result[i] is :keep) == (current[i].text == wanted[i].text) }

  // A line that could be patched is repainted just when the painter asks.
  claim every i in 0..result.size {
    (result[i] is :repaint(_, _))
      == (least_work(current[i].text, wanted[i].text) is :repaint(_, _)
        or (repainted.has(i) and current[i].text != wanted[i].text))
  }

  List.filled_by(current.size, i => line_work(current[i].text, wanted[i].text, repainted.has(i)))
}

// Whether each line gets the least work that it needs, or else a repaint.
pub fn is_plan_for(work: [Work], current: [Line], wanted: [Line]) -> Bool {
  if work.size != current.size or wanted.size != current.size { return false }
  for i, line in current {
    if work[i] != line_work(line.text, wanted[i].text, work[i] is :repaint(_, _)) { return false }
  }

  true
}

pub fn line_work(before: Str, after: Str, prefers_repaint: Bool) -> Work {
  if prefers_repaint and before != after {
    :repaint(before, after)
  } else {
    least_work(before, after)
  }
}
