// Compares a line's old wording with its new, to decide what has to be painted. The page uses this
// for its preview, and the server for the quote.
import ./pairing
import ./price_rule { all_letters, is_way, most_untouched, untouched_letters }
import ./wording { Line, width, words }

// A word that's painted over where it stands. `position` counts the old line's words, and `after`
// is empty if the word is only painted out.
pub data Patch { position: Int, before: Text, after: Text } where width(after) <= width(before)

// What's done to one line.
pub type Work = keep | patch(List<Patch>) | repaint(before: Text, after: Text)

// A line's words before the work or after it. Those that follow a dropped word move up.
pub type Side = before | after

pub fn Work.patches_word(self, side: Side, position: Int) -> Bool {
  :patch(found) = self else return false
  if side is :before { return found.any(patch => patch.position == position) }

  var dropped = 0
  for patch in found {
    if patch.after.is_empty() {
      dropped += 1
    } else if patch.position - dropped == position {
      return true
    }
  }

  false
}

// The words that are painted out and leave a gap, in order. A repainted line has none.
pub fn Work.gaps(self) -> List<Patch> {
  :patch(found) = self else return []
  found.filter(patch => patch.after.is_empty())
}

// The least work that makes a line read `after`. Both texts have been tidied.
pub fn least_work(before: Str, after: Str) -> Work {
  spec was = words(before)
  spec now = words(after)
  spec most = most_untouched(was, now, 0, 0)
  claim (result is :keep) == (before == after)
  claim (result is :repaint(_, _)) == (before != after and most < 0)
  claim if result is :repaint(from, to) { from == before and to == after }
  claim if result is :patch(found) {
    pairing.pair(was, now) is some(placed)
      and is_way(was, now, placed)
      and are_patches_for(found, was, placed)
  }

  claim if result is :patch(found) {
    found.sum(patch => width(patch.before)) == all_letters(was) - most
      and found.sum(patch => width(patch.after)) == all_letters(now) - most
  }

  if before == after { return :keep }
  old_words = words(before)
  placed = pairing.pair(old_words, words(after)) else return :repaint(before, after)
  :patch(patches(old_words, placed))
}

// `placed` has what's to stand in each old word's place.
fn patches(old_words: [Text], placed: [Text]) -> List<Patch> {
  require placed.size == old_words.size
  proved require every i in 0..placed.size { width(placed[i]) <= width(old_words[i]) }
  claim are_patches_for(result, old_words, placed)

  // Each word that differs is patched once.
  spec untouched = untouched_letters(old_words, placed, placed.size)
  claim result.sum(patch => width(patch.before)) == all_letters(old_words) - untouched
  claim result.sum(patch => width(patch.after)) == all_letters(placed) - untouched

  var needed = List<Patch>()
  for position, before in old_words {
    invariant needed.sum(patch => width(patch.before))
      == all_letters(old_words[..position]) - untouched_letters(old_words, placed, position)
    invariant needed.sum(patch => width(patch.after))
      == all_letters(placed[..position]) - untouched_letters(old_words, placed, position)

    after = placed[position]
    if after != before { needed.push(Patch { position, before, after }) }
  }

  needed
}

// No wrong word is left on the sign, each patch paints the right word, and nobody pays to have a
// word painted as it already is.
spec fn are_patches_for(found: [Patch], was: [Text], placed: [Text]) -> Bool {
  if placed.size != was.size { return false }
  leaves_no_wrong_word = every i in 0..was.size {
    was[i] == placed[i] or any patch in found { patch.position == i }
  }

  leaves_no_wrong_word and every patch in found {
    0 <= patch.position < was.size
      and patch.before == was[patch.position]
      and patch.after == placed[patch.position]
      and patch.before != patch.after
  }
}

// The work for each line of a sign. `repainted` has the positions of the lines that the painter
// would rather repaint than patch.
pub fn plan(current: [Line], wanted: [Line], repainted: [Int]) -> List<Work> {
  require wanted.size == current.size
  claim is_plan_for(result, current, wanted)
  claim every i in 0..result.size { (result[i] is :keep) == (current[i].text == wanted[i].text) }

  // A line that could be patched is repainted just when the painter asks.
  claim every i in 0..result.size {
    (result[i] is :repaint(_, _))
      == (least_work(current[i].text, wanted[i].text) is :repaint(_, _)
        or (repainted.has(i) and current[i].text != wanted[i].text))
  }

  List.filled_by(current.size, i => line_work(current[i].text, wanted[i].text, repainted.has(i)))
}

// Whether each line gets the least work that it needs, or else a repaint.
pub fn is_plan_for(work: [Work], current: [Line], wanted: [Line]) -> Bool {
  if work.size != current.size or wanted.size != current.size { return false }
  for i, line in current {
    if work[i] != line_work(line.text, wanted[i].text, work[i] is :repaint(_, _)) { return false }
  }

  true
}

pub fn line_work(before: Str, after: Str, prefers_repaint: Bool) -> Work {
  if prefers_repaint and before != after {
    :repaint(before, after)
  } else {
    least_work(before, after)
  }
}
