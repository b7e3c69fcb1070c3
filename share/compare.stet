// Compares a line's old wording with its new, to decide what has to be painted. The page uses this
// for its preview, and the server for the quote.
import ./price_rule { changed_letters }
import ./wording { Line, width, words }

// A word that's painted over where it stands. `after` is empty if the word is only painted out.
pub data Patch { position: Int, before: Text, after: Text } where width(after) <= width(before)

// What's done to one line.
pub type Work = keep | patch(List<Patch>) | repaint(before: Text, after: Text)

pub fn Work.patches_word(self, position: Int) -> Bool {
  self is :patch(found) and found.any(patch => patch.position == position)
}

// The least work that makes a line read `after`. Both texts have been tidied.
pub fn least_work(before: Str, after: Str) -> Work {
  claim (result is :keep) == (before == after)
  claim if result is :patch(found) { patches(words(before), words(after)) == some(found) }
  claim if result is :repaint(from, to) {
    from == before and to == after and patches(words(before), words(after)) is none
  }

  if before == after { return :keep }
  needed = patches(words(before), words(after)) else return :repaint(before, after)
  :patch(needed)
}

// Pairs the words from the left. Returns none if a new word is longer than the one it would cover.
fn patches(old_words: [Text], new_words: [Text]) -> List<Patch>? {
  spec places = max(old_words.size, new_words.size)
  claim (result is none)
    == any i in 0..places { width(word_at(new_words, i)) > width(word_at(old_words, i)) }

  // No wrong word is left on the sign.
  claim if result is some(found) {
    every i in 0..places {
      word_at(old_words, i) == word_at(new_words, i) or any patch in found { patch.position == i }
    }
  }

  // Each patch paints the right word, and nobody pays to have a word painted as it already is.
  claim if result is some(found) {
    every patch in found {
      patch.before == word_at(old_words, patch.position)
        and patch.after == word_at(new_words, patch.position)
        and patch.before != patch.after
    }
  }

  // Patching never takes more letters than the whole line has.
  claim if result is some(found) {
    found.sum(patch => width(patch.before)) <= old_words.sum(word => width(word))
      and found.sum(patch => width(patch.after)) <= new_words.sum(word => width(word))
  }

  // Each word that differs is patched once.
  claim if result is some(found) {
    found.sum(patch => width(patch.before)) == changed_letters(old_words, new_words, places)
      and found.sum(patch => width(patch.after)) == changed_letters(new_words, old_words, places)
  }

  var needed = List<Patch>()
  for position in 0..max(old_words.size, new_words.size) {
    invariant needed.sum(patch => width(patch.before)) <= letters_before(old_words, position)
    invariant needed.sum(patch => width(patch.after)) <= letters_before(new_words, position)
    invariant needed.sum(patch => width(patch.before))
      == changed_letters(old_words, new_words, position)
    invariant needed.sum(patch => width(patch.after))
      == changed_letters(new_words, old_words, position)

    (before, after) = (word_at(old_words, position), word_at(new_words, position))
    if width(after) > width(before) { return none }
    if after != before { needed.push(Patch { position, before, after }) }
  }

  needed
}

spec fn letters_before(line_words: [Text], position: Int) -> Int {
  line_words[..position.clamp(0, line_words.size)].sum(word => width(word))
}

// Past a line's last word there's only bare board.
fn word_at(line_words: [Text], position: Int) -> Text { line_words.get(position) else "" }

// The work for each line of a sign. `repainted` has the positions of the lines that the painter
// would rather repaint than patch.
pub fn plan(current: [Line], wanted: [Line], repainted: [Int]) -> List<Work> {
  require wanted.size == current.size
  claim is_plan_for(result, current, wanted)
  claim every i in 0..result.size { (result[i] is :keep) == (current[i].text == wanted[i].text) }

  // A line that could be patched is repainted just when the painter asks.
  claim every i in 0..result.size {
    (result[i] is :repaint(_, _))
      == (least_work(current[i].text, wanted[i].text) is :repaint(_, _)
        or (repainted.has(i) and current[i].text != wanted[i].text))
  }

  List.filled_by(current.size, i => line_work(current[i].text, wanted[i].text, repainted.has(i)))
}

// Whether each line gets the least work that it needs, or else a repaint.
pub fn is_plan_for(work: [Work], current: [Line], wanted: [Line]) -> Bool {
  if work.size != current.size or wanted.size != current.size { return false }
  for i, line in current {
    if work[i] != line_work(line.text, wanted[i].text, work[i] is :repaint(_, _)) { return false }
  }

  true
}

pub fn line_work(before: Str, after: Str, prefers_repaint: Bool) -> Work {
  if prefers_repaint and before != after {
    :repaint(before, after)
  } else {
    least_work(before, after)
  }
}
