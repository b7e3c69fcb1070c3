// Moves a change that was asked of a sign's old wording onto its new wording. The result is only
// a suggestion, which the person reads before they send it.
import ./wording { words }

// `was` is what the sign said, `wanted` is what was asked of it, and `now` is what it says today.
pub fn onto(was: [Text], wanted: [Text], now: [Text]) -> List<Text> {
  // If a line has been added to the record or taken from it, there's no telling which is which.
  if was.size != now.size or wanted.size != now.size { return now }
  List.filled_by(now.size, i => onto_line(was[i], wanted[i], now[i]))
}

fn onto_line(was: Str, wanted: Str, now: Str) -> Text {
  (old_words, wanted_words, new_words) = (words(was), words(wanted), words(now))
  if wanted_words == old_words { return now }
  if old_words.size != wanted_words.size or old_words.size != new_words.size { return wanted }

  var merged = new_words
  for i, word in wanted_words {
    if word != old_words[i] { merged[i] = word }
  }

  merged.join(" ")
}
