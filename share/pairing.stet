// Decides which old word's place each new word takes.
import ./wording { width }

// What stands in each old word's place once the line reads `new_words`, with "" where a word is
// painted out. Returns none if the new words can't all find a place.
pub fn pair(old_words: [Text], new_words: [Text]) -> List<Text>? {
  if new_words.size > old_words.size { return none }
  best = best_scores(old_words, new_words)
  if best[0][0] is none { return none }

  // Taking a place whenever that loses nothing puts each new word as early as it can go.
  var placed = List<Text>(), next = 0
  for i, old_word in old_words {
    if next < new_words.size
        and score_if_paired(old_word, new_words[next], best[i + 1][next + 1]) == best[i][next] {
      placed.push(new_words[next])
      next += 1
    } else {
      placed.push("")
    }
  }

  placed
}

// The most letters that can be left untouched, or none if there's no way.
type Score = Int?

// Item [i][j] is the score for putting `new_words[j..]` over `old_words[i..]`.
fn best_scores(old_words: [Text], new_words: [Text]) -> List<List<Score>> {
  no_old_words: List<Score> =
    List.filled_by(new_words.size + 1, j => if j == new_words.size { some(0) } else { none })
  var best = List.filled(old_words.size + 1, no_old_words)
  for i in reverse 0..old_words.size {
    for j in 0..new_words.size {
      paired = score_if_paired(old_words[i], new_words[j], best[i + 1][j + 1])
      best[i][j] = better(paired, best[i + 1][j])
    }
  }

  best
}

fn score_if_paired(old_word: Str, new_word: Str, rest: Score) -> Score {
  untouched = try rest
  if new_word == old_word { return untouched + width(old_word) }
  if width(new_word) <= width(old_word) { untouched } else { none }
}

fn better(one: Score, other: Score) -> Score {
  first = one else return other
  max(first, other else first)
}
