// Decides which old word's place each new word takes.
import ./price_rule { goes_early, is_way, most_untouched, untouched_letters }
import ./wording { width }

// What stands in each old word's place once the line reads `new_words`, with "" where a word is
// painted out. Returns none if the new words can't all find a place.
pub fn pair(old_words: [Text], new_words: [Text]) -> List<Text>? {
  proved require every word in new_words { not word.is_empty() }
  spec most = most_untouched(old_words, new_words, 0, 0)
  claim (result is none) == (most < 0)
  claim if result is some(placed) {
    is_way(old_words, new_words, placed)
      and untouched_letters(old_words, placed, old_words.size) == most
      and goes_early(old_words, new_words, placed, old_words.size)
  }

  proof price_rule.too_many_words(old_words, new_words, 0, 0)
  if new_words.size > old_words.size { return none }
  best = best_scores(old_words, new_words)
  if best[0][0] is none { return none }

  // Taking a place whenever that loses nothing puts each new word as early as it can go.
  var placed = List<Text>(), next = 0
  for i, old_word in old_words {
    invariant placed.size == i and 0 <= next <= new_words.size
    invariant placed.filter(word => not word.is_empty()) == new_words[..next]
    invariant every k in 0..i { width(placed[k]) <= width(old_words[k]) }
    invariant goes_early(old_words, new_words, placed, i)
    invariant most_untouched(old_words, new_words, i, next) >= 0
    invariant untouched_letters(old_words, placed, i)
        + most_untouched(old_words, new_words, i, next)
      == most

    if next < new_words.size
        and score_if_paired(old_word, new_words[next], best[i + 1][next + 1]) == best[i][next] {
      placed.push(new_words[next])
      next += 1
    } else {
      placed.push("")
    }
  }

  placed
}

// The most letters that can be left untouched, or none if there's no way.
type Score = Int?

// Item [i][j] is the score for putting `new_words[j..]` over `old_words[i..]`.
fn best_scores(old_words: [Text], new_words: [Text]) -> List<List<Score>> {
  claim result.size == old_words.size + 1
  claim every i in 0..=old_words.size { has_scores(result[i], old_words, new_words, i) }

  no_old_words: List<Score> =
    List.filled_by(new_words.size + 1, j => if j == new_words.size { some(0) } else { none })
  var best = List.filled(old_words.size + 1, no_old_words)
  for i in reverse 0..old_words.size {
    invariant best.size == old_words.size + 1
    invariant every k in i..=old_words.size { has_scores(best[k], old_words, new_words, k) }

    best[i] = scores_from(old_words[i], new_words, best[i + 1])
  }

  best
}

// The scores with one more old word in front of those that `later` is for.
fn scores_from(old_word: Str, new_words: [Text], later: [Score]) -> List<Score> {
  List.filled_by(new_words.size + 1, j => {
    new_word = new_words.get(j) else return some(0)
    better(score_if_paired(old_word, new_word, later[j + 1]), later[j])
  })
}

spec fn has_scores(row: [Score], old_words: [Text], new_words: [Text], i: Int) -> Bool {
  row.size == new_words.size + 1
    and every j in 0..row.size { is_score(row[j], most_untouched(old_words, new_words, i, j)) }
}

spec fn is_score(score: Score, most: Int) -> Bool {
  if score is some(letters) { letters == most and most >= 0 } else { most < 0 }
}

fn score_if_paired(old_word: Str, new_word: Str, rest: Score) -> Score {
  untouched = try rest
  if new_word == old_word { return untouched + width(old_word) }
  if width(new_word) <= width(old_word) { untouched } else { none }
}

fn better(one: Score, other: Score) -> Score {
  first = one else return other
  max(first, other else first)
}
