// A line spelled out in tiles, so that it's read letter by letter and not at a glance.
import unicode
import ../../share/compare { Work }
import ../../share/wording { words }

pub view Spelling(text: Str, work: Work) {
  <div class="spelling" role="img" aria-label={if text.is_empty() { "Left blank" } else { text }}>
    if text.is_empty() { <em class="muted">"Left blank"</em> }
    for position, word in words(text) key position {
      if position > 0 { " " }
      <span
        class="word"
        class.fresh={work is :repaint(_, _) or work.patches_word(:after, position)}
      >
        for i, letter in letters_of(word) key i { <span class="tile">{letter}</span> }
      </span>
    }
  </div>
}

fn letters_of(word: Str) -> List<Text> {
  var letters = List<Text>()
  for letter in unicode.graphemes(word) { letters.push(letter) }
  letters
}
