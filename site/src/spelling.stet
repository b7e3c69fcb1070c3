// A line spelled out in tiles, so that it's read letter by letter and not at a glance.
import unicode
import ../../share/compare { Work }
import ./lettering { InOrder, Word }
import ./reading_order { runs }

pub view Spelling(text: Str, work: Work) {
  live gaps = work.gaps()

  // A gap has no tile, but is among the runs so that the words go in the drawing's order.
  <div class="spelling" role="img" aria-label={if text.is_empty() { "Left blank" } else { text }}>
    if text.is_empty() { <em class="muted">"Left blank"</em> }
    for i, run in runs(text, gaps: @gaps) key i {
      <InOrder run={run}>
        for j, piece in run.pieces key j {
          match piece.place {
            :word(position) => <Tiles
              word={piece.text}
              is_fresh={work is :repaint(_, _) or work.patches_word(:after, position)}
            />
            :space => " "
            :gap => {}
          }
        }
      </InOrder>
    }
  </div>
  if not @gaps.is_empty() {
    <p class="gaps">
      "Leaves a gap in place of "
      for i, gap in @gaps key i {
        if i > 0 { ", " }
        <Word text={gap.before}/>
      }
      "."
    </p>
  }
}

view Tiles(word: Str, is_fresh: Bool) {
  <span class="word" class.fresh={is_fresh}>
    for i, letter in letters_of(word) key i { <span class="tile">{letter}</span> }
  </span>
}

fn letters_of(word: Str) -> List<Text> {
  var letters = List<Text>()
  for letter in unicode.graphemes(word) { letters.push(letter) }
  letters
}
