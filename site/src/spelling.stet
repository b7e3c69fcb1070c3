// A line spelled out in tiles, so that it's read letter by letter and not at a glance.
import ../../share/compare { Work }
import ../../share/wording { letters_of }
import ./lettering { SetApart, WordByWord }
import ./reading_order { runs }

pub view Spelling(text: Str, work: Work) {
  live gaps = work.gaps()

  // A gap has no tile, but is among the runs so that the words go in the drawing's order.
  <div class="spelling" role="img" aria-label={if text.is_empty() { "Left blank" } else { text }}>
    if text.is_empty() { <em class="muted">"Left blank"</em> }
    <WordByWord line={runs(text, gaps: @gaps)}>
      view word(position, letters) {
        <Tiles
          word={letters}
          is_fresh={work is :repaint(_, _) or work.patches_word(:after, position)}
        />
      }
    </WordByWord>
  </div>
  if not @gaps.is_empty() {
    <p class="gaps">
      "Leaves a gap in place of "
      for i, gap in @gaps key i {
        if i > 0 { ", " }
        <SetApart text={gap.before}/>
      }
      "."
    </p>
  }
}

view Tiles(word: Str, is_fresh: Bool) {
  <span class="word" class.fresh={is_fresh}>
    for i, letter in letters_of(word) key i { <span class="tile">{letter}</span> }
  </span>
}
