// A drawing of a sign.
import ../../share/compare { Side, Work }
import ../../share/paint { Paint }
import ../../share/wording { Line, width }
import ./lettering { WordByWord }
import ./reading_order { runs }

// With a `plan`, this marks the words to patch, the lines to repaint and the gaps that are left.
// `side` says whether `lines` are the old wording or the new.
pub view Board(paint: Paint, lines: [Line], plan: [Work] = [], side: Side = :after) {
  <div class="board paint-{paint.name}">
    <div class="face">
      for i, line in lines key i {
        <PaintedLine line={line} work={plan.get(i) else :keep} side={side}/>
      }
    </div>
  </div>
}

view PaintedLine(line: Line, work: Work, side: Side) {
  live in_order = runs(line.text, gaps: if side is :after { work.gaps() } else { [] })
  live size = letter_size(@in_order.map(run => run.text()).join(""), line.room)

  <p style.font-size="{@size}cqw" class.repainted={work is :repaint(_, _)}>
    <WordByWord line={@in_order}>
      view word(position, text) {
        if work.patches_word(side, position) { <mark>{text}</mark> } else { "{text}" }
      }
      view gap(dropped) {
        <span class="gap" role="img" aria-label="A gap" data-word={dropped}></span>
      }
    </WordByWord>
  </p>
}

pub view CaptionedBoard(
  caption: Str,
  paint: Paint,
  lines: [Line],
  plan: [Work],
  side: Side,
  ...figure,
) {
  <figure ...>
    <figcaption>{caption}</figcaption>
    <Board paint={paint} lines={lines} plan={plan} side={side}/>
  </figure>
}

// A line with room for few characters has large ones. A line that's nearly full is drawn a little
// smaller, so that wide capitals don't wrap. The size is in hundredths of the board's width.
fn letter_size(text: Str, room: Int) -> F64 {
  widest_letters = text.bytes.count(letter => letter is 'M' | 'W')
  needed = F64(width(text)) * 1.05 + F64(widest_letters) * 0.3
  125.0 / max(F64(max(room, 11)), needed)
}
