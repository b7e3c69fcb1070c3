// A drawing of a sign.
import ../../share/compare { Work }
import ../../share/paint { Paint }
import ../../share/wording { Line, words }

// With a `plan`, this marks the words to patch and the lines to repaint.
pub view Board(paint: Paint, lines: [Line], plan: [Work] = []) {
  <div class="board paint-{paint.name}">
    <div class="face">
      for i, line in lines key i {
        <PaintedLine line={line} work={plan.get(i) else :keep}/>
      }
    </div>
  </div>
}

view PaintedLine(line: Line, work: Work) {
  <p style.font-size="{letter_size(line.room)}cqw" class.repainted={work is :repaint(_, _)}>
    for position, word in words(line.text) key position {
      if position > 0 { " " }
      if work.patches_word(position) { <mark>{word}</mark> } else { {word} }
    }
  </p>
}

pub view CaptionedBoard(caption: Str, paint: Paint, lines: [Line], plan: [Work], ...figure) {
  <figure ...>
    <figcaption>{caption}</figcaption>
    <Board paint={paint} lines={lines} plan={plan}/>
  </figure>
}

// A line with room for few characters has large ones. The size is in hundredths of the board's
// width.
fn letter_size(room: Int) -> F64 { 125.0 / F64(max(room, 11)) }
