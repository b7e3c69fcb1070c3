// A drawing of a sign.
import ../../share/paint { Paint }
import ../../share/wording { Line }

pub view Board(paint: Paint, lines: [Line]) {
  <div class="board paint-{paint.name}">
    <div class="face">
      for i, line in lines key i {
        <p style.font-size="{letter_size(line.room)}cqw">{line.text}</p>
      }
    </div>
  </div>
}

// A line with room for few characters has large ones. The size is in hundredths of the board's
// width.
fn letter_size(room: Int) -> F64 { 125.0 / F64(max(room, 11)) }
