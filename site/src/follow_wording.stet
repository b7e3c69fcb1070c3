// Keeps a form from putting old words back, when the wording that it began from has changed.
import editing { Draft }
import ../../share/carry_over
import ../../share/wording { Line, LineText }

// `clashes` has the positions of the lines that the person should look at again.
pub data Carried { lines: List<LineText>, clashes: List<Int> = [] }

pub fn as_typed(lines: [Line]) -> List<LineText> { lines.map(line => line.text) }
pub fn texts(lines: [Line]) -> List<Text> { lines.map(line => Text(line.text)) }

pub fn carried(was: [Line], wanted: [Text], now: [Line]) -> Carried {
  suggested = carry_over.onto(texts(was), wanted, texts(now))
  Carried {
    lines: List.filled_by(now.size, i => LineText.of(suggested[i]) else now[i].text),
    clashes: carry_over.clashes(texts(was), wanted, texts(now)),
  }
}

// Carries what has been typed over to `base` whenever that changes. A draft would follow its own
// value, but treats a list as one part. So make the draft from lines that stay still.
pub view FollowWording(base: [Line], edit typed: Draft<List<LineText>>, first_clashes: [Int] = []) {
  var typed_over: List<Line> = base
  var clashes: List<Int> = first_clashes

  task follow {
    restart on base

    if @typed_over == base { return }
    moved = carried(@typed_over, @typed.map(line => Text(line.text())), base)
    @typed.set(moved.lines)
    @clashes.extend(moved.clashes)
    @typed_over = base
  }

  for i, line in base key i {
    if not @clashes.has(i) { continue }
    <p class="alert warning clash" role="status">
      "Line {i + 1} has been changed to “{line.text}” meanwhile. Check that yours is still right."
    </p>
  }
}
