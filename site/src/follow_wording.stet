// Keeps a form from putting old words back, when the wording that it began from has changed.
import editing { Draft }
import ../../share/carry_over
import ../../share/wording { Line, LineText, tidy }
import ./lettering { Wording }

pub data Carried { lines: List<LineText>, doubts: Doubts = Doubts {} }

// What the person should look at again. `clashes` has positions, and `left_over` has their words.
pub data Doubts { clashes: List<Int> = [], left_over: List<Text> = [] }

pub fn as_typed(lines: [Line]) -> List<LineText> { lines.map(line => line.text) }
pub fn texts(lines: [Line]) -> List<Text> { lines.map(line => Text(line.text)) }

pub fn carried(was: [Line], wanted: [Text], now: [Line]) -> Carried {
  suggested = carry_over.onto(texts(was), wanted, texts(now))
  Carried {
    lines: List.filled_by(now.size, i => LineText.of(suggested[i]) else now[i].text),
    doubts: Doubts {
      clashes: carry_over.clashes(texts(was), wanted, texts(now)),
      left_over: carry_over.left_over(texts(was), wanted, texts(now)),
    },
  }
}

// Carries what has been typed over to `base` whenever that changes. A draft would follow its own
// value, but treats a list as one part. So make the draft from lines that stay still. Take them
// from the same reply as `base`, since any way in which they differ from it counts as typing.
//
// If the draft begins with `suggested` lines, and that becomes none, they're taken out again.
pub view FollowWording(
  base: [Line],
  edit typed: Draft<List<LineText>>,
  suggested: Carried? = none,
) {
  var typed_over: List<Line> = base
  var last_suggested = suggested
  var doubts = suggested?.doubts else Doubts {}

  fn take_out(withdrawn: Carried) {
    for i, line in withdrawn.lines {
      if @typed[i].text() != line { continue }
      @typed[i].set(@typed_over[i].text)
      @doubts.clashes.retain(clash => clash != i)
    }

    @doubts.left_over.retain(line => not withdrawn.doubts.left_over.has(line))
  }

  task follow {
    restart on base, suggested

    if suggested is none and @last_suggested is some(withdrawn) { take_out(copy withdrawn) }
    @last_suggested = suggested
    if @typed_over == base { return }
    moved = carried(@typed_over, @typed.map(line => Text(line.text())), base)
    @typed.set(moved.lines)
    @doubts.clashes.extend(moved.doubts.clashes)
    @doubts.left_over.extend(moved.doubts.left_over)
    @typed_over = base
  }

  for i, line in base key i {
    if not @doubts.clashes.has(i) { continue }
    <p class="alert warning clash" role="status">
      <span>
        "Line {i + 1} has been changed to “"
        <Wording text={line.text}/>
        "” meanwhile. Check that yours is still right."
      </span>
    </p>
  }
  for i, line in @doubts.left_over key i {
    <p class="alert warning left-over" role="status">
      <span>
        "The sign's lines have changed. "
        if line.is_blank() {
          "You had cleared a line, so clear that again."
        } else {
          "You had “" <Wording text={tidy(line)}/> "”, so type that where it belongs."
        }
      </span>
    </p>
  }
}
