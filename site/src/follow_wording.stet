// Keeps a form for new wording from putting old words back, when someone else changes the wording.
// To be safe, such a form does all of this:
//
//     live decision = calls.deciding_on(@shown.version)   // which its call is given
//     var followed = Followed(@shown.wanted)
//     var draft = Draft.of(request_of(@followed.first_lines))
//
//     <form edits={edit @draft} key={id} …>
//       <FollowWording latest={@shown.wanted} followed={edit @followed} typed={edit @draft.lines}/>
//
// `latest` has to come from the same reply as the decision. Another reply may be older, and the
// server would then take its old words for the person's own.
import editing { Draft }
import ../../share/carry_over
import ../../share/wording { Line, LineText, texts, tidy }
import ./lettering { Wording }

pub data Followed {
  // What the draft is made from. These stay still, because a draft would follow them by itself,
  // and it treats a list as one part, so that typing on one line would keep every old line.
  first_lines: List<LineText>,
  typed_over: List<Line>,  // the wording that the fields are a change to
  doubts: Doubts = Doubts {},
}

pub fn Followed.new(latest: [Line]) -> Followed {
  Followed { first_lines: latest.map(line => line.text), typed_over: latest }
}

// What the person should look at again. `clashes` has positions, and `left_over` has their words.
pub data Doubts { clashes: List<Int> = [], left_over: List<Text> = [] }

pub data Carried { lines: List<LineText>, doubts: Doubts }

pub fn carried(was: [Line], wanted: [Text], now: [Line]) -> Carried {
  (before, after) = (texts(was), texts(now))
  merged = carry_over.onto(before, wanted, after)
  Carried {
    lines: List.filled_by(now.size, i => LineText.of(merged[i]) else now[i].text),
    doubts: Doubts {
      clashes: carry_over.clashes(before, wanted, after),
      left_over: carry_over.left_over(before, wanted, after),
    },
  }
}

// What the fields hold, whether or not it would fit.
pub fn in_fields(typed: Draft<List<LineText>>) -> List<Text> {
  typed.map(line => Text(line.text()))
}

// Carries what has been typed over to `latest` whenever that changes, and shows the doubts.
pub view FollowWording(latest: [Line], edit followed: Followed, edit typed: Draft<List<LineText>>) {
  task follow {
    restart on latest

    if @followed.typed_over == latest { return }
    moved = carried(@followed.typed_over, in_fields(@typed), latest)
    @typed.set(moved.lines)
    @followed.doubts.clashes.extend(moved.doubts.clashes)
    @followed.doubts.left_over.extend(moved.doubts.left_over)
    @followed.typed_over = latest
  }

  for i, line in latest key i {
    if not @followed.doubts.clashes.has(i) { continue }
    <p class="alert warning clash" role="status">
      <span>
        "Line {i + 1} has been changed to “"
        <Wording text={line.text}/>
        "” meanwhile. Check that yours is still right."
      </span>
    </p>
  }
  for i, line in @followed.doubts.left_over key i {
    <p class="alert warning left-over" role="status">
      <span>
        "The sign's lines have changed. "
        if line.is_blank() {
          "You had cleared a line, so clear that again."
        } else {
          "You had “" <Wording text={tidy(line)}/> "”, so type that where it belongs."
        }
      </span>
    </p>
  }
}
