// Shows a sign's wording with each number reading from left to right, as it was typed.
import ./reading_order { Run, runs }

pub view Wording(text: Str) {
  for i, run in runs(text) key i { <InOrder run={run}>{run.text()}</InOrder> }
}

// Set apart, so that an Arabic word can't swap the two ends of an arrow, or turn a list round.
pub view SetApart(text: Str) { <bdi dir="ltr"><Wording text={text}/></bdi> }

pub const between_lines = " / "

// Several of a sign's lines, as a list shows them.
pub view InOneRow(lines: [Text]) {
  for i, line in lines key i {
    if i > 0 { {between_lines} }
    <SetApart text={line}/>
  }
}

// For a line whose words and gaps are each drawn in their own way. `word` is given the word's
// position, and as much of its text as is in one run. `gap` is given the word that was dropped.
pub view WordByWord(line: [Run], word: view(Int, Text), gap: view(Text) = view(_dropped) {}) {
  for i, run in line key i {
    <InOrder run={run}>
      for j, piece in run.pieces key j {
        match piece.part {
          :word(position) => word(position, piece.text)
          :space => " "
          :gap => gap(piece.text)
        }
      }
    </InOrder>
  }
}

// `children` draws the run's pieces.
view InOrder(run: Run, children: view()) {
  if run.stands_as is some(direction) {
    <span class="as-{direction.name}"><bdo dir="ltr">children()</bdo></span>
  } else {
    children()
  }
}
