// Shows a sign's wording with each number reading from left to right, as it was typed.
import ./reading_order { Run, runs }

pub view Wording(text: Str) {
  for i, run in runs(text) key i { <InOrder run={run}>{run.text()}</InOrder> }
}

// Set apart, so that an Arabic word can't swap the two ends of an arrow, or turn a list round.
pub view Word(text: Str) { <bdi dir="ltr"><Wording text={text}/></bdi> }

// `children` draws the run's pieces.
pub view InOrder(run: Run, children: view()) {
  if run.setting is :free {
    children()
  } else {
    <span class="among-{run.setting.name}"><bdo dir="ltr">children()</bdo></span>
  }
}
