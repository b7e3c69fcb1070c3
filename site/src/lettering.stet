// Shows a sign's wording with each number reading from left to right, as it was typed.
import ./reading_order { Run, runs }

pub view Wording(text: Str) {
  for i, run in runs(text) key i { <InOrder run={run}>{run.text()}</InOrder> }
}

// `children` draws the run's pieces.
pub view InOrder(run: Run, children: view()) {
  if run.is_number {
    <span class="among-arabic"><bdo dir="ltr">children()</bdo></span>
  } else {
    children()
  }
}
