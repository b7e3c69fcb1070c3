// Who did what to an alteration, and when.
import locale
import ../../share/pricing { in_cedis }
import ../../share/stage { Stage }
import ../../src/alterations { ShownStep, Taker }

pub view History(steps: [ShownStep]) {
  <ol class="history">
    for i, step in steps key i {
      <li>
        <p><MarkedName of={step.by}/>" {what_happened(step, steps.get(i - 1)?.stage)}"</p>
        <small class="muted">{locale.date_time(step.at)}</small>
        if not step.note.is_empty() { <blockquote>{step.note}</blockquote> }
      </li>
    }
  </ol>
}

// What was said with the last step, for whoever has to take the next.
pub view LatestNote(steps: [ShownStep]) {
  if steps.last() is some(latest) and not latest.note.is_empty() {
    <p class="alert latest-note"><span><MarkedName of={latest.by}/>": “{latest.note}”"</span></p>
  }
}

// The mark is a badge, and comes before the name, so that nothing in a name can pass for it.
pub view MarkedName(of: Taker) {
  match of {
    :customer(name) => {
      <span class="badge hue-1">"Customer"</span>
      " "
      <bdi>{name}</bdi>
    }
    :shop(name) => {
      <span class="badge primary">"For the shop"</span>
      " "
      <bdi>{name}</bdi>
    }
  }
}

fn what_happened(step: ShownStep, previous: Stage?) -> Text {
  total = step.total.map(amount => in_cedis(amount)) else ""
  match step.stage {
    :requested if previous is none => "asked for the change"
    :requested => "sent a correction"
    :quoted => "quoted {total}"
    :approved if previous == :painting => "put the work back"
    :approved => "approved the spelling and {total}"
    :painting => "began painting"
    :finished => "finished the work"
    :cancelled => "cancelled it"
    :voided => "changed the sign, which voided this"
  }
}
