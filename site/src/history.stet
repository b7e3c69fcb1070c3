// Who did what to an alteration, and when.
import locale
import ../../share/pricing { in_cedis }
import ../../share/stage { Stage }
import ../../src/alterations { ShownStep }

pub view History(steps: [ShownStep]) {
  <ol class="history">
    for i, step in steps key i {
      <li>
        <p>"{step.by_name} {what_happened(step, steps.get(i - 1)?.stage)}"</p>
        <small class="muted">{locale.date_time(step.at)}</small>
        if not step.note.is_empty() { <blockquote>{step.note}</blockquote> }
      </li>
    }
  </ol>
}

// What was said with the last step, for whoever has to take the next.
pub view LatestNote(steps: [ShownStep]) {
  if steps.last() is some(latest) and not latest.note.is_empty() {
    <p class="alert latest-note">"{latest.by_name}: “{latest.note}”"</p>
  }
}

fn what_happened(step: ShownStep, previous: Stage?) -> Text {
  total = step.total.map(amount => in_cedis(amount)) else ""
  match step.stage {
    :requested if previous is none => "asked for the change"
    :requested => "sent a correction"
    :quoted => "quoted {total}"
    :approved if previous == :painting => "put the work back"
    :approved => "approved the spelling and {total}"
    :painting => "began painting"
    :finished => "finished the work"
    :cancelled => "cancelled it"
    :voided => "changed the sign, which voided this"
  }
}
