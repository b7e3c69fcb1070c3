// The work that a quote covers, line by line, and what it comes to.
import ../../share/compare { Patch, Work }
import ../../share/pricing { Quote, Rates, in_cedis, letters_covered, letters_painted }
import ./lettering { SetApart }

pub view Bill(quote: Quote, total_label: Str = "Total") {
  <ul class="list bill">
    for i, work in quote.plan key i {
      if work is not :keep {
        <BilledLine number={i + 1} work={work} rates={quote.rates}/>
      }
    }
    if quote.adjustment != 0 {
      <li><div>{quote.reason}</div><span class="amount">{in_cedis(quote.adjustment)}</span></li>
    }
    <li class="total">
      <div>{total_label}</div><span class="amount">{in_cedis(quote.total())}</span>
    </li>
    if quote.deposit > 0 {
      <li class="deposit">
        <div>"Deposit, before painting begins"</div>
        <span class="amount">{in_cedis(quote.deposit)}</span>
      </li>
    }
  </ul>
  <small class="muted rates">
    "{in_cedis(quote.rates.paint)} to paint a letter, and {in_cedis(quote.rates.cover)} to paint one out."
  </small>
}

view BilledLine(number: Int, work: Work, rates: Rates) {
  <li>
    <div>
      <p>"Line {number}: " <strong><Description work={work}/></strong></p>
      <small>{letter_counts(work)}</small>
    </div>
    <span class="amount">{in_cedis(pricing.price(work, rates))}</span>
  </li>
}

pub fn letter_counts(work: Work) -> Text {
  "{letters_painted(work).with_noun("letter", "letters")} to paint, {letters_covered(work)} to paint out"
}

view Description(work: Work) {
  match work {
    :keep => "No change"
    :patch(patches) => for i, patch in patches key i {
      if i > 0 { " " }
      <BilledPatch patch={patch} previous={patches.get(i - 1)} is_last={i == patches.size - 1}/>
    }
    :repaint(_, _) => "Repaint the whole line"
  }
}

// A patch goes on to the next line whole, and takes its verb along if there's room for both.
view BilledPatch(patch: Patch, previous: Patch?, is_last: Bool) {
  live follows_a_patch = previous is some(earlier) and not earlier.after.is_empty()

  <span class="unbroken">
    if patch.after.is_empty() { "Paint out " } else if not @follows_a_patch { "Patch " }
    <span class="unbroken">
      <SetApart text={patch.before}/>
      if not patch.after.is_empty() {
        " → "
        <SetApart text={patch.after}/>
      }
      if not is_last { "," }
    </span>
  </span>
}
