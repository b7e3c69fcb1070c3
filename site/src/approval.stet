// The spelling of each line that changes, and the customer's approval of it.
import calls { Seen }
import ../../share/compare { Work }
import ../../share/pricing { Quote, in_cedis }
import ../../src/alterations { ShownAlteration }
import ../../src/quotes
import ./spelling { Spelling }

pub view ExactSpelling(shown: ShownAlteration, plan: [Work]) {
  <article class="card stack">
    <h2>"The exact spelling"</h2>
    for i, work in plan key i {
      if work is :keep { continue }
      <div class="spelled-line">
        <small class="muted">"Line {i + 1}"</small>
        <Spelling text={shown.wanted[i].text} work={work}/>
      </div>
    }
  </article>
}

// Give this the alteration's version as its key, so that a new quote clears the ticks.
pub view Approval(shown: ShownAlteration, quote: Quote) {
  var ticks = List.filled(quote.plan.size, false)

  // allow(unchecked-edit): A change clears the ticks, so it has to be read.
  live seen = Seen.of(shown.version)
  live is_all_checked = @ticks.count(tick => tick) == quote.plan.count(work => work is not :keep)

  <article class="card stack approval">
    <hgroup>
      <h2>"Check every letter"</h2>
      <p>"We'll paint exactly this. Tick each line once you've read it."</p>
    </hgroup>
    for i, work in quote.plan key i {
      if work is :keep { continue }
      <div class="spelled-line">
        <Spelling text={shown.wanted[i].text} work={work}/>
        <label>
          <input type="checkbox" checked={edit @ticks[i]} data-never-store=""/>
          "Line {i + 1} is right"
        </label>
      </div>
    }
    if quote.deposit > 0 {
      <p class="deposit">
        "Painting begins once a deposit of " <strong>{in_cedis(quote.deposit)}</strong> " is paid."
      </p>
    }
    <button
      class="primary"
      disabled={not @is_all_checked}
      on.click={await Server.quotes.approve(@seen)}
    >
      "Approve for {in_cedis(quote.total())}"
    </button>
  </article>
}
