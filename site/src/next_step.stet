// Says where an alteration stands, and offers what this person can do about it.
import calls { Seen }
import widgets/dialog
import ../../share/pricing { in_cedis }
import ../../share/stage { Stage }
import ../../src/alterations { ShownAlteration }
import ../../src/funds { Funds }
import ../../src/painting
import ../../src/requests
import ../../src/steps { Version }

table standing(now_at: Stage, is_painter: Bool) -> Str {
  :requested | true  => "Check the wording and the price, and send the quote."
  :requested | false => "The painter has your request. We'll email you when the quote is ready."
  :quoted    | true  => "The quote is with the customer. Don't paint until they approve it."
  :quoted    | false => "Your quote is ready. Check the spelling below, and approve it."
  :approved  | true  => "The customer has approved this spelling and price."
  :approved  | false => "You've approved this, so the painter can begin."
  :painting  | true  => "Paint it exactly as it's spelled below."
  :painting  | false => "Your sign is being painted."
  :finished  | _     => "The work is done, and the sign's record has been updated."
  :cancelled | _     => "This was cancelled, and there's nothing to pay."
  :voided    | _     => "The sign has changed since this was asked for, so it's void, and there's nothing to pay."
}

pub view NextStep(shown: ShownAlteration, is_painter: Bool, funds: Funds) {
  live id = shown.version.id
  live decision = calls.deciding_on(shown.version)

  // A painter who has a sign of their own approves its quotes, as any customer does.
  live acts_as_painter = is_painter and not shown.actions.has(:approve)
  var is_cancelling = false

  fn finish() {
    detail =
      "The sign's record gets the new wording, and any other open alteration of it is voided."
    if await dialog.confirm("Is the painting done?", detail: detail, accept: "Yes, it's done") {
      await Server.painting.finish(@decision.seen)
    }
  }

  <div class="card row next-step">
    <p role="status">
      if funds.missing_deposit > 0 {
        "This is approved, but painting waits for the deposit. {in_cedis(funds.missing_deposit)} is missing."
      } else {
        {standing(shown.stage, @acts_as_painter)}
      }
      if funds.owes > 0 { " {in_cedis(funds.owes)} is left to pay." }
    </p>
    for action in shown.actions {
      match action {
        :cancel => <button class="ghost" on.click={@is_cancelling = true}>"Call it off"</button>
        :correct => <a class="button" href="/alterations/{@id}/correct">"Correct the wording"</a>
        :quote if shown.quote is none => <a class="button primary" href="/alterations/{@id}/quote">
          "Prepare the quote"
        </a>
        :quote => <a class="button" href="/alterations/{@id}/quote">"Change the quote"</a>
        :start => <button class="primary" on.click={await Server.painting.start(@decision.seen)}>
          "Start painting"
        </button>
        :put_back => <button
          class="ghost"
          on.click={await Server.painting.put_back(@decision.seen)}
        >
          "Put it back"
        </button>
        :finish => <button class="primary" on.click={await finish()}>"Mark as finished"</button>
        :approve => {}  // Its button is under the spelling.
      }
    }
    if shown.can_ask_again {
      <a class="button primary" href="/signs/{shown.sign_id}/alter/{@id}">"Ask again"</a>
    }
  </div>
  if @is_cancelling {
    <CancelDialog seen={@decision.seen} on.close={@is_cancelling = false}/>
  }
}

view CancelDialog(seen: Seen<Version>, on.close) {
  <dialog.Dialog aria-label="Call off this alteration?" on.close={on.close()}>
    <form
      on.submit={
        await Server.requests.cancel(seen, form)
        on.close()
      }
    >
      <h2>"Call off this alteration?"</h2>
      <label>"Why? (optional)" <textarea name="note"></textarea></label>
      <footer>
        <button type="button" on.click={on.close()}>"Keep it"</button>
        <button class="danger">"Cancel the alteration"</button>
      </footer>
    </form>
  </dialog.Dialog>
}
