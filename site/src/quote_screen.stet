// Where a painter adjusts the work and the price, and sends the quote.
import calls
import editing { Draft }
import router
import ../../share/pricing { Rates }
import ../../share/wording { LineText }
import ../../src/alterations { ShownAlteration }
import ../../src/prices
import ../../src/quotes { Choices, Offer }
import ./follow_wording { FollowWording, Followed, in_fields }
import ./history { LatestNote, MarkedName }
import ./layout { Field, Shell }
import ./wording_fields { LineField, Preview }

view QuoteScreen(id: Text) at "/alterations/{id}/quote" in Shell {
  live shown = await Server.alterations.one(id)
  live choices = await Server.quotes.last_choices(id)
  live rates = await Server.prices.rates()
  live decision = calls.deciding_on(@shown.version)
  live priced_at = calls.deciding_on(@rates)
  var followed = Followed(@shown.wanted)

  // allow(unchecked-edit): The call takes the version that was seen.
  var draft = Draft.of(offer_of(@followed.first_lines, @choices))

  <title>"Quote alteration {@shown.number}"</title>
  <hgroup>
    <h1>"Quote alteration {@shown.number}"</h1>
    <p>"{@shown.basis.name} · {@shown.customer}"</p>
  </hgroup>
  if @shown.stage is :approved {
    <p class="alert warning">
      <span>
        <MarkedName of={:customer(@shown.customer)}/>
        " has approved the last quote, and would have to approve this one."
      </span>
    </p>
  }
  <LatestNote steps={@shown.history}/>
  <form
    edits={edit @draft}
    key={id}
    on.submit={
      await Server.quotes.send(@decision.seen, @priced_at.seen, form)
      router.push("/alterations/{id}")
    }
  >
    <FollowWording latest={@shown.wanted} followed={edit @followed} typed={edit @draft.lines}/>
    <OfferFields offer={edit @draft} shown={@shown} rates={@rates}/>
    <footer>
      <button class="primary">"Send the quote"</button>
      <button type="button" on.click={router.push("/alterations/{id}")}>"Back"</button>
    </footer>
  </form>
}

fn offer_of(lines: [LineText], choices: Choices) -> Offer {
  Choices { repainted, adjustment, reason, deposit } = choices
  Offer { lines, repainted, adjustment, reason, deposit }
}

view OfferFields(edit offer: Draft<Offer>, shown: ShownAlteration, rates: Rates) {
  live repainted = @offer.repainted.value() else []

  <div class="halves">
    <div class="stack">
      for i, line in shown.basis.lines key i {
        <LineField
          position={i}
          current={line}
          typed={edit @offer.lines[i]}
          prefers_repaint={@repainted.has(i)}
        >
          <label>
            <input
              type="checkbox"
              aria-label="Repaint instead, on line {i + 1}"
              value={i}
              checked={edit @offer.repainted}
            />
            "Repaint instead"
          </label>
        </LineField>
      }
      <div class="columns" style.--column-width="11rem">
        <Field
          label="Extra or discount (GH₵)"
          placeholder="15, or -5"
          value={edit @offer.adjustment}
        />
        <Field label="What it's for" placeholder="Transport" value={edit @offer.reason}/>
      </div>
      <Field
        label="Deposit (GH₵)"
        placeholder="None"
        inputmode="decimal"
        value={edit @offer.deposit}
      />
      <div>
        <label>"Note (optional)" <textarea value={edit @offer.note}></textarea></label>
      </div>
    </div>
    <Preview
      paint={shown.basis.paint}
      current={shown.basis.lines}
      typed={in_fields(@offer.lines)}
      rates={rates}
      total_label="Total"
      repainted={@repainted}
      adjustment={@offer.adjustment.value() else 0}
      reason={@offer.reason.value() else ""}
      deposit={@offer.deposit.value() else 0}
    />
  </div>
}
