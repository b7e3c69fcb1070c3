// Where someone asks for an alteration, or corrects what they asked for.
import calls
import editing { Draft }
import router
import ../../share/paint { Paint }
import ../../share/pricing { Rates }
import ../../share/wording { Line }
import ../../src/account
import ../../src/alterations
import ../../src/prices
import ../../src/requests { Request }
import ../../src/signs { ShownSign }
import ./follow_wording { Carried, FollowWording, as_typed, carried, texts }
import ./layout { Shell }
import ./other_alterations { OtherAlterations }
import ./wording_fields { LineField, Preview }

view AskScreen(id: Text) at "/signs/{id}/alter" in Shell {
  live sign = await Server.signs.one(id)
  live rates = await Server.prices.rates()
  live is_painter = await Server.account.is_painter()

  <AskForm key={id} sign={@sign} rates={@rates} is_painter={@is_painter}/>
}

// This starts from the changes that a voided or cancelled alteration asked for, unless the sign is
// someone else's.
view AskAgainScreen(id: Text, earlier_id: Text) at "/signs/{id}/alter/{earlier_id}" in Shell {
  live sign = await Server.signs.one(id)
  live earlier = await Server.alterations.one(earlier_id)
  live rates = await Server.prices.rates()
  live is_painter = await Server.account.is_painter()
  live suggested: Carried? = if @earlier.customer_id == @sign.customer_id {
    carried(@earlier.basis.lines, texts(@earlier.wanted), @sign.lines)
  } else {
    none
  }

  <AskForm key={id} sign={@sign} suggested={@suggested} rates={@rates} is_painter={@is_painter}/>
}

view AskForm(sign: ShownSign, rates: Rates, is_painter: Bool, suggested: Carried? = none) {
  live decision = calls.deciding_on(sign.lines)
  live asked_for = calls.deciding_on(sign.customer_id)
  var first_lines = suggested?.lines else as_typed(sign.lines)

  // This is in the form's key, so that Back or a reload doesn't put one customer's typing in a form
  // for the next. It stays still, since a new key would clear the form.
  var first_customer_id = sign.customer_id
  var has_changed_hands = false

  // allow(unchecked-edit): The call takes what was seen, and refuses if that has changed.
  var draft = Draft.of(Request { lines: @first_lines })

  task notice_a_move {
    restart on sign.customer_id

    if sign.customer_id != @first_customer_id { @has_changed_hands = true }
  }

  <title>"Change the wording"</title>
  <hgroup><h1>"What should it say?"</h1><p>"{sign.name} · {sign.customer}"</p></hgroup>
  <OtherAlterations sign_id={sign.id}/>
  <form
    edits={edit @draft}
    key="{sign.id} {@first_customer_id}"
    on.submit={
      added = await Server.requests.ask(sign.id, @decision.seen, @asked_for.seen, form)
      router.push(if is_painter { "/alterations/{added}/quote" } else { "/alterations/{added}" })
    }
  >
    <FollowWording base={sign.lines} typed={edit @draft.lines} suggested={suggested}/>
    <RequestFields request={edit @draft} paint={sign.paint} current={sign.lines} rates={rates}/>
    if @has_changed_hands {
      <p class="alert warning" role="status">
        <span>
          "This sign now belongs to " <bdi>{sign.customer}</bdi> ", so the request will be theirs."
        </span>
      </p>
    }
    <footer>
      <button class="primary">
        if is_painter { "Go on to the quote" } else { "Ask for a quote" }
      </button>
      <button type="button" on.click={router.push("/signs/{sign.id}")}>"Back"</button>
    </footer>
  </form>
}

view CorrectionScreen(id: Text) at "/alterations/{id}/correct" in Shell {
  live shown = await Server.alterations.one(id)
  live rates = await Server.prices.rates()
  live decision = calls.deciding_on(@shown.version)
  var first_lines = as_typed(@shown.wanted)

  // allow(unchecked-edit): The call takes what was seen, and refuses if that has changed.
  var draft = Draft.of(Request { lines: @first_lines })

  <title>"Correct alteration {@shown.number}"</title>
  <hgroup>
    <h1>"Correct alteration {@shown.number}"</h1>
    <p>"The painter will send a new quote for you to approve."</p>
  </hgroup>
  <form
    edits={edit @draft}
    key={id}
    on.submit={
      await Server.requests.correct(@decision.seen, form)
      router.push("/alterations/{id}")
    }
  >
    <FollowWording base={@shown.wanted} typed={edit @draft.lines}/>
    <RequestFields
      request={edit @draft}
      paint={@shown.basis.paint}
      current={@shown.basis.lines}
      rates={@rates}
    />
    <footer>
      <button class="primary">"Send the correction"</button>
      <button type="button" on.click={router.push("/alterations/{id}")}>"Back"</button>
    </footer>
  </form>
}

view RequestFields(edit request: Draft<Request>, paint: Paint, current: [Line], rates: Rates) {
  live typed = @request.lines.map(line => Text(line.text()))

  <div class="halves">
    <div class="stack">
      for i, line in current key i {
        if i < @request.lines.size {
          <LineField position={i} current={line} typed={edit @request.lines[i]}/>
        }
      }
      <div>
        <label>"Note (optional)" <textarea value={edit @request.note}></textarea></label>
      </div>
    </div>
    <Preview paint={paint} current={current} typed={@typed} rates={rates} total_label="Estimate"/>
  </div>
}
