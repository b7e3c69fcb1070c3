// Where someone asks for an alteration, or corrects what they asked for.
import calls
import editing { Draft }
import router
import ../../share/paint { Paint }
import ../../share/pricing { Rates }
import ../../share/wording { Line, LineText }
import ../../src/account
import ../../src/alterations
import ../../src/prices
import ../../src/requests { Request }
import ../../src/signs { ShownSign }
import ./ask_again { FollowSuggestion }
import ./follow_wording { Carried, FollowWording, Followed, in_fields }
import ./layout { Shell }
import ./other_alterations { OtherAlterations }
import ./wording_fields { LineField, Preview }

view AskScreen(id: Text) at "/signs/{id}/alter" in Shell {
  live sign = await Server.signs.one(id)
  live rates = await Server.prices.rates()
  live is_painter = await Server.account.is_painter()

  <AskForm key={id} sign={@sign} rates={@rates} is_painter={@is_painter}/>
}

// This starts from the changes that a voided or cancelled alteration asked for.
view AskAgainScreen(id: Text, earlier_id: Text) at "/signs/{id}/alter/{earlier_id}" in Shell {
  live sign = await Server.signs.one(id)
  live earlier = await Server.alterations.one(earlier_id)
  live rates = await Server.prices.rates()
  live is_painter = await Server.account.is_painter()
  live suggested = ask_again.suggestion(@earlier, @sign)

  <AskForm key={id} sign={@sign} suggested={@suggested} rates={@rates} is_painter={@is_painter}/>
}

view AskForm(sign: ShownSign, rates: Rates, is_painter: Bool, suggested: Carried? = none) {
  live decision = calls.deciding_on(sign.lines)
  live customer = followed_customer(sign.customer_id)
  var followed = ask_again.filled_in(sign.lines, suggested)

  // allow(unchecked-edit): The call takes what was seen, and refuses if that has changed.
  var draft = Draft.of(request_of(@followed.first_lines))

  <title>"Change the wording"</title>
  <hgroup><h1>"What should it say?"</h1><p>"{sign.name} · {sign.customer}"</p></hgroup>
  <OtherAlterations sign_id={sign.id}/>
  <form
    edits={edit @draft}
    key="{sign.id} {@customer.first_id}"
    on.submit={
      added = await Server.requests.ask(sign.id, @decision.seen, @customer.seen, form)
      router.push(if is_painter { "/alterations/{added}/quote" } else { "/alterations/{added}" })
    }
  >
    <FollowSuggestion
      suggested={suggested}
      latest={sign.lines}
      followed={edit @followed}
      typed={edit @draft.lines}
    />
    <RequestFields request={edit @draft} paint={sign.paint} current={sign.lines} rates={rates}/>
    if @customer.has_changed {
      <p class="alert warning" role="status">
        <span>
          "This sign now belongs to " <bdi>{sign.customer}</bdi> ", so the request will be theirs."
        </span>
      </p>
    }
    <footer>
      <button class="primary">
        if is_painter { "Go on to the quote" } else { "Ask for a quote" }
      </button>
      <button type="button" on.click={router.push("/signs/{sign.id}")}>"Back"</button>
    </footer>
  </form>
}

// Whose sign a request is for, while its form is open.
helper followed_customer(id: Text) {
  live decision = calls.deciding_on(id)
  pub live seen = @decision.seen

  // This is for the form's key, so that Back or a reload doesn't put one customer's typing in a
  // form for the next. It stays still, since a new key would clear the form.
  pub var first_id = id

  // This stays true if the sign is moved back, since that stops a press too.
  pub var has_changed = false

  task notice_a_move {
    restart on id

    if id != @first_id { @has_changed = true }
  }
}

view CorrectionScreen(id: Text) at "/alterations/{id}/correct" in Shell {
  live shown = await Server.alterations.one(id)
  live rates = await Server.prices.rates()
  live decision = calls.deciding_on(@shown.version)
  var followed = Followed(@shown.wanted)

  // allow(unchecked-edit): The call takes what was seen, and refuses if that has changed.
  var draft = Draft.of(request_of(@followed.first_lines))

  <title>"Correct alteration {@shown.number}"</title>
  <hgroup>
    <h1>"Correct alteration {@shown.number}"</h1>
    <p>"The painter will send a new quote for you to approve."</p>
  </hgroup>
  <form
    edits={edit @draft}
    key={id}
    on.submit={
      await Server.requests.correct(@decision.seen, form)
      router.push("/alterations/{id}")
    }
  >
    <FollowWording latest={@shown.wanted} followed={edit @followed} typed={edit @draft.lines}/>
    <RequestFields
      request={edit @draft}
      paint={@shown.basis.paint}
      current={@shown.basis.lines}
      rates={@rates}
    />
    <footer>
      <button class="primary">"Send the correction"</button>
      <button type="button" on.click={router.push("/alterations/{id}")}>"Back"</button>
    </footer>
  </form>
}

// If this is written inside `Draft.of`, Stet 56 warns that its JavaScript failed its own check.
fn request_of(lines: [LineText]) -> Request { Request { lines } }

view RequestFields(edit request: Draft<Request>, paint: Paint, current: [Line], rates: Rates) {
  live typed = in_fields(@request.lines)

  <div class="halves">
    <div class="stack">
      for i, line in current key i {
        if i < @request.lines.size {
          <LineField position={i} current={line} typed={edit @request.lines[i]}/>
        }
      }
      <div>
        <label>"Note (optional)" <textarea value={edit @request.note}></textarea></label>
      </div>
    </div>
    <Preview paint={paint} current={current} typed={@typed} rates={rates} total_label="Estimate"/>
  </div>
}
