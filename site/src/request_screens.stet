// Where someone asks for an alteration, or corrects what they asked for.
import calls
import editing { Draft }
import router
import ../../share/paint { Paint }
import ../../share/pricing { Rates }
import ../../share/wording { Line }
import ../../src/account
import ../../src/alterations
import ../../src/prices
import ../../src/requests { Request }
import ../../src/signs { ShownSign }
import ./follow_wording { Carried, FollowWording, as_typed, carried, texts }
import ./layout { Shell }
import ./other_alterations { OtherAlterations }
import ./wording_fields { LineField, Preview }

view AskScreen(id: Text) at "/signs/{id}/alter" in Shell {
  live sign = await Server.signs.one(id)
  live rates = await Server.prices.rates()
  live is_painter = await Server.account.is_painter()

  <AskForm
    key={id}
    sign={@sign}
    start={Carried { lines: as_typed(@sign.lines) }}
    rates={@rates}
    is_painter={@is_painter}
  />
}

// This starts from the changes that a voided or cancelled alteration asked for.
view AskAgainScreen(id: Text, earlier_id: Text) at "/signs/{id}/alter/{earlier_id}" in Shell {
  live sign = await Server.signs.one(id)
  live earlier = await Server.alterations.one(earlier_id)
  live rates = await Server.prices.rates()
  live is_painter = await Server.account.is_painter()
  live start = carried(@earlier.basis.lines, texts(@earlier.wanted), @sign.lines)

  <AskForm key={id} sign={@sign} start={@start} rates={@rates} is_painter={@is_painter}/>
}

view AskForm(sign: ShownSign, start: Carried, rates: Rates, is_painter: Bool) {
  live decision = calls.deciding_on(sign.lines)
  var first_lines = start.lines

  // allow(unchecked-edit): The call takes what was seen, and refuses if that has changed.
  var draft = Draft.of(Request { lines: @first_lines })

  <title>"Change the wording"</title>
  <hgroup><h1>"What should it say?"</h1><p>"{sign.name} · {sign.customer}"</p></hgroup>
  <OtherAlterations sign_id={sign.id}/>
  <form
    edits={edit @draft}
    key={sign.id}
    on.submit={
      added = await Server.requests.ask(sign.id, @decision.seen, form)
      router.push(if is_painter { "/alterations/{added}/quote" } else { "/alterations/{added}" })
    }
  >
    <FollowWording base={sign.lines} typed={edit @draft.lines} first_doubts={start.doubts}/>
    <RequestFields request={edit @draft} paint={sign.paint} current={sign.lines} rates={rates}/>
    <footer>
      <button class="primary">
        if is_painter { "Go on to the quote" } else { "Ask for a quote" }
      </button>
      <button type="button" on.click={router.push("/signs/{sign.id}")}>"Back"</button>
    </footer>
  </form>
}

view CorrectionScreen(id: Text) at "/alterations/{id}/correct" in Shell {
  live shown = await Server.alterations.one(id)
  live rates = await Server.prices.rates()
  live decision = calls.deciding_on(@shown.version)
  var first_lines = as_typed(@shown.wanted)

  // allow(unchecked-edit): The call takes what was seen, and refuses if that has changed.
  var draft = Draft.of(Request { lines: @first_lines })

  <title>"Correct alteration {@shown.number}"</title>
  <hgroup>
    <h1>"Correct alteration {@shown.number}"</h1>
    <p>"The painter will send a new quote for you to approve."</p>
  </hgroup>
  <form
    edits={edit @draft}
    key={id}
    on.submit={
      await Server.requests.correct(@decision.seen, form)
      router.push("/alterations/{id}")
    }
  >
    <FollowWording base={@shown.wanted} typed={edit @draft.lines}/>
    <RequestFields
      request={edit @draft}
      paint={@shown.basis.paint}
      current={@shown.basis.lines}
      rates={@rates}
    />
    <footer>
      <button class="primary">"Send the correction"</button>
      <button type="button" on.click={router.push("/alterations/{id}")}>"Back"</button>
    </footer>
  </form>
}

view RequestFields(edit request: Draft<Request>, paint: Paint, current: [Line], rates: Rates) {
  live typed = @request.lines.map(line => Text(line.text()))

  <div class="halves">
    <div class="stack">
      for i, line in current key i {
        if i < @request.lines.size {
          <LineField position={i} current={line} typed={edit @request.lines[i]}/>
        }
      }
      <div>
        <label>"Note (optional)" <textarea value={edit @request.note}></textarea></label>
      </div>
    </div>
    <Preview paint={paint} current={current} typed={@typed} rates={rates} total_label="Estimate"/>
  </div>
}
