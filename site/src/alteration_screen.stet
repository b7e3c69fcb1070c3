// One alteration. It's the customer's quote and the painter's work sheet.
import ../../share/compare
import ../../share/pricing { Quote, Rates }
import ../../src/account
import ../../src/alterations { ShownAlteration }
import ../../src/money
import ../../src/prices
import ./alteration_list { StageBadge }
import ./approval { Approval, ExactSpelling }
import ./bill { Bill }
import ./board { CaptionedBoard }
import ./history { History, LatestNote }
import ./layout { Shell }
import ./money_card { MoneyCard }
import ./next_step { NextStep }
import ./other_alterations { OtherAlterations }

view AlterationScreen(id: Text) at "/alterations/{id}" in Shell {
  live shown = await Server.alterations.one(id)
  live money = await Server.money.of_alteration(id)
  live rates = await Server.prices.rates()
  live is_painter = await Server.account.is_painter()
  live is_owner = await Server.account.is_owner()
  live quote = @shown.quote else estimate(@shown, @rates)
  live basis = @shown.basis

  <title>"Alteration {@shown.number}"</title>
  <header>
    <hgroup>
      <h1>"Alteration {@shown.number}"</h1>
      <p>
        if @shown.can_see_sign {
          <a href="/signs/{@shown.sign_id}">{@basis.name}</a>
        } else {
          {@basis.name}
        }
        " · {@shown.customer}"
        if not @basis.place.is_blank() { " · {@basis.place}" }
      </p>
    </hgroup>
    <StageBadge of={@shown.stage} missing_deposit={@money.funds.missing_deposit}/>
  </header>
  <NextStep shown={@shown} is_painter={@is_painter} funds={@money.funds}/>
  if @shown.stage.is_open() {
    <LatestNote steps={@shown.history}/>
    <OtherAlterations sign_id={@shown.sign_id} apart_from={id}/>
  }
  <div class="halves">
    <CaptionedBoard
      id="before"
      caption="Before"
      paint={@basis.paint}
      lines={@basis.lines}
      plan={@quote.plan}
      side={:before}
    />
    <CaptionedBoard
      id="after"
      caption="After"
      paint={@basis.paint}
      lines={@shown.wanted}
      plan={@quote.plan}
      side={:after}
    />
    if @shown.quote is not none {
      <article class="card stack"><h2>"The quote"</h2><Bill quote={@quote}/></article>
    } else if @shown.stage.is_open() {
      <article class="card stack">
        <h2>"Not quoted yet"</h2><Bill quote={@quote} total_label="Estimate"/>
      </article>
    }
    if @shown.actions.has(:approve) {
      <Approval key={@shown.version.steps} shown={@shown} quote={@quote}/>
    } else {
      <ExactSpelling shown={@shown} plan={@quote.plan}/>
    }
  </div>
  <MoneyCard shown={@shown} money={@money} is_painter={@is_painter} is_owner={@is_owner}/>
  <section><h2>"History"</h2><History steps={@shown.history}/></section>
}

fn estimate(shown: ShownAlteration, rates: Rates) -> Quote {
  Quote { plan: compare.plan(shown.basis.lines, shown.wanted, []), rates }
}
