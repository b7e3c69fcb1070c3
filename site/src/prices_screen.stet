// The price list, with an example of each kind of work. An owner changes the rates here.
import editing { Draft }
import widgets/toasts
import ../../share/compare
import ../../share/pricing { Rates, in_cedis }
import ../../share/wording { Line }
import ../../src/account
import ../../src/prices
import ./bill { letter_counts }
import ./board { Board }
import ./layout { Field, Shell }

view PricesScreen() at "/prices" in Shell {
  live rates = await Server.prices.rates()
  live is_owner = await Server.account.is_owner()

  <title>"Prices"</title>
  <hgroup><h1>"Prices"</h1><p>"You pay by the letter, and spaces are free."</p></hgroup>
  <dl class="stats">
    <div><dt>"Each new letter"</dt><dd>{in_cedis(@rates.paint)}</dd></div>
    <div><dt>"Each old letter painted out"</dt><dd>{in_cedis(@rates.cover)}</dd></div>
  </dl>
  <div class="halves">
    <Example title="Patching a word" after={Line { text: "WAAKYE ₵9", room: 11 }} rates={@rates}>
      "If the new word is no longer than the old one, we paint over just that word."
    </Example>
    <Example title="Repainting a line" after={Line { text: "WAAKYE ₵10", room: 11 }} rates={@rates}>
      "A longer word or an extra one needs the whole line done again, and has to fit."
    </Example>
    if @is_owner { <RatesForm rates={@rates}/> }
  </div>
}

view Example(title: Str, after: Line, rates: Rates, children: view()) {
  live before = Line { text: "WAAKYE ₵8", room: 11 }
  live work = compare.least_work(@before.text, after.text)

  <article class="card stack example">
    <h2>{title}</h2>
    <p>children()</p>
    <div class="pair">
      <Board paint={:green} lines={[@before]} plan={[@work]} side={:before}/>
      <Board paint={:green} lines={[after]} plan={[@work]}/>
    </div>
    <p class="row">
      <span class="muted">{letter_counts(@work)}</span>
      <strong class="end">{in_cedis(pricing.price(@work, rates))}</strong>
    </p>
  </article>
}

view RatesForm(rates: Rates) {
  var draft = Draft.of(rates)

  <form
    class="card"
    edits={edit @draft}
    key={1}
    on.submit={
      await Server.prices.set_rates(form)
      toasts.show("The prices have been changed.", kind: :success)
    }
  >
    <hgroup>
      <h2>"Change the prices"</h2><p>"Quotes that have been sent stay as they are."</p>
    </hgroup>
    <Field label="To paint a letter (GH₵)" inputmode="decimal" value={edit @draft.paint}/>
    <Field label="To paint one out (GH₵)" inputmode="decimal" value={edit @draft.cover}/>
    <button class="primary">"Save the prices"</button>
  </form>
}
