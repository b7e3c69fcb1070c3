// The forms in which a painter enters money. None keeps its typing, or an amount that was left in
// one could come back as if it were still to be entered.
//
// Each has its own decision, so only a change that comes while it's open stops it. An earlier one,
// such as the approval that the painter was waiting for, was on the page when they opened it.
import calls { Seen }
import ../../share/cash { Amount, Method }
import ../../share/pricing { in_cedis }
import ../../src/entries { PageVersion }
import ../../src/money
import ./layout { Field }

pub view CashForm(version: PageVersion, is_refund: Bool = false, on.close) {
  live decision = calls.deciding_on(version)
  live what = if is_refund { "refund" } else { "payment" }

  <form
    class="card"
    data-never-store=""
    on.submit={
      if is_refund {
        await Server.entries.refund(@decision.seen, form)
      } else {
        await Server.entries.pay(@decision.seen, form)
      }
      on.close()
    }
  >
    <h3>"Record a {@what}"</h3>
    <AmountField/>
    <label>
      "In"
      <select name="method">
        for method in Method.all { <option value={method.name}>{method.label}</option> }
      </select>
    </label>
    <Field label="Reference (optional)" name="reference" autocomplete="off"/>
    <footer>
      <button class="primary">"Save the {@what}"</button>
      <button type="button" on.click={on.close()}>"Back"</button>
    </footer>
  </form>
}

pub view MoveForm(version: PageVersion, on.close) {
  live decision = calls.deciding_on(version)
  live destinations = Server.money.destinations(version.alteration.id)

  fn save(to_id: Text?, amount: Amount) {
    to = (@destinations else []).first_where(it => it.id == to_id)
      else fail calls.invalid("Choose the alteration to move it to.")

    // allow(unchecked-edit): The server refuses it if what this form lists is out of date.
    await Server.entries.move(@decision.seen, Seen.of(to.version), amount)
  }

  <form
    class="card"
    data-never-store=""
    on.submit={
      await save(form)
      on.close()
    }
  >
    <h3>"Move spare money"</h3>
    if @destinations is some(destinations) {
      if destinations.is_empty() {
        <p class="empty">"None of this customer's other alterations can take a payment."</p>
      } else {
        <fieldset>
          <legend>"To"</legend>
          for to in destinations {
            <label>
              <input type="radio" name="to_id" value={to.id}/>
              "Alteration {to.number}, with {in_cedis(to.left_to_pay)} left to pay"
            </label>
          }
        </fieldset>
      }
    }
    <AmountField/>
    <footer>
      <button class="primary">"Move it"</button>
      <button type="button" on.click={on.close()}>"Back"</button>
    </footer>
  </form>
}

pub view ReversalForm(version: PageVersion, number: Int, on.close) {
  live decision = calls.deciding_on(version)

  <form
    class="card"
    data-never-store=""
    on.submit={
      await Server.entries.reverse(@decision.seen, number, form)
      on.close()
    }
  >
    <hgroup>
      <h3>"Reverse no. {number}"</h3>
      <p>"This adds an entry that undoes it. The customer sees both, and your reason."</p>
    </hgroup>
    <Field label="Reason" name="reason" autocomplete="off" autofocus/>
    <footer>
      <button class="danger">"Reverse it"</button>
      <button type="button" on.click={on.close()}>"Back"</button>
    </footer>
  </form>
}

view AmountField() {
  <Field label="Amount (GH₵)" name="amount" inputmode="decimal" autocomplete="off" autofocus/>
}
