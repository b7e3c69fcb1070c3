// An alteration's money and its entries.
import locale
import ../../share/cash { Details }
import ../../share/pricing { in_cedis }
import ../../src/alterations { ShownAlteration }
import ../../src/entries { PageVersion }
import ../../src/funds { Funds }
import ../../src/money { ShownEntry, ShownMoney }
import ./entry_forms { CashForm, MoveForm, ReversalForm }
import ./history { MarkedName }

type Entering = payment | refund | move | reversal(of: Int)

pub view MoneyCard(shown: ShownAlteration, money: ShownMoney, is_painter: Bool, is_owner: Bool) {
  live version = PageVersion { alteration: shown.version, entries: money.entries.size }
  live reversed = Set.of(money.entries.filter_map(made => made.kind.reverses()))
  var entering: Entering? = none

  <section class="money stack">
    <h2>"Money"</h2>
    <Figures funds={money.funds} is_finished={shown.stage is :finished}/>
    if not money.entries.is_empty() {
      <ul class="list entries">
        for made in money.entries {
          <EntryRow made={made} is_reversed={@reversed.has(made.number)}>
            if is_owner and made.kind.reverses() is none and not @reversed.has(made.number) {
              <button
                class="ghost small"
                aria-label="Reverse entry {made.number}"
                on.click={@entering = :reversal(made.number)}
              >
                "Reverse"
              </button>
            }
          </EntryRow>
        }
      </ul>
    }

    // A form isn't a dialog, so that an entry which someone else has just made is in view.
    match @entering {
      none => if is_painter {
        <div class="row">
          if (money.funds.left_to_pay else 0) > 0 {
            <button on.click={@entering = :payment}>"Record a payment"</button>
          }
          if money.funds.spare > 0 {
            <button on.click={@entering = :refund}>"Record a refund"</button>
            <button on.click={@entering = :move}>"Move spare money"</button>
          }
        </div>
      }
      some(:payment) => <CashForm version={@version} on.close={@entering = none}/>
      some(:refund) => <CashForm version={@version} is_refund={true} on.close={@entering = none}/>
      some(:move) => <MoveForm version={@version} on.close={@entering = none}/>
      some(:reversal(of)) => <ReversalForm
        key={of}
        version={@version}
        number={of}
        on.close={@entering = none}
      />
    }
  </section>
}

view Figures(funds: Funds, is_finished: Bool) {
  <dl class="stats">
    <div><dt>"Held"</dt><dd>{in_cedis(funds.held)}</dd></div>
    if funds.spare > 0 {
      <div><dt>"Spare"</dt><dd>{in_cedis(funds.spare)}</dd></div>
    } else if funds.left_to_pay is some(left) {
      <div><dt>"Left to pay"</dt><dd>{in_cedis(left)}</dd></div>
    }
  </dl>
  if is_finished and funds.left_to_pay is none {
    <p class="muted">"This was finished before the app recorded money, so it counts as settled."</p>
  }
}

view EntryRow(made: ShownEntry, is_reversed: Bool, children: view()) {
  <li>
    <div>
      <p>
        <strong>"No. {made.number}"</strong>
        " "
        <Description made={made}/>
        if is_reversed {
          " "
          <span class="badge closed">"Reversed"</span>
        }
      </p>
      <small><MarkedName of={made.by}/></small>
      <small>{locale.date_time(made.at)}</small>
    </div>
    <span class="standing">
      <span class="change">{in_cedis(made.change)}</span>
      children()
    </span>
  </li>
}

view Description(made: ShownEntry) {
  match made.kind {
    :payment(details) => <CashDetails what="Payment" details={details}/>
    :refund(details) => <CashDetails what="Refund" details={details}/>
    :move => "Move"
    :reversal(of, _) => "Reversal of no. {of}"
  }
  if made.other is some(other) {
    if made.change > 0 { " from " } else { " to " }
    <a href="/alterations/{other.id}">"alteration {other.number}"</a>
  }
  if made.kind is :reversal(_, reason) {
    ": "
    <bdi>{reason}</bdi>
  }
}

view CashDetails(what: Str, details: Details) {
  "{what} in {details.method.label}"
  if not details.reference.is_blank() {
    ", reference "
    <bdi>{details.reference}</bdi>
  }
}
