// Who owes what, and a day's takings. A customer sees just their own amounts.
import time
import extra/data_table { DataTable, column }
import ../../share/cash { day_in_ghana }
import ../../share/pricing { Cedis, in_cedis }
import ../../src/account
import ../../src/balances { Balance, Share }
import ../../src/money { Link }
import ./layout { Field, Shell }

view MoneyScreen() at "/money" in Shell {
  live is_painter = await Server.account.is_painter()
  live balances = await Server.balances.list()

  <title>"Money"</title>
  <hgroup>
    <h1>"Money"</h1>
    <p>"What's owed is for finished work. Spare money can be refunded, or moved to other work."</p>
  </hgroup>
  if @is_painter {
    <Balances rows={@balances}/>
    <DaysTakings/>
  } else {
    <OwnBalance shares={@balances.flat_map(own => own.shares)}/>
  }
}

view Balances(rows: List<Balance>) {
  live columns = [column("name", "Customer"), column("owes", "Owes"), column("spare", "Spare")]
  live table = data_table.table(rows, row => row.id, @columns)

  <DataTable table={@table} label="Customers" empty="Nobody owes anything, or has spare money.">
    view cell(row, field) {
      match field {
        "owes" => <Parts of={owed(row.shares)}/>
        "spare" => <Parts of={spare(row.shares)}/>
        else => <bdi>{row.name}</bdi>
      }
    }
  </DataTable>
}

view OwnBalance(shares: [Share]) {
  <dl class="stats">
    <div><dt>"You owe"</dt><dd><Parts of={owed(shares)}/></dd></div>
    <div><dt>"Your spare money"</dt><dd><Parts of={spare(shares)}/></dd></div>
  </dl>
}

fn owed(shares: [Share]) -> List<(Link, Cedis)> {
  shares.filter(it => it.owes > 0).map(it => (copy it.alteration, it.owes))
}

fn spare(shares: [Share]) -> List<(Link, Cedis)> {
  shares.filter(it => it.spare > 0).map(it => (copy it.alteration, it.spare))
}

// An amount, and the alterations that make it up.
view Parts(of: [(Link, Cedis)]) {
  <div class="parts">
    <span class="sum">{in_cedis(of.sum(part => part.1))}</span>
    for (alteration, amount) in of key alteration.id {
      <small>
        <a href="/alterations/{alteration.id}">"Alteration {alteration.number}"</a>
        if of.size > 1 { ": {in_cedis(amount)}" }
      </small>
    }
  </div>
}

view DaysTakings() {
  var day: time.Date? = day_in_ghana(Clock.now())

  <section class="takings stack">
    <hgroup><h2>"Takings"</h2><p>"Payments less refunds, by Ghana's clock."</p></hgroup>
    <Field label="Day" type="date" data-never-store="" value={edit @day}/>
    if @day is some(day) { <TakingsOn day={day}/> }
  </section>
}

view TakingsOn(day: time.Date) {
  live taken = Server.balances.takings(day)

  if @taken is some(taken) {
    <dl class="stats">
      <div><dt>"Cash"</dt><dd>{in_cedis(taken.cash)}</dd></div>
      <div><dt>"Mobile money"</dt><dd>{in_cedis(taken.mobile_money)}</dd></div>
      <div><dt>"In all"</dt><dd>{in_cedis(taken.cash + taken.mobile_money)}</dd></div>
    </dl>
  }
}
