// The signs that someone may see, as a wall of boards to search.
import fields
import icons { Icon }
import extra/data_table
import ../../src/account
import ../../src/signs { ShownSign }
import ./board { Board }
import ./layout { Shell }

// A painter may remember nothing of a sign but its phone number, so its wording is searched too.
// A phone shows that number with no spaces, so the wording is also there without them.
data Findable { sign: ShownSign, text: Text }

Findable is fields.Fields

fn Findable.new(sign: ShownSign) -> Findable {
  painted = sign.lines.map(line => copy line.text).join(" ")
  run_together = painted.replace(" ", "").replace("-", "")
  Findable { sign, text: "{sign.name} {whose_and_where(sign)} {painted} {run_together}" }
}

view SignsScreen() at "/signs" in Shell {
  live all_signs = await Server.signs.list()
  live is_painter = await Server.account.is_painter()
  live rows = @all_signs.map(sign => Findable(sign))
  live columns = [data_table.column("text", "Sign")]
  live table = data_table.table(@rows, row => row.sign.id, @columns, default_sort: "text")

  <title>"Signs"</title>
  <header>
    <hgroup>
      <h1>"Signs"</h1><p>"Find one by its name, its customer, its place or any painted word."</p>
    </hgroup>
    if @is_painter {
      <a class="button primary" href="/new-sign"><Icon name={icons.plus}/>"Record a sign"</a>
    }
  </header>
  if @all_signs.is_empty() {
    <p class="empty">"No signs are on record yet."</p>
  } else {
    <data_table.Search table={@table} label="Search signs"/>
    if @table.page.is_empty() { <p class="empty">"No sign matches that."</p> }
    <ul class="sign-wall">
      for row in @table.page key row.id { <SignCard sign={row.record.sign}/> }
    </ul>
    if @table.page_count > 1 { <data_table.Footer table={@table}/> }
  }
}

pub view SignCard(sign: ShownSign) {
  <li class="sign-card">
    <a href="/signs/{sign.id}" aria-label={sign.name}>
      <Board paint={sign.paint} lines={sign.lines}/>
      <div>
        <strong>{sign.name}</strong>
        <small>{whose_and_where(sign)}</small>
      </div>
    </a>
  </li>
}

pub fn whose_and_where(sign: ShownSign) -> Text {
  if sign.place.is_blank() { sign.customer } else { "{sign.customer} · {sign.place}" }
}
