// The first screen, which is the desk for a painter, and their own signs for a customer.
import ../../src/account
import ../../src/alterations { Summary }
import ../../src/signs
import ./alteration_list { AlterationList }
import ./desk { Desk }
import ./layout { Shell }
import ./lettering { InOneRow }
import ./signs_screen { SignCard }

view HomeScreen() at "/" in Shell {
  live is_painter = await Server.account.is_painter()
  live name = await Server.account.my_name()
  live open = await Server.alterations.open()

  if @is_painter { <Desk open={@open}/> } else { <CustomerHome name={@name} open={@open}/> }
}

view CustomerHome(name: Str, open: [Summary]) {
  live own_signs = Server.signs.list()

  <title>"Your signs"</title>
  <hgroup>
    <h1>"Akwaaba, {name}"</h1>
    <p>"New number, new price or new name? Choose the sign that needs it."</p>
  </hgroup>
  for row in open if row.stage is :quoted {
    <div class="card row next-step">
      <p>"Your quote for " <strong><InOneRow lines={row.changed_lines}/></strong> " is ready."</p>
      <a class="button primary" href="/alterations/{row.id}">"Check the spelling"</a>
    </div>
  }
  if @own_signs is some(own_signs) {
    if own_signs.is_empty() {
      <p class="empty">
        "No signs are on record yet. Tell the painter that you've joined, and they'll add yours."
      </p>
    }
    <ul class="sign-wall">
      for sign in own_signs { <SignCard sign={sign}/> }
    </ul>
  }
  if not open.is_empty() {
    <section><h2>"Open alterations"</h2><AlterationList rows={open}/></section>
  }
}
