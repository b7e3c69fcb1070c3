// One sign, as it reads today, and its alterations.
import ../../share/wording { width }
import ../../src/account
import ../../src/alterations
import ../../src/signs
import ./alteration_list { AlterationList }
import ./board { Board }
import ./layout { Shell }
import ./lettering { Wording }
import ./signs_screen { whose_and_where }

view SignScreen(id: Text) at "/signs/{id}" in Shell {
  live sign = await Server.signs.one(id)
  live past = await Server.alterations.of_sign(id)
  live is_painter = await Server.account.is_painter()

  <title>{@sign.name}</title>
  <header>
    <hgroup><h1>{@sign.name}</h1><p>{whose_and_where(@sign)}</p></hgroup>
    if @is_painter {
      <a class="button" href="/signs/{id}/record">"Correct the record"</a>
    }
    <a class="button primary" href="/signs/{id}/alter">"Change the wording"</a>
  </header>
  <div class="halves">
    <Board paint={@sign.paint} lines={@sign.lines}/>
    <ul class="list" aria-label="Room on each line">
      for i, line in @sign.lines key i {
        <li class="line-room">
          <div>
            if line.text.is_empty() {
              <em class="muted">"Blank"</em>
            } else {
              <strong><Wording text={line.text}/></strong>
            }
            <small>"Line {i + 1} uses {width(line.text)} of {line.room} characters"</small>
          </div>
          <meter
            aria-label="Room used on line {i + 1}"
            max={line.room}
            value={width(line.text)}
          ></meter>
        </li>
      }
    </ul>
  </div>
  <section>
    <h2>"Alterations"</h2>
    if @past.is_empty() {
      <p class="empty">"Nobody has asked to change this sign yet."</p>
    }
    <AlterationList rows={@past}/>
  </section>
}
