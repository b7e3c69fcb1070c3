// The fields where new wording is typed. Each says, as it's typed, what its line would need.
import editing { Draft }
import ../../share/compare { Work }
import ../../share/paint { Paint }
import ../../share/pricing { Adjustment, Deposit, Quote, Rates, Reason }
import ../../share/wording { Line, LineText, fitted, tidy, width }
import ./bill { Bill }
import ./board { Board }
import ./lettering { Wording }

// `children` is offered beside a line that could be patched.
pub view LineField(
  position: Int,
  current: Line,
  edit typed: Draft<LineText>,
  prefers_repaint: Bool = false,
  children: view(),
) {
  live text = tidy(@typed.text())
  live used = width(@text)
  live least = compare.least_work(current.text, @text)

  <div class="line-field">
    <label>
      <span class="row">
        "Line {position + 1}"
        if @least is not :keep and not current.text.is_empty() {
          <small class="end">"Now: " <Wording text={current.text}/></small>
        }
      </span>
      <input
        class="lettering"
        aria-label="Line {position + 1}"
        value={edit @typed}
        autocomplete="off"
        autocapitalize="characters"
        spellcheck="false"
      />
    </label>
    <RoomGauge used={@used} room={current.room}/>
    <div class="row">
      if @used > current.room {
        <span class="badge danger verdict">"Too long by {@used - current.room}"</span>
      } else {
        <Verdict work={compare.line_work(current.text, @text, prefers_repaint)}/>
        if @least is :patch(_) { children() }
      }
      <small class="end muted room">"{@used} of {current.room}"</small>
    </div>
  </div>
}

view Verdict(work: Work) {
  match work {
    :keep => <span class="badge verdict">"No change"</span>
    :patch(patches) => <span class="badge success verdict">
      "Patch {patches.size.with_noun("word", "words")}"
    </span>
    :repaint(_, _) => <span class="badge warning verdict">"Repaint the line"</span>
  }
}

// One notch for each character that the line has room for.
view RoomGauge(used: Int, room: Int) {
  <div class="gauge" class.over={used > room} aria-hidden="true">
    for notch in 0..room { <span class.used={notch < used}></span> }
  </div>
}

// The sign as it would look, and what that would cost.
pub view Preview(
  paint: Paint,
  current: [Line],
  typed: [Text],
  rates: Rates,
  total_label: Str,
  repainted: [Int] = [],
  adjustment: Adjustment = 0,
  reason: Reason = "",
  deposit: Deposit = 0,
) {
  live fitting = List.filled_by(current.size, i => fitted(try typed.get(i), current[i].room))
  live drawn = List.filled_by(current.size, i => copy (@fitting[i] else current[i]))
  live plan = compare.plan(current, @drawn, repainted)

  <div class="stack preview">
    <Board paint={paint} lines={@drawn} plan={@plan}/>
    if @fitting.any(line => line is none) {
      <p class="alert danger">"That won't fit on the sign. Shorten it to see the price."</p>
    } else if @drawn == current {
      <p class="empty">"Change a word to see the price."</p>
    } else {
      <div class="card stack">
        <Bill
          quote={Quote { plan: @plan, rates, adjustment, reason, deposit }}
          total_label={total_label}
        />
      </div>
    }
  </div>
}
