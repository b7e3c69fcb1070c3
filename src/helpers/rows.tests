// Saved rows that are built by hand, for tests that need what no mutation would save.
import server/private_rows { Private }
import server/saved_state
import ../../share/compare { Patch, Work }
import ../../share/pricing { Quote }
import ../../share/stage { Stage }
import ../../share/wording { Line, Room }
import ../alteration { Alteration, Basis, Step }
import ../roles { Role }
import ../sign { Sign }
import ../state { State, empty_shop }

pub fn saying(text: Str) -> List<Line> { [Line { text, room: 20 }] }

pub fn amas_sign(text: Str) -> Sign {
  Sign { customer_id: "ama", name: "Chop bar", place: "", paint: :yellow, lines: saying(text) }
}

pub fn with_room(text: Str, room: Room) -> Sign {
  Sign { ..amas_sign(text), lines: [Line { text, room }] }
}

pub fn shop_with_one_sign() -> State {
  var db = empty_shop()
  db.add_sign("sign", amas_sign("FUFU 20"))
  db
}

// Ama's change from "FUFU 20" to `text`.
pub fn at(stage: Stage, text: Str = "FUFU 25") -> Alteration {
  basis = Basis { name: "Chop bar", place: "", paint: :yellow, lines: saying("FUFU 20") }
  priced = Quote { plan: compare.plan(basis.lines, saying(text), []), rates: pricing.first_rates }
  quote = if stage is :requested { none } else { some(priced) }
  is_billed = stage is :finished
  Alteration { number: 1, sign_id: "sign", basis, wanted: saying(text), stage, quote, is_billed }
}

pub fn shop_with(saved: Alteration) -> State {
  var db = shop_with_one_sign()
  db.alterations.insert("1", Private("ama", saved))
  db
}

pub fn with_step(now: Alteration, by_id: Str) -> Alteration {
  total = now.quote.map(quote => quote.total())
  step = Step { stage: now.stage, at: Moment.epoch(), by_id, total }
  Alteration { ..now, history: now.history + [step] }
}

pub fn quoted(change: fn(edit Quote)) -> Alteration {
  var sent = at(:quoted)
  if edit sent.quote is some(quote) { change(edit quote) }
  sent
}

// A quote from when words were paired from the left. With no patches, it repaints the line.
pub fn quoted_earlier(before: Str, after: Str, patches: List<Patch>?) -> Alteration {
  work: Work = if patches is some(found) { :patch(found) } else { :repaint(before, after) }
  var sent = quoted(quote => { quote.plan = [work] })
  (sent.basis.lines, sent.wanted) = (saying(before), saying(after))
  sent
}

pub fn moving_up() -> Alteration {
  patches: List<Patch> = [
    Patch { position: 1, before: "HOT", after: "BAR" },
    Patch { position: 2, before: "BAR", after: "" },
  ]

  quoted_earlier("AMA HOT BAR", "AMA BAR", patches)
}

table role_of(user_id: Str) -> Role {
  "owner" => :owner
  "kwame" => :painter
  else    => :customer
}

// The first rule that `user_id` would break by making this edit.
pub fn broken_rule(before: State, user_id: Str, make_edit: fn(edit State)) -> Text? {
  var after = copy before
  var tx = saved_state.fake_tx(user_id, Moment.epoch(), role_of(user_id).rank())
  make_edit(edit after)
  saved_state.run_rules(before, after, edit tx)
  tx.broken_rule.map(rule => "{rule.text()}")
}
