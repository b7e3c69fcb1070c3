// What the page shows of alterations.
import fields
import server/backend { User }
import ../share/pricing { Cedis, Quote }
import ../share/stage { Stage }
import ../share/wording { Line, in_room_of }
import ./access { Action, Found }
import ./account
import ./alteration { Alteration, Basis, Step }
import ./funds
import ./state { State }
import ./steps { Version }

// Who took a step or made an entry. Anyone can have any name, so it's never shown without the side.
pub type Taker = customer(name: Text) | shop(name: Text)

pub fn taker(db: State, by_id: Str, customer_id: Str) -> Taker {
  name = account.name_of(db, by_id)
  if by_id == customer_id { :customer(name) } else { :shop(name) }
}

pub data ShownStep { stage: Stage, at: Moment, by: Taker, note: Text, total: Cedis? }

pub data ShownAlteration {
  version: Version,
  number: Int,
  sign_id: Text,
  can_see_sign: Bool,  // false once the sign has gone to another customer
  can_ask_again: Bool,
  customer_id: Text,
  customer: Text,
  basis: Basis,
  wanted: List<Line>,
  stage: Stage,
  quote: Quote?,
  history: List<ShownStep>,
  actions: List<Action>,  // what this user can do now
}

export query one(user: User, db: State, id: Text) -> ShownAlteration {
  found = access.one_alteration(db, user, id)
  saved = found.alteration
  basis = shown_basis(db, user, saved)
  sign = access.find_sign(db, user, saved.sign_id)
  ShownAlteration {
    version: Version(found),
    number: saved.number,
    sign_id: saved.sign_id,
    can_see_sign: sign is not none,
    can_ask_again: saved.stage is :voided | :cancelled and sign?.customer_id == found.customer_id,
    customer_id: found.customer_id,
    customer: account.name_of(db, found.customer_id),
    basis,
    wanted: if saved.stage.is_open() {
      in_room_of(saved.wanted, basis.lines)
    } else {
      saved.wanted
    },
    stage: saved.stage,
    quote: saved.quote,
    history: saved.history.map(step => shown_step(db, step, found.customer_id)),
    actions: Action.all.filter(action => access.refusal(user, found, action) is none),
  }
}

// Correcting a sign's name, place, colours or room voids nothing, so open work goes by the record.
fn shown_basis(db: State, user: User, saved: Alteration) -> Basis {
  if not saved.stage.is_open() { return saved.basis }
  sign = access.find_sign(db, user, saved.sign_id) else panic("open work is on its customer's sign")
  Basis { name: sign.name, place: sign.place, paint: sign.paint, lines: sign.lines }
}

fn shown_step(db: State, step: Step, customer_id: Str) -> ShownStep {
  by = taker(db, step.by_id, customer_id)
  ShownStep { stage: step.stage, at: step.at, by, note: step.note, total: step.total }
}

// An alteration in a list.
pub data Summary {
  key id: Text,
  number: Int,
  sign: Text,
  customer: Text,
  changed_lines: List<Text>,
  stage: Stage,
  total: Cedis?,
  missing_deposit: Cedis,
  updated: Moment,
}

pub Summary is fields.Fields

export query list(user: User, db: State) -> List<Summary> {
  newest_first(access.alterations(db, user, found => summary(db, user, found)))
}

export query open(user: User, db: State) -> List<Summary> {
  newest_first(access.open_alterations(db, user, found => summary(db, user, found)))
}

export query of_sign(user: User, db: State, sign_id: Text) -> List<Summary> {
  newest_first(access.alterations_of_sign(db, user, sign_id, found => summary(db, user, found)))
}

fn newest_first(rows: [Summary]) -> List<Summary> { rows.sorted_by(row => -row.number) }

fn summary(db: State, user: User, found: Found) -> Summary {
  saved = found.alteration
  latest = saved.history.last() else panic("asking is the first step")
  Summary {
    id: found.id,
    number: saved.number,
    sign: shown_basis(db, user, saved).name,
    customer: account.name_of(db, found.customer_id),
    changed_lines: changed_lines(saved.basis.lines, saved.wanted),
    stage: saved.stage,
    total: latest.total,
    missing_deposit: funds.missing_deposit(saved, access.held(db, user, found)),
    updated: latest.at,
  }
}

fn changed_lines(current: [Line], wanted: [Line]) -> List<Text> {
  var changed = List<Text>()
  for i, line in wanted {
    if line.text != current[i].text {
      changed.push(if line.text.is_empty() { "(blank)" } else { line.text })
    }
  }

  changed
}
