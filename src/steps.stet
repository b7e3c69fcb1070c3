// What every mutation of an alteration shares.
import calls { Seen }
import server/backend { Tx, User }
import server/private_rows { Private }
import ../share/stage { Stage }
import ../share/wording { Line, LineText }
import ./access { Action, Found }
import ./alteration { Alteration, Step }
import ./alteration_rules
import ./notices
import ./state { State }

// Every change adds a step to the history, so this says exactly what someone's screen showed.
pub data Version { id: Text, steps: Int }

pub fn Version.new(found: Found) -> Version {
  Version { id: found.id, steps: found.alteration.history.size }
}

// Returns the alteration if the user may do `action` to it, and it's still as they saw it.
pub fn begin(db: State, user: User, seen: Seen<Version>, action: Action) -> Found {
  found = access.alteration_for(db, user, seen.value.id, action)
  seen.check_unchanged(Version(found), "This alteration has just changed. Please read it again.")
  found
}

// Saves the alteration at its next stage, adds that to its history, and tells the customer.
pub fn save(edit db: State, edit tx: Tx, found: Found, next: Stage, note: Str = "") {
  var moved = copy found.alteration
  total = moved.quote.map(quote => quote.total())
  moved.stage = next
  moved.history.push(Step { stage: next, at: tx.now, by_id: tx.user_id, note: note.trim(), total })
  db.alterations.put(found.id, Private(found.customer_id, moved))
  notices.queue(edit tx, found, next)
}

// Voids each of the sign's open alterations. `painter` can see them all.
pub fn void_open(edit db: State, edit tx: Tx, painter: User, sign_id: Str, why: Str) {
  claim if succeeds { db.alterations.count_by(it => it.open, sign_id) == 0 }
  claim tx.user_id == old tx.user_id and tx.now == old tx.now
  claim every key: Text {
    is_same_or_voided((old db).alterations.row(key), db.alterations.row(key), tx)
  }

  spec at_first = db.alterations
  for id in db.alterations.all_with_key(it => it.open, sign_id).keys() {
    invariant every key: Text {
      is_same_or_voided(at_first.row(key), db.alterations.row(key), tx)
    }

    prove identical(at_first.row(id), db.alterations.row(id))
    void_one(edit db, edit tx, painter, id, why)
  }

  if db.alterations.count_by(it => it.open, sign_id) > 0 { panic("each has just been voided") }
}

fn void_one(edit db: State, edit tx: Tx, painter: User, id: Str, why: Str) {
  claim tx.user_id == old tx.user_id and tx.now == old tx.now
  claim db.alterations.differs_only_at((old db).alterations, id)
  claim is_same_or_voided((old db).alterations.row(id), db.alterations.row(id), tx)

  found = access.one_alteration(db, painter, id)
  if not found.alteration.stage.is_open() { panic("the index has only open alterations") }
  save(edit db, edit tx, found, :voided, why)
}

spec fn is_same_or_voided(was: Private<Alteration>?, now: Private<Alteration>?, tx: Tx) -> Bool {
  if identical(was, now) { return true }
  (some(old_row), some(new_row)) = (was, now) else return false
  reader = private_rows.read_as(old_row.owner)
  earlier = old_row.read(reader) else return false
  later = new_row.read(reader) else return false
  earlier.stage.is_open()
    and later.stage is :voided
    and later.sign_id == earlier.sign_id
    and later.basis == earlier.basis
    and later.wanted == earlier.wanted
    and later.quote == earlier.quote
    and alteration_rules.adds_a_step(earlier, later)
    and alteration_rules.has_true_last_step(later, tx.user_id, tx.now)
}

pub fn check_not_being_painted(db: State, sign_id: Str) {
  if db.alterations.count_by(it => it.painting, sign_id) > 0 {
    fail calls.invalid("This sign is being painted. Finish that alteration first, or put it back.")
  }
}

// Reads the wording that someone typed for a sign whose lines are `current`.
pub fn wanted_lines(current: [Line], typed: [LineText]) -> List<Line> {
  claim if succeeds {
    result.size == current.size and every i in 0..result.size { result[i].room == current[i].room }
  }

  if typed.size != current.size {
    fail calls.invalid("This sign has {current.size.with_noun("line", "lines")}.")
  }

  var wanted = List<Line>()
  for i, line in current { wanted.push(fitted_line(i, typed[i], line.room)) }

  if wanted == current {
    fail calls.invalid("That's what the sign says already. Change a word first.")
  }

  wanted
}

fn fitted_line(position: Int, typed: Str, room: wording.Room) -> Line {
  if wording.fitted(typed, room) is some(line) { return line }
  fail calls.invalid(wording.why_it_does_not_fit(position, typed, room), field: "lines[{position}]")
}
