// What every mutation of an alteration shares.
import calls { Seen }
import server/backend { Tx, User }
import server/private_rows { Private }
import ../share/stage { Stage }
import ../share/wording { Line, LineText }
import ./access { Action, Found }
import ./alteration { Alteration, Step, inside }
import ./alteration_rules
import ./invariants { is_open_on, is_painted_on }
import ./notices
import ./state { State }

// Every change adds a step to the history, so this says exactly what someone's screen showed.
pub data Version { id: Text, steps: Int }

pub fn Version.new(found: Found) -> Version {
  Version { id: found.id, steps: found.alteration.history.size }
}

// Returns the alteration if the user may do `action` to it, and it's still as they saw it.
pub fn begin(db: State, user: User, seen: Seen<Version>, action: Action) -> Found {
  found = access.alteration_for(db, user, seen.value.id, action)
  seen.check_unchanged(Version(found), "This alteration has just changed. Please read it again.")
  found
}

// Saves the alteration at its next stage, adds that to its history, and tells the customer.
pub fn save(edit db: State, edit tx: Tx, found: Found, next: Stage, note: Str = "") {
  claim tx.user_id == old tx.user_id and tx.now == old tx.now
  claim db.alterations.differs_only_at((old db).alterations, found.id)
  claim db.alterations.row(found.id) is some(row)
    and row.owner == found.customer_id
    and is_moved_on(found.alteration, inside(row), next, tx)

  var moved = copy found.alteration
  total = moved.quote.map(quote => quote.total())
  moved.stage = next
  moved.history.push(Step { stage: next, at: tx.now, by_id: tx.user_id, note: note.trim(), total })
  db.alterations.put(found.id, Private(found.customer_id, moved))
  notices.queue(edit tx, found, next)
}

// Voids each of the sign's open alterations. `painter` can see them all.
pub fn void_open(edit db: State, edit tx: Tx, painter: User, sign_id: Str, why: Str) {
  claim tx.user_id == old tx.user_id and tx.now == old tx.now
  claim if succeeds { db.alterations.count_by(it => it.open, sign_id) == 0 }
  claim if succeeds {
    every id: Text { not is_open_on(db, id, sign_id) }
  }

  claim only_voids(old db, db, sign_id, tx)

  spec at_first = db
  ids = db.alterations.all_with_key(it => it.open, sign_id).keys()
  prove every id: Text { is_open_on(db, id, sign_id) == ids.has(id) }
  for done, id in ids {
    invariant every key: Text { is_open_on(db, key, sign_id) == ids[done..].has(key) }
    invariant only_voids(at_first, db, sign_id, tx)

    prove is_open_on(db, id, sign_id)
    prove identical(at_first.alterations.row(id), db.alterations.row(id))
    save(edit db, edit tx, access.one_alteration(db, painter, id), :voided, why)
    prove is_voided(at_first.alterations.row(id), db.alterations.row(id), tx)
  }

  proof invariants.none_open_counts_zero(db, sign_id)
}

// Each alteration is as it was, or else it was open on this sign and has been voided.
spec fn only_voids(before: State, after: State, sign_id: Str, tx: Tx) -> Bool {
  every id: Text {
    identical(before.alterations.row(id), after.alterations.row(id))
      or (is_open_on(before, id, sign_id)
        and is_voided(before.alterations.row(id), after.alterations.row(id), tx))
  }
}

spec fn is_voided(was: Private<Alteration>?, now: Private<Alteration>?, tx: Tx) -> Bool {
  (some(old_row), some(new_row)) = (was, now) else return false
  new_row.owner == old_row.owner and is_moved_on(inside(old_row), inside(new_row), :voided, tx)
}

spec fn is_moved_on(earlier: Alteration, later: Alteration, next: Stage, tx: Tx) -> Bool {
  identical(later, Alteration { ..earlier, stage: next, history: later.history })
    and alteration_rules.adds_a_step(earlier, later)
    and alteration_rules.has_true_last_step(later, tx.user_id, tx.now)
}

pub fn check_not_being_painted(db: State, sign_id: Str) {
  claim if succeeds {
    every id: Text { not is_painted_on(db, id, sign_id) }
  }

  if db.alterations.count_by(it => it.painting, sign_id) > 0 {
    fail calls.invalid("This sign is being painted. Finish that alteration first, or put it back.")
  }
}

// Reads the wording that someone typed for a sign whose lines are `current`.
pub fn wanted_lines(current: [Line], typed: [LineText]) -> List<Line> {
  claim if succeeds {
    result.size == current.size and every i in 0..result.size { result[i].room == current[i].room }
  }

  claim if succeeds {
    typed.size == current.size
      and every i in 0..result.size { result[i].text == wording.tidy(typed[i]) }
  }

  if typed.size != current.size {
    fail calls.invalid("This sign has {current.size.with_noun("line", "lines")}.")
  }

  var wanted = List<Line>()
  for i, line in current { wanted.push(fitted_line(i, typed[i], line.room)) }

  if wanted == current {
    fail calls.invalid("That's what the sign says already. Change a word first.")
  }

  wanted
}

fn fitted_line(position: Int, typed: Str, room: wording.Room) -> Line {
  if wording.fitted(typed, room) is some(line) { return line }
  fail calls.invalid(wording.why_it_does_not_fit(position, typed, room), field: "lines[{position}]")
}
