// What's true of all the saved rows. Every mutation is proved to keep it true, and a new release
// tests it on the rows that it starts with. Some rules' proofs rest on it.
import server/private_rows { Private }
import ../share/wording { fits_room_of, reads_the_same }
import ./alteration { Alteration, inside }
import ./sign { Sign }
import ./state { State }

pub spec fn is_valid(db: State) -> Bool { open_ones_are_current(db) and one_painted_at_a_time(db) }

spec fn open_ones_are_current(db: State) -> Bool {
  every id: Text {
    if db.alterations.row(id) is some(row) {
      is_closed_or_current(row, db.all_signs().row(inside(row).sign_id))
    }
  }
}

// An open alteration belongs to its sign's customer, is a change to what that sign says now, and
// fits the room that it has now.
fn is_closed_or_current(row: Private<Alteration>, on_record: Sign?) -> Bool {
  saved = inside(row)
  if not saved.stage.is_open() { return true }
  sign = on_record else return false
  sign.customer_id == row.owner
    and reads_the_same(sign.lines, saved.basis.lines)
    and not reads_the_same(sign.lines, saved.wanted)
    and fits_room_of(saved.wanted, sign.lines)
}

spec fn one_painted_at_a_time(db: State) -> Bool {
  every id: Text, other_id: Text {
    id == other_id or not are_painted_together(db.alterations.row(id), db.alterations.row(other_id))
  }
}

spec fn are_painted_together(one: Private<Alteration>?, other: Private<Alteration>?) -> Bool {
  (some(row), some(other_row)) = (one, other) else return false
  inside(row).stage is :painting
    and inside(other_row).stage is :painting
    and inside(row).sign_id == inside(other_row).sign_id
}

// ## Testing it at a start

pub fn has_valid_rows(db: State) -> Bool {
  claim result == is_valid(db)

  ids = db.alterations.all().keys()
  for done, id in ids {
    invariant every i in 0..done { is_valid_at(db, ids[i]) }

    if not is_valid_row(db, id) { return false }
  }

  prove every id: Text { is_valid_at(db, id) }
  true
}

fn is_valid_row(db: State, id: Str) -> Bool {
  claim result == is_valid_at(db, id)

  row = db.alterations.get(id) else return true
  saved = inside(row)
  if not is_closed_or_current(row, db.all_signs().get(saved.sign_id)) { return false }
  if saved.stage is not :painting { return true }
  painted = db.alterations.all_with_key(it => it.painting, saved.sign_id).keys()
  prove every other_id: Text {
    painted.has(other_id) == are_painted_together(row, db.alterations.row(other_id))
  }

  painted.all(other_id => other_id == id)
}

spec fn is_valid_at(db: State, id: Str) -> Bool {
  row = db.alterations.row(id) else return true
  is_alone = every other_id: Text {
    other_id == id or not are_painted_together(row, db.alterations.row(other_id))
  }

  is_alone and is_closed_or_current(row, db.all_signs().row(inside(row).sign_id))
}

// ## For other files' claims

pub spec fn is_painted_on(db: State, id: Str, sign_id: Str) -> Bool {
  is_open_on(db, id, sign_id)
    and db.alterations.row(id) is some(row)
    and inside(row).stage is :painting
}

pub spec fn is_open_on(db: State, id: Str, sign_id: Str) -> Bool {
  row = db.alterations.row(id) else return false
  inside(row).sign_id == sign_id and inside(row).stage.is_open()
}

pub proof fn none_open_counts_zero(db: State, sign_id: Str) {
  require every id: Text { not is_open_on(db, id, sign_id) }
  claim db.alterations.count_by(it => it.open, sign_id) == 0

  spec open = db.alterations.rows_with(it => it.open, sign_id)
  prove if open.size() > 0 {
    open.has(open.keys()[0]) and is_open_on(db, open.keys()[0], sign_id)
  }
}
