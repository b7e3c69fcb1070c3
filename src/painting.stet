// Doing the work that a customer has approved.
import calls { Seen }
import server/backend { Tx, User }
import ../share/pricing { in_cedis }
import ../share/wording
import ./access
import ./funds
import ./sign { Sign }
import ./state { State }
import ./steps { Version }

// If two were painted at once, finishing one would void work that's already on the board.
export mutation start(user: User, edit db: State, edit tx: Tx, seen: Seen<Version>) {
  found = steps.begin(db, user, seen, :start)
  steps.check_not_being_painted(db, found.alteration.sign_id)
  missing = funds.missing_deposit(found.alteration, access.held(db, user, found))
  if missing > 0 {
    fail calls.invalid("Painting can't begin yet. {in_cedis(missing)} of the deposit is missing.")
  }

  steps.save(edit db, edit tx, found, :painting)
}

// For work that was marked as begun by mistake.
export mutation put_back(user: User, edit db: State, edit tx: Tx, seen: Seen<Version>) {
  steps.save(edit db, edit tx, steps.begin(db, user, seen, :put_back), :approved)
}

export mutation finish(user: User, edit db: State, edit tx: Tx, seen: Seen<Version>) {
  var found = steps.begin(db, user, seen, :finish)
  found.alteration.is_billed = true
  done = found.alteration
  on_record = access.sign(db, user, done.sign_id)
  repainted = Sign { ..on_record, lines: wording.in_room_of(done.wanted, on_record.lines) }

  db.put_sign(done.sign_id, repainted)
  steps.save(edit db, edit tx, found, :finished)
  steps.void_open(
    edit db,
    edit tx,
    user,
    done.sign_id,
    "Alteration {done.number} changed the wording.",
  )
}
