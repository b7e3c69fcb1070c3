// Asking for an alteration, correcting what was asked for, and calling it off.
import calls { Seen }
import server/backend { Tx, User }
import ../share/wording { Line, LineText }
import ./access { Found }
import ./account
import ./alteration { Alteration, Basis, Note, max_open, max_steps }
import ./state { State }
import ./steps { Version }

pub data Request { lines: List<LineText>, note: Note = "" }

// A painter may call this too, for a customer who has phoned or walked in.
export mutation ask(
  user: User,
  edit db: State,
  edit tx: Tx,
  sign_id: Text,
  seen: Seen<List<Line>>,
  seen_customer: Seen<Text>,
  request: Request,
) -> Text {
  sign = access.sign(db, user, sign_id)
  access.check_may_ask(db, user, sign_id)

  seen_customer.check_unchanged(
    sign.customer_id,
    "This sign now belongs to {account.name_of(db, sign.customer_id)}. Please check it again.",
  )

  // A request from an old screen would put the old words back on the lines that it left alone.
  seen.check_unchanged(sign.lines, "The sign's wording has just changed. Please check it again.")
  if db.alterations.count_by(it => it.open, sign_id) >= max_open {
    fail calls.invalid("This sign already has {max_open} open alterations. Cancel one first.")
  }

  alteration = Alteration {
    number: db.alterations.size() + 1,
    sign_id,
    basis: Basis { name: sign.name, place: sign.place, paint: sign.paint, lines: sign.lines },
    wanted: steps.wanted_lines(sign.lines, request.lines),
  }

  added = Found { id: tx.new_id(), customer_id: sign.customer_id, alteration }
  if db.alterations.has(added.id) { panic("a new id isn't in use") }
  steps.save(edit db, edit tx, added, :requested, request.note)
  added.id
}

// This sends the alteration back to the painter, without any quote or approval that it had.
export mutation correct(
  user: User,
  edit db: State,
  edit tx: Tx,
  seen: Seen<Version>,
  request: Request,
) {
  var found = steps.begin(db, user, seen, :correct)
  if found.alteration.history.size >= max_steps {
    fail calls.invalid("This has been corrected too many times. Cancel it, and ask afresh.")
  }

  sign = access.sign(db, user, found.alteration.sign_id)
  found.alteration.wanted = steps.wanted_lines(sign.lines, request.lines)
  found.alteration.quote = none
  steps.save(edit db, edit tx, found, :requested, request.note)
}

export mutation cancel(user: User, edit db: State, edit tx: Tx, seen: Seen<Version>, note: Note) {
  steps.save(edit db, edit tx, steps.begin(db, user, seen, :cancel), :cancelled, note)
}
