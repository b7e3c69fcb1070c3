// Proves that a query for one row gives away nothing about another customer's, even by how it
// refuses. Nothing calls these functions. Each adds, changes or removes a row that the user may not
// see, and compares the replies from before and after.
import server/backend { User }
import server/private_rows { Private }
import ./access
import ./alteration { Alteration }
import ./alterations
import ./entry { Entry, Holding }
import ./money
import ./quotes
import ./records
import ./roles { Role }
import ./sign { Sign }
import ./signs
import ./state { State }

type Outcome<T, E> = replied(T) | refused(E)

fn outcome<T, E>(ask: fn() -> T fails E) -> Outcome<T, E> {
  :replied(ask() catch refusal { return :refused(refusal) })
}

// Calls each query that returns one sign or one alteration. Add each new one here.
fn same_replies(user: User, one: State, other: State, id: Text) -> ProofOnly<Bool> {
  sign = (outcome(() => signs.one(user, one, id)), outcome(() => signs.one(user, other, id)))
  record = (outcome(() => records.get(user, one, id)), outcome(() => records.get(user, other, id)))
  alteration =
    (outcome(() => alterations.one(user, one, id)), outcome(() => alterations.one(user, other, id)))
  choices = (
    outcome(() => quotes.last_choices(user, one, id)),
    outcome(() => quotes.last_choices(user, other, id)),
  )
  held = (
    outcome(() => money.of_alteration(user, one, id)),
    outcome(() => money.of_alteration(user, other, id)),
  )
  proof_only(
    identical(sign.0, sign.1)
      and identical(record.0, record.1)
      and identical(alteration.0, alteration.1)
      and identical(choices.0, choices.1)
      and identical(held.0, held.1)
  )
}

pub fn hides_a_sign(
  user: User,
  edit db: State,
  asked_id: Text,
  id: Text,
  other: Sign?,
) -> ProofOnly<Bool> fails nothing {
  claim result

  if is_painter(user)
      or db.all_signs().get(id)?.customer_id == user.id
      or other?.customer_id == user.id {
    return proof_only(true)
  }

  before = copy db
  if other is some(sign) { db.put_sign(id, sign) } else { db.remove_sign(id) }
  same_replies(user, before, db, asked_id)
}

pub fn hides_an_alteration(
  user: User,
  edit db: State,
  asked_id: Text,
  id: Text,
  other: Private<Alteration>?,
) -> ProofOnly<Bool> fails nothing {
  claim result

  if is_painter(user) or db.alterations.get(id)?.owner == user.id or other?.owner == user.id {
    return proof_only(true)
  }

  before = copy db
  if other is some(row) { db.alterations.put(id, row) } else { db.alterations.remove(id) }
  same_replies(user, before, db, asked_id)
}

pub fn hides_an_entry(
  user: User,
  edit db: State,
  asked_id: Text,
  number: Int,
  other: Private<Entry>?,
) -> ProofOnly<Bool> fails nothing {
  claim result

  if is_painter(user) or db.entries.get(number)?.owner == user.id or other?.owner == user.id {
    return proof_only(true)
  }

  before = copy db
  if other is some(row) { db.entries.put(number, row) } else { db.entries.remove(number) }

  // The user's own entries are the same ones, in the same order.
  was = before.entries.all_with_key(it => it.alteration, (user.id, asked_id)).keys()
  now = db.entries.all_with_key(it => it.alteration, (user.id, asked_id)).keys()
  prove every key: Int { was.has(key) == now.has(key) }
  proof same_members_sorted(was, now, (a, b) => a < b)
  prove every key in was { identical(before.entries.row(key), db.entries.row(key)) }
  found = access.one_alteration(db, user, asked_id) catch _ {
    return same_replies(user, before, db, asked_id)
  }

  (mine, mine_now) = (access.entries_of(before, user, found), access.entries_of(db, user, found))
  prove identical(mine, mine_now)
  shown = (
    outcome(() => money.of_alteration(user, before, asked_id)),
    outcome(() => money.of_alteration(user, db, asked_id)),
  )
  prove identical(shown.0, shown.1)
  same_replies(user, before, db, asked_id)
}

pub fn hides_what_is_held(
  user: User,
  edit db: State,
  asked_id: Text,
  id: Text,
  other: Private<Holding>?,
) -> ProofOnly<Bool> fails nothing {
  claim result

  if is_painter(user) or db.holdings.get(id)?.owner == user.id or other?.owner == user.id {
    return proof_only(true)
  }

  before = copy db
  if other is some(row) { db.holdings.put(id, row) } else { db.holdings.remove(id) }
  same_replies(user, before, db, asked_id)
}

// This doesn't call access.is_painter, or a slip there would change the rule along with the code.
fn is_painter(user: User) -> Bool { user.role >= Role.painter.rank() }
