// Who may see and do what. Queries and mutations get their rows from these functions, and don't
// test the user themselves.
import calls
import server/backend { Staff, User }
import ./roles { Role }
import ./sign { Sign }
import ./state { State }

pub fn is_painter(user: User) -> Bool { user.role >= Role.painter.rank() }

// The signs that the user may see, with their ids.
pub fn signs(db: State, user: User) -> List<(Text, Sign)> {
  if is_painter(user) { return db.signs.all().to_list() }
  db.signs.all_with_key(it => it.customer, user.id).to_list()
}

const no_such_sign = "There's no such sign."

pub fn sign(db: State, user: User, id: Str) -> Sign {
  claim if succeeds { is_painter(user) or result.customer_id == user.id }

  saved = db.signs.get(id) else fail calls.not_found(no_such_sign)
  if not is_painter(user) and saved.customer_id != user.id { fail calls.not_found(no_such_sign) }
  saved
}

pub fn sign_to_keep(db: State, _painter: Staff, id: Str) -> Sign {
  db.signs.get(id) else fail calls.not_found(no_such_sign)
}

pub fn check_may_set_prices(painter: Staff) {
  if painter.role < Role.owner.rank() { fail calls.forbidden("Only an owner can set the prices.") }
}
