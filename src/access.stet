// Who may see and do what. Queries and mutations get their rows from these functions, and don't
// test the user themselves.
import server/backend { User }
import ./roles { Role }
import ./sign { Sign }
import ./state { State }

pub fn is_painter(user: User) -> Bool { user.role >= Role.painter.rank() }

// The signs that the user may see, with their ids.
pub fn signs(db: State, user: User) -> List<(Text, Sign)> {
  if is_painter(user) { return db.signs.all().to_list() }
  db.signs.all_with_key(it => it.customer, user.id).to_list()
}
