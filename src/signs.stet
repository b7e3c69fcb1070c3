// The signs that someone may look at. records.stet changes them.
import server/backend { User }
import ../share/paint { Paint }
import ../share/wording { Line }
import ./access
import ./account
import ./sign { Sign }
import ./state { State }

pub data ShownSign {
  key id: Text,
  name: Text,
  place: Text,
  customer_id: Text,
  customer: Text,
  paint: Paint,
  lines: List<Line>,
}

fn shown(db: State, id: Str, saved: Sign) -> ShownSign {
  Sign { customer_id, name, place, paint, lines } = saved
  customer = account.name_of(db, customer_id)
  ShownSign { id, name, place, customer_id, customer, paint, lines }
}

export query list(user: User, db: State) -> List<ShownSign> {
  access.signs(db, user).map(((id, saved)) => shown(db, id, saved))
}

export query one(user: User, db: State, id: Text) -> ShownSign {
  shown(db, id, access.sign(db, user, id))
}
