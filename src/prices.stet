// The shop's price list, which every customer may read.
import calls { Edit }
import server/backend { Staff, User }
import ../share/pricing { Rates }
import ./access
import ./state { State }

export query rates(_user: User, db: State) -> Rates { db.rates }

// allow(mass-assignment): An owner may set every rate.
export mutation set_rates(painter: Staff, edit db: State, change: Edit<Rates>) -> Rates {
  access.check_may_set_prices(painter)
  db.rates = change.over(db.rates)
  db.rates
}
