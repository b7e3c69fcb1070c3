// The shop's price list, which every customer may read.
import calls { Edit }
import server/backend { User }
import ../share/pricing { Rates }
import ./access
import ./state { State }

export query rates(_user: User, db: State) -> Rates { db.rates }

// allow(mass-assignment): An owner may set every rate.
export mutation set_rates(user: User, edit db: State, change: Edit<Rates>) -> Rates {
  access.check_may_set_prices(user)
  db.rates = change.over(db.rates)
  db.rates
}
