// What the page shows of money. entries.stet changes it.
import server/backend { User }
import ../share/cash { Amount }
import ./access
import ./alterations { Taker }
import ./entry { Entry, Kind }
import ./funds { Funds }
import ./state { State }

pub data ShownEntry { key number: Int, kind: Kind, amount: Amount, at: Moment, by: Taker }

pub data ShownMoney { funds: Funds, entries: List<ShownEntry> }

export query of_alteration(user: User, db: State, id: Text) -> ShownMoney {
  found = access.one_alteration(db, user, id)
  ShownMoney {
    funds: Funds(found.alteration, access.held(db, user, found)),
    entries: access
      .entries_of(db, user, found)
      .map(((number, saved)) => shown_entry(db, number, saved, found.customer_id)),
  }
}

fn shown_entry(db: State, number: Int, saved: Entry, customer_id: Str) -> ShownEntry {
  by = alterations.taker(db, saved.by_id, customer_id)
  ShownEntry { number, kind: saved.kind, amount: saved.amount, at: saved.at, by }
}
