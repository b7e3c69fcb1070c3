// What the page shows of money. entries.stet changes it.
import server/backend { User }
import ../share/cash { Kind }
import ../share/pricing { Cedis }
import ./access { Found }
import ./alterations { Taker }
import ./entries { PageVersion }
import ./entry { Entry }
import ./funds { Funds }
import ./state { State }

pub data Link { id: Text, number: Int }

pub fn Link.new(found: Found) -> Link { Link { id: found.id, number: found.alteration.number } }

// An entry, as one alteration has it.
pub data ShownEntry {
  key number: Int,
  kind: Kind,
  change: Cedis,  // below zero if the money went out
  other: Link?,   // the alteration at a move's other end
  at: Moment,
  by: Taker,
}

pub data ShownMoney { funds: Funds, entries: List<ShownEntry> }

export query of_alteration(user: User, db: State, id: Text) -> ShownMoney {
  found = access.one_alteration(db, user, id)
  ShownMoney {
    funds: Funds(found.alteration, access.held(db, user, found)),
    entries: access.entries_of(db, user, found)
      .map(((number, saved)) => shown_entry(db, user, found, number, saved)),
  }
}

fn shown_entry(db: State, user: User, found: Found, number: Int, saved: Entry) -> ShownEntry {
  came_in = saved.to_id == found.id
  other_id = if came_in { saved.from_id } else { saved.to_id }
  ShownEntry {
    number,
    kind: saved.kind,
    change: if came_in { saved.amount } else { -saved.amount },
    other: other_id.map(id => Link(access.one_alteration(db, user, id))),
    at: saved.at,
    by: alterations.taker(db, saved.by_id, found.customer_id),
  }
}

pub data Destination { key id: Text, number: Int, left_to_pay: Cedis, version: PageVersion }

// Where the alteration's spare money could be moved to.
export query destinations(user: User, db: State, id: Text) -> List<Destination> {
  access.check_may_enter_money(user)
  customer_id = access.one_alteration(db, user, id).customer_id
  access
    .alterations_of_customer(db, user, customer_id, found => Destination {
      id: found.id,
      number: found.alteration.number,
      left_to_pay: Funds(found.alteration, access.held(db, user, found)).left_to_pay else 0,
      version: PageVersion(db, found),
    })
    .filter(to => to.id != id and to.left_to_pay > 0)
}
