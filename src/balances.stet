// What the Money page shows: who owes what, and what a day has taken.
import fields
import time
import extra/text_order
import server/backend { User }
import ../share/cash { Method }
import ../share/pricing { Cedis }
import ./access { Found }
import ./account
import ./entries
import ./funds { Funds }
import ./money { Link }
import ./state { State }

// One alteration's part of a customer's balance.
pub data Share { alteration: Link, owes: Cedis, spare: Cedis }

// The two amounts are never netted, since only a move pays a debt with spare money.
pub data Balance { key id: Text, name: Text, owes: Cedis, spare: Cedis, shares: List<Share> }

pub Balance is fields.Fields

// Each customer that the user may see who owes or has spare money, with the largest debt first.
export query list(user: User, db: State) -> List<Balance> {
  var by_customer = Map<Text, List<Share>>()
  for found in access.alterations(db, user, found => share_of(db, user, found)) {
    if found is some((customer_id, share)) {
      by_customer.get_or_insert(customer_id, []).push(share)
    }
  }

  by_customer
    .map((id, shares) => Balance {
      id,
      name: account.name_of(db, id),
      owes: shares.sum(share => share.owes),
      spare: shares.sum(share => share.spare),
      shares,
    })
    .sorted_by(balance => (-balance.owes.units, text_order.sort_key(balance.name)))
}

fn share_of(db: State, user: User, found: Found) -> (Text, Share)? {
  Funds { owes, spare, .. } = Funds(found.alteration, access.held(db, user, found))
  if owes == 0 and spare == 0 { return none }
  (found.customer_id, Share { alteration: Link(found), owes, spare })
}

pub data Takings { cash: Cedis = 0, mobile_money: Cedis = 0 }

fn Takings.add(edit self, method: Method, amount: Cedis) {
  match method {
    :cash => @cash += amount
    :mobile_money => @mobile_money += amount
  }
}

export query takings(user: User, db: State, day: time.Date) -> Takings {
  var taken = Takings {}
  for (number, made) in access.entries_on(db, user, day) {
    if entries.is_reversed(db, number) { continue }
    match made.kind {
      :payment(details) => taken.add(details.method, made.amount)
      :refund(details) => taken.add(details.method, -made.amount)
      :move | :reversal(_, _) => {}
    }
  }

  taken
}
