// A painter's quote, and the customer's approval of it.
import calls { Seen }
import server/backend { Tx, User }
import ../share/compare
import ../share/pricing { Adjustment, Quote, Rates, Reason }
import ../share/wording { LineText }
import ./access
import ./alteration { Note }
import ./state { State }
import ./steps { Version }

// What a painter chooses. The server works out the rest of the quote.
pub data Offer {
  lines: List<LineText>,
  repainted: List<Int> = [],
  adjustment: Adjustment? = none,
  reason: Reason = "",
  note: Note = "",
}

// What the painter's form begins with: the wording that's wanted, and the last quote's choices.
export query starting_offer(user: User, db: State, id: Text) -> Offer {
  saved = access.alteration_for(db, user, id, :quote).alteration
  lines = saved.wanted.map(line => line.text)
  quote = saved.quote else return Offer { lines }

  least = compare.plan(saved.basis.lines, saved.wanted, [])
  repainted = List.filled_by(least.size, i => Int(i)).filter(i => quote.plan[i] != least[i])
  adjustment = if quote.adjustment == 0 { none } else { some(quote.adjustment) }
  Offer { lines, repainted, adjustment, reason: quote.reason }
}

// This replaces any earlier quote, and with it any approval.
// allow(mass-assignment): The rates that are sent are only compared.
export mutation send(
  user: User,
  edit db: State,
  edit tx: Tx,
  seen: Seen<Version>,
  seen_rates: Seen<Rates>,
  offer: Offer,
) {
  var found = steps.begin(db, user, seen, :quote)
  seen_rates.check_unchanged(
    db.rates,
    "The prices have just changed. Please check the total again.",
  )
  current = found.alteration.basis.lines
  wanted = steps.wanted_lines(current, offer.lines)
  by_the_letter = Quote { plan: compare.plan(current, wanted, offer.repainted), rates: db.rates }

  found.alteration.quote = adjusted(by_the_letter, offer.adjustment else 0, offer.reason)
  found.alteration.wanted = wanted
  steps.save(edit db, edit tx, found, :quoted, offer.note)
}

fn adjusted(by_the_letter: Quote, adjustment: Adjustment, reason: Reason) -> Quote {
  if adjustment != 0 and reason.is_blank() {
    fail calls.invalid("Tell the customer what this amount is for.", field: "reason")
  }

  quote = Quote { ..by_the_letter, adjustment, reason }
  if quote.total() < 0 {
    fail calls.invalid("That takes off more than the work costs.", field: "adjustment")
  }

  quote
}

export mutation approve(user: User, edit db: State, edit tx: Tx, seen: Seen<Version>) {
  steps.save(edit db, edit tx, steps.begin(db, user, seen, :approve), :approved)
}
