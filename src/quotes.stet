// A painter's quote, and the customer's approval of it.
import calls { Seen }
import server/backend { Tx, User }
import ../share/compare { Work }
import ../share/pricing { Adjustment, Deposit, Quote, Rates, Reason, in_cedis }
import ../share/wording { LineText, width, words }
import ./access
import ./alteration { Alteration, Note }
import ./state { State }
import ./steps { Version }

// What a painter chooses. The server works out the rest of the quote.
pub data Offer {
  lines: List<LineText>,
  repainted: List<Int> = [],
  adjustment: Adjustment? = none,
  reason: Reason = "",
  deposit: Deposit? = none,
  note: Note = "",
}

// What the last quote's painter chose, for the next quote's form to begin with. It has no wording,
// since a form has to take that from the same reply as the version that it sends.
pub data Choices {
  repainted: List<Int> = [],
  adjustment: Adjustment? = none,
  reason: Reason = "",
  deposit: Deposit? = none,
}

export query last_choices(user: User, db: State, id: Text) -> Choices {
  choices_of(access.alteration_for(db, user, id, :quote).alteration)
}

fn choices_of(saved: Alteration) -> Choices {
  quote = saved.quote else return Choices {}

  repainted = positions(quote.plan)
    .filter(i => quote.repainted.has(i) or is_repaint_that_fits_from_left(quote.plan[i]))
  adjustment = if quote.adjustment == 0 { none } else { some(quote.adjustment) }
  deposit = if quote.deposit == 0 { none } else { some(quote.deposit) }
  Choices { repainted, adjustment, reason: quote.reason, deposit }
}

// An earlier quote doesn't list the painter's choices. Its words were paired from the left, so a
// line was repainted by choice just if they fit that way.
fn is_repaint_that_fits_from_left(work: Work) -> Bool {
  :repaint(before, after) = work else return false
  (was, now) = (words(before), words(after))
  if now.size > was.size { return false }
  for i, word in now {
    if width(word) > width(was[i]) { return false }
  }

  true
}

fn positions(plan: [Work]) -> List<Int> { List.filled_by(plan.size, i => Int(i)) }

// This replaces any earlier quote, and with it any approval.
// allow(mass-assignment): The rates that are sent are only compared.
export mutation send(
  user: User,
  edit db: State,
  edit tx: Tx,
  seen: Seen<Version>,
  seen_rates: Seen<Rates>,
  offer: Offer,
) {
  var found = steps.begin(db, user, seen, :quote)
  seen_rates.check_unchanged(
    db.rates,
    "The prices have just changed. Please check the total again.",
  )
  current = found.alteration.basis.lines
  wanted = steps.wanted_lines(access.sign(db, user, found.alteration.sign_id).lines, offer.lines)
  (plan, least) =
    (compare.plan(current, wanted, offer.repainted), compare.plan(current, wanted, []))
  repainted = positions(plan).filter(i => plan[i] != least[i])
  by_the_letter = Quote { plan, rates: db.rates, repainted }
  priced = adjusted(by_the_letter, offer.adjustment else 0, offer.reason)

  found.alteration.quote = with_deposit(priced, offer.deposit else 0)
  found.alteration.wanted = wanted
  steps.save(edit db, edit tx, found, :quoted, offer.note)
}

fn adjusted(by_the_letter: Quote, adjustment: Adjustment, reason: Reason) -> Quote {
  if adjustment != 0 and reason.is_blank() {
    fail calls.invalid("Tell the customer what this amount is for.", field: "reason")
  }

  quote = Quote { ..by_the_letter, adjustment, reason }
  if quote.total() < 0 {
    fail calls.invalid("That takes off more than the work costs.", field: "adjustment")
  }

  quote
}

fn with_deposit(priced: Quote, deposit: Deposit) -> Quote {
  total = priced.total()
  if deposit > total {
    fail calls.invalid(
      "A deposit can't be more than the total, {in_cedis(total)}.",
      field: "deposit",
    )
  }

  Quote { ..priced, deposit }
}

export mutation approve(user: User, edit db: State, edit tx: Tx, seen: Seen<Version>) {
  steps.save(edit db, edit tx, steps.begin(db, user, seen, :approve), :approved)
}
