// What `State.rules` can't see: that a mutation which succeeds saves what was typed or shown.
// Nothing calls these functions. Each makes the calls that a page would, and `stet prove` shows
// that it returns true for any user and any data.
import calls { Seen }
import server/backend { Tx, User }
import ../share/cash { Amount, Kind }
import ../share/price_rule { cost_of_sign }
import ../share/pricing { Rates }
import ../share/wording { Line, LineText, reads_the_same, tidy }
import ./alteration { Alteration, inside }
import ./alterations
import ./entries { PageVersion }
import ./quotes { Offer }
import ./requests { Request }
import ./signs
import ./state { State }
import ./steps { Version }

// `earlier` is the data that the customer's screen was drawn from, however long ago.
pub fn approves_what_was_shown(
  user: User,
  earlier: State,
  edit db: State,
  edit tx: Tx,
  id: Text,
) -> ProofOnly<Bool> fails nothing {
  claim result

  shown = alterations.one(user, earlier, id) catch _ { return proof_only(true) }
  spec could_follow = is_same_or_has_more_steps(saved(earlier, id), saved(db, id))
  quotes.approve(user, edit db, edit tx, Seen.of(shown.version)) catch _ { return proof_only(true) }
  proof_only(
    if could_follow {
      saved(db, id) is some(approved)
        and approved.stage is :approved
        and reads_the_same(approved.wanted, shown.wanted)
        and approved.quote == shown.quote
    }
  )
}

// The rule about the history makes this true of one change, and so of any number.
spec fn is_same_or_has_more_steps(was: Alteration?, now: Alteration?) -> Bool {
  was == now
    or (was is some(earlier) and now is some(later) and later.history.size > earlier.history.size)
}

pub fn quotes_the_exact_price(
  user: User,
  edit db: State,
  edit tx: Tx,
  seen: Seen<Version>,
  seen_rates: Seen<Rates>,
  offer: Offer,
) -> ProofOnly<Bool> fails nothing {
  claim result

  quotes.send(user, edit db, edit tx, seen, seen_rates, offer) catch _ { return proof_only(true) }
  sent = saved(db, seen.value.id) else return proof_only(false)
  quote = sent.quote else return proof_only(false)
  total = quote.total()
  (current, rates) = (sent.basis.lines, seen_rates.value)
  proof pricing.a_sign_has_its_exact_price(current, sent.wanted, offer.repainted, rates)
  proof_only(
    total.units
      == cost_of_sign(current, sent.wanted, offer.repainted, rates)
        + (offer.adjustment else 0).units
  )
}

pub fn quotes_what_was_typed(
  user: User,
  edit db: State,
  edit tx: Tx,
  seen: Seen<Version>,
  seen_rates: Seen<Rates>,
  offer: Offer,
) -> ProofOnly<Bool> fails nothing {
  claim result

  quotes.send(user, edit db, edit tx, seen, seen_rates, offer) catch _ { return proof_only(true) }
  proof_only(
    saved(db, seen.value.id) is some(sent)
      and reads_as(sent.wanted, offer.lines)
      and sent.quote?.deposit == some(offer.deposit else 0)
  )
}

pub fn asks_for_what_was_typed(
  user: User,
  edit db: State,
  edit tx: Tx,
  sign_id: Text,
  seen: Seen<List<Line>>,
  seen_customer: Seen<Text>,
  request: Request,
) -> ProofOnly<Bool> fails nothing {
  claim result

  id = requests.ask(user, edit db, edit tx, sign_id, seen, seen_customer, request) catch _ {
    return proof_only(true)
  }

  shown = alterations.one(user, db, id) catch _ { return proof_only(false) }
  proof_only(
    shown.sign_id == sign_id
      and shown.basis.lines == seen.value
      and reads_as(shown.wanted, request.lines)
  )
}

// `earlier` is the data that the form was last drawn from, however long ago.
pub fn asks_for_the_customer_shown(
  user: User,
  earlier: State,
  edit db: State,
  edit tx: Tx,
  sign_id: Text,
  request: Request,
) -> ProofOnly<Bool> fails nothing {
  claim result

  shown = signs.one(user, earlier, sign_id) catch _ { return proof_only(true) }
  (seen, seen_customer) = (Seen.of(shown.lines), Seen.of(shown.customer_id))
  id = requests.ask(user, edit db, edit tx, sign_id, seen, seen_customer, request) catch _ {
    return proof_only(true)
  }

  proof_only(
    db.alterations.get(id) is some(row)
      and earlier.all_signs().get(sign_id)?.customer_id == row.owner
  )
}

pub fn corrects_to_what_was_typed(
  user: User,
  edit db: State,
  edit tx: Tx,
  seen: Seen<Version>,
  request: Request,
) -> ProofOnly<Bool> fails nothing {
  claim result

  requests.correct(user, edit db, edit tx, seen, request) catch _ { return proof_only(true) }
  shown = alterations.one(user, db, seen.value.id) catch _ { return proof_only(false) }
  proof_only(reads_as(shown.wanted, request.lines))
}

// `seen_to` is only for a move.
pub fn enters_what_was_typed(
  user: User,
  edit db: State,
  edit tx: Tx,
  seen: Seen<PageVersion>,
  seen_to: Seen<PageVersion>,
  kind: Kind,
  amount: Amount,
) -> ProofOnly<Bool> fails nothing {
  claim result

  (id, other_id) = (seen.value.alteration.id, seen_to.value.alteration.id)
  {
    match kind {
      :payment(details) => entries.pay(user, edit db, edit tx, seen, amount, details)
      :refund(details) => entries.refund(user, edit db, edit tx, seen, amount, details)
      :move => entries.move(user, edit db, edit tx, seen, seen_to, amount)
      :reversal(of, reason) => entries.reverse(user, edit db, edit tx, seen, of, reason)
    }
  } catch _ {
    return proof_only(true)
  }

  made = inside(db.entries.get(db.entries.size()) else return proof_only(false))
  is_as_typed = made.kind == kind and made.amount == amount
  proof_only(
    match kind {
      :payment(_) => is_as_typed and made.to_id == id
      :refund(_) => is_as_typed and made.from_id == id
      :move => is_as_typed and made.from_id == id and made.to_id == other_id
      :reversal(of, reason) => made.kind == :reversal(of, reason.trim())
    }
  )
}

spec fn reads_as(lines: [Line], typed: [LineText]) -> Bool {
  lines.size == typed.size and every i in 0..lines.size { lines[i].text == tidy(typed[i]) }
}

fn saved(db: State, id: Str) -> Alteration? { db.alterations.get(id).map(row => inside(row)) }
