// The part of `State.rules` that's about alterations. No mutation can skip these.
import server/private_rows { Private }
import server/saved_state { Tx }
import ../share/compare
import ../share/pricing { Quote }
import ./alteration { Alteration }
import ./roles { Role }
import ./state { State }

pub fn check_all(before: State, after: State, edit tx: Tx) {
  (user_id, is_painter) = (Text(tx.user_id), tx.role >= Role.painter.rank())

  is_final = after.alterations.all_changes(before.alterations, (_, was, now) => {
    was is not some(row) or (inside(row).stage.is_open() and now?.owner == row.owner)
  })

  tx.guard_rule("an alteration stays its customer's, and a closed one never changes", is_final)

  by_painter =
    is_painter or each_change(before, after, (was, now, _) => not needs_painter(was, now))
  tx.guard_rule("only a painter quotes or paints", by_painter)

  is_fair = each_change(before, after, (was, now, _) => {
    has_fair_quote(now) or (now.stage is not :quoted and has_same_terms(was, now))
  })

  tx.guard_rule("a quote is for the work that its wording needs, and isn't below zero", is_fair)

  is_approved = each_change(before, after, (was, now, customer_id) => {
    not now.stage.has_approval() or keeps_approval(was, now, is_customer: customer_id == user_id)
  })

  tx.guard_rule("only what the customer approved is painted", is_approved)

  is_alone = each_change(before, after, (_, now, _) => {
    now.stage is not :painting or after.alterations.count_by(it => it.painting, now.sign_id) <= 1
  })

  tx.guard_rule("a sign has one alteration being painted at a time", is_alone)

  matches_sign =
    each_change(before, after, (_, now, customer_id) => agrees_with_sign(after, now, customer_id))
  tx.guard_rule(
    "an alteration starts from its sign's wording, and ends by replacing it",
    matches_sign,
  )

  none_left_open = after.signs.all_changes(before.signs, (id, was, now) => {
    was is none
      or (was?.lines == now?.lines and was?.customer_id == now?.customer_id)
      or after.alterations.count_by(it => it.open, id) == 0
  })

  tx.guard_rule("a change of wording leaves no alteration open", none_left_open)
}

// Tests each alteration that was added or edited. `holds` gets it as it was, as it is now, and its
// customer's id.
fn each_change(
  before: State,
  after: State,
  holds: fn(Alteration?, Alteration, Str) -> Bool,
) -> Bool {
  after.alterations.all_changes(before.alterations, (_, was, now) => {
    now is not some(row) or holds(was.map(old_row => inside(old_row)), inside(row), row.owner)
  })
}

fn inside(row: Private<Alteration>) -> Alteration {
  row.read(private_rows.read_as(row.owner)) else panic("a row's owner can read it")
}

fn has_same_terms(was: Alteration?, now: Alteration) -> Bool {
  earlier = was else return false
  earlier.sign_id == now.sign_id
    and earlier.basis == now.basis
    and earlier.wanted == now.wanted
    and earlier.quote == now.quote
}

fn needs_painter(was: Alteration?, now: Alteration) -> Bool {
  is_new_quote = now.quote is not none and not has_same_terms(was, now)
  is_new_quote or was?.stage == :painting or now.stage is :quoted | :painting | :finished | :voided
}

fn has_fair_quote(now: Alteration) -> Bool {
  quote = now.quote else return now.stage is not :quoted
  quote.total() >= 0 and compare.is_plan_for(quote.plan, now.basis.lines, now.wanted)
}

fn keeps_approval(was: Alteration?, now: Alteration, is_customer: Bool) -> Bool {
  earlier = was?.stage else return false
  is_approving = is_customer and earlier is :quoted and now.stage is :approved
  has_same_terms(was, now) and (earlier.has_approval() or is_approving)
}

fn agrees_with_sign(db: State, now: Alteration, customer_id: Str) -> Bool {
  if now.stage is :cancelled | :voided { return true }
  sign = db.signs.get(now.sign_id) else return false
  expected = if now.stage is :finished { now.wanted } else { now.basis.lines }
  sign.customer_id == customer_id and sign.lines == expected
}
