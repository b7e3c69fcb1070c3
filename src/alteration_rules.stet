// The part of `State.rules` that's about alterations. No mutation can skip these.
import server/saved_state { Tx }
import ../share/compare
import ../share/pricing { Quote, Rates }
import ../share/wording { Line, reads_the_same }
import ./alteration { Alteration, inside, max_cancelled, max_open, max_steps }
import ./invariants
import ./roles { Role }
import ./sign { Sign }
import ./state { State }

// No alteration is deleted or given to someone else, and a closed one is left as it is.
pub fn check_permanence(before: State, after: State, edit tx: Tx) {
  is_final = after.alterations.all_changes(before.alterations, (_, was, now) => {
    was is not some(row) or (inside(row).stage.is_open() and now?.owner == row.owner)
  })

  kept_final =
    tx.keeps_rule("an alteration stays its customer's, and a closed one never changes", is_final)
  proved require kept_final
}

// What a quote has to be when it's sent, and that a request has none.
pub fn check_quotes(before: State, after: State, edit tx: Tx) {
  is_fair = each_change(before, after, (was, now, _) => {
    has_fair_quote(now) or (now.stage is not :quoted and has_same_terms(was, now))
  })

  kept_fair =
    tx.keeps_rule("a quote is for the work that its wording needs, and isn't below zero", is_fair)
  proved require kept_fair

  is_within_total = each_change(before, after, (_, now, _) => {
    now.stage is not :quoted or (now.quote is some(quote) and quote.deposit <= quote.total())
  })

  kept_within_total = tx.keeps_rule("a deposit isn't more than its quote's total", is_within_total)
  proved require kept_within_total

  is_unquoted =
    each_change(before, after, (_, now, _) => now.stage is not :requested or now.quote is none)
  kept_unquoted = tx.keeps_rule("a request has no quote", is_unquoted)
  proved require kept_unquoted

  is_by_the_book = each_change(before, after, (_, now, _) => {
    now.stage is not :quoted or (now.quote is some(quote) and is_priced_at(quote, after.rates))
  })

  kept_by_the_book = tx.keeps_rule(
    "a quote is sent at the shop's rates, with a reason for any other amount",
    is_by_the_book,
  )
  proved require kept_by_the_book
}

// Who may take which step.
pub fn check_people(before: State, after: State, edit tx: Tx) {
  by_painter = tx.role >= Role.painter.rank()
    or each_change(before, after, (was, now, _) => not needs_painter(was, now))
  kept_by_painter = tx.keeps_rule("only a painter quotes or paints", by_painter)
  proved require kept_by_painter

  is_approved = each_change(before, after, (was, now, customer_id) => {
    not now.stage.has_approval() or keeps_approval(was, now, is_customer: customer_id == tx.user_id)
  })

  kept_approved = tx.keeps_rule("only what the customer approved is painted", is_approved)
  proved require kept_approved

  is_own = tx.role >= Role.painter.rank()
    or each_change(before, after, (_, _, customer_id) => customer_id == tx.user_id)
  kept_own = tx.keeps_rule("only its customer or a painter changes an alteration", is_own)
  proved require kept_own

  by_customer = each_change(before, after, (was, now, customer_id) => {
    was is none or now.stage is not :requested or customer_id == tx.user_id
  })

  kept_by_customer = tx.keeps_rule("only the customer corrects their request", by_customer)
  proved require kept_by_customer
}

// Where an alteration's wording starts from, and when that and its quote may change.
pub fn check_terms(before: State, after: State, edit tx: Tx) {
  is_current = each_change(before, after, (was, now, customer_id) => {
    has_same_basis(was, now)
      or (after.all_signs().get(now.sign_id) is some(sign)
        and sign.customer_id == customer_id
        and sign.lines == now.basis.lines)
  })

  kept_current =
    tx.keeps_rule("an alteration starts from what its customer's sign says", is_current)
  proved require kept_current

  is_frozen = each_change(before, after, (was, now, _) => {
    (was is none or has_same_basis(was, now))
      and (now.stage is :requested | :quoted or has_same_terms(was, now))
  })

  kept_frozen = tx.keeps_rule("only a correction or a quote changes what's asked for", is_frozen)
  proved require kept_frozen
}

// New wording has the sign's room, and correcting that room disturbs nothing.
pub fn check_room(before: State, after: State, edit tx: Tx) {
  has_room = each_change(before, after, (was, now, _) => {
    has_same_terms(was, now)
      or (after.all_signs().get(now.sign_id) is some(sign)
        and has_same_room(sign.lines, now.wanted))
  })

  kept_room = tx.keeps_rule("new wording has just the sign's lines and their room", has_room)
  proved require kept_room

  is_left_alone = each_change(before, after, (_, now, _) => {
    if now.stage is not :finished { return true }
    (some(was), some(sign)) =
      (before.all_signs().get(now.sign_id), after.all_signs().get(now.sign_id)) else return false
    has_same_room(was.lines, sign.lines)
  })

  kept_left_alone = tx.keeps_rule("finishing leaves the sign's room as it is", is_left_alone)
  proved require kept_left_alone

  is_harmless = after.all_signs().all_changes(before.all_signs(), (_, was, now) => {
    not is_only_remeasured(was, now)
      or (after.alterations.all_changes(before.alterations, (_, _, _) => false)
        and after.holdings.all_changes(before.holdings, (_, _, _) => false))
  })

  kept_harmless =
    tx.keeps_rule("correcting only the room changes no alteration or money", is_harmless)
  proved require kept_harmless
}

// From the start of painting to its finish.
pub fn check_painting(before: State, after: State, edit tx: Tx) {
  is_alone = each_change(before, after, (_, now, _) => {
    now.stage is not :painting or after.alterations.count_by(it => it.painting, now.sign_id) <= 1
  })

  kept_alone = tx.keeps_rule("a sign has one alteration being painted at a time", is_alone)
  proved require kept_alone

  was_begun = each_change(before, after, (was, now, _) => {
    now.stage is not :finished or was?.stage == :painting
  })

  kept_begun = tx.keeps_rule("only work that has begun is finished", was_begun)
  proved require kept_begun

  is_left_to_paint = each_change(before, after, (was, now, _) => {
    was?.stage != :painting or now.stage is :painting | :approved | :finished
  })

  tx.guard_rule("work that has begun can only be finished or put back", is_left_to_paint)

  // This proof needs what's true of all the rows.
  if not tx.skips_proof {
    proved require if invariants.is_valid(before) { is_left_to_paint }
  }

  is_recorded = each_change(before, after, (_, now, _) => {
    now.stage is not :finished
      or (after.all_signs().get(now.sign_id) is some(sign)
        and reads_the_same(sign.lines, now.wanted))
  })

  kept_recorded = tx.keeps_rule("finishing puts the new wording on the sign", is_recorded)
  proved require kept_recorded
}

// What rewording, moving or removing a sign means for its alterations.
pub fn check_sign_changes(before: State, after: State, edit tx: Tx) {
  none_left_open = after.all_signs().all_changes(before.all_signs(), (id, was, now) => {
    not is_reworded(was, now) or after.alterations.count_by(it => it.open, id) == 0
  })

  kept_none_left_open =
    tx.keeps_rule("a change of wording leaves no alteration open", none_left_open)
  proved require kept_none_left_open

  is_on_record = after.all_signs().all_changes(before.all_signs(), (id, _, now) => {
    now is not none or after.alterations.count_by(it => it.sign, id) == 0
  })

  kept_on_record = tx.keeps_rule("a sign that has had an alteration isn't removed", is_on_record)
  proved require kept_on_record

  is_void_for_cause = each_change(before, after, (_, now, _) => {
    is_outdated =
      is_reworded(before.all_signs().get(now.sign_id), after.all_signs().get(now.sign_id))
    now.stage is :finished or (now.stage is :voided) == is_outdated
  })

  tx.guard_rule("an alteration is voided just when its sign changes under it", is_void_for_cause)

  // This proof needs what's true of all the rows.
  if not tx.skips_proof {
    proved require if invariants.is_valid(before) { is_void_for_cause }
  }
}

// An out-of-date screen is known only by its count of steps, so a change that added none would have
// a customer approve what they weren't shown.
pub fn check_history(before: State, after: State, edit tx: Tx) {
  is_told = each_change(before, after, (was, now, _) => {
    adds_a_step(was, now) and has_true_last_step(now, tx.user_id, tx.now)
  })

  kept_told = tx.keeps_rule("each change adds one true step to the history", is_told)
  proved require kept_told
}

// Without a painter's help, a customer can only save so many alterations, of so many steps.
pub fn check_growth(before: State, after: State, edit tx: Tx) {
  is_bounded = tx.role >= Role.painter.rank()
    or each_change(before, after, (was, now, customer_id) => {
      earlier = was else return has_room_for_more(before, customer_id, now.sign_id)
      now.history.size <= max_steps
        or now.stage is :cancelled
        or (earlier.stage is :quoted and now.stage is :approved)
    })

  kept_bounded = tx.keeps_rule("a customer can't pile up alterations or steps", is_bounded)
  proved require kept_bounded
}

fn has_room_for_more(db: State, customer_id: Str, sign_id: Str) -> Bool {
  cancelled = db.alterations.count_by(it => it.cancelled, (customer_id, sign_id))
  finished = db.alterations.count_by(it => it.finished, (customer_id, sign_id))
  db.alterations.count_by(it => it.open, sign_id) < max_open
    and cancelled - finished < max_cancelled
}

// Tests each alteration that was added or edited. `holds` gets it as it was, as it is now, and its
// customer's id.
pub fn each_change(
  before: State,
  after: State,
  holds: fn(Alteration?, Alteration, Str) -> Bool,
) -> Bool {
  after.alterations.all_changes(before.alterations, (_, was, now) => {
    now is not some(row) or holds(was.map(old_row => inside(old_row)), inside(row), row.owner)
  })
}

// Removing a sign counts, and so does moving it to another customer.
fn is_reworded(was: Sign?, now: Sign?) -> Bool {
  earlier = was else return false
  sign = now else return true
  not reads_the_same(earlier.lines, sign.lines) or earlier.customer_id != sign.customer_id
}

fn is_only_remeasured(was: Sign?, now: Sign?) -> Bool {
  was is not none and was?.lines != now?.lines and not is_reworded(was, now)
}

fn has_same_basis(was: Alteration?, now: Alteration) -> Bool {
  was is some(earlier) and earlier.sign_id == now.sign_id and earlier.basis == now.basis
}

fn has_same_terms(was: Alteration?, now: Alteration) -> Bool {
  earlier = was else return false
  has_same_basis(was, now) and earlier.wanted == now.wanted and earlier.quote == now.quote
}

// A Line's type says that its text fits its room, so this is what makes it fit the sign.
fn has_same_room(current: [Line], wanted: [Line]) -> Bool {
  wanted.map(line => line.room) == current.map(line => line.room)
}

fn is_priced_at(quote: Quote, rates: Rates) -> Bool {
  quote.rates == rates and (quote.adjustment == 0 or not quote.reason.is_blank())
}

fn needs_painter(was: Alteration?, now: Alteration) -> Bool {
  is_new_quote = now.quote is not none and not has_same_terms(was, now)
  is_new_quote or was?.stage == :painting or now.stage is :quoted | :painting | :finished | :voided
}

fn has_fair_quote(now: Alteration) -> Bool {
  quote = now.quote else return now.stage is not :quoted
  quote.total() >= 0 and compare.is_plan_for(quote.plan, now.basis.lines, now.wanted)
}

fn keeps_approval(was: Alteration?, now: Alteration, is_customer: Bool) -> Bool {
  earlier = was?.stage else return false
  is_approving = is_customer and earlier is :quoted and now.stage is :approved
  has_same_terms(was, now) and (earlier.has_approval() or is_approving)
}

pub fn adds_a_step(was: Alteration?, now: Alteration) -> Bool {
  earlier = was else return now.history.size == 1
  count = earlier.history.size
  now.history.size == count + 1 and now.history[..count] == earlier.history
}

pub fn has_true_last_step(now: Alteration, user_id: Str, time: Moment) -> Bool {
  step = now.history.last() else return false
  step.stage == now.stage
    and step.by_id == user_id
    and step.at == time
    and step.total == now.quote.map(quote => quote.total())
}
