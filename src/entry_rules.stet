// The part of `State.rules` that's about money. No mutation can skip these. They're written apart
// from funds.stet, so that a slip there doesn't change them too.
import server/saved_state { Tx }
import ../share/pricing { Cedis }
import ../share/wording
import ./alteration { Alteration, inside }
import ./alteration_rules { each_change }
import ./entry { Entry }
import ./roles { Role }
import ./state { State }

pub fn check_record(before: State, after: State, edit tx: Tx) {
  is_fixed = after.entries.all_old_rows(before.entries, _ => false)
  kept_fixed = tx.keeps_rule("no entry is edited or deleted", is_fixed)
  proved require kept_fixed

  has_rank = each_entry(before, after, (_, made, _) => {
    tx.role >= if made.kind is :reversal(_, _) { Role.owner.rank() } else { Role.painter.rank() }
  })

  kept_rank = tx.keeps_rule("only a painter makes an entry, and only an owner a reversal", has_rank)
  proved require kept_rank

  is_next = each_entry(before, after, (number, made, _) => {
    number == before.entries.size() + 1 and made.by_id == tx.user_id and made.at == tx.now
  })

  kept_next = tx.keeps_rule("an entry has the next number, and its true person and time", is_next)
  proved require kept_next

  is_no_step = each_entry(before, after, (_, _, _) => false)
    or after.alterations.all_changes(before.alterations, (_, _, _) => false)
  kept_no_step = tx.keeps_rule("an entry changes no alteration", is_no_step)
  proved require kept_no_step
}

pub fn check_kinds(before: State, after: State, edit tx: Tx) {
  is_own = each_entry(before, after, (_, made, customer_id) => {
    is_outside_or_own(before, made.from_id, customer_id)
      and is_outside_or_own(before, made.to_id, customer_id)
  })

  kept_own = tx.keeps_rule("an entry is on its own customer's alterations", is_own)
  proved require kept_own

  is_allowed = each_entry(before, after, (_, made, _) => match made.kind {
    :payment(_) => can_take(before, made.to_id, made.amount)
    :refund(_) => can_spare(before, made.from_id, made.amount)
    :move =>
      can_spare(before, made.from_id, made.amount) and can_take(before, made.to_id, made.amount)
    :reversal(_, _) => true
  })

  kept_allowed =
    tx.keeps_rule("money comes in up to an approved total, and goes out if it's spare", is_allowed)
  proved require kept_allowed

  is_undoing = each_entry(before, after, (_, made, customer_id) => {
    :reversal(of, reason) = made.kind else return true
    row = before.entries.get(of) else return false
    not wording.tidy(reason).is_empty()
      and row.owner == customer_id
      and is_opposite(made, inside(row))
      and before.entries.count_by(it => it.reverses, of) == 0
  })

  kept_undoing = tx.keeps_rule("a reversal undoes one entry, once, with a reason", is_undoing)
  proved require kept_undoing
}

pub fn check_holdings(before: State, after: State, edit tx: Tx) {
  is_posted = each_entry(before, after, (_, made, _) => {
    (made.from_id is not some(id) or held(after, id) == held(before, id) - made.amount)
      and (made.to_id is not some(id) or held(after, id) == held(before, id) + made.amount)
  })

  kept_posted = tx.keeps_rule("an entry changes what's held by just its amount", is_posted)
  proved require kept_posted

  is_entered = after.holdings.all_changes(before.holdings, (id, _, now) => {
    row = after.entries.get(before.entries.size() + 1) else return false
    now?.owner == row.owner and (inside(row).from_id == id or inside(row).to_id == id)
  })

  kept_entered = tx.keeps_rule("only its own entry changes what an alteration holds", is_entered)
  proved require kept_entered
}

pub fn check_work(before: State, after: State, edit tx: Tx) {
  has_deposit = after.alterations.all_changes(before.alterations, (id, _, now) => {
    now is not some(row)
      or inside(row).stage is not :painting
      or (inside(row).quote is some(quote) and held(after, id) >= quote.deposit)
  })

  kept_deposit = tx.keeps_rule("painting doesn't begin until its deposit is held", has_deposit)
  proved require kept_deposit

  is_billed = each_change(before, after, (_, now, _) => now.stage is not :finished or now.is_billed)
  kept_billed = tx.keeps_rule("work that's finished from now on has to be paid for", is_billed)
  proved require kept_billed
}

// Tests each entry that was made. `holds` gets its number, the entry and its customer's id.
fn each_entry(before: State, after: State, holds: fn(Int, Entry, Str) -> Bool) -> Bool {
  after.entries.all_changes(before.entries, (number, _, now) => {
    now is not some(row) or holds(number, inside(row), row.owner)
  })
}

fn held(db: State, id: Str) -> Cedis { db.holdings.get(id).map(row => inside(row).amount) else 0 }

fn is_outside_or_own(db: State, end: Text?, customer_id: Str) -> Bool {
  end is not some(id) or db.alterations.get(id)?.owner == customer_id
}

fn can_take(db: State, end: Text?, amount: Cedis) -> Bool {
  id = end else return false
  saved = inside(db.alterations.get(id) else return false)
  total = approved_total(saved) else return false
  (saved.is_billed or saved.stage is not :finished) and held(db, id) + amount <= total
}

fn can_spare(db: State, end: Text?, amount: Cedis) -> Bool {
  id = end else return false
  saved = inside(db.alterations.get(id) else return false)
  if saved.stage is :cancelled | :voided { return amount <= held(db, id) }
  approved_total(saved) is some(total) and held(db, id) - amount >= total
}

fn approved_total(saved: Alteration) -> Cedis? {
  if saved.stage is :approved | :painting | :finished { saved.quote?.total() } else { none }
}

fn is_opposite(reversal: Entry, mistake: Entry) -> Bool {
  mistake.kind is not :reversal(_, _)
    and reversal.amount == mistake.amount
    and reversal.from_id == mistake.to_id
    and reversal.to_id == mistake.from_id
}
