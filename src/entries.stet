// How a painter records money. The app only keeps the record, and never moves any itself.
import calls { Seen }
import server/backend { Tx, User }
import server/private_rows { Private }
import ../share/cash { Amount, Details }
import ../share/pricing { Cedis, in_cedis }
import ../share/wording
import ./access { Found }
import ./books
import ./entry { Entry, Held, Holding }
import ./funds { Funds }
import ./notices
import ./state { State }
import ./steps { Version }

// Steps and entries are only ever added, so this says exactly what someone's page showed.
pub data PageVersion { alteration: Version, entries: Int }

pub fn PageVersion.new(db: State, found: Found) -> PageVersion {
  entries = db.entries.count_by(it => it.alteration, (found.customer_id, found.id))
  PageVersion { alteration: Version(found), entries }
}

export mutation pay(
  user: User,
  edit db: State,
  edit tx: Tx,
  seen: Seen<PageVersion>,
  amount: Amount,
  details: Details,
) {
  found = begin(db, user, seen)
  check_can_take(db, user, found, amount)
  change_held(edit db, user, found, amount)
  paid = Entry { kind: :payment(details), amount, to_id: found.id, at: tx.now, by_id: tx.user_id }
  notices.queue_receipt(edit tx, found, record(edit db, found.customer_id, paid))
}

export mutation refund(
  user: User,
  edit db: State,
  edit tx: Tx,
  seen: Seen<PageVersion>,
  amount: Amount,
  details: Details,
) {
  found = begin(db, user, seen)
  check_is_spare(db, user, found, amount)
  change_held(edit db, user, found, -amount)
  given = Entry { kind: :refund(details), amount, from_id: found.id, at: tx.now, by_id: tx.user_id }
  notices.queue_receipt(edit tx, found, record(edit db, found.customer_id, given))
}

// It's an entry on both alterations, so each has to be as it was seen.
export mutation move(
  user: User,
  edit db: State,
  edit tx: Tx,
  seen: Seen<PageVersion>,
  seen_to: Seen<PageVersion>,
  amount: Amount,
) {
  (from, to) = (begin(db, user, seen), begin(db, user, seen_to))
  if to.id == from.id or to.customer_id != from.customer_id {
    fail calls.invalid("Money can only be moved to another alteration of the same customer.")
  }

  check_is_spare(db, user, from, amount)
  check_can_take(db, user, to, amount)
  change_held(edit db, user, from, -amount)
  change_held(edit db, user, to, amount)
  moved = Entry {
    kind: :move,
    amount,
    from_id: from.id,
    to_id: to.id,
    at: tx.now,
    by_id: tx.user_id,
  }

  _ = record(edit db, from.customer_id, moved)
}

export mutation reverse(
  user: User,
  edit db: State,
  edit tx: Tx,
  seen: Seen<PageVersion>,
  number: Int,
  reason: Text,
) {
  access.check_may_reverse(user)
  found = begin(db, user, seen)
  mistake = access.one_entry_of(db, user, found, number)
  if mistake.kind is :reversal(_, _) { fail calls.invalid("A reversal can't be reversed.") }
  if is_reversed(db, number) {
    fail calls.invalid("Entry {number} has already been reversed.")
  }

  why = reason.trim()
  if wording.tidy(why).is_empty() {
    fail calls.invalid("Say why it's being reversed.", field: "reason")
  }

  Entry { amount, from_id, to_id, .. } = mistake
  if to_id is some(id) {
    change_held(edit db, user, end_of(db, user, found, id), -amount)
  }

  if from_id is some(id) {
    change_held(edit db, user, end_of(db, user, found, id), amount)
  }

  undone = Entry {
    kind: :reversal(number, why),
    amount,
    from_id: to_id,
    to_id: from_id,
    at: tx.now,
    by_id: tx.user_id,
  }

  _ = record(edit db, found.customer_id, undone)
}

pub fn is_reversed(db: State, number: Int) -> Bool {
  claim result == books.is_reversed(db, number)

  reversals = db.entries.all_with_key(it => it.reverses, number).keys()
  prove every later: Int { reversals.has(later) == books.reverses(db, later, number) }
  prove if reversals.size > 0 { reversals.has(reversals[0]) }
  not reversals.is_empty()
}

// The alteration at one end of an entry of `found`.
fn end_of(db: State, user: User, found: Found, id: Str) -> Found {
  reached = access.one_alteration(db, user, id)
  if reached.customer_id != found.customer_id { panic("an entry has just one customer") }
  reached
}

// Returns the alteration if the user may enter its money, and it's still as they saw it.
fn begin(db: State, user: User, seen: Seen<PageVersion>) -> Found {
  access.check_may_enter_money(user)
  found = access.one_alteration(db, user, seen.value.alteration.id)
  seen.check_unchanged(
    PageVersion(db, found),
    "Alteration {found.alteration.number} has a new entry or step. Please read it again.",
  )
  found
}

fn check_can_take(db: State, user: User, found: Found, amount: Amount) {
  saved = found.alteration
  left = Funds(saved, access.held(db, user, found)).left_to_pay
    else fail calls.invalid("Alteration {saved.number} {why_no_payment(found)}.")
  if amount > left {
    fail calls.invalid(
      "Alteration {saved.number} has {in_cedis(left)} left to pay.",
      field: "amount",
    )
  }
}

fn why_no_payment(found: Found) -> Str {
  match found.alteration.stage {
    :requested | :quoted => "takes no payment until the customer approves its quote"
    :finished => "was settled before the app recorded money"
    else => "is cancelled or void, so there's nothing to pay"
  }
}

fn check_is_spare(db: State, user: User, found: Found, amount: Amount) {
  spare = Funds(found.alteration, access.held(db, user, found)).spare
  if amount > spare {
    fail calls.invalid(
      "Alteration {found.alteration.number} has {in_cedis(spare)} spare.",
      field: "amount",
    )
  }
}

fn change_held(edit db: State, user: User, found: Found, by: Cedis) {
  claim if succeeds {
    every customer_id: Text {
      books.held(db, customer_id)
        == books.held(old db, customer_id)
          + if customer_id == found.customer_id { by.units } else { 0 }
    }
  }

  amount = Held.of(access.held(db, user, found) + by)
    else fail calls.invalid("Alteration {found.alteration.number} would hold less than nothing.")
  db.holdings.put(found.id, Private(found.customer_id, Holding { amount }))
}

// Returns the entry's number.
fn record(edit db: State, customer_id: Str, take made: Entry) -> Int {
  number = db.entries.size() + 1
  db.entries.insert(number, Private(customer_id, made))
  number
}
