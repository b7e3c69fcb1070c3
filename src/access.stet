// Who may see and do what. Queries and mutations get their rows from these functions, and don't
// test the user themselves.
import calls
import time
import server/backend { Staff, User }
import server/private_rows { Private }
import ../share/stage { Stage }
import ./alteration { Alteration, inside, max_cancelled }
import ./entry { Entry, Held }
import ./roles { Role }
import ./sign { Sign }
import ./state { State }

pub fn is_painter(user: User) -> Bool { user.role >= Role.painter.rank() }
pub fn is_owner(user: User) -> Bool { user.role >= Role.owner.rank() }

// What's a customer's is seen by them and by the painters, and by nobody else.
spec fn is_seen_by(user: User, customer_id: Str) -> Bool {
  user.id == customer_id or user.role >= Role.painter.rank()
}

// Apart from the store's rules, this is the only way into a saved alteration or its money.
pub fn if_seen_by<T>(user: User, row: Private<T>) -> read T? {
  from row

  claim (result is not none) == (user.role >= Role.painter.rank() or row.owner == user.id)

  row.read(private_rows.read_as(if is_painter(user) { row.owner } else { user.id }))
}

// ## Signs

// The signs that the user may see, with their ids.
pub fn signs(db: State, user: User) -> List<(Text, Sign)> {
  claim every (id, saved) in result {
    db.all_signs().row(id) == some(saved) and is_seen_by(user, saved.customer_id)
  }

  claim every id: Text {
    if db.all_signs().row(id) is some(saved) and is_seen_by(user, saved.customer_id) {
      any found in result { found.0 == id }
    }
  }

  if is_painter(user) { return db.all_signs().all().to_list() }
  db.all_signs().all_with_key(it => it.customer, user.id).to_list()
}

pub fn find_sign(db: State, user: User, id: Str) -> Sign? {
  spec on_record = db.all_signs().row(id)
  claim identical(
    result,
    if on_record is some(row) and is_seen_by(user, row.customer_id) { on_record } else { none },
  )

  saved = try db.all_signs().get(id)
  if is_painter(user) or saved.customer_id == user.id { saved } else { none }
}

pub fn sign(db: State, user: User, id: Str) -> Sign {
  claim if succeeds { is_painter(user) or result.customer_id == user.id }

  find_sign(db, user, id) else fail calls.not_found("There's no such sign.")
}

pub fn has_a_sign(db: State, _: Staff, customer_id: Str) -> Bool {
  db.all_signs().count_by(it => it.customer, customer_id) > 0
}

pub fn check_may_keep_records(user: User) {
  if not is_painter(user) {
    fail calls.forbidden("Only a painter keeps the record of a sign.")
  }
}

pub fn sign_to_keep(db: State, user: User, id: Str) -> Sign {
  check_may_keep_records(user)
  sign(db, user, id)
}

// ## Prices

pub fn check_may_set_prices(user: User) {
  if not is_owner(user) { fail calls.forbidden("Only an owner can set the prices.") }
}

// ## Alterations

// An alteration that the user may see.
pub data Found { id: Text, customer_id: Text, alteration: Alteration }

pub fn look_inside(user: User, id: Str, row: Private<Alteration>) -> Found? {
  claim (result is not none) == (user.role >= Role.painter.rank() or row.owner == user.id)

  Found { id, customer_id: row.owner, alteration: try if_seen_by(user, row) }
}

pub fn one_alteration(db: State, user: User, id: Str) -> Found {
  if db.alterations.get(id) is some(row) and look_inside(user, id, row) is some(found) {
    return found
  }

  fail calls.not_found("There's no such alteration.")
}

// These lists keep only what `describe` makes of each alteration, since a whole shop's histories
// needn't fit in one request's memory.
pub fn alterations<T: Owned>(db: State, user: User, describe: fn(Found) -> T) -> List<T> {
  ids = if is_painter(user) {
    db.alterations.all().keys()
  } else {
    db.alterations.all_with_key(it => it.customer, user.id).keys()
  }

  visible(db, user, ids, describe)
}

pub fn open_alterations<T: Owned>(db: State, user: User, describe: fn(Found) -> T) -> List<T> {
  visible(db, user, db.alterations.all_by(it => it.open).keys(), describe)
}

pub fn alterations_of_sign<T: Owned>(
  db: State,
  user: User,
  sign_id: Str,
  describe: fn(Found) -> T,
) -> List<T> {
  visible(db, user, db.alterations.all_with_key(it => it.sign, sign_id).keys(), describe)
}

pub fn alterations_of_customer<T: Owned>(
  db: State,
  user: User,
  customer_id: Str,
  describe: fn(Found) -> T,
) -> List<T> {
  visible(db, user, db.alterations.all_with_key(it => it.customer, customer_id).keys(), describe)
}

fn visible<T: Owned>(db: State, user: User, ids: [Text], describe: fn(Found) -> T) -> List<T> {
  ids.filter_map(id => {
    row = db.alterations.get(id) else panic("the table gave this id")
    describe(try look_inside(user, id, row))
  })
}

// A painter can still take down the request of a customer who has cancelled too many.
pub fn check_may_ask(db: State, user: User, sign_id: Str) {
  cancelled = db.alterations.count_by(it => it.cancelled, (user.id, sign_id))
  finished = db.alterations.count_by(it => it.finished, (user.id, sign_id))
  if not is_painter(user) and cancelled - finished >= max_cancelled {
    fail calls.invalid(
      "Too many of these have been cancelled. Ask the painter to take this one down."
    )
  }
}

// The page draws its buttons in this order.
pub type Action = cancel | correct | quote | approve | start | put_back | finish

// Returns the alteration if the user may do `action` to it now.
pub fn alteration_for(db: State, user: User, id: Str, action: Action) -> Found {
  claim succeeds
    == (db.alterations.row(id) is some(row) and may(user, row.owner, inside(row).stage, action))

  found = one_alteration(db, user, id)
  if refusal(user, found, action) is some(reason) { fail calls.forbidden(reason) }
  found
}

// Who may take each step, and when, as NOTES.md has it. This is written apart from the tables
// below, so that a slip in them doesn't change it too.
spec fn may(user: User, customer_id: Str, now_at: Stage, action: Action) -> Bool {
  (is_customer, paints) = (user.id == customer_id, user.role >= Role.painter.rank())
  is_waiting = now_at is :requested | :quoted | :approved
  match action {
    :cancel => (is_customer or paints) and is_waiting
    :correct => is_customer and is_waiting
    :quote => paints and is_waiting
    :approve => is_customer and now_at is :quoted
    :start => paints and now_at is :approved
    :put_back | :finish => paints and now_at is :painting
  }
}

// Why the user can't do `action` now, or none if they can. The page's buttons come from this too.
pub fn refusal(user: User, found: Found, action: Action) -> Str? {
  is_customer = found.customer_id == user.id
  if wrong_person(action, is_customer, is_painter(user)) is some(reason) { return reason }
  wrong_time(action, found.alteration.stage)
}

table wrong_person(action: Action, is_customer: Bool, paints: Bool) -> Str? {
  :approve                                 | false | _     => "Only the customer can approve the spelling."
  :correct                                 | false | _     => "Only the customer can correct their request."
  :quote or :start or :put_back or :finish | _     | false => "Only a painter can do that."
  _                                        | _     | _     => none
}

table wrong_time(action: Action, now_at: Stage) -> Str? {
  _                    | :voided               => "This alteration is void, since the sign has changed."
  _                    | :cancelled            => "This alteration has been cancelled."
  _                    | :finished             => "This alteration is already finished."
  :finish or :put_back | :painting             => none
  :finish or :put_back | _                     => "Painting hasn't begun."
  _                    | :painting             => "Painting has already begun."
  :approve             | :requested            => "There's no quote to approve yet."
  :approve             | :approved             => "You've already approved this."
  :start               | :requested or :quoted => "The customer hasn't approved the spelling."
  _                    | _                     => none
}

// ## Money

pub fn check_may_enter_money(user: User) {
  if not is_painter(user) { fail calls.forbidden("Only a painter enters money.") }
}

pub fn check_may_reverse(user: User) {
  if not is_owner(user) { fail calls.forbidden("Only an owner can reverse an entry.") }
}

pub fn held(db: State, user: User, found: Found) -> Held {
  row = db.holdings.get(found.id) else return 0
  if row.owner != found.customer_id { panic("what an alteration holds is its customer's") }
  if_seen_by(user, row)?.amount else panic("they can see the alteration")
}

// The alteration's entries, oldest first, with their numbers.
pub fn entries_of(db: State, user: User, found: Found) -> List<(Int, Entry)> {
  key = (found.customer_id, found.id)
  numbered_entries(db, user, db.entries.all_with_key(it => it.alteration, key).keys())
}

pub fn entries_on(db: State, user: User, day: time.Date) -> List<(Int, Entry)> {
  if not is_painter(user) { fail calls.forbidden("Only a painter sees the takings.") }
  numbered_entries(db, user, db.entries.all_with_key(it => it.day, day).keys())
}

fn numbered_entries(db: State, user: User, numbers: [Int]) -> List<(Int, Entry)> {
  numbers.map(number => {
    row = db.entries.get(number) else panic("the table gave this number")
    (number, if_seen_by(user, row) else panic("the callers ask for what the user may see"))
  })
}

pub fn one_entry_of(db: State, user: User, found: Found, number: Int) -> Entry {
  if db.entries.get(number) is some(row)
      and row.owner == found.customer_id
      and if_seen_by(user, row) is some(saved)
      and (saved.from_id == found.id or saved.to_id == found.id) {
    return saved
  }

  fail calls.not_found("This alteration has no such entry.")
}
