// Proves that money never appears or vanishes. The rules in entry_rules.stet each look at one
// entry, and this is what they come to over all the rows.
import server/private_rows { Private }
import ./alteration { inside }
import ./entry { Entry }
import ./state { State }

// Together, a customer's alterations hold exactly their payments less their refunds, leaving out
// those reversed.
pub spec fn add_up(db: State) -> Bool {
  is_in_order(db) and every customer_id: Text { held(db, customer_id) == paid(db, customer_id) }
}

// The numbers run from 1 without gaps, and nothing is reversed before it's entered.
spec fn is_in_order(db: State) -> Bool {
  (every number: Int {
    (numbered(db, number) is not none) == (1 <= number <= db.entries.size())
  }) and every number: Int { number <= db.entries.size() or not is_reversed(db, number) }
}

// These three are in pesewas.
pub spec fn held(db: State, customer_id: Text) -> Int {
  db.holdings.sum(row => if row.owner == customer_id { inside(row).amount.units } else { 0 })
}

spec fn paid(db: State, customer_id: Text) -> Int {
  range_list(1, db.entries.size() + 1).sum(number => counted(db, customer_id, number))
}

spec fn counted(db: State, customer_id: Text, number: Int) -> Int {
  row = numbered(db, number) else return 0
  if row.owner != customer_id or is_reversed(db, number) { return 0 }
  match inside(row).kind {
    :payment(_) => inside(row).amount.units
    :refund(_) => -inside(row).amount.units
    :move | :reversal(_, _) => 0
  }
}

pub spec fn is_reversed(db: State, number: Int) -> Bool {
  any later: Int { reverses(db, later, number) }
}

pub spec fn reverses(db: State, later: Int, number: Int) -> Bool {
  numbered(db, later) is some(row) and inside(row).kind.reverses() == number
}

// A proof's numbers have no limit, and a key's do.
spec fn numbered(db: State, number: Int) -> Private<Entry>? {
  if Int.min_value() <= number <= Int.max_value() { db.entries.row(number) } else { none }
}

// ## The proof

// `State.rules` has every mutation prove one of these two.
pub spec fn leaves_money_alone(before: State, after: State) -> Bool {
  after.entries.size() == before.entries.size()
    and (every number: Int {
      identical(after.entries.row(number), before.entries.row(number))
    })
    and every customer_id: Text { held(after, customer_id) == held(before, customer_id) }
}

pub spec fn makes_one_entry(before: State, after: State) -> Bool {
  number = before.entries.size() + 1
  row = after.entries.row(number) else return false
  after.entries.size() == number
    and after.entries.differs_only_at(before.entries, number)
    and (inside(row).kind.reverses() is not some(of)
      or (before.entries.row(of)?.owner == row.owner and not is_reversed(before, of)))
    and every customer_id: Text {
      held(after, customer_id) == held(before, customer_id) + gain(before, row, customer_id)
    }
}

spec fn gain(before: State, row: Private<Entry>, customer_id: Text) -> Int {
  if row.owner != customer_id { return 0 }
  match inside(row).kind {
    :payment(_) => inside(row).amount.units
    :refund(_) => -inside(row).amount.units
    :move => 0
    :reversal(of, _) => -counted(before, customer_id, of)
  }
}

pub proof fn a_change_keeps_them_so(before: State, after: State) {
  require add_up(before) and (leaves_money_alone(before, after) or makes_one_entry(before, after))
  claim add_up(after)

  if leaves_money_alone(before, after) {
    prove every later: Int, number: Int {
      reverses(after, later, number) == reverses(before, later, number)
    }

    prove every number: Int { is_reversed(after, number) == is_reversed(before, number) }
    prove every customer_id: Text { paid(after, customer_id) == paid(before, customer_id) } by {
      same_up_to(before, after, customer_id, before.entries.size(), 0)
    }
  } else {
    an_entry_keeps_them_so(before, after)
  }
}

proof fn an_entry_keeps_them_so(before: State, after: State) {
  require add_up(before) and makes_one_entry(before, after)
  claim add_up(after)

  spec size = before.entries.size()
  spec undone = after.entries.row(size + 1).map(row => inside(row).kind.reverses() else 0) else 0
  prove every later: Int, number: Int {
    reverses(after, later, number)
      == (reverses(before, later, number)
        or (later == size + 1 and reverses(after, size + 1, number)))
  }

  prove every number: Int {
    is_reversed(after, number) == (is_reversed(before, number) or reverses(after, size + 1, number))
  }

  prove is_in_order(after)
  prove every customer_id: Text { held(after, customer_id) == paid(after, customer_id) } by {
    same_up_to(before, after, customer_id, size, undone)
  }
}

// Of the first `size` entries, only the one numbered `undone` has stopped counting.
proof fn same_up_to(before: State, after: State, customer_id: Text, size: Int, undone: Int) {
  require size >= 0
  require every number in 1..=size {
    counted(after, customer_id, number)
      == if number == undone { 0 } else { counted(before, customer_id, number) }
  }

  claim range_list(1, size + 1).sum(number => counted(after, customer_id, number))
    == range_list(1, size + 1).sum(number => counted(before, customer_id, number))
      - if 1 <= undone <= size { counted(before, customer_id, undone) } else { 0 }

  if size > 0 { same_up_to(before, after, customer_id, size - 1, undone) }
}
