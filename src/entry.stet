// The shop's record of money. Each entry, and what each alteration holds, is saved as a private
// row, whose owner is the customer. They're kept beside the alterations, since they aren't steps.
import time
import server/private_rows { Private }
import server/store
import ../share/cash { Amount, Kind, day_in_ghana }
import ../share/pricing { Cedis }

// It takes its amount from one alteration and adds it to another. An end that's none is outside the
// shop, so a payment comes from none, and a refund goes to none. A reversal runs backwards.
pub data Entry {
  kind: Kind,
  amount: Amount,
  from_id: Text? = none,
  to_id: Text? = none,
  at: Moment,
  by_id: Text,
} where has_ends_for(kind, from_id, to_id)

fn has_ends_for(kind: Kind, from_id: Text?, to_id: Text?) -> Bool {
  from_id != to_id and match kind {
    :payment(_) => from_id is none
    :refund(_) => to_id is none
    :move => from_id is not none and to_id is not none
    :reversal(_, _) => true
  }
}

pub type Held = Cedis where it >= 0

// An alteration has none of these until its first entry.
pub data Holding { amount: Held }

pub data EntryIndexes {
  alteration: store.Index<(Text, Text)>,  // by the customer's id and the alteration's
  reverses: store.Index<Int>,
  day: store.Index<time.Date>,
}

pub EntryIndexes is store.Indexes<Int, Private<Entry>> {
  fn add_keys(edit self, _number: Int, row: Private<Entry>) {
    saved = row.read_for_index(@alteration)
    if saved.from_id is some(id) { @alteration.add((row.owner, id)) }
    if saved.to_id is some(id) { @alteration.add((row.owner, id)) }
    if saved.kind is :reversal(of, _) { @reverses.add(of) }
    @day.add(day_in_ghana(saved.at))
  }
}
