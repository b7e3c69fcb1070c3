// One change to a sign's wording, from the request to the finished work. Each is saved as a private
// row, whose owner is the customer.
import server/private_rows { Private }
import server/store
import ../share/paint { Paint }
import ../share/pricing { Cedis, Quote }
import ../share/stage { Stage }
import ../share/wording { Line }

pub type Note = Text where it.char_count() <= 500, "Keep the note to 500 characters."

// Nothing is deleted, so these keep one customer from burying the desk or filling the store.
pub const max_open = 5
pub const max_steps = 50
pub const max_cancelled = 20  // and one more for each that's finished

// One change in an alteration's history. `total` is its quote's at that time.
pub data Step { stage: Stage, at: Moment, by_id: Text, note: Text = "", total: Cedis? = none }

// The sign as it was when the change was asked for.
pub data Basis { name: Text, place: Text, paint: Paint, lines: List<Line> }

pub data Alteration {
  number: Int,
  sign_id: Text,
  basis: Basis,
  wanted: List<Line>,  // with the room that the sign had when this wording was saved
  stage: Stage = :requested,
  quote: Quote? = none,
  history: List<Step> = [],
  is_billed: Bool = false,  // Finishing sets this, but didn't before the app recorded money.
}

pub fn Alteration.was_settled_earlier(self) -> Bool { @stage is :finished and not @is_billed }

// For rules and proofs. The claim in main.stet stops a query or a mutation from calling this.
pub fn inside<T: Copy + Owned>(row: Private<T>) -> T {
  row.read(private_rows.read_as(row.owner)) else panic("a row's owner can read it")
}

pub data AlterationIndexes {
  customer: store.Index<Text>,

  // By the sign's id.
  sign: store.Index<Text>,
  open: store.Index<Text>,
  painting: store.Index<Text>,

  // By the customer's id and the sign's, since a sign can change hands.
  cancelled: store.Index<(Text, Text)>,
  finished: store.Index<(Text, Text)>,
}

pub AlterationIndexes is store.Indexes<Text, Private<Alteration>> {
  fn add_keys(edit self, _id: Text, row: Private<Alteration>) {
    saved = row.read_for_index(@sign)
    @customer.add(row.owner)
    @sign.add(saved.sign_id)
    if saved.stage.is_open() { @open.add(saved.sign_id) }
    if saved.stage is :painting { @painting.add(saved.sign_id) }
    if saved.stage is :cancelled { @cancelled.add((row.owner, saved.sign_id)) }
    if saved.stage is :finished { @finished.add((row.owner, saved.sign_id)) }
  }
}
