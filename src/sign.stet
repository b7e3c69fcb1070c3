// A sign, as the shop has it on record.
import server/store
import ../share/paint { Paint }
import ../share/wording { Line }

pub type SignName = Text
  where not it.is_blank() and it.char_count() <= 80, "Enter a name of up to 80 characters."

pub type Place = Text where it.char_count() <= 160, "Keep this to 160 characters."

pub data Sign { customer_id: Text, name: SignName, place: Place, paint: Paint, lines: List<Line> }

pub data SignIndexes { customer: store.Index<Text> }

pub SignIndexes is store.Indexes<Text, Sign> {
  fn add_keys(edit self, _id: Text, sign: Sign) { @customer.add(sign.customer_id) }
}
