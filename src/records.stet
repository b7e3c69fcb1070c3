// How a painter keeps the record of each sign: whose it is, what it says, and its lines' room.
import calls { Edit, Seen }
import server/backend { Tx, User }
import ../share/paint { Paint }
import ../share/wording { Line, Room, LineText, fits_room_of, max_lines }
import ./access
import ./alteration { Alteration, inside }
import ./invariants { is_open_on }
import ./roles
import ./sign { Place, Sign, SignName }
import ./state { State }
import ./steps

// `id` isn't saved. It lets the form take in a change to one line while another is being corrected.
pub data RecordLine { key id: Int, text: LineText = "", room: Room = 20 }

pub data SignRecord {
  customer_id: Text?,
  name: SignName,
  place: Place = "",
  paint: Paint = :yellow,
  lines: List<RecordLine> = [RecordLine { id: 0 }, RecordLine { id: 1 }, RecordLine { id: 2 }],
}

fn SignRecord.new(saved: Sign) -> SignRecord {
  Sign { customer_id, name, place, paint, lines } = saved
  listed =
    List.filled_by(lines.size, i => RecordLine { id: i, text: lines[i].text, room: lines[i].room })
  SignRecord { customer_id, name, place, paint, lines: listed }
}

export query get(user: User, db: State, id: Text) -> SignRecord {
  SignRecord(access.sign_to_keep(db, user, id))
}

export mutation add(user: User, edit db: State, edit tx: Tx, record: SignRecord) -> Text {
  access.check_may_keep_records(user)
  added = to_sign(record)
  check_may_have_a_sign(tx, added.customer_id)
  id = tx.new_id()
  db.add_sign(id, added)
  id
}

export mutation correct(
  user: User,
  edit db: State,
  edit tx: Tx,
  id: Text,
  record: Edit<SignRecord>,
) -> SignRecord {
  saved = access.sign_to_keep(db, user, id)
  corrected = to_sign(record.over(SignRecord(saved)))
  if corrected.customer_id != saved.customer_id { check_may_have_a_sign(tx, corrected.customer_id) }

  is_reworded = not wording.reads_the_same(corrected.lines, saved.lines)
  if is_reworded or corrected.customer_id != saved.customer_id {
    steps.check_not_being_painted(db, id)
    steps.void_open(edit db, edit tx, user, id, "The sign's record was corrected.")
  } else if corrected.lines != saved.lines {
    check_open_work_fits(db, user, id, corrected.lines)
  }

  db.put_sign(id, corrected)
  SignRecord(corrected)
}

export mutation remove(user: User, edit db: State, id: Text, seen: Seen<SignRecord>) {
  seen.check_unchanged(SignRecord(access.sign_to_keep(db, user, id)))
  if db.alterations.count_by(it => it.sign, id) > 0 {
    fail calls.invalid("This sign has had alterations, so its record has to stay.")
  }

  db.remove_sign(id)
}

// Work that didn't fit could only be finished by overfilling a line, or by undoing the correction.
fn check_open_work_fits(db: State, painter: User, sign_id: Str, measured: [Line]) {
  claim if succeeds {
    every id: Text {
      not is_open_on(db, id, sign_id) or would_fit(db, id, measured)
    }
  }

  ids = db.alterations.all_with_key(it => it.open, sign_id).keys()
  for done, id in ids {
    invariant every i in 0..done { would_fit(db, ids[i], measured) }

    check_fits(access.one_alteration(db, painter, id).alteration, measured)
  }
}

spec fn would_fit(db: State, id: Str, measured: [Line]) -> Bool {
  db.alterations.row(id) is some(row) and fits_room_of(inside(row).wanted, measured)
}

fn check_fits(work: Alteration, measured: [Line]) {
  require work.wanted.size == measured.size
  claim succeeds == fits_room_of(work.wanted, measured)

  for i, line in work.wanted {
    needed = wording.width(line.text)
    if needed > measured[i].room {
      fail calls.invalid(
        "Alteration {work.number} needs room for {needed} on line {i + 1}. Shorten its wording or cancel it first."
      )
    }
  }
}

const choose_customer = "Choose one of the shop's customers."

fn check_may_have_a_sign(tx: Tx, id: Str) {
  is_customer = tx.members.get(id) is some(member) and roles.with_rank(member.role) is :customer
  if not is_customer { fail calls.invalid(choose_customer, field: "customer_id") }
  if tx.members.get(id)?.disabled == true {
    fail calls.invalid(
      "This customer is disabled. Enable them under People first.",
      field: "customer_id",
    )
  }
}

fn to_sign(record: SignRecord) -> Sign {
  customer_id = record.customer_id else fail calls.invalid(choose_customer, field: "customer_id")
  lines = to_lines(record.lines)
  Sign { customer_id, name: record.name, place: record.place, paint: record.paint, lines }
}

fn to_lines(listed: [RecordLine]) -> List<Line> {
  if not (1 <= listed.size <= max_lines) {
    fail calls.invalid("A sign has 1 to {max_lines} lines.")
  }

  var lines = List<Line>()
  for i, typed in listed {
    RecordLine { id: _, text, room } = typed
    line = wording.fitted(text, room)
      else fail calls.invalid(wording.why_it_does_not_fit(i, text, room), field: "lines[{i}].text")
    lines.push(line)
  }

  lines
}
