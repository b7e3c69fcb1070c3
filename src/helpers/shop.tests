// The people and the sign that most scenes begin with.
import calls { Edit, ExportCall, Seen }
import server/scenarios { TestClient }
import ../../share/cash { Amount, Details, Method }
import ../../share/pricing { Cedis, Deposit }
import ../../share/wording { LineText, Room }
import ../alterations { ShownAlteration }
import ../entries { PageVersion }
import ../money { ShownMoney }
import ../painting
import ../people { invited }
import ../quotes { Offer }
import ../records { RecordLine, SignRecord }
import ../requests { Request }
import ../signs
import ../steps { Version }

// One sign, its customer and a painter. As a shop opens, they're Ama and Kwame.
pub data Shop { painter: TestClient, customer: TestClient, customer_id: Text, sign_id: Text }

pub fn chop_bar(customer_id: Str) -> SignRecord {
  SignRecord {
    customer_id: Text(customer_id),
    name: "Chop bar",
    place: "Kaneshie Market",
    lines: [
      RecordLine { id: 0, text: "AMA CHOP BAR", room: 16 },
      RecordLine { id: 1, text: "FUFU GH₵9", room: 12 },
      RecordLine { id: 2, text: "CALL 024 555 0192", room: 20 },
    ],
  }
}

pub fn open_shop() -> Shop {
  ((painter, _), (customer, customer_id)) = (invited("kwame", :painter), invited("ama"))
  sign_id = painter.send(Server.records.add(chop_bar(customer_id)))
  Shop { painter, customer, customer_id, sign_id }
}

// Here Ama's sign has just one line.
pub fn open_shop_saying(text: Str, room: Room = 20) -> Shop {
  ((painter, _), (customer, customer_id)) = (invited("kwame", :painter), invited("ama"))
  record = SignRecord { ..chop_bar(customer_id), lines: lines_saying([Text(text)], room: room) }
  Shop { painter, customer, customer_id, sign_id: painter.send(Server.records.add(record)) }
}

// The same painter, with a new sign for this customer.
pub fn Shop.with_sign_for(self, customer: TestClient, customer_id: Str) -> Shop {
  sign_id = @painter.send(Server.records.add(chop_bar(customer_id)))
  Shop { painter: @painter, customer, customer_id, sign_id }
}

pub fn Shop.with_another_sign(self) -> Shop { @with_sign_for(@customer, @customer_id) }

pub fn Shop.sign_says(self) -> List<Text> {
  @painter.send(Server.signs.one(@sign_id)).lines.map(line => copy line.text)
}

pub const old_wording: List<Text> = ["AMA CHOP BAR", "FUFU GH₵9", "CALL 024 555 0192"]

// This patches four letters, for GH₵ 20.
pub const new_number: List<Text> = ["AMA CHOP BAR", "FUFU GH₵9", "CALL 024 555 7788"]

// This repaints a line of eight letters with nine, for GH₵ 44.
pub const new_price: List<Text> = ["AMA CHOP BAR", "FUFU GH₵12", "CALL 024 555 0192"]

// ## The sign's record

pub fn lines_saying(texts: [Text], room: Room = 20) -> List<RecordLine> {
  List.filled_by(texts.size, i => RecordLine { id: i, text: texts[i], room })
}

// The call that a form which was opened just now would make.
pub fn Shop.correcting_record(self, change: fn(edit SignRecord)) -> ExportCall<SignRecord> {
  was = @painter.send(Server.records.get(@sign_id))
  var now = copy was
  change(edit now)
  Server.records.correct(@sign_id, Edit.of(was, now))
}

pub fn Shop.correct_record(self, change: fn(edit SignRecord)) {
  _ = @painter.send(@correcting_record(change))
}

// This leaves `customer` as the one who had the sign.
pub fn Shop.move_sign(self, to_id: Str) {
  @correct_record(record => { record.customer_id = Text(to_id) })
}

// ## Steps

pub fn request_for(lines: [Text]) -> Request {
  Request { lines: lines.map(line => LineText(line)) }
}

pub fn Shop.asking(self, request: Request) -> ExportCall<Text> {
  shown = @customer.send(Server.signs.one(@sign_id))
  Server.requests.ask(@sign_id, Seen.of(shown.lines), Seen.of(shown.customer_id), request)
}

// The customer asks for a change. This returns the alteration's id.
pub fn Shop.ask(self, lines: [Text]) -> Text { @customer.send(@asking(request_for(lines))) }

pub fn Shop.shown(self, id: Str) -> ShownAlteration { @painter.send(Server.alterations.one(id)) }
pub fn Shop.seen(self, id: Str) -> Seen<Version> { Seen.of(@shown(id).version) }

pub fn offer_for(lines: [Text]) -> Offer { Offer { lines: request_for(lines).lines } }

// Each of these makes the call that an up-to-date page would, for anyone to send now or later.
pub fn Shop.quoting(self, id: Str, offer: Offer) -> ExportCall<()> {
  Server.quotes.send(@seen(id), Seen.of(pricing.first_rates), offer)
}

pub fn Shop.correcting(self, id: Str, lines: [Text]) -> ExportCall<()> {
  Server.requests.correct(@seen(id), request_for(lines))
}

pub fn Shop.cancelling(self, id: Str) -> ExportCall<()> { Server.requests.cancel(@seen(id), "") }
pub fn Shop.approving(self, id: Str) -> ExportCall<()> { Server.quotes.approve(@seen(id)) }
pub fn Shop.starting(self, id: Str) -> ExportCall<()> { Server.painting.start(@seen(id)) }
pub fn Shop.finishing(self, id: Str) -> ExportCall<()> { Server.painting.finish(@seen(id)) }

// The customer takes these steps.
pub fn Shop.correct(self, id: Str, lines: [Text]) { @customer.send(@correcting(id, lines)) }
pub fn Shop.cancel(self, id: Str) { @customer.send(@cancelling(id)) }
pub fn Shop.approve(self, id: Str) { @customer.send(@approving(id)) }

// The painter takes these.
pub fn Shop.quote(self, id: Str, offer: Offer) { @painter.send(@quoting(id, offer)) }
pub fn Shop.start(self, id: Str) { @painter.send(@starting(id)) }
pub fn Shop.put_back(self, id: Str) { @painter.send(Server.painting.put_back(@seen(id))) }
pub fn Shop.finish(self, id: Str) { @painter.send(@finishing(id)) }

// Each of these takes a new alteration as far as its name says, and returns its id.
pub fn Shop.quoted(self, lines: [Text], deposit: Deposit? = none) -> Text {
  id = @ask(lines)
  @quote(id, Offer { ..offer_for(lines), deposit })
  id
}

pub fn Shop.approved(self, lines: [Text], deposit: Deposit? = none) -> Text {
  id = @quoted(lines, deposit: deposit)
  @approve(id)
  id
}

pub fn Shop.being_painted(self, lines: [Text]) -> Text {
  id = @approved(lines)
  @start(id)
  id
}

pub fn Shop.finished(self, lines: [Text]) -> Text {
  id = @being_painted(lines)
  @finish(id)
  id
}

// ## Money

pub fn Shop.money(self, id: Str) -> ShownMoney { @painter.send(Server.money.of_alteration(id)) }
pub fn Shop.held(self, id: Str) -> Cedis { @money(id).funds.held }

// What the alteration's page would show now.
pub fn Shop.page(self, id: Str) -> Seen<PageVersion> {
  Seen.of(PageVersion { alteration: @shown(id).version, entries: @money(id).entries.size })
}

pub fn Shop.paying(self, id: Str, amount: Amount, method: Method = :cash) -> ExportCall<()> {
  Server.entries.pay(@page(id), amount, Details { method })
}

pub fn Shop.pay(self, id: Str, amount: Amount) { @painter.send(@paying(id, amount)) }

pub fn Shop.refund(self, id: Str, amount: Amount, method: Method = :cash) {
  @painter.send(Server.entries.refund(@page(id), amount, Details { method }))
}

pub fn Shop.move(self, from_id: Str, to_id: Str, amount: Amount) {
  @painter.send(Server.entries.move(@page(from_id), @page(to_id), amount))
}

pub fn Shop.reversing(self, id: Str, number: Int, reason: Str = "A slip") -> ExportCall<()> {
  Server.entries.reverse(@page(id), number, reason)
}

// The customer pays GH₵ 30 on the price, which is voided when the number is finished unpaid. This
// returns the number's id, and then the price's.
pub fn Shop.owing_and_spare(self) -> (Text, Text) {
  (number, price) = (@being_painted(new_number), @approved(new_price))
  @pay(price, 30)
  @finish(number)
  (number, price)
}
