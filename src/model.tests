// Plays generated days at the shop on the real server and on a plain model of NOTES.md. The proofs
// would pass a server that refused too much or left a row out of a list, and this wouldn't.
import calls { Edit, ExportCall, Seen }
import time
import server/scenarios { Checkpoint, TestClient, checkpoint, kill, last_as_reply, start, wait }
import ../share/cash { Method }
import ../share/paint { Paint }
import ../share/pricing { Cedis, Rates }
import ../share/stage { Stage }
import ../share/wording { Room }
import ./access { Action }
import ./account { signed_in }
import ./alterations
import ./balances { Takings }
import ./entries { PageVersion }
import ./main { play }
import ./money
import ./painting
import ./people { invited }
import ./prices
import ./quotes { Offer }
import ./records { SignRecord }
import ./requests
import ./signs
import ./steps { Version }
import ./helpers/shop { chop_bar, new_number, new_price, offer_for, old_wording, request_for }

type Person = ama | yaw | kwame
type Board = chop_bar | kiosk
type Wording = first | number | price

// What a sign's record says, apart from its wording.
table Details | title: Str | place: Str        | paint: Paint {
  market      | "Chop bar" | "Kaneshie Market" | :yellow
  renamed     | "Kiosk"    | "Kaneshie Market" | :yellow
  moved       | "Chop bar" | "Madina"          | :yellow
  blue        | "Chop bar" | "Kaneshie Market" | :blue
}

// The room on a sign's second line. The new price has 10 characters there, and the others have 9.
table Space | room: Room {
  tight     | 9
  exact     | 10
  guessed   | 12
}

fn Space.fits(self, says: Wording) -> Bool { self is not :tight or says is not :price }
fn Space.rooms(self) -> List<Room> { [16, @room, 20] }

// Which alteration a move is about, counting back from the newest.
type Pick = newest | second | third

// `limit` is the most that's allowed, or a pesewa if nothing is.
type Sum = six | limit | over_limit

fn Sum.given(self, limit: Cedis) -> Cedis {
  match self {
    :six => 6
    :limit => if limit > 0 { limit } else { 0.01 }
    :over_limit => limit + 0.01
  }
}

// What a page was missing when it sent an entry.
type Missed = nothing | a_step | an_entry

type Move =
  | ask(by: Person, board: Board, to: Wording)
  | go_on(pick: Pick)  // The right person takes the next step.
  | attempt(by: Person, pick: Pick, action: Action, to: Wording, is_stale: Bool)
  | ask_for_deposit(pick: Pick, to: Wording, sum: Sum)
  | pay(pick: Pick, sum: Sum, method: Method)
  | refund(pick: Pick, sum: Sum, method: Method)
  | move_money(pick: Pick, to: Pick, sum: Sum)
  | reverse(entry: Pick)
  | pay_amiss(by: Person, pick: Pick, missed: Missed)
  | correct_record(board: Board, says: Wording, is_yaws: Bool)
  | correct_room(board: Board, to: Space, says: Wording?)
  | correct_details(board: Board, to: Details)
  | disable_or_enable(is_yaw: Bool)
  | raise_prices
  | restart

fn lines_of(wording: Wording) -> List<Text> {
  match wording {
    :first => old_wording
    :number => new_number
    :price => new_price
  }
}

// The letters that are painted and painted out, counted by hand.
table letters(from: Wording, to: Wording) -> (Int, Int) {
  :first  | :number => (4, 4)
  :first  | :price  => (9, 8)
  :number | :first  => (4, 4)
  :number | :price  => (13, 12)
  :price  | :first  => (4, 5)
  :price  | :number => (8, 9)
  _       | _       => (0, 0)
}

data ModelSign {
  id: Text,
  customer: Person,
  says: Wording = :first,
  details: Details = :market,
  space: Space = :guessed,
}

data Job {
  id: Text,
  board: Board,
  customer: Person,
  to: Wording,
  asked_under: Details,
  stage: Stage = :requested,
  total: Cedis? = none,
  deposit: Cedis = 0,
  steps: Int = 1,
  last_by: Person,
}

fn Job.is_waiting(self) -> Bool { @stage is :requested | :quoted | :approved }
fn Job.is_open(self) -> Bool { @is_waiting() or @stage is :painting }

fn Job.move_to(edit self, next: Stage, by: Person) {
  @stage = next
  @last_by = by
  @steps += 1
}

// `job` and `to` are positions among the day's jobs. A reversal has those of what it undoes.
data Record { deed: Deed, amount: Cedis, job: Int, to: Int? = none, is_reversed: Bool = false }
type Deed = payment(Method) | refund(Method) | move | reversal

fn Record.is_on(self, at: Int) -> Bool { @job == at or @to == at }

// A reversal isn't added up, but strikes out what it undoes.
fn held_by(records: [Record], at: Int) -> Cedis {
  records
    .filter(record => record.is_on(at) and not record.is_reversed)
    .sum(record => match record.deed {
      :payment(_) => record.amount
      :refund(_) => -record.amount
      :move => if record.to == at { record.amount } else { -record.amount }
      :reversal => 0
    })
}

data Day {
  people: List<(TestClient, Text)>,
  owner: TestClient,
  signs: List<ModelSign> = [],
  jobs: List<Job> = [],
  records: List<Record> = [],
  disabled: List<Person> = [],
  rates: Rates = Rates { paint: 4, cover: 1 },
}

fn Day.client(self, person: Person) -> TestClient { @people[Int(person)].0 }

fn Day.record(self, sign: ModelSign) -> SignRecord {
  var record = chop_bar(@people[Int(sign.customer)].1)
  (record.name, record.place) = (sign.details.title, sign.details.place)
  record.paint = sign.details.paint
  record.lines[1].room = sign.space.room
  for i, line in lines_of(sign.says) { record.lines[i].text = line }
  record
}

fn Day.expect_reply<T: Owned>(self, by: Person, call: ExportCall<T>, is_accepted: Bool) {
  status = @client(by).post_call(call).status()
  expect if is_accepted { status == 200 } else { status is 400..=499 }
}

fn Day.is_being_painted(self, board: Board) -> Bool {
  @jobs.any(job => job.board == board and job.stage is :painting)
}

fn Day.void_the_rest(edit self, board: Board) {
  for edit job in @jobs {
    if job.board == board and job.is_waiting() { job.move_to(:voided, :kwame) }
  }
}

fn Day.ask(edit self, by: Person, board: Board, to: Wording) {
  sign = copy @signs[Int(board)]
  seen = Seen.of(@client(:kwame).send(Server.signs.one(sign.id)).lines)
  seen_customer = Seen.of(@people[Int(sign.customer)].1)
  call = Server.requests.ask(sign.id, seen, seen_customer, request_for(lines_of(to)))
  open = @jobs.count(job => job.board == board and job.is_open())
  may_ask = (by == sign.customer or by is :kwame) and not @disabled.has(by)
  if may_ask and to != sign.says and sign.space.fits(to) and open < 5 {
    id = @client(by).send(call)
    @jobs.push(Job {
      id,
      board,
      customer: sign.customer,
      to,
      asked_under: sign.details,
      last_by: by,
    })
  } else {
    @expect_reply(by, call, false)
  }
}

fn Day.attempt(
  edit self,
  by: Person,
  at: Int,
  action: Action,
  to: Wording,
  is_stale: Bool,
  sum: Sum? = none,
) {
  var job = copy @jobs[at]
  says = @signs[Int(job.board)].says
  can_be_painted = to != says and @signs[Int(job.board)].space.fits(to)
  (painted, covered) = letters(says, to)
  total = @rates.paint * painted + @rates.cover * covered
  deposit: Cedis = sum?.given(total) else 0
  seen = Seen.of(Version { id: job.id, steps: if is_stale { job.steps - 1 } else { job.steps } })
  (is_customer, paints) = (by == job.customer and not @disabled.has(by), by is :kwame)
  (call, is_allowed, next): (ExportCall<()>, Bool, Stage) = match action {
    :cancel =>
      (Server.requests.cancel(seen, ""), (is_customer or paints) and job.is_waiting(), :cancelled)
    :correct => (
      Server.requests.correct(seen, request_for(lines_of(to))),
      is_customer and job.is_waiting() and can_be_painted,
      :requested,
    )
    :quote => (
      Server.quotes.send(seen, Seen.of(@rates), Offer { ..offer_for(lines_of(to)), deposit }),
      paints and job.is_waiting() and can_be_painted and deposit <= total,
      :quoted,
    )
    :approve => (Server.quotes.approve(seen), is_customer and job.stage is :quoted, :approved)
    :start => (
      Server.painting.start(seen),
      paints
        and job.stage is :approved
        and not @is_being_painted(job.board)
        and @held(at) >= job.deposit,
      :painting,
    )
    :put_back => (Server.painting.put_back(seen), paints and job.stage is :painting, :approved)
    :finish => (Server.painting.finish(seen), paints and job.stage is :painting, :finished)
  }

  @expect_reply(by, call, is_allowed and not is_stale)
  if is_stale or not is_allowed { return }

  job.move_to(next, by)
  match action {
    :correct => (job.to, job.total) = (to, none)
    :quote => (job.to, job.total, job.deposit) = (to, some(total), deposit)
    :finish => {
      @signs[Int(job.board)].says = job.to
      @void_the_rest(job.board)
    }
    else => {}
  }

  @jobs[at] = job
}

fn Day.go_on(edit self, at: Int) {
  job = copy @jobs[at]
  (by, action): (Person, Action) = match job.stage {
    :requested => (:kwame, :quote)
    :quoted => (job.customer, :approve)
    :approved => (:kwame, :start)
    else => (:kwame, :finish)
  }

  @attempt(by, at, action, job.to, false)
}

fn Day.held(self, at: Int) -> Cedis { held_by(@records, at) }

fn Day.left_to_pay(self, at: Int) -> Cedis {
  left = (@jobs[at].total else 0) - @held(at)
  if @jobs[at].stage is :approved | :painting | :finished and left > 0 { left } else { 0 }
}

fn Day.spare(self, at: Int) -> Cedis {
  above = @held(at) - (@jobs[at].total else 0)
  match @jobs[at].stage {
    :cancelled | :voided => @held(at)
    :approved | :painting | :finished if above > 0 => above
    else => 0
  }
}

fn Day.page(self, at: Int, missed: Missed = :nothing) -> Seen<PageVersion> {
  steps = @jobs[at].steps - if missed is :a_step { 1 } else { 0 }
  entries = @records.count(record => record.is_on(at)) - if missed is :an_entry { 1 } else { 0 }
  Seen.of(PageVersion { alteration: Version { id: @jobs[at].id, steps }, entries })
}

fn Day.enter(edit self, by: Person, call: ExportCall<()>, is_allowed: Bool, record: Record) {
  @expect_reply(by, call, is_allowed)
  if is_allowed { @records.push(record) }
}

fn Day.pay(edit self, by: Person, at: Int, sum: Sum, method: Method, missed: Missed) {
  amount = sum.given(@left_to_pay(at))
  call = Server.entries.pay(@page(at, missed: missed), amount, cash.Details { method })
  is_allowed = by is :kwame and missed is :nothing and amount <= @left_to_pay(at)
  @enter(by, call, is_allowed, Record { deed: :payment(method), amount, job: at })
}

fn Day.refund(edit self, at: Int, sum: Sum, method: Method) {
  amount = sum.given(@spare(at))
  call = Server.entries.refund(@page(at), amount, cash.Details { method })
  @enter(:kwame, call, amount <= @spare(at), Record { deed: :refund(method), amount, job: at })
}

fn Day.move_money(edit self, at: Int, to: Int, sum: Sum) {
  limit = if @spare(at) < @left_to_pay(to) { @spare(at) } else { @left_to_pay(to) }
  amount = sum.given(limit)
  is_allowed = @jobs[at].customer == @jobs[to].customer and amount <= limit
  call = Server.entries.move(@page(at), @page(to), amount)
  @enter(:kwame, call, is_allowed, Record { deed: :move, amount, job: at, to })
}

fn Day.reverse(edit self, number: Int) {
  mistake = @records[number - 1]
  var records = copy @records
  records[number - 1].is_reversed = true
  records.push(Record { ..mistake, deed: :reversal })
  is_allowed = mistake.deed is not :reversal
    and not mistake.is_reversed
    and @positions().all(at => held_by(records, at) >= 0)

  call = Server.entries.reverse(@page(mistake.to else mistake.job), number, "A slip")
  @expect_reply(:kwame, call, false)
  status = @owner.post_call(call).status()
  expect if is_allowed { status == 200 } else { status is 400..=499 }
  if is_allowed { @records = records }
}

fn Day.positions(self) -> List<Int> { List.filled_by(@jobs.size, i => Int(i)) }

fn Day.correct_record(edit self, board: Board, says: Wording, customer: Person, space: Space) {
  was = copy @signs[Int(board)]
  now = ModelSign { ..was, says, customer, space }
  voids = says != was.says or customer != was.customer
  work_fits = @jobs.all(job => job.board != board or not job.is_open() or space.fits(job.to))
  may_have_it = customer == was.customer or not @disabled.has(customer)
  is_allowed = may_have_it
    and space.fits(says)
    and if voids { not @is_being_painted(board) } else { work_fits }
  @expect_reply(
    :kwame,
    Server.records.correct(was.id, Edit.of(@record(was), @record(now))),
    is_allowed,
  )
  if not is_allowed { return }
  @signs[Int(board)] = now
  if voids { @void_the_rest(board) }
}

fn Day.correct_details(edit self, board: Board, details: Details) {
  was = copy @signs[Int(board)]
  now = ModelSign { ..was, details }
  _ = @client(:kwame).send(Server.records.correct(was.id, Edit.of(@record(was), @record(now))))
  @signs[Int(board)] = now
}

fn Day.disable_or_enable(edit self, person: Person) {
  was_disabled = @disabled.has(person)
  @client(:kwame).send(Server.people.set_disabled(@people[Int(person)].1, not was_disabled))
  if was_disabled {
    @disabled.retain(other => other != person)
    @people[Int(person)].0 = signed_in(person.name)
  } else {
    @disabled.push(person)
  }
}

fn Day.details_of(self, job: Job) -> Details {
  if job.is_open() { @signs[Int(job.board)].details } else { job.asked_under }
}

fn Day.position(self, pick: Pick) -> Int? {
  if Int(pick) < @jobs.size { @jobs.size - 1 - Int(pick) } else { none }
}

// What a customer is told when someone else takes their alteration to a stage.
table news(stage: Stage) -> Str? {
  :quoted    => "your quote is ready to approve"
  :finished  => "your sign is done"
  :voided    => "void, since the sign has changed"
  :cancelled => "cancelled by the shop"
  else       => none
}

// `earlier` has the jobs as they were before the last move, when there were `earlier_records`.
fn Day.expect_mail(self, earlier: [Job], earlier_records: Int, since: Checkpoint) {
  wait(5s)
  for person in Person.all {
    var expected = List<Text>()
    for i, job in @jobs {
      if job.customer != person or job.last_by == person or job.steps == earlier.get(i)?.steps {
        continue
      }

      if not @disabled.has(person) and news(job.stage) is some(told) {
        expected.push("Alteration {i + 1}: {told}.")
      }
    }

    for i, record in @records {
      is_theirs = @jobs[record.job].customer == person and not @disabled.has(person)
      if i >= earlier_records and is_theirs and record.deed is :payment(_) | :refund(_) {
        expected.push("Alteration {record.job + 1}: receipt {i + 1}.")
      }
    }

    mails = since.outgoing_calls("MAIL {person.name}@example.com")
    expect mails.map(one => Text(last_as_reply([one]).body.lines()[0])).sorted()
      == expected.sorted()
  }
}

fn Day.make(edit self, move: Move) {
  match move {
    :ask(by, board, to) => @ask(by, board, to)
    :go_on(pick) => if @position(pick) is some(at) { @go_on(at) }
    :attempt(by, pick, action, to, is_stale) => if @position(pick) is some(at) {
      @attempt(by, at, action, to, is_stale)
    }
    :ask_for_deposit(pick, to, sum) => if @position(pick) is some(at) {
      @attempt(:kwame, at, :quote, to, false, sum: sum)
    }
    :pay(pick, sum, method) => if @position(pick) is some(at) {
      @pay(:kwame, at, sum, method, :nothing)
    }
    :refund(pick, sum, method) => if @position(pick) is some(at) { @refund(at, sum, method) }
    :move_money(pick, to, sum) => if @position(pick) is some(at) and @position(to) is some(other) {
      @move_money(at, other, sum)
    }
    :reverse(entry) => if Int(entry) < @records.size { @reverse(@records.size - Int(entry)) }
    :pay_amiss(by, pick, missed) => if @position(pick) is some(at) {
      @pay(by, at, :limit, :cash, missed)
    }
    :correct_record(board, says, is_yaws) =>
      @correct_record(board, says, if is_yaws { :yaw } else { :ama }, @signs[Int(board)].space)
    :correct_room(board, to, says) => {
      sign = copy @signs[Int(board)]
      @correct_record(board, says else sign.says, sign.customer, to)
    }
    :correct_details(board, to) => @correct_details(board, to)
    :disable_or_enable(is_yaw) => @disable_or_enable(if is_yaw { :yaw } else { :ama })
    :raise_prices => {
      dearer = Rates { paint: @rates.paint + 1.50, cover: @rates.cover + 0.25 }
      _ = @owner.send(Server.prices.set_rates(Edit.of(@rates, dearer)))
      @rates = dearer
    }
    :restart => {
      kill()
      start([])
    }
  }
}

fn Day.expect_same_as_server(self, person: Person) {
  client = @client(person)
  own_signs = @signs.filter(sign => person is :kwame or sign.customer == person)
  expect client.send(Server.signs.list())
      .map(sign => (copy sign.id, sign.lines.map(line => Text(line.text))))
    == own_signs.map(sign => (copy sign.id, lines_of(sign.says)))
  expect client.send(Server.signs.list()).map(sign => sign.lines.map(line => line.room))
    == own_signs.map(sign => sign.space.rooms())

  own_jobs = @jobs.filter(job => person is :kwame or job.customer == person).reversed()
  listed = client.send(Server.alterations.list())
  expect listed.map(row => (copy row.id, row.stage, row.total, copy row.sign))
    == own_jobs.map(job => (copy job.id, job.stage, job.total, Text(@details_of(job).title)))
  expect client.send(Server.alterations.open()).map(row => copy row.id)
    == own_jobs.filter(job => job.is_open()).map(job => copy job.id)
}

fn Day.expect_balances(self, reader: Person) {
  var expected = List<(Text, Cedis, Cedis, List<Int>)>()
  for customer in [Person.ama, :yaw] {
    own = @positions().filter(at => @jobs[at].customer == customer)
    owing = own.filter(at => @jobs[at].stage is :finished and @left_to_pay(at) > 0)
    linked = own.filter(at => owing.has(at) or @spare(at) > 0).map(at => at + 1)
    if (reader is :kwame or reader == customer) and not linked.is_empty() {
      (owes, spare) = (owing.sum(at => @left_to_pay(at)), own.sum(at => @spare(at)))
      expected.push((Text(customer.name), owes, spare, linked))
    }
  }

  expect @client(reader)
      .send(Server.balances.list())
      .map(row => (copy row.name, row.owes, row.spare, row.shares.map(it => it.alteration.number)))
    == expected.sorted_by(row => -row.1.units)
}

fn Day.taken_in(self, method: Method) -> Cedis {
  counted = @records.filter(record => not record.is_reversed)
  counted.filter(record => record.deed == :payment(method)).sum(record => record.amount)
    - counted.filter(record => record.deed == :refund(method)).sum(record => record.amount)
}

fn Day.expect_money(self) {
  numbers = List.filled_by(@records.size, i => i + 1)
  for at, job in @jobs {
    shown = @client(:kwame).send(Server.money.of_alteration(job.id))
    expect shown.funds.held == @held(at) and shown.funds.spare == @spare(at)
    expect (shown.funds.left_to_pay else 0) == @left_to_pay(at)
    expect shown.entries.map(made => made.number) == numbers.filter(n => @records[n - 1].is_on(at))
    expect shown.entries.sum(made => made.change) == @held(at)
    missing = job.deposit - @held(at)
    expect shown.funds.missing_deposit
      == if job.stage is :approved and missing > 0 { missing } else { 0 }
  }

  today = time.Date.parse("2027-03-01") else panic("it's a date")
  expect @client(:kwame).send(Server.balances.takings(today))
    == Takings { cash: @taken_in(:cash), mobile_money: @taken_in(:mobile_money) }
}

fn Day.expect_work_sheets(self) {
  for job in @jobs {
    (shown, details) = (@client(:kwame).send(Server.alterations.one(job.id)), @details_of(job))
    expect shown.basis.name == details.title and shown.basis.place == details.place
    expect shown.basis.paint == details.paint
    expect shown.wanted.map(line => Text(line.text)) == lines_of(job.to)
    expect shown.history.size == job.steps
    if job.is_open() {
      rooms = @signs[Int(job.board)].space.rooms()
      expect shown.basis.lines.map(line => line.room) == rooms
      expect shown.wanted.map(line => line.room) == rooms
    }
  }
}

fn play_day(moves: [Move]) -> (List<Stage>, List<Deed>) {
  var stages = List<Stage>(), deeds = List<Deed>()
  play(() => {
    var day = Day {
      people: [invited("ama"), invited("yaw"), invited("kwame", :painter)],
      owner: signed_in("admin"),
    }

    for customer in [Person.ama, :yaw] {
      id = day.client(:kwame).send(Server.records.add(chop_bar(day.people[Int(customer)].1)))
      day.signs.push(ModelSign { id, customer })
    }

    for move in moves {
      (earlier, earlier_records, since) = (copy day.jobs, day.records.size, checkpoint())
      day.make(move)
      day.expect_mail(earlier, earlier_records, since)
      for person in Person.all {
        if day.disabled.has(person) { continue }
        day.expect_same_as_server(person)
        day.expect_balances(person)
      }

      day.expect_work_sheets()
      day.expect_money()
    }

    stages = day.jobs.map(job => job.stage)
    deeds = day.records.map(record => record.deed)
  })

  (stages, deeds)
}

// Few generated days would get as far as painting, so each begins with work at every open stage.
const morning: List<Move> = [
  :ask(:ama, :chop_bar, :number), :go_on(:newest), :go_on(:newest), :go_on(:newest),
  :ask(:kwame, :chop_bar, :price), :go_on(:newest), :go_on(:newest),
  :ask(:yaw, :kiosk, :price), :go_on(:newest),
]

type Afternoon = List<Move> where it.size <= 24

test "the server agrees with a plain model of the shop" (afternoon: Afternoon) with scenarios {
  set_time_limit(120s)
  _ = play_day(morning + afternoon)
}

// Fewer still would have spare money. This leaves Ama with a debt, and more than that spare.
const noon: List<Move> = [:pay(:second, :limit, :cash), :pay(:third, :six, :cash), :go_on(:third)]

test "the server agrees with the model when there's money to move" (afternoon: Afternoon)
    with scenarios {
  set_time_limit(120s)
  _ = play_day(morning + noon + afternoon)
}

test "the model makes every kind of entry, and waits for a deposit" with scenarios {
  afternoon: List<Move> = [
    :move_money(:second, :third, :limit),
    :refund(:second, :six, :mobile_money),
    :reverse(:second),
    :ask_for_deposit(:newest, :price, :six),
    :go_on(:newest),
    :go_on(:newest),
    :move_money(:second, :newest, :six),
    :pay(:newest, :limit, :mobile_money),
    :ask_for_deposit(:newest, :number, :limit),
    :refund(:newest, :limit, :cash),
    :go_on(:newest),
    :refund(:newest, :limit, :cash),
    :go_on(:newest),
  ]

  (stages, deeds) = play_day(morning + noon + afternoon)
  expect stages == [:finished, :voided, :painting]
  expect deeds[2..]
    == [:move, :refund(:mobile_money), :reversal, :payment(:mobile_money), :refund(:cash)]
}

test "the model reaches every stage" with scenarios {
  afternoon: List<Move> = [
    :correct_details(:chop_bar, :moved),
    :go_on(:second),
    :go_on(:third),
    :attempt(:yaw, :newest, :cancel, :first, false),
    :raise_prices,
    :ask(:ama, :chop_bar, :price),
    :go_on(:newest),
    :restart,
    :attempt(:ama, :newest, :correct, :first, false),
    :ask(:yaw, :kiosk, :number),
    :go_on(:newest),
    :correct_record(:kiosk, :first, false),
    :correct_details(:kiosk, :renamed),
    :ask(:ama, :kiosk, :price),
    :attempt(:kwame, :newest, :cancel, :first, false),
  ]

  expect play_day(morning + afternoon).0
    == [:finished, :voided, :cancelled, :requested, :voided, :cancelled]
}

test "the model takes a disabled customer's work to every stage that sends mail" with scenarios {
  afternoon: List<Move> = [
    :disable_or_enable(false),
    :go_on(:third),
    :ask(:kwame, :chop_bar, :price),
    :go_on(:newest),
    :attempt(:kwame, :newest, :cancel, :first, false),
    :correct_record(:kiosk, :first, false),
    :correct_record(:chop_bar, :first, false),
    :disable_or_enable(false),
    :correct_record(:kiosk, :first, false),
  ]

  expect play_day(morning + afternoon).0 == [:finished, :voided, :voided, :cancelled]
}

test "the model corrects the room under open work, and refuses what wouldn't fit" with scenarios {
  afternoon: List<Move> = [
    :correct_room(:chop_bar, :tight, none),
    :correct_room(:chop_bar, :exact, none),
    :correct_room(:chop_bar, :guessed, :number),
    :attempt(:ama, :second, :correct, :number, false),
    :correct_room(:chop_bar, :tight, none),
    :attempt(:kwame, :second, :quote, :price, false),
    :go_on(:third),
    :ask(:ama, :chop_bar, :price),
    :correct_room(:kiosk, :exact, none),
    :go_on(:newest),
    :ask(:ama, :chop_bar, :first),
    :correct_room(:chop_bar, :guessed, :price),
  ]

  expect play_day(morning + afternoon).0 == [:finished, :voided, :approved, :voided]
}
