// Plays generated days at the shop on the real server and on a plain model of NOTES.md. The proofs
// would pass a server that refused too much or left a row out of a list, and this wouldn't.
import calls { Edit, ExportCall, Seen }
import server/scenarios { Checkpoint, TestClient, checkpoint, kill, last_as_reply, start, wait }
import ../share/paint { Paint }
import ../share/pricing { Cedis, Rates }
import ../share/stage { Stage }
import ./access { Action }
import ./account { signed_in }
import ./alterations
import ./main { play }
import ./painting
import ./people { invited }
import ./prices
import ./quotes
import ./records { SignRecord }
import ./requests
import ./shop { chop_bar, new_number, new_price, offer_for, old_wording, request_for }
import ./signs
import ./steps { Version }

type Person = ama | yaw | kwame
type Board = chop_bar | kiosk
type Wording = first | number | price

// What a sign's record says, apart from its wording.
table Details | title: Str | place: Str        | paint: Paint {
  market      | "Chop bar" | "Kaneshie Market" | :yellow
  renamed     | "Kiosk"    | "Kaneshie Market" | :yellow
  moved       | "Chop bar" | "Madina"          | :yellow
  blue        | "Chop bar" | "Kaneshie Market" | :blue
}

// Which alteration a move is about, counting back from the newest.
type Pick = newest | second | third

type Move =
  | ask(by: Person, board: Board, to: Wording)
  | go_on(pick: Pick)  // The right person takes the next step.
  | attempt(by: Person, pick: Pick, action: Action, to: Wording, is_stale: Bool)
  | correct_record(board: Board, says: Wording, is_yaws: Bool)
  | correct_details(board: Board, to: Details)
  | disable_or_enable(is_yaw: Bool)
  | raise_prices
  | restart

fn lines_of(wording: Wording) -> List<Text> {
  match wording {
    :first => old_wording
    :number => new_number
    :price => new_price
  }
}

// The letters that are painted and painted out, counted by hand.
table letters(from: Wording, to: Wording) -> (Int, Int) {
  :first  | :number => (4, 4)
  :first  | :price  => (9, 8)
  :number | :first  => (4, 4)
  :number | :price  => (13, 12)
  :price  | :first  => (4, 5)
  :price  | :number => (8, 9)
  _       | _       => (0, 0)
}

data ModelSign { id: Text, customer: Person, says: Wording = :first, details: Details = :market }

data Job {
  id: Text,
  board: Board,
  customer: Person,
  to: Wording,
  asked_under: Details,
  stage: Stage = :requested,
  total: Cedis? = none,
  steps: Int = 1,
  last_by: Person,
}

fn Job.is_waiting(self) -> Bool { @stage is :requested | :quoted | :approved }
fn Job.is_open(self) -> Bool { @is_waiting() or @stage is :painting }

fn Job.move_to(edit self, next: Stage, by: Person) {
  @stage = next
  @last_by = by
  @steps += 1
}

data Day {
  people: List<(TestClient, Text)>,
  owner: TestClient,
  signs: List<ModelSign> = [],
  jobs: List<Job> = [],
  disabled: List<Person> = [],
  rates: Rates = Rates { paint: 4, cover: 1 },
}

fn Day.client(self, person: Person) -> TestClient { @people[Int(person)].0 }

fn Day.record(self, sign: ModelSign) -> SignRecord {
  var record = chop_bar(@people[Int(sign.customer)].1)
  (record.name, record.place) = (sign.details.title, sign.details.place)
  record.paint = sign.details.paint
  for i, line in lines_of(sign.says) { record.lines[i].text = line }
  record
}

fn Day.expect_reply<T: Owned>(self, by: Person, call: ExportCall<T>, is_accepted: Bool) {
  status = @client(by).post_call(call).status()
  expect if is_accepted { status == 200 } else { status is 400..=499 }
}

fn Day.is_being_painted(self, board: Board) -> Bool {
  @jobs.any(job => job.board == board and job.stage is :painting)
}

fn Day.void_the_rest(edit self, board: Board) {
  for edit job in @jobs {
    if job.board == board and job.is_waiting() { job.move_to(:voided, :kwame) }
  }
}

fn Day.ask(edit self, by: Person, board: Board, to: Wording) {
  sign = copy @signs[Int(board)]
  seen = Seen.of(@client(:kwame).send(Server.signs.one(sign.id)).lines)
  call = Server.requests.ask(sign.id, seen, request_for(lines_of(to)))
  open = @jobs.count(job => job.board == board and job.is_open())
  may_ask = (by == sign.customer or by is :kwame) and not @disabled.has(by)
  if may_ask and to != sign.says and open < 5 {
    id = @client(by).send(call)
    @jobs.push(Job {
      id,
      board,
      customer: sign.customer,
      to,
      asked_under: sign.details,
      last_by: by,
    })
  } else {
    @expect_reply(by, call, false)
  }
}

fn Day.attempt(edit self, by: Person, at: Int, action: Action, to: Wording, is_stale: Bool) {
  var job = copy @jobs[at]
  says = @signs[Int(job.board)].says
  seen = Seen.of(Version { id: job.id, steps: if is_stale { job.steps - 1 } else { job.steps } })
  (is_customer, paints) = (by == job.customer and not @disabled.has(by), by is :kwame)
  (call, is_allowed, next): (ExportCall<()>, Bool, Stage) = match action {
    :cancel =>
      (Server.requests.cancel(seen, ""), (is_customer or paints) and job.is_waiting(), :cancelled)
    :correct => (
      Server.requests.correct(seen, request_for(lines_of(to))),
      is_customer and job.is_waiting() and to != says,
      :requested,
    )
    :quote => (
      Server.quotes.send(seen, Seen.of(@rates), offer_for(lines_of(to))),
      paints and job.is_waiting() and to != says,
      :quoted,
    )
    :approve => (Server.quotes.approve(seen), is_customer and job.stage is :quoted, :approved)
    :start => (
      Server.painting.start(seen),
      paints and job.stage is :approved and not @is_being_painted(job.board),
      :painting,
    )
    :put_back => (Server.painting.put_back(seen), paints and job.stage is :painting, :approved)
    :finish => (Server.painting.finish(seen), paints and job.stage is :painting, :finished)
  }

  @expect_reply(by, call, is_allowed and not is_stale)
  if is_stale or not is_allowed { return }

  job.move_to(next, by)
  (painted, covered) = letters(says, to)
  match action {
    :correct => (job.to, job.total) = (to, none)
    :quote => (job.to, job.total) = (to, some(@rates.paint * painted + @rates.cover * covered))
    :finish => {
      @signs[Int(job.board)].says = job.to
      @void_the_rest(job.board)
    }
    else => {}
  }

  @jobs[at] = job
}

fn Day.go_on(edit self, at: Int) {
  job = copy @jobs[at]
  (by, action): (Person, Action) = match job.stage {
    :requested => (:kwame, :quote)
    :quoted => (job.customer, :approve)
    :approved => (:kwame, :start)
    else => (:kwame, :finish)
  }

  @attempt(by, at, action, job.to, false)
}

fn Day.correct_record(edit self, board: Board, says: Wording, customer: Person) {
  was = copy @signs[Int(board)]
  now = ModelSign { ..was, says, customer }
  may_have_it = customer == was.customer or not @disabled.has(customer)
  is_allowed = may_have_it and (now == was or not @is_being_painted(board))
  @expect_reply(
    :kwame,
    Server.records.correct(was.id, Edit.of(@record(was), @record(now))),
    is_allowed,
  )
  if is_allowed and now != was {
    @signs[Int(board)] = now
    @void_the_rest(board)
  }
}

fn Day.correct_details(edit self, board: Board, details: Details) {
  was = copy @signs[Int(board)]
  now = ModelSign { ..was, details }
  _ = @client(:kwame).send(Server.records.correct(was.id, Edit.of(@record(was), @record(now))))
  @signs[Int(board)] = now
}

fn Day.disable_or_enable(edit self, person: Person) {
  was_disabled = @disabled.has(person)
  @client(:kwame).send(Server.people.set_disabled(@people[Int(person)].1, not was_disabled))
  if was_disabled {
    @disabled.retain(other => other != person)
    @people[Int(person)].0 = signed_in(person.name)
  } else {
    @disabled.push(person)
  }
}

fn Day.details_of(self, job: Job) -> Details {
  if job.is_open() { @signs[Int(job.board)].details } else { job.asked_under }
}

fn Day.position(self, pick: Pick) -> Int? {
  if Int(pick) < @jobs.size { @jobs.size - 1 - Int(pick) } else { none }
}

// What a customer is told when someone else takes their alteration to a stage.
table news(stage: Stage) -> Str? {
  :quoted    => "your quote is ready to approve"
  :finished  => "your sign is done"
  :voided    => "void, since the sign has changed"
  :cancelled => "cancelled by the shop"
  else       => none
}

// `earlier` has the jobs as they were before the last move.
fn Day.expect_mail(self, earlier: [Job], since: Checkpoint) {
  wait(5s)
  for person in Person.all {
    var expected = List<Text>()
    for i, job in @jobs {
      if job.customer != person or job.last_by == person or job.steps == earlier.get(i)?.steps {
        continue
      }

      if not @disabled.has(person) and news(job.stage) is some(told) {
        expected.push("Alteration {i + 1}: {told}.")
      }
    }

    mails = since.outgoing_calls("MAIL {person.name}@example.com")
    expect mails.map(one => Text(last_as_reply([one]).body.lines()[0])).sorted()
      == expected.sorted()
  }
}

fn Day.make(edit self, move: Move) {
  match move {
    :ask(by, board, to) => @ask(by, board, to)
    :go_on(pick) => if @position(pick) is some(at) { @go_on(at) }
    :attempt(by, pick, action, to, is_stale) => if @position(pick) is some(at) {
      @attempt(by, at, action, to, is_stale)
    }
    :correct_record(board, says, is_yaws) =>
      @correct_record(board, says, if is_yaws { :yaw } else { :ama })
    :correct_details(board, to) => @correct_details(board, to)
    :disable_or_enable(is_yaw) => @disable_or_enable(if is_yaw { :yaw } else { :ama })
    :raise_prices => {
      dearer = Rates { paint: @rates.paint + 1.50, cover: @rates.cover + 0.25 }
      _ = @owner.send(Server.prices.set_rates(Edit.of(@rates, dearer)))
      @rates = dearer
    }
    :restart => {
      kill()
      start([])
    }
  }
}

fn Day.expect_same_as_server(self, person: Person) {
  client = @client(person)
  own_signs = @signs.filter(sign => person is :kwame or sign.customer == person)
  expect client.send(Server.signs.list())
      .map(sign => (copy sign.id, sign.lines.map(line => Text(line.text))))
    == own_signs.map(sign => (copy sign.id, lines_of(sign.says)))

  own_jobs = @jobs.filter(job => person is :kwame or job.customer == person).reversed()
  listed = client.send(Server.alterations.list())
  expect listed.map(row => (copy row.id, row.stage, row.total, copy row.sign))
    == own_jobs.map(job => (copy job.id, job.stage, job.total, Text(@details_of(job).title)))
  expect client.send(Server.alterations.open()).map(row => copy row.id)
    == own_jobs.filter(job => job.is_open()).map(job => copy job.id)
}

fn Day.expect_work_sheets(self) {
  for job in @jobs {
    (shown, details) = (@client(:kwame).send(Server.alterations.one(job.id)), @details_of(job))
    expect shown.basis.name == details.title and shown.basis.place == details.place
    expect shown.basis.paint == details.paint
    expect shown.wanted.map(line => Text(line.text)) == lines_of(job.to)
  }
}

fn play_day(moves: [Move]) -> List<Stage> {
  var stages = List<Stage>()
  play(() => {
    var day = Day {
      people: [invited("ama"), invited("yaw"), invited("kwame", :painter)],
      owner: signed_in("admin"),
    }

    for customer in [Person.ama, :yaw] {
      id = day.client(:kwame).send(Server.records.add(chop_bar(day.people[Int(customer)].1)))
      day.signs.push(ModelSign { id, customer })
    }

    for move in moves {
      (earlier, since) = (copy day.jobs, checkpoint())
      day.make(move)
      day.expect_mail(earlier, since)
      for person in Person.all {
        if not day.disabled.has(person) { day.expect_same_as_server(person) }
      }

      day.expect_work_sheets()
    }

    stages = day.jobs.map(job => job.stage)
  })

  stages
}

// Few generated days would get as far as painting, so each begins with work at every open stage.
const morning: List<Move> = [
  :ask(:ama, :chop_bar, :number), :go_on(:newest), :go_on(:newest), :go_on(:newest),
  :ask(:kwame, :chop_bar, :price), :go_on(:newest), :go_on(:newest),
  :ask(:yaw, :kiosk, :price), :go_on(:newest),
]

type Afternoon = List<Move> where it.size <= 24

test "the server agrees with a plain model of the shop" (afternoon: Afternoon) with scenarios {
  set_time_limit(120s)
  _ = play_day(morning + afternoon)
}

test "the model reaches every stage" with scenarios {
  afternoon: List<Move> = [
    :correct_details(:chop_bar, :moved),
    :go_on(:second),
    :go_on(:third),
    :attempt(:yaw, :newest, :cancel, :first, false),
    :raise_prices,
    :ask(:ama, :chop_bar, :price),
    :go_on(:newest),
    :restart,
    :attempt(:ama, :newest, :correct, :first, false),
    :ask(:yaw, :kiosk, :number),
    :go_on(:newest),
    :correct_record(:kiosk, :first, false),
    :correct_details(:kiosk, :renamed),
    :ask(:ama, :kiosk, :price),
    :attempt(:kwame, :newest, :cancel, :first, false),
  ]

  expect play_day(morning + afternoon)
    == [:finished, :voided, :cancelled, :requested, :voided, :cancelled]
}

test "the model takes a disabled customer's work to every stage that sends mail" with scenarios {
  afternoon: List<Move> = [
    :disable_or_enable(false),
    :go_on(:third),
    :ask(:kwame, :chop_bar, :price),
    :go_on(:newest),
    :attempt(:kwame, :newest, :cancel, :first, false),
    :correct_record(:kiosk, :first, false),
    :correct_record(:chop_bar, :first, false),
    :disable_or_enable(false),
    :correct_record(:kiosk, :first, false),
  ]

  expect play_day(morning + afternoon) == [:finished, :voided, :voided, :cancelled]
}
