// A form for new wording follows a change that someone else makes to that wording.
import test_tabs { BrowserTab, css }
import server/scenarios { becomes_true, wait }
import ./main { play }
import ./helpers/screens { Form }
import ./helpers/shop { Shop, lines_saying, new_number, offer_for, old_wording, open_shop }
import ./helpers/tabs { Away, both_tabs, comes_to, while_away }

with scenarios, test_tabs

// ## A form that stays open

test "a painter's open form doesn't silently undo a customer's correction" {
  play(() => {
    shop = open_shop()
    id = shop.ask(new_number)
    (ama, kwame) = both_tabs(shop, id)
    kwame.click("Prepare the quote")
    kwame.type("Note (optional)", "Friday")
    ama.click("Correct the wording")
    ama.type("Line 3", "CALL 024 555 7789")
    ama.click("Send the correction")

    expect becomes_true(15s, () => kwame.value("Line 3") == "CALL 024 555 7789")
    kwame.click("Send the quote")
    expect shop.shown(id).stage is :requested
    kwame.click("Send the quote")
    expect comes_to(ama, "Awaiting approval") and ama.texts(css("#after mark")) == ["7789"]
  })
}

test "a painter who is fixing one line gets the customer's correction of another" {
  play(() => {
    shop = open_shop()
    (ama, kwame) = both_tabs(shop, shop.ask(new_number))
    kwame.click("Prepare the quote")
    kwame.type("Line 1", "AMA'S CHOP BAR")
    ama.click("Correct the wording")
    ama.type("Line 3", "CALL 024 555 7789")
    ama.click("Send the correction")

    expect comes_to(kwame, "CALL 024 555 7789") and kwame.count(css(".clash")) == 0
    kwame.click("Send the quote")
    expect kwame.has_text(css("body"), "changed")
    kwame.click("Send the quote")
    expect kwame.texts(css("#after p")) == ["AMA'S CHOP BAR", "FUFU GH₵9", "CALL 024 555 7789"]
  })
}

test "a customer who is correcting one line gets the painter's fix of another" {
  play(() => {
    shop = open_shop()
    (ama, kwame) = both_tabs(shop, shop.ask(new_number))
    ama.click("Correct the wording")
    ama.type("Line 3", "CALL 024 555 7789")
    kwame.click("Prepare the quote")
    kwame.type("Line 1", "AMA'S CHOP BAR")
    kwame.click("Send the quote")

    expect comes_to(ama, "AMA'S CHOP BAR")
    ama.click("Send the correction")
    expect ama.has_text(css("body"), "changed")
    ama.click("Send the correction")
    expect ama.texts(css("#after p")) == ["AMA'S CHOP BAR", "FUFU GH₵9", "CALL 024 555 7789"]
  })
}

test "a request that's being typed follows the sign when other work is finished" {
  play(() => {
    shop = open_shop()
    ama = shop.customer.open_tab("/signs/{shop.sign_id}/alter")
    ama.type("Line 2", "FUFU GH₵12")
    _ = shop.finished(new_number)
    expect comes_to(ama, "CALL 024 555 7788")

    ama.click("Ask for a quote")
    expect ama.has_text(css("body"), "changed")
    ama.click("Ask for a quote")
    expect ama.texts(css("#after p")) == ["AMA CHOP BAR", "FUFU GH₵12", "CALL 024 555 7788"]
  })
}

test "a line that was repainted meanwhile is pointed out, and isn't mixed with the request" {
  play(() => {
    shop = open_shop()
    earlier = shop.ask(["AMA CHOP BAR", "FUFU GH₵9", "CALL 055 555 0192"])
    typing = shop.customer.open_tab("/signs/{shop.sign_id}/alter")
    typing.type("Line 3", "CALL 055 555 0192")
    _ = shop.finished(new_number)

    again = shop.customer.open_tab("/signs/{shop.sign_id}/alter/{earlier}")
    warning =
      "Line 3 has been changed to “CALL 024 555 7788” meanwhile. Check that yours is still right."
    for tab in [typing, again] {
      expect comes_to(tab, warning) and tab.count(css(".clash")) == 1
      expect tab.value("Line 3") == "CALL 055 555 0192"
    }
  })
}

// ## When the sign's record gains or loses a line

// Ama has asked for `wanted`, and is typing it in another tab, when the record is corrected to
// `now`. This returns that tab, and the form that "Ask again" opens.
fn after_correction(shop: Shop, wanted: [Text], now: [Text]) -> List<BrowserTab> {
  earlier = shop.ask(wanted)
  typing = shop.customer.open_tab("/signs/{shop.sign_id}/alter")
  for i, line in wanted { typing.type("Line {i + 1}", line) }

  shop.correct_record(record => { record.lines = lines_saying(now) })
  wait(15s)
  [typing, shop.customer.open_tab("/signs/{shop.sign_id}/alter/{earlier}", browser: "phone")]
}

test "a new number is kept when a line is added below it" {
  play(() => {
    for tab in after_correction(open_shop(), new_number, old_wording + ["OPEN DAILY"]) {
      expect (tab.value("Line 3"), tab.value("Line 4")) == ("CALL 024 555 7788", "OPEN DAILY")
      expect tab.count(css(".left-over")) == 0
    }
  })
}

test "a new number whose line has moved is quoted, and isn't put on another line" {
  play(() => {
    motto: List<Text> = ["GOD IS GOOD"]
    for tab in after_correction(open_shop(), new_number, motto + old_wording) {
      expect (tab.value("Line 3"), tab.value("Line 4")) == ("FUFU GH₵9", "CALL 024 555 0192")
      expect tab.texts(css(".left-over")) == [
        "The sign's lines have changed. You had “CALL 024 555 7788”, so type that where it belongs.",
      ]
    }
  })
}

type Position = Int where 0 <= it < 3
type Changed = List<Position> where 1 <= it.size <= 3

// Each line of the corrected record is one of the old ones, or else a new one.
type Record = List<Position?> where 1 <= it.size <= 4

test "however a record is corrected, no change is lost and no old word comes back" (
  changed: Changed,
  record: Record,
) {
  set_time_limit(120s)
  wanted = List.filled_by(3, i => if changed.has(i) { Text("NEW {i}") } else { old_wording[i] })
  now = record.map(kept => if kept is some(i) { old_wording[i] } else { Text("OPEN DAILY") })
  play(() => {
    for tab in after_correction(open_shop(), wanted, now) {
      fields = List.filled_by(now.size, i => tab.value("Line {i + 1}"))
      quoted = tab.texts(css(".left-over")).join(" ")
      for i in changed {
        expect (fields.get(i) == wanted[i]) != quoted.contains(wanted[i])
      }

      for i, field in fields {
        expect field == now[i] or (changed.has(i) and field == wanted[i])
      }
    }
  })
}

// ## A form whose replies are late, or kept from an earlier visit

const corrected_number: List<Text> = ["AMA CHOP BAR", "FUFU GH₵9", "CALL 024 555 7789"]

fn press_again_if_stopped(tab: BrowserTab, button: Str) {
  form = tab.address()
  tab.click(button)
  if tab.address() == form { tab.click(button) }
}

fn wanted(shop: Shop, id: Str) -> List<Text> { shop.shown(id).wanted.map(line => copy line.text) }

test "a correction that's made while the quote form is loading is quoted" {
  play(() => {
    shop = open_shop()
    id = shop.ask(new_number)
    tab = shop.painter.open_tab("/alterations/{id}")
    tab.set_network(:late_reply(1s), only: "last_choices")
    tab.click("Prepare the quote")
    shop.correct(id, corrected_number)
    wait(2m)
    press_again_if_stopped(tab, "Send the quote")
    expect wanted(shop, id) == corrected_number and shop.shown(id).quote?.total() == some(20.00)
    expect shop.shown(id).history.map(step => step.stage) == [:requested, :requested, :quoted]
  })
}

test "a correction is quoted from a form that's reached by Back" {
  play(() => {
    shop = open_shop()
    id = shop.ask(new_number)
    tab = shop.painter.open_tab("/alterations/{id}")
    tab.click("Prepare the quote")
    tab.click("Prices")
    tab.hide()
    shop.correct(id, corrected_number)
    wait(1m)
    tab.show()
    wait(1s)
    tab.back()
    tab.type("Line 2", "FUFU GH₵8")
    press_again_if_stopped(tab, "Send the quote")
    expect wanted(shop, id) == ["AMA CHOP BAR", "FUFU GH₵8", "CALL 024 555 7789"]
    expect shop.shown(id).quote?.total() == some(40.00)
  })
}

// ## Any form, however it's reached

type WordingForm = Form where it.is_for_new_wording

// A form that's open in `tab`, and the wording that it's a change to.
data Scene {
  shop: Shop,
  form: WordingForm,
  id: Text,
  address: Text,
  tab: BrowserTab,
  latest: List<Text>,
}

fn Scene.new(form: WordingForm) -> Scene {
  shop = open_shop()
  (tab, id) = form.open(shop)
  latest = if form is :request | :ask_again { old_wording } else { new_number }
  Scene { shop, form, id, address: form.screen.address(shop, id), tab, latest }
}

// What the fields hold, and the warnings about lines that both have changed.
fn Scene.read(self) -> (List<Text>, Text) {
  (List.filled_by(3, i => @tab.value("Line {i + 1}")), @tab.texts(css(".clash")).join(" "))
}

// Whoever isn't at the form changes a line.
fn Scene.change(edit self, line: Position, text: Str) {
  @latest[line] = text
  match @form {
    :request | :ask_again => @shop.correct_record(record => { record.lines[line].text = text })
    :correction => @shop.quote(@id, offer_for(@latest))
    :quote => @shop.correct(@id, @latest)
    :record | :new_sign | :prices => panic("these aren't for new wording")
  }
}

data Spell { typed: Position?, away: Away, changed: Position }
type Spells = List<Spell> where 1 <= it.size <= 3

fn expect_nothing_is_put_back(form: WordingForm, spells: [Spell]) {
  play(() => {
    var scene = Scene(form)

    // What the person has on each line that they didn't leave alone, and whether it changed since.
    var own = Map<Int, Text>(), is_overtaken = [false; 3]
    if form is :ask_again { own[2] = new_number[2] }
    for round, spell in spells {
      if spell.typed is some(line) {
        scene.tab.type("Line {line + 1}", "MINE {round}")
        own[line] = "MINE {round}"
        is_overtaken[line] = false
      }

      while_away(copy scene.tab, spell.away, () => scene.change(spell.changed, "THEIRS {round}"))
      is_overtaken[spell.changed] = true

      // Typing that can't go back in its field is quoted.
      if spell.typed is not none { expect scene.tab.screen().contains("MINE {round}") }
    }

    // The first press comes before the form has had time to catch up.
    var (fields, warnings) = scene.read()
    scene.tab.click(form.button)
    wait(1m)
    if scene.tab.address() == scene.address { (fields, warnings) = scene.read() }
    for i, field in fields {
      is_pointed_out = warnings.contains("Line {i + 1} has been changed to “{scene.latest[i]}”")
      expect field == scene.latest[i] or (own.has(i) and (is_pointed_out or not is_overtaken[i]))
    }
  })
}

test "a line that's left alone takes the latest wording, and one that both change is pointed out" {
  set_time_limit(5m)
  typed: Position? = each(none, some(0), some(1))
  form = each(Form.all.filter(it => it.is_for_new_wording))
  expect_nothing_is_put_back(form, [Spell { typed, away: each(Away.all), changed: 1 }])
}

test "no run of typing, changes and absences has a form put old wording back" (
  form: WordingForm,
  spells: Spells,
) {
  set_time_limit(5m)
  expect_nothing_is_put_back(form, spells)
}
