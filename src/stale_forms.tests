// A form for new wording is drawn from replies that may be late, or kept from an earlier visit.
import test_tabs { BrowserTab, css }
import server/scenarios { wait }
import ./main { play }
import ./helpers/screens { Form }
import ./helpers/shop { Shop, new_number, offer_for, old_wording, open_shop }
import ./helpers/tabs { Away, while_away }

with scenarios, test_tabs

const corrected_number: List<Text> = ["AMA CHOP BAR", "FUFU GH₵9", "CALL 024 555 7789"]

fn press_again_if_stopped(tab: BrowserTab, button: Str) {
  form = tab.address()
  tab.click(button)
  if tab.address() == form { tab.click(button) }
}

fn wanted(shop: Shop, id: Str) -> List<Text> { shop.shown(id).wanted.map(line => copy line.text) }

test "a correction that's made while the quote form is loading is quoted" {
  play(() => {
    shop = open_shop()
    id = shop.ask(new_number)
    tab = shop.painter.open_tab("/alterations/{id}")
    tab.set_network(:late_reply(1s), only: "last_choices")
    tab.click("Prepare the quote")
    shop.correct(id, corrected_number)
    wait(2m)
    press_again_if_stopped(tab, "Send the quote")
    expect wanted(shop, id) == corrected_number and shop.shown(id).quote?.total() == some(20.00)
    expect shop.shown(id).history.map(step => step.stage) == [:requested, :requested, :quoted]
  })
}

test "a correction is quoted from a form that's reached by Back" {
  play(() => {
    shop = open_shop()
    id = shop.ask(new_number)
    tab = shop.painter.open_tab("/alterations/{id}")
    tab.click("Prepare the quote")
    tab.click("Prices")
    tab.hide()
    shop.correct(id, corrected_number)
    wait(1m)
    tab.show()
    wait(1s)
    tab.back()
    tab.type("Line 2", "FUFU GH₵8")
    press_again_if_stopped(tab, "Send the quote")
    expect wanted(shop, id) == ["AMA CHOP BAR", "FUFU GH₵8", "CALL 024 555 7789"]
    expect shop.shown(id).quote?.total() == some(40.00)
  })
}

// ## Any form, however it's reached

type WordingForm = Form where it.is_for_new_wording

// A form that's open in `tab`, and the wording that it's a change to.
data Scene {
  shop: Shop,
  form: WordingForm,
  id: Text,
  address: Text,
  tab: BrowserTab,
  latest: List<Text>,
}

fn Scene.new(form: WordingForm) -> Scene {
  shop = open_shop()
  (tab, id) = form.open(shop)
  latest = if form is :request | :ask_again { old_wording } else { new_number }
  Scene { shop, form, id, address: form.screen.address(shop, id), tab, latest }
}

// What the fields hold, and the warnings about lines that both have changed.
fn Scene.read(self) -> (List<Text>, Text) {
  (List.filled_by(3, i => @tab.value("Line {i + 1}")), @tab.texts(css(".clash")).join(" "))
}

type Position = Int where 0 <= it < 3

// Whoever isn't at the form changes a line.
fn Scene.change(edit self, line: Position, text: Str) {
  @latest[line] = text
  match @form {
    :request | :ask_again => @shop.correct_record(record => { record.lines[line].text = text })
    :correction => @shop.quote(@id, offer_for(@latest))
    :quote => @shop.correct(@id, @latest)
    :record | :new_sign | :prices => panic("these aren't for new wording")
  }
}

data Spell { typed: Position?, away: Away, changed: Position }
type Spells = List<Spell> where 1 <= it.size <= 3

fn expect_nothing_is_put_back(form: WordingForm, spells: [Spell]) {
  play(() => {
    var scene = Scene(form)

    // What the person has on each line that they didn't leave alone, and whether it changed since.
    var own = Map<Int, Text>(), is_overtaken = [false; 3]
    if form is :ask_again { own[2] = new_number[2] }
    for round, spell in spells {
      if spell.typed is some(line) {
        scene.tab.type("Line {line + 1}", "MINE {round}")
        own[line] = "MINE {round}"
        is_overtaken[line] = false
      }

      while_away(copy scene.tab, spell.away, () => scene.change(spell.changed, "THEIRS {round}"))
      is_overtaken[spell.changed] = true

      // Typing that can't go back in its field is quoted.
      if spell.typed is not none { expect scene.tab.screen().contains("MINE {round}") }
    }

    // The first press comes before the form has had time to catch up.
    var (fields, warnings) = scene.read()
    scene.tab.click(form.button)
    wait(1m)
    if scene.tab.address() == scene.address { (fields, warnings) = scene.read() }
    for i, field in fields {
      is_pointed_out = warnings.contains("Line {i + 1} has been changed to “{scene.latest[i]}”")
      expect field == scene.latest[i] or (own.has(i) and (is_pointed_out or not is_overtaken[i]))
    }
  })
}

test "a line that's left alone takes the latest wording, and one that both change is pointed out" {
  set_time_limit(5m)
  typed: Position? = each(none, some(0), some(1))
  form = each(Form.all.filter(it => it.is_for_new_wording))
  expect_nothing_is_put_back(form, [Spell { typed, away: each(Away.all), changed: 1 }])
}

test "no run of typing, changes and absences has a form put old wording back" (
  form: WordingForm,
  spells: Spells,
) {
  set_time_limit(5m)
  expect_nothing_is_put_back(form, spells)
}
