// A form for new wording is drawn from replies that may be late, or kept from an earlier visit.
import test_tabs { BrowserTab }
import server/scenarios { wait }
import ./main { play }
import ./requests
import ./shop { Shop, new_number, open_shop, request_for }

with scenarios, test_tabs

const corrected_number: List<Text> = ["AMA CHOP BAR", "FUFU GH₵9", "CALL 024 555 7789"]

fn correct(shop: Shop, id: Str, lines: [Text]) {
  shop.ama.send(Server.requests.correct(shop.seen(id), request_for(lines)))
}

fn press_again_if_stopped(tab: BrowserTab, button: Str) {
  form = tab.address()
  tab.click(button)
  if tab.address() == form { tab.click(button) }
}

fn wanted(shop: Shop, id: Str) -> List<Text> { shop.shown(id).wanted.map(line => copy line.text) }

test "a correction that's made while the quote form is loading is quoted" {
  play(() => {
    shop = open_shop()
    id = shop.ask(new_number)
    tab = shop.kwame.open_tab("/alterations/{id}")
    tab.set_network(:late_reply(1s), only: "starting_offer")
    tab.click("Prepare the quote")
    correct(shop, id, corrected_number)
    wait(2m)
    press_again_if_stopped(tab, "Send the quote")
    expect wanted(shop, id) == corrected_number and shop.shown(id).quote?.total() == some(20.00)
    expect shop.shown(id).history.map(step => step.stage) == [:requested, :requested, :quoted]
  })
}

test "a correction is quoted from a form that's reached by Back" {
  play(() => {
    shop = open_shop()
    id = shop.ask(new_number)
    tab = shop.kwame.open_tab("/alterations/{id}")
    tab.click("Prepare the quote")
    tab.click("Prices")
    tab.hide()
    correct(shop, id, corrected_number)
    wait(1m)
    tab.show()
    wait(1s)
    tab.back()
    tab.type("Line 2", "FUFU GH₵8")
    press_again_if_stopped(tab, "Send the quote")
    expect wanted(shop, id) == ["AMA CHOP BAR", "FUFU GH₵8", "CALL 024 555 7789"]
    expect shop.shown(id).quote?.total() == some(40.00)
  })
}
