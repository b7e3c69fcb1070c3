// Opening, leaving and measuring the page.
import test_tabs { BrowserTab, css }
import server/scenarios { becomes_true, wait }
import ../records { RecordLine, SignRecord }
import ./shop { Shop, chop_bar, open_shop }

// The alteration's page, for its customer and then for the painter.
pub fn both_tabs(shop: Shop, id: Str) -> (BrowserTab, BrowserTab) {
  (shop.customer.open_tab("/alterations/{id}"), shop.painter.open_tab("/alterations/{id}"))
}

pub fn comes_to(tab: BrowserTab, text: Str) -> Bool {
  becomes_true(15s, () => tab.is_visible(text))
}

// Where the person is while something changes. For a slow form, the query at `path` replies late.
pub table Away | path: Str {
  watching     | ""
  offline      | ""
  reloading    | ""
  back         | ""
  back_hidden  | ""
  slow_wording | "/one"
  slow_choices | "last_choices"
  slow_rates   | "prices/rates"
}

pub fn while_away(tab: BrowserTab, away: Away, change: fn()) {
  match away {
    :watching | :reloading => {}
    :offline => tab.set_network(:offline)
    :back => tab.click("Prices")
    :back_hidden => {
      tab.click("Prices")
      tab.hide()
    }
    :slow_wording | :slow_choices | :slow_rates => {
      tab.click("Money")
      tab.set_network(:late_reply(1s), only: away.path, optional: true)
      tab.back()
    }
  }

  change()
  if away is :reloading { tab.reload() } else { wait(1m) }
  tab.set_network(:ok)
  if away is :back_hidden {
    tab.show()
    wait(1s)
  }

  if away is :back | :back_hidden { tab.back() }
}

// The text of each match, from the leftmost to the rightmost.
pub fn from_left(tab: BrowserTab, selector: Str) -> List<Text> {
  (texts, boxes) = (tab.texts(css(selector)), tab.bounding_boxes(css(selector)))
  List
    .filled_by(texts.size, i => Int(i))
    .sorted_by(i => boxes[i].x.to_int_clamped(0, 9_999))
    .map(i => copy texts[i])
}

// Quotes each change from an old line to a new one, eight to a sign. `check` is given the page, the
// line's number on it, and its position in `changes`.
pub fn draw_each(changes: [(Text, Text)], check: fn(BrowserTab, Int, Int)) {
  var shop = open_shop(), first = 0
  tab = shop.customer.open_tab("/")
  for batch in changes.chunks(8) {
    lines = List.filled_by(batch.size, i => RecordLine { id: i, text: batch[i].0, room: 60 })
    shop.sign_id =
      shop.painter.send(Server.records.add(SignRecord { ..chop_bar(shop.customer_id), lines }))
    tab.visit("/alterations/{shop.quoted(batch.map(change => copy change.1))}")
    for i in 0..batch.size { check(tab, i + 1, first + i) }
    first += batch.size
  }
}
