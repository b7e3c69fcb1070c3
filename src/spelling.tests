// The tiles, as Chromium lays them out.
import test_tabs { BrowserTab, css }
import server/scenarios
import ./main { play }
import ./shop { open_shop_saying }

with scenarios, test_tabs

// The text of each match, from the leftmost to the rightmost.
fn from_left(tab: BrowserTab, selector: Str) -> List<Text> {
  (texts, boxes) = (tab.texts(css(selector)), tab.bounding_boxes(css(selector)))
  List
    .filled_by(texts.size, i => Int(i))
    .sorted_by(i => boxes[i].x.to_int_clamped(0, 9_999))
    .map(i => copy texts[i])
}

test "Arabic is spelled from right to left, and a number from left to right" {
  play(() => {
    shop = open_shop_saying("AMA")
    id = shop.quoted(["بسم الله 024"])
    for reader in [copy shop.ama, copy shop.kwame] {
      expect from_left(reader.open_tab("/alterations/{id}"), ".tile")
        == ["0", "2", "4", "ه", "ل", "ل", "ا", "م", "س", "ب"]
    }
  })
}

test "a line with no Arabic is spelled from left to right" {
  play(() => {
    shop = open_shop_saying("AMA")
    tab = shop.ama.open_tab("/alterations/{shop.quoted(["CALL 024 555 7788"])}")
    expect from_left(tab, ".tile").join("") == "CALL0245557788"
    tab.screenshot("latin")
  })
}
