// The bill, as Chromium lays it out.
import test_tabs { css }
import server/scenarios
import ./main { play }
import ./helpers/shop { open_shop_saying }
import ./helpers/tabs { from_left }

with scenarios, test_tabs

test "each arrow on the bill points from the old word to the new" {
  play(() => {
    shop = open_shop_saying("رحمن رحيم 055")
    tab = shop.customer.open_tab("/alterations/{shop.quoted(["بسم الله 024"])}")
    expect from_left(tab, ".bill bdi") == ["رحمن", "بسم", "رحيم", "الله", "055", "024"]
  })
}

test "on a phone, the bill keeps each patch on one line" {
  play(() => {
    shop = open_shop_saying("CALL 024 555 0192")
    tab = shop.customer.open_tab("/alterations/{shop.quoted(["CALL 020 777 7788"])}")
    for width in [390, 360, 320] {
      tab.resize(width, 800)
      expect tab.texts(css(".bill bdi")) == ["024", "020", "555", "777", "0192", "7788"]
      for ends in tab.bounding_boxes(css(".bill bdi")).chunks(2) { expect ends[0].y == ends[1].y }
    }
  })
}

test "a patch that's too long for a phone's line wraps, and stays on the bill" {
  play(() => {
    shop = open_shop_saying("W".repeat(20))
    tab = shop.customer.open_tab("/alterations/{shop.quoted(["M".repeat(20)])}")
    tab.resize(390, 800)
    expect not tab.overflows_horizontally(css(".bill p"))
  })
}
