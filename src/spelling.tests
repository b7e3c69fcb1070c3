// The tiles, as Chromium lays them out.
import test_tabs { BrowserTab, css }
import server/scenarios
import ./main { play }
import ./records { LineEntry, SignRecord }
import ./shop { Shop, chop_bar, offer_for, open_shop, open_shop_saying }
import ./alterations

with scenarios, test_tabs

// The text of each match, from the leftmost to the rightmost.
fn from_left(tab: BrowserTab, selector: Str) -> List<Text> {
  (texts, boxes) = (tab.texts(css(selector)), tab.bounding_boxes(css(selector)))
  List
    .filled_by(texts.size, i => Int(i))
    .sorted_by(i => boxes[i].x.to_int_clamped(0, 9_999))
    .map(i => copy texts[i])
}

test "Arabic is spelled from right to left, and a number from left to right" {
  play(() => {
    shop = open_shop_saying("AMA")
    id = shop.quoted(["بسم الله 024"])
    for reader in [copy shop.ama, copy shop.kwame] {
      expect from_left(reader.open_tab("/alterations/{id}"), ".tile")
        == ["0", "2", "4", "ه", "ل", "ل", "ا", "م", "س", "ب"]
    }
  })
}

test "a line with no Arabic is spelled from left to right" {
  play(() => {
    shop = open_shop_saying("AMA")
    tab = shop.ama.open_tab("/alterations/{shop.quoted(["CALL 024 555 7788"])}")
    expect from_left(tab, ".tile").join("") == "CALL0245557788"
  })
}

table Word      | typed: Str | from_left: Str {
  latin         | "AB"       | "AB"
  arabic        | "بس"       | "سب"
  hebrew        | "של"       | "לש"
  digits        | "12"       | "12"
  arabic_digits | "١٢"       | "١٢"
  star          | "★"        | "★"
}

fn every_three_words() -> List<Text> {
  var lines = List<Text>()
  for first in Word.all {
    for second in Word.all {
      for third in Word.all { lines.push("{first.typed} {second.typed} {third.typed}") }
    }
  }

  lines
}

fn letters_from_left(typed: Str) -> Text {
  Text(Word.all.first_where(word => word.typed == typed)?.from_left else panic("it's in the table"))
}

// Each word is patched, so that the drawing has a mark to measure it by.
test "the tiles run as the drawing does, in any mix of scripts" {
  set_time_limit(5m)
  play(() => {
    var shop = open_shop()
    lines = List.filled_by(8, i => LineEntry { id: i, text: "XX XX XX" })
    shop.sign_id =
      shop.kwame.send(Server.records.add(SignRecord { ..chop_bar(shop.ama_id), lines }))
    id = shop.ask(List.filled(8, Text("")))
    tab = shop.ama.open_tab("/alterations/{id}")
    for wording in every_three_words().chunks(8) {
      shop.kwame.send(shop.quoting(id, offer_for(wording)))
      tab.reload()
      for i in 1..=8 {
        drawn = from_left(tab, "#after p:nth-of-type({i}) mark")
        expect drawn.size == 3
        expect from_left(tab, ".spelled-line:nth-of-type({i}) .tile").join("")
          == drawn.map(word => letters_from_left(word)).join("")
      }
    }
  })
}

test "each arrow on the bill points from the old word to the new" {
  play(() => {
    shop = open_shop_saying("رحمن رحيم 055")
    tab = shop.ama.open_tab("/alterations/{shop.quoted(["بسم الله 024"])}")
    expect from_left(tab, ".bill bdi") == ["رحمن", "بسم", "رحيم", "الله", "055", "024"]
  })
}

test "on a phone, the bill keeps each patch on one line" {
  play(() => {
    shop = open_shop_saying("CALL 024 555 0192")
    tab = shop.ama.open_tab("/alterations/{shop.quoted(["CALL 020 777 7788"])}")
    for width in [390, 360, 320] {
      tab.resize(width, 800)
      expect tab.texts(css(".bill bdi")) == ["024", "020", "555", "777", "0192", "7788"]
      for ends in tab.bounding_boxes(css(".bill bdi")).chunks(2) { expect ends[0].y == ends[1].y }
    }
  })
}

test "a patch that's too long for a phone's line wraps, and stays on the bill" {
  play(() => {
    shop = open_shop_saying("W".repeat(20))
    tab = shop.ama.open_tab("/alterations/{shop.quoted(["M".repeat(20)])}")
    tab.resize(390, 800)
    expect not tab.overflows_horizontally(css(".bill p"))
  })
}

test "in a list, an Arabic line doesn't turn round the number on the next" {
  play(() => {
    shop = open_shop()
    _ = shop.ask(["بسم الله", "FUFU GH₵9", "024 555 7788"])
    expect shop.ama.send(Server.alterations.list())[0].new_wording
      == "بسم الله\u{200e} / 024 555 7788"
  })
}

// ## Numbers beside Arabic

test "a phone number after an Arabic word reads from the left" {
  play(() => {
    shop = open_shop_saying("اتصل 024 555 0192", room: 24)
    tab = shop.ama.open_tab("/alterations/{shop.quoted(["اتصل 024 555 7788"])}")
    expect tab.texts(css(".bill p")) == ["Line 1: Patch 0192 → 7788"]
    expect tab.texts(css(".total .amount")) == ["GH₵ 20.00"]
    expect tab.texts(css("#after mark")) == ["7788"]
    expect tab.texts(css(".fresh .tile")).join("") == "7788"
    expect from_left(tab, ".tile").join("") == "0245557788لصتا"
  })
}

test "so does one that has hyphens, or a plus" {
  number = each("024-555-7788", "+233 24 555 7788")
  play(() => {
    shop = open_shop_saying("اتصل 024 555 0192", room: 24)
    tab = shop.ama.open_tab("/alterations/{shop.quoted(["اتصل {number}"])}")
    expect from_left(tab, ".tile").join("") == "{number.replace(" ", "")}لصتا"
  })
}
