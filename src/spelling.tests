// The tiles, as Chromium lays them out.
import test_tabs
import server/scenarios
import ./main { play }
import ./helpers/shop { open_shop_saying }
import ./helpers/tabs { draw_each, from_left }

with scenarios, test_tabs

test "Arabic is spelled from right to left, and a number from left to right" {
  play(() => {
    shop = open_shop_saying("AMA")
    id = shop.quoted(["بسم الله 024"])
    for reader in [copy shop.customer, copy shop.painter] {
      expect from_left(reader.open_tab("/alterations/{id}"), ".tile")
        == ["0", "2", "4", "ه", "ل", "ل", "ا", "م", "س", "ب"]
    }
  })
}

test "a line with no Arabic is spelled from left to right" {
  play(() => {
    shop = open_shop_saying("AMA")
    tab = shop.customer.open_tab("/alterations/{shop.quoted(["CALL 024 555 7788"])}")
    expect from_left(tab, ".tile").join("") == "CALL0245557788"
  })
}

table Word      | typed: Str | from_left: Str {
  latin         | "AB"       | "AB"
  arabic        | "بس"       | "سب"
  hebrew        | "של"       | "לש"
  digits        | "12"       | "12"
  arabic_digits | "١٢"       | "١٢"
  star          | "★"        | "★"
}

fn every_three_words() -> List<Text> {
  var lines = List<Text>()
  for first in Word.all {
    for second in Word.all {
      for third in Word.all { lines.push("{first.typed} {second.typed} {third.typed}") }
    }
  }

  lines
}

fn letters_from_left(typed: Str) -> Text {
  Text(Word.all.first_where(word => word.typed == typed)?.from_left else panic("it's in the table"))
}

// Each word is patched, so that the drawing has a mark to measure it by.
test "the tiles run as the drawing does, in any mix of scripts" {
  set_time_limit(5m)
  changes = every_three_words().map(wanted => (Text("XX XX XX"), copy wanted))
  play(() => draw_each(changes, (tab, line, _) => {
    drawn = from_left(tab, "#after p:nth-of-type({line}) mark")
    expect drawn.size == 3
    expect from_left(tab, ".spelled-line:nth-of-type({line}) .tile").join("")
      == drawn.map(word => letters_from_left(word)).join("")
  }))
}
