// A number reads from left to right, even beside Arabic, wherever wording is shown.
import test_tabs { BrowserTab, css }
import server/scenarios { becomes_true }
import ./main { play }
import ./helpers/screens { Screen }
import ./helpers/shop { new_price, open_shop, open_shop_saying }
import ./helpers/tabs { draw_each, from_left }

with scenarios, test_tabs

// ## In the drawings and the tiles

test "a phone number after an Arabic word reads from the left" {
  play(() => {
    shop = open_shop_saying("اتصل 024 555 0192", room: 24)
    tab = shop.customer.open_tab("/alterations/{shop.quoted(["اتصل 024 555 7788"])}")
    expect tab.texts(css(".bill p")) == ["Line 1: Patch 0192 → 7788"]
    expect tab.texts(css(".total .amount")) == ["GH₵ 20.00"]
    expect tab.texts(css("#after mark")) == ["7788"]
    expect tab.texts(css(".fresh .tile")).join("") == "7788"
    expect from_left(tab, ".tile").join("") == "0245557788لصتا"
  })
}

test "so does one that has hyphens, or a plus" {
  number = each("024-555-7788", "+233 24 555 7788")
  play(() => {
    shop = open_shop_saying("اتصل 024 555 0192", room: 24)
    tab = shop.customer.open_tab("/alterations/{shop.quoted(["اتصل {number}"])}")
    expect from_left(tab, ".tile").join("") == "{number.replace(" ", "")}لصتا"
  })
}

const numbers: List<Text> = [
  "12 34 5",
  "12-34",
  "12 - 34",
  "12\u{2011}34",
  "+12 34",
  "+12",
  "١٢ ٣٤",
  "+١٢-٣٤",
  "۱۲ ۳۴",
  "12 ٣٤",
  "1 2.50",
  "9:1-5:3",
  "1+2 3",
]

// What stands before a number and after it, with how each reads from the left.
table Setting | before: Str | after: Str | order: Str {
  alone       | ""          | ""         | "#"
  latin       | "AB "       | " CD"      | "AB#CD"
  arabic      | "بس "       | ""         | "#سب"
  hebrew      | "של "       | ""         | "#לש"
  amid_arabic | "بس "       | " لم"      | "مل#سب"
  star        | "بس ★ "     | " ★ لم"    | "مل★#★سب"
  joined      | "بس:"       | "،لم"      | "مل،#:سب"
  then_latin  | "بس "       | " AB"      | "#سبAB"
  mixed       | "بس AB "    | ""         | "سبAB#"
}

test "any number reads as it was typed, and the words around it keep their places" {
  set_time_limit(5m)
  setting = each(Setting.all)
  blanks: Text = "XXXXXXXXXXXXX XXXXXXX XXXXXXX XXXXXXX XXXXXXX XXXXXXX XX"
  changes = numbers.map(number => (copy blanks, Text("{setting.before}{number}{setting.after}")))
  play(() => draw_each(changes, (tab, line, at) => {
    expect from_left(tab, ".spelled-line:nth-of-type({line}) .tile").join("")
      == setting.order.replace("#", numbers[at].replace(" ", ""))
    expect from_left(tab, "#after p:nth-of-type({line}) mark")
      .join("")
      .contains(numbers[at].replace(" ", ""))
  }))
}

// ## In lists, and on every other screen

test "in a list, an Arabic line doesn't turn round the number on the next" {
  play(() => {
    shop = open_shop()
    _ = shop.ask(["بسم الله", "FUFU GH₵9", "024 555 7788"])
    for address in ["/", "/alterations", "/signs/{shop.sign_id}", "/signs/{shop.sign_id}/alter"] {
      for reader in [copy shop.customer, copy shop.painter] {
        tab = reader.open_tab(address)
        tab.resize(2000, 800)
        expect tab.has_text(css("main"), "بسم الله / 024 555 7788")
        expect from_left(tab, "main a bdi[dir=ltr]") == ["بسم الله", "024 555 7788"]
      }
    }
  })
}

fn rows(tab: BrowserTab) -> List<Text> { tab.texts(css(".row-link")) }

test "a row with an Arabic line is found by the number on its next" {
  play(() => {
    shop = open_shop()
    _ = (shop.ask(["اتصل 024 555", "FUFU GH₵9", "055 777 1234"]), shop.ask(new_price))
    tab = shop.painter.open_tab("/alterations")
    expect rows(tab) == ["FUFU GH₵12", "اتصل 024 555 / 055 777 1234"]
    expect tab.texts(css(".row-link bdo")) == ["024 555"]

    // The number is at the row's left end, so the Arabic word and the next line are to its right.
    expect tab.bounding_box(css(".row-link bdo")).x == tab.bounding_boxes(css(".row-link"))[1].x
    tab.type(css("input[type=search]"), "777 1234")
    expect becomes_true(2s, () => rows(tab) == ["اتصل 024 555 / 055 777 1234"])
  })
}

fn times_in(texts: [Text], part: Str) -> Int { texts.join("|").split_text(part).list().size - 1 }

// Only an element can be measured, so this asks that each copy is inside one that fixes its order.
test "no screen leaves the order of such a number to the browser" {
  play(() => {
    shop = open_shop_saying("اتصل 024-555-0192")
    cancelled = shop.ask(["اتصل 024-555-1111"])
    shop.cancel(cancelled)
    _ = shop.finished(["اتصل 024-555-2222"])
    (id, _) = (shop.quoted(["اتصل 024-555-7788"]), shop.ask(["هاتف:024-555-3333"]))

    for screen in Screen.all {
      screen.visit(shop, if screen is :ask_again { cancelled } else { id }, tab => {
        shown = times_in(tab.texts(css("main")), "024-555")
        in_order = tab.texts(css("bdo[dir=ltr]"))
          + tab.texts(css("bdi[dir=ltr]")).filter(word => word.starts_with("024"))
        expect (shown > 0) == screen.shows_wording and times_in(in_order, "024-555") == shown
      })
    }
  })
}
