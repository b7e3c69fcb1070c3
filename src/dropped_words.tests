// A line that ends up with fewer words, from the request to the finished sign.
import test_tabs { BrowserTab, css }
import server/scenarios
import ./main { play }
import ./helpers/shop { old_wording, open_shop, open_shop_saying }
import ./helpers/tabs { draw_each, from_left }

with scenarios, test_tabs

// What's marked on the old drawing, on the new one and in the tiles.
fn marks(tab: BrowserTab) -> (List<Text>, List<Text>, Text) {
  tiles = tab.texts(css(".fresh .tile")).join("")
  (tab.texts(css("#before mark")), tab.texts(css("#after mark")), tiles)
}

test "a dropped word is painted out, and the words after it are left alone" {
  play(() => {
    shop = open_shop_saying("AMA HOT CHOP BAR")
    id = shop.being_painted(["AMA CHOP BAR"])
    tab = shop.painter.open_tab("/alterations/{id}")
    expect tab.texts(css(".amount")) == ["GH₵ 3.00", "GH₵ 3.00"]
    expect tab.texts(css(".bill p")) == ["Line 1: Paint out HOT"]
    expect marks(tab) == (["HOT"], [], "") and tab.count(css(".repainted")) == 0

    tab.click("Mark as finished")
    tab.click("Yes, it's done")
    expect shop.sign_says() == ["AMA CHOP BAR"]
  })
}

test "a painter may repaint instead of painting out, and the form remembers that" {
  play(() => {
    shop = open_shop_saying("AMA HOT CHOP BAR")
    tab = shop.painter.open_tab("/alterations/{shop.ask(["AMA CHOP BAR"])}/quote")
    expect tab.texts(css(".total .amount")) == ["GH₵ 3.00"]
    tab.click("Repaint instead, on line 1")
    tab.click("Send the quote")
    expect tab.is_visible("Awaiting approval") and tab.texts(css(".total .amount")) == ["GH₵ 53.00"]

    again = shop.painter.open_tab("{tab.address()}/quote", browser: "phone")
    expect again.is_checked("Repaint instead, on line 1")
    expect again.texts(css(".total .amount")) == ["GH₵ 53.00"]
  })
}

test "a word that's patched after a dropped one is marked where it stands on each drawing" {
  play(() => {
    shop = open_shop_saying("HOT FUFU 20")
    tab = shop.customer.open_tab("/signs/{shop.sign_id}/alter")
    tab.type("Line 1", "FUFU 25")
    expect tab.texts(css(".preview mark")) == ["25"]
    expect tab.texts(css(".total .amount")) == ["GH₵ 13.00"]

    tab.visit("/alterations/{shop.quoted(["FUFU 25"])}")
    expect tab.texts(css(".bill p")) == ["Line 1: Paint out HOT, Patch 20 → 25"]
    expect tab.texts(css(".total .amount")) == ["GH₵ 13.00"]
    expect marks(tab) == (["HOT", "20"], ["25"], "25")
  })
}

test "in a tie, a new word goes as early as it can" {
  play(() => {
    shop = open_shop_saying("CALL 024 055 0192")
    tab = shop.customer.open_tab("/alterations/{shop.quoted(["CALL 020 0192"])}")
    expect tab.texts(css(".bill p")) == ["Line 1: Patch 024 → 020, Paint out 055"]
    expect tab.texts(css(".total .amount")) == ["GH₵ 18.00"]
    expect marks(tab) == (["024", "055"], ["020"], "020")
  })
}

test "a line is repainted if its new words can't all find a place" {
  play(() => {
    shop = open_shop_saying("BIG AMA CHOP")
    tab = shop.customer.open_tab("/alterations/{shop.quoted(["KOFI CHOP"])}")
    expect tab.texts(css(".bill p")) == ["Line 1: Repaint the whole line"]
    expect tab.texts(css(".total .amount")) == ["GH₵ 42.00"]
  })
}

test "words that swap places are repainted, with no gap and no choice" {
  play(() => {
    shop = open_shop()
    tab = shop.painter.open_tab("/alterations/{shop.ask(line_1_reading("AMA BAR CHOP"))}/quote")
    expect tab.texts(css(".bill p")) == ["Line 1: Repaint the whole line"]
    expect tab.texts(css(".total .amount")) == ["GH₵ 50.00"]
    expect tab.count(css(".gap")) == 0 and not tab.screen().contains("Repaint instead")
  })
}

// ## The gap that's left

// Where each match is, from the left edge of its drawing, and how wide.
fn spans(tab: BrowserTab, drawing: Str, selector: Str) -> List<(F64, F64)> {
  edge = tab.bounding_box(css("{drawing} .board")).x
  tab.bounding_boxes(css("{drawing} {selector}")).map(box => (box.x - edge, box.width))
}

// Whether "After" has an empty space just where "Before" marks each word of the line.
fn has_gaps_for_marks(tab: BrowserTab, line: Int) -> Bool {
  (gap, mark) = ("p:nth-of-type({line}) .gap", "p:nth-of-type({line}) mark")
  if tab.count(css("#after {gap}")) != tab.count(css("#before {mark}")) { return false }
  (gaps, words) = (spans(tab, "#after", gap), spans(tab, "#before", mark))
  tab.texts(css("#after {gap}")).all(text => text.is_empty())
    and gaps.all(space => words.any(word => {
      (space.0 - word.0).abs() < 2.0 and (space.1 - word.1).abs() < 2.0
    }))
}

fn line_1_reading(text: Str) -> List<Text> { [Text(text)] + old_wording[1..] }

test "a dropped word leaves a gap on the drawing, which the customer is told of" {
  (wanted, dropped, total) = each(("AMA BAR", "CHOP", "GH₵ 4.00"), ("CHOP", "AMA, BAR", "GH₵ 6.00"))
  play(() => {
    shop = open_shop()
    id = shop.quoted(line_1_reading(wanted))
    for reader in [copy shop.customer, copy shop.painter] {
      tab = reader.open_tab("/alterations/{id}")
      expect has_gaps_for_marks(tab, 1) and tab.texts(css("#after p"))[0] == wanted
      expect tab.texts(css(".spelled-line .gaps")) == ["Leaves a gap in place of {dropped}."]
      expect tab.texts(css(".total .amount")) == [Text(total)]
    }
  })
}

test "a repainted line has no gap, and the sign's record never has one" {
  is_repainted = each(false, true)
  play(() => {
    shop = open_shop()
    id = shop.ask(line_1_reading("AMA BAR"))
    tab = shop.painter.open_tab("/alterations/{id}/quote")
    expect tab.count(css(".preview .gap")) == 1
    if is_repainted { tab.click("Repaint instead, on line 1") }
    (gaps, total) = if is_repainted { (0, "GH₵ 34.00") } else { (1, "GH₵ 4.00") }
    expect tab.count(css(".preview .gap")) == gaps

    tab.click("Send the quote")
    expect tab.count(css("#after .gap")) == gaps and tab.count(css(".gaps")) == gaps
    expect tab.texts(css(".total .amount")) == [Text(total)]

    shop.approve(id)
    shop.start(id)
    shop.finish(id)
    tab.visit("/signs/{shop.sign_id}")
    expect tab.texts(css(".board p"))[0] == "AMA BAR" and tab.count(css(".gap")) == 0
  })
}

test "a cancelled quote still shows its gap, and asking again has the same gap and price" {
  play(() => {
    shop = open_shop()
    id = shop.quoted(["AMA CHOP BAR", "FUFU GH₵9", "024 555 7788"])
    shop.cancel(id)
    tab = shop.customer.open_tab("/alterations/{id}")
    expect tab.texts(css(".bill p")) == ["Line 3: Paint out CALL, Patch 0192 → 7788"]
    expect tab.texts(css(".total .amount")) == ["GH₵ 24.00"]
    expect tab.count(css("#after .gap")) == 1 and tab.texts(css("#after mark")) == ["7788"]
    expect tab.texts(css(".gaps")) == ["Leaves a gap in place of CALL."]

    tab.click("Ask again")
    expect tab.value("Line 3") == "024 555 7788"
    expect tab.count(css(".preview .gap")) == 1
    expect tab.attribute(css(".preview .gap"), "data-word") == "CALL"
    expect tab.texts(css(".total .amount")) == ["GH₵ 24.00"]
  })
}

// Each line of three words, with one of them dropped.
fn every_drop() -> List<(Text, Text)> {
  choices: List<Text> = ["AB", "بس", "12", "★"]
  var changes = List<(Text, Text)>()
  for first in choices {
    for middle in choices {
      for last in choices {
        line: Text = "{first} {middle} {last}"
        changes.extend([(copy line, "{middle} {last}"), (copy line, "{first} {middle}")])

        // Two numbers that come to be side by side are drawn as one, which the next test has.
        if first != "12" or last != "12" { changes.push((line, "{first} {last}")) }
      }
    }
  }

  changes
}

test "whichever words are dropped, in whatever script, the gaps are just where they stood" {
  set_time_limit(5m)
  longer: List<(Text, Text)> = [
    ("اتصل 024 555 7788", "اتصل 555 7788"),
    ("اتصل 024 555 7788", "اتصل 024 7788"),
    ("اتصل 024 555 7788", "اتصل 024 555"),
    ("اتصل +233 24 555", "+233 24 555"),
    ("اتصل ٠٢٤ ٥٥٥ الآن", "اتصل الآن"),
    ("مطعم CALL 024 555", "مطعم"),
    ("بسم الله الرحمن الرحيم", "الله الرحيم"),
    ("WWWWWWWWWWWWWWWWWWWW MMMMMMMMMMMMMMMMMMMM IIIIIIIIIIIIIIIIII", "IIIIIIIIIIIIIIIIII"),
    ("AMA CHOP BAR", ""),
  ]
  changes = every_drop() + longer
  play(() => draw_each(changes, (tab, line, at) => {
    expect (changes[at], has_gaps_for_marks(tab, line)) == (changes[at], true)
  }))
}

// Each word that stays is patched, so that the drawing has a mark to measure it by.
test "a gap doesn't turn round a number or Arabic words, and the tiles run as the drawing does" {
  set_time_limit(120s)
  cases: List<(Text, Text, List<Text>, Text)> = [
    ("اتصل 111 و 111", "دعوة 024 555", ["024", "555", "دعوة"], "024555ةوعد"),
    ("XX 111 و 111 111", "AB 024 555 777", ["AB", "024", "555", "777"], "AB024555777"),
    ("١١ X ١١", "١٢ ٣٤", ["١٢", "٣٤"], "١٢٣٤"),
    ("من X من", "بس لم", ["لم", "بس"], "ملسب"),
    ("و 111 111 من", "024 555 بس", ["بس", "024", "555"], "سب024555"),
  ]
  play(() => draw_each(cases.map(it => (copy it.0, copy it.1)), (tab, line, at) => {
    expect tab.count(css("#after p:nth-of-type({line}) .gap")) == 1
    expect from_left(tab, "#after p:nth-of-type({line}) mark") == cases[at].2
    expect from_left(tab, ".spelled-line:nth-of-type({line}) .tile").join("") == cases[at].3
  }))
}
