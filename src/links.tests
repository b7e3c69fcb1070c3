// A link whose address can't be built is drawn with none, and looks like any other.
import test_tabs { css }
import server/scenarios
import ./main { play }
import ./helpers/shop { new_number, new_price, old_wording, open_shop }

with scenarios, test_tabs

test "the first link in the header leads back to the first screen" {
  play(() => {
    shop = open_shop()
    for (person, label) in [(copy shop.painter, "Desk"), (copy shop.customer, "Your signs")] {
      tab = person.open_tab("/prices")
      tab.click(label)
      expect tab.address() == "/" and tab.texts(css("nav [aria-current]")) == [Text(label)]
    }
  })
}

test "a painter's header fits a phone, a tablet and a laptop" {
  play(() => {
    tab = open_shop().painter.open_tab("/prices")
    for width in [390, 768, 769, 991, 992] {
      tab.resize(width, 800)
      expect not tab.overflows_horizontally(css(".shell > header"))
      expect not tab.overflows_horizontally(css(".shell > header nav"))
    }
  })
}

test "every link on every screen has an address, at every stage" {
  play(() => {
    shop = open_shop()
    (voided, finished) = (shop.ask(new_price), shop.finished(new_number))
    (requested, quoted) = (shop.ask(new_price), shop.quoted(new_price))
    (approved, painted) = (shop.approved(new_price), shop.being_painted(old_wording))

    sign: Text = "/signs/{shop.sign_id}"
    var for_both: List<Text> = ["/", "/signs", "/alterations", "/money", "/prices", "/account"]
    for_both.extend([copy sign, "{sign}/alter", "{sign}/alter/{voided}"])
    for id in [voided, finished, copy requested, quoted, approved, painted] {
      for_both.push("/alterations/{id}")
    }

    for_ama: List<Text> = ["/alterations/{requested}/correct"]
    for_kwame: List<Text> = [
      "/alterations/{requested}/quote",
      "{sign}/record",
      "/new-sign",
      "/people",
    ]
    for (person, own) in [(copy shop.customer, for_ama), (copy shop.painter, for_kwame)] {
      for address in for_both + own {
        tab = person.open_tab(address)
        expect tab.count(css("nav a")) > 0 and tab.texts(css("a:not([href])")) == []
        tab.close()
      }
    }
  })
}
