// A link whose address can't be built is drawn with none, and looks like any other.
import test_tabs { css }
import server/scenarios
import ./main { play }
import ./helpers/screens { Screen }
import ./helpers/shop { new_number, new_price, old_wording, open_shop }

with scenarios, test_tabs

test "the first link in the header leads back to the first screen" {
  play(() => {
    shop = open_shop()
    for (person, label) in [(copy shop.painter, "Desk"), (copy shop.customer, "Your signs")] {
      tab = person.open_tab("/prices")
      tab.click(label)
      expect tab.address() == "/" and tab.texts(css("nav [aria-current]")) == [Text(label)]
    }
  })
}

test "a painter's header fits a phone, a tablet and a laptop" {
  play(() => {
    tab = open_shop().painter.open_tab("/prices")
    for width in [390, 768, 769, 991, 992] {
      tab.resize(width, 800)
      expect not tab.overflows_horizontally(css(".shell > header"))
      expect not tab.overflows_horizontally(css(".shell > header nav"))
    }
  })
}

test "every link on every screen has an address, at every stage" {
  play(() => {
    shop = open_shop()
    (voided, finished) = (shop.ask(new_price), shop.finished(new_number))
    (requested, quoted) = (shop.ask(new_price), shop.quoted(new_price))
    (approved, painted) = (shop.approved(new_price), shop.being_painted(old_wording))

    for screen in Screen.all {
      ids: List<Text> = match screen {
        :alteration => [voided, finished, requested, quoted, approved, painted]
        :ask_again => [voided]
        else => [requested]
      }

      for id in ids {
        screen.visit(shop, id, tab => {
          expect tab.count(css("nav a")) > 0 and tab.texts(css("a:not([href])")) == []
        })
      }
    }
  })
}
