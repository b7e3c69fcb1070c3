// A link whose address can't be built is drawn with none, and looks like any other.
import test_tabs { css }
import server/scenarios
import ./main { play }
import ./shop { open_shop }

with scenarios, test_tabs

test "the first link in the header leads back to the first screen" {
  play(() => {
    shop = open_shop()
    for (person, label) in [(copy shop.kwame, "Desk"), (copy shop.ama, "Your signs")] {
      tab = person.open_tab("/prices")
      tab.click(label)
      expect tab.address() == "/" and tab.texts(css("nav [aria-current]")) == [Text(label)]
    }
  })
}
