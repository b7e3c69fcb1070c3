import test_tabs { css, open_tab }
import server/scenarios { becomes_true }
import ./account { join_by_form }
import ./main { play }
import ./people { invited }
import ./records { RecordLine, SignRecord }
import ./helpers/shop { open_shop }

test "someone who has just joined is told how a sign gets here" with scenarios, test_tabs {
  play(() => {
    tab = open_tab("/")
    join_by_form(tab, "ama")
    expect tab.has_text(css(".empty"), "No signs are on record yet")
  })
}

test "a painter finds a sign by a painted word, or by its customer" with scenarios, test_tabs {
  play(() => {
    (shop, (_, yaw_id)) = (open_shop(), invited("yaw"))
    barber = SignRecord {
      customer_id: yaw_id,
      name: "Barber",
      lines: [RecordLine { id: 0, text: "CUTS" }],
    }

    _ = shop.painter.send(Server.records.add(barber))
    tab = shop.painter.open_tab("/signs")
    names = css(".sign-card strong")
    expect tab.texts(names) == ["Barber", "Chop bar"]
    tab.type("Search signs", "0192")
    expect becomes_true(2s, () => tab.texts(names) == ["Chop bar"])
    tab.type("Search signs", "yaw")
    expect becomes_true(2s, () => tab.texts(names) == ["Barber"])
    tab.type("Search signs", "0245550192")
    expect becomes_true(2s, () => tab.texts(names) == ["Chop bar"])
  })
}

test "a sign is drawn in its own colours, and measured in characters" with scenarios, test_tabs {
  play(() => {
    shop = open_shop()
    lines: List<RecordLine> = [RecordLine { id: 0, text: "NYAME YƐ", room: 10 }]
    kiosk = SignRecord { customer_id: shop.customer_id, name: "Kiosk", paint: :green, lines }
    tab = shop.customer.open_tab("/signs/{shop.painter.send(Server.records.add(kiosk))}")
    expect tab.texts(css(".paint-green p")) == ["NYAME YƐ"]
    expect tab.attribute(css("meter"), "value") == "8"
      and tab.attribute(css("meter"), "max") == "10"
    expect not tab.is_visible("Correct the record")
  })
}
