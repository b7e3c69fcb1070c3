// What becomes of a customer's change when a painter corrects the sign's record under it.
import calls { Edit }
import test_tabs { BrowserTab, css }
import server/scenarios { wait }
import ./main { play }
import ./records { LineEntry, SignRecord }
import ./shop { Shop, chop_bar, new_number, old_wording, open_shop }

with scenarios, test_tabs

// Ama has asked for `wanted`, and is typing it in another tab, when the record is corrected to
// `now`. This returns that tab, and the form that "Ask again" opens.
fn after_correction(shop: Shop, wanted: [Text], now: [Text]) -> List<BrowserTab> {
  earlier = shop.ask(wanted)
  typing = shop.ama.open_tab("/signs/{shop.sign_id}/alter")
  for i, line in wanted { typing.type("Line {i + 1}", line) }

  was = chop_bar(shop.ama_id)
  corrected = SignRecord { ..was, lines: now.map(text => LineEntry { text }) }
  _ = shop.kwame.send(Server.records.correct(shop.sign_id, Edit.of(was, corrected)))
  wait(15s)
  [typing, shop.ama.open_tab("/signs/{shop.sign_id}/alter/{earlier}", browser: "phone")]
}

test "a new number is kept when a line is added below it" {
  play(() => {
    for tab in after_correction(open_shop(), new_number, old_wording + ["OPEN DAILY"]) {
      expect (tab.value("Line 3"), tab.value("Line 4")) == ("CALL 024 555 7788", "OPEN DAILY")
      expect tab.count(css(".left-over")) == 0
    }
  })
}

test "a new number whose line has moved is quoted, and isn't put on another line" {
  play(() => {
    motto: List<Text> = ["GOD IS GOOD"]
    for tab in after_correction(open_shop(), new_number, motto + old_wording) {
      expect (tab.value("Line 3"), tab.value("Line 4")) == ("FUFU GH₵9", "CALL 024 555 0192")
      expect tab.texts(css(".left-over")) == [
        "The sign's lines have changed. You had “CALL 024 555 7788”, so type that where it belongs.",
      ]
    }
  })
}
