// What becomes of a customer's change when a painter corrects the sign's record under it.
import test_tabs { BrowserTab, css }
import server/scenarios { wait }
import ./main { play }
import ./helpers/shop { Shop, lines_saying, new_number, old_wording, open_shop }

with scenarios, test_tabs

// Ama has asked for `wanted`, and is typing it in another tab, when the record is corrected to
// `now`. This returns that tab, and the form that "Ask again" opens.
fn after_correction(shop: Shop, wanted: [Text], now: [Text]) -> List<BrowserTab> {
  earlier = shop.ask(wanted)
  typing = shop.customer.open_tab("/signs/{shop.sign_id}/alter")
  for i, line in wanted { typing.type("Line {i + 1}", line) }

  shop.correct_record(record => { record.lines = lines_saying(now) })
  wait(15s)
  [typing, shop.customer.open_tab("/signs/{shop.sign_id}/alter/{earlier}", browser: "phone")]
}

test "a new number is kept when a line is added below it" {
  play(() => {
    for tab in after_correction(open_shop(), new_number, old_wording + ["OPEN DAILY"]) {
      expect (tab.value("Line 3"), tab.value("Line 4")) == ("CALL 024 555 7788", "OPEN DAILY")
      expect tab.count(css(".left-over")) == 0
    }
  })
}

test "a new number whose line has moved is quoted, and isn't put on another line" {
  play(() => {
    motto: List<Text> = ["GOD IS GOOD"]
    for tab in after_correction(open_shop(), new_number, motto + old_wording) {
      expect (tab.value("Line 3"), tab.value("Line 4")) == ("FUFU GH₵9", "CALL 024 555 0192")
      expect tab.texts(css(".left-over")) == [
        "The sign's lines have changed. You had “CALL 024 555 7788”, so type that where it belongs.",
      ]
    }
  })
}

type Position = Int where 0 <= it < 3
type Changed = List<Position> where 1 <= it.size <= 3

// Each line of the corrected record is one of the old ones, or else a new one.
type Record = List<Position?> where 1 <= it.size <= 4

test "however a record is corrected, no change is lost and no old word comes back" (
  changed: Changed,
  record: Record,
) {
  set_time_limit(120s)
  wanted = List.filled_by(3, i => if changed.has(i) { Text("NEW {i}") } else { old_wording[i] })
  now = record.map(kept => if kept is some(i) { old_wording[i] } else { Text("OPEN DAILY") })
  play(() => {
    for tab in after_correction(open_shop(), wanted, now) {
      fields = List.filled_by(now.size, i => tab.value("Line {i + 1}"))
      quoted = tab.texts(css(".left-over")).join(" ")
      for i in changed {
        expect (fields.get(i) == wanted[i]) != quoted.contains(wanted[i])
      }

      for i, field in fields {
        expect field == now[i] or (changed.has(i) and field == wanted[i])
      }
    }
  })
}
