// A form draws its preview from what's half typed, before any type has checked it. A panic there
// blanks the preview, and fails these tests.
import test_tabs { BrowserTab, css }
import server/scenarios
import ./account { signed_in }
import ./main { play }
import ./helpers/shop { Shop, new_number, open_shop }

with scenarios, test_tabs

type Form = request | correction | quote | record | new_sign | prices

fn open(shop: Shop, form: Form) -> BrowserTab {
  match form {
    :request => shop.customer.open_tab("/signs/{shop.sign_id}/alter")
    :correction => shop.customer.open_tab("/alterations/{shop.ask(new_number)}/correct")
    :quote => shop.painter.open_tab("/alterations/{shop.ask(new_number)}/quote")
    :record => shop.painter.open_tab("/signs/{shop.sign_id}/record")
    :new_sign => shop.painter.open_tab("/new-sign")
    :prices => signed_in("admin").open_tab("/prices")
  }
}

fn fields_of(form: Form) -> List<Text> {
  match form {
    :request | :correction => ["Line 1", "Note (optional)"]
    :quote => [
      "Line 1",
      "Extra or discount (GH₵)",
      "What it's for",
      "Deposit (GH₵)",
      "Note (optional)",
    ]
    :record | :new_sign => ["Name of the sign", "Where it hangs", "Line 1", "Room on line 1"]
    :prices => ["To paint a letter (GH₵)", "To paint one out (GH₵)"]
  }
}

fn enter_in_each_field(form: Form, entry: Str) {
  play(() => {
    tab = open(open_shop(), form)
    boards = tab.count(css(".board"))
    for field in fields_of(form) {
      was = tab.value(field)
      tab.type(field, "")
      tab.paste(field, entry)
      expect boards > 0 and tab.count(css(".board")) == boards
      tab.type(field, was)  // One unfit field can hide the part that the next would break.
    }
  })
}

test "no field's limit takes a form's preview with it" {
  set_time_limit(120s)
  entry: Text = each("", "0", "-1", "100000.01", "9".repeat(30), "₵".repeat(501))
  enter_in_each_field(each(Form.all), entry)
}

test "nothing that's typed in a form takes its preview away" (form: Form, entry: Text) {
  set_time_limit(120s)
  enter_in_each_field(form, entry)
}
