// A form draws its preview from what's half typed, before any type has checked it. A panic there
// blanks the preview, and fails these tests.
import test_tabs { css }
import server/scenarios
import ./main { play }
import ./helpers/screens { Form }
import ./helpers/shop { open_shop }

with scenarios, test_tabs

fn fields_of(form: Form) -> List<Text> {
  match form {
    :request | :ask_again | :correction => ["Line 1", "Note (optional)"]
    :quote => [
      "Line 1",
      "Extra or discount (GH₵)",
      "What it's for",
      "Deposit (GH₵)",
      "Note (optional)",
    ]
    :record | :new_sign => ["Name of the sign", "Where it hangs", "Line 1", "Room on line 1"]
    :prices => ["To paint a letter (GH₵)", "To paint one out (GH₵)"]
  }
}

fn enter_in_each_field(form: Form, typed: Str) {
  play(() => {
    (tab, _) = form.open(open_shop())
    boards = tab.count(css(".board"))
    for field in fields_of(form) {
      was = tab.value(field)
      tab.type(field, "")
      tab.paste(field, typed)
      expect boards > 0 and tab.count(css(".board")) == boards
      tab.type(field, was)  // One unfit field can hide the part that the next would break.
    }
  })
}

test "no field's limit takes a form's preview with it" {
  set_time_limit(120s)
  typed: Text = each("", "0", "-1", "100000.01", "9".repeat(30), "₵".repeat(501))
  enter_in_each_field(each(Form.all), typed)
}

test "nothing that's typed in a form takes its preview away" (form: Form, typed: Text) {
  set_time_limit(120s)
  enter_in_each_field(form, typed)
}
