// A form draws its preview from what's half typed, before any type has checked it. A panic there
// blanks the preview, and fails these tests.
import test_tabs { css }
import server/scenarios
import ./account { signed_in }
import ./main { play }
import ./shop { Shop, new_number, open_shop }

with scenarios, test_tabs

data Form { user: Text, address: Text, fields: List<Text> }

fn forms(shop: Shop) -> List<Form> {
  id = shop.ask(new_number)
  request: List<Text> = ["Line 1", "Note (optional)"]
  offer = request + ["Extra or discount (GH₵)", "What it's for"]
  record: List<Text> = ["Name of the sign", "Where it hangs", "Line 1", "Room on line 1"]
  rates: List<Text> = ["To paint a letter (GH₵)", "To paint one out (GH₵)"]
  [
    Form { user: "ama", address: "/signs/{shop.sign_id}/alter", fields: request },
    Form { user: "ama", address: "/alterations/{id}/correct", fields: request },
    Form { user: "kwame", address: "/alterations/{id}/quote", fields: offer },
    Form { user: "kwame", address: "/signs/{shop.sign_id}/record", fields: record },
    Form { user: "kwame", address: "/new-sign", fields: record },
    Form { user: "admin", address: "/prices", fields: rates },
  ]
}

fn type_everywhere(typed: Str) {
  play(() => {
    for form in forms(open_shop()) {
      tab = signed_in(form.user).open_tab(form.address)
      boards = tab.count(css(".board"))
      for field in form.fields {
        was = tab.value(field)
        tab.type(field, typed)
        expect boards > 0 and tab.count(css(".board")) == boards
        tab.type(field, was)  // One unfit field can hide the part that the next would break.
      }
    }
  })
}

test "no field's limit takes a form's preview with it" {
  set_time_limit(120s)
  type_everywhere(each("", "0", "-1", "100000.01", "9".repeat(30), "₵".repeat(501)))
}

test "nothing that's typed in a form takes its preview away" (typed: Text) {
  set_time_limit(120s)
  type_everywhere(typed)
}
