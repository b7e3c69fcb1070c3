// The one list of screens, and of forms, for the tests that try them all.
import test_tabs { BrowserTab }
import ../account { signed_in }
import ./shop { Shop, new_number }

pub type Readers = both | customer | painter

// In a path, SIGN stands for the sign's id, and WORK for an alteration's.
pub table Screen | path: Str                   | readers: Readers | shows_wording: Bool {
  home           | "/"                         | :both            | true
  signs          | "/signs"                    | :both            | true
  sign           | "/signs/SIGN"               | :both            | true
  record         | "/signs/SIGN/record"        | :painter         | true
  new_sign       | "/new-sign"                 | :painter         | false
  request        | "/signs/SIGN/alter"         | :both            | true
  ask_again      | "/signs/SIGN/alter/WORK"    | :both            | true
  alterations    | "/alterations"              | :both            | true
  alteration     | "/alterations/WORK"         | :both            | true
  correction     | "/alterations/WORK/correct" | :customer        | true
  quote          | "/alterations/WORK/quote"   | :painter         | true
  money          | "/money"                    | :both            | false
  prices         | "/prices"                   | :both            | false
  people         | "/people"                   | :painter         | false
  account        | "/account"                  | :both            | false
}

pub fn Screen.address(self, shop: Shop, id: Str) -> Text {
  @path.replace("SIGN", shop.sign_id).replace("WORK", id)
}

// Opens the screen for each of its readers in turn.
pub fn Screen.visit(self, shop: Shop, id: Str, check: fn(BrowserTab)) {
  for (side, reader) in [
    (Readers.customer, copy shop.customer),
    (Readers.painter, copy shop.painter),
  ] {
    if @readers is not :both and @readers != side { continue }
    tab = reader.open_tab(@address(shop, id))
    check(tab)
    tab.close()
  }
}

// The forms that draw a sign.
pub table Form | screen: Screen | button: Str           | is_for_new_wording: Bool {
  request      | :request       | "Ask for a quote"     | true
  ask_again    | :ask_again     | "Ask for a quote"     | true
  correction   | :correction    | "Send the correction" | true
  quote        | :quote         | "Send the quote"      | true
  record       | :record        | "Save the sign"       | false
  new_sign     | :new_sign      | "Save the sign"       | false
  prices       | :prices        | "Save the prices"     | false
}

// The customer asks for a new number first. This returns the form's tab, and that alteration's id.
pub fn Form.open(self, shop: Shop) -> (BrowserTab, Text) {
  id = shop.ask(new_number)
  if self is :ask_again { shop.cancel(id) }
  person = match self {
    :request | :ask_again | :correction => copy shop.customer
    :quote | :record | :new_sign => copy shop.painter
    :prices => signed_in("admin")
  }

  (person.open_tab(@screen.address(shop, id)), id)
}
