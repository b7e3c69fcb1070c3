// What a painter enters about money that changes hands.
import ./pricing { Cedis }

pub type Amount = Cedis where it > 0, "Enter an amount above zero."
pub type Reference = Text where it.char_count() <= 40, "Keep the reference to 40 characters."

pub table Method | label: Str {
  cash           | "cash"
  mobile_money   | "mobile money"
}

pub data Details { method: Method, reference: Reference = "" }
