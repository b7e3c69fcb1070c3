// What a painter enters about money.
import time
import ./pricing { Cedis }

pub type Amount = Cedis where it > 0, "Enter an amount above zero."
pub type Reference = Text where it.char_count() <= 40, "Keep the reference to 40 characters."

pub table Method | label: Str {
  cash           | "cash"
  mobile_money   | "mobile money"
}

pub data Details { method: Method, reference: Reference = "" }

pub type Kind = payment(Details) | refund(Details) | move | reversal(of: Int, reason: Text)

// The number of the entry that this undoes, if it's a reversal.
pub fn Kind.reverses(self) -> Int? {
  if self is :reversal(of, _) { of } else { none }
}

// Ghana keeps UTC all year.
pub fn day_in_ghana(at: Moment) -> time.Date { time.date(at) }
