// What an alteration's money comes to, given how far the work has got.
import ../share/pricing { Cedis }
import ./alteration { Alteration }
import ./entry { Held }

pub data Funds {
  held: Held,
  left_to_pay: Cedis? = none,  // none if the alteration takes no payment at its stage
  owes: Cedis = 0,             // what's left to pay, once the work is finished
  spare: Cedis = 0,
  missing_deposit: Cedis = 0,
}

pub fn Funds.new(saved: Alteration, held: Held) -> Funds {
  if saved.stage is :cancelled | :voided { return Funds { held, spare: held } }
  if not saved.stage.has_approval() or saved.was_settled_earlier() { return Funds { held } }

  total = saved.quote?.total() else panic("what's approved is a quote")
  if held > total { return Funds { held, left_to_pay: 0, spare: held - total } }
  left = total - held
  owes: Cedis = if saved.stage is :finished { left } else { 0 }
  Funds { held, left_to_pay: left, owes, missing_deposit: missing_deposit(saved, held) }
}

// How much more approved work has to hold before it can begin. It's 0 at any other stage.
// A list asks for just this, since the rest would have it add up every row's quote.
pub fn missing_deposit(saved: Alteration, held: Held) -> Cedis {
  if saved.stage is not :approved { return 0 }
  deposit = saved.quote?.deposit else panic("what's approved is a quote")
  if held < deposit { deposit - held } else { 0 }
}
