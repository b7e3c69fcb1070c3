// Prices work by the letter.
import json { Json }
import ./compare { Work }
import ./price_rule { all_letters, cost_of_line, cost_of_sign, is_way, untouched_letters }
import ./wording { Line, width, words }

pub type Cedis = Decimal(2)
pub type Rate = Cedis where 0 <= it <= 1_000, "Enter a price from 0 to 1,000 cedis."

// What it costs to paint one new letter, and to paint out one old one.
pub data Rates { paint: Rate, cover: Rate }

pub Rates is Json

pub const first_rates = Rates { paint: 4.00, cover: 1.00 }

// Spaces aren't painted, so they don't count.
fn letters_in(text: Str) -> Int { words(text).sum(word => width(word)) }

pub fn letters_painted(work: Work) -> Int {
  match work {
    :keep => 0
    :patch(patches) => patches.sum(patch => width(patch.after))
    :repaint(_, after) => letters_in(after)
  }
}

pub fn letters_covered(work: Work) -> Int {
  match work {
    :keep => 0
    :patch(patches) => patches.sum(patch => width(patch.before))
    :repaint(before, _) => letters_in(before)
  }
}

pub fn price(work: Work, rates: Rates) -> Cedis {
  claim result >= 0
  claim if work is :keep { result == 0 }

  rates.paint * letters_painted(work) + rates.cover * letters_covered(work)
}

pub fn price_of_all(plan: [Work], rates: Rates) -> Cedis { plan.sum(work => price(work, rates)) }

pub proof fn a_patch_never_costs_more(before: Str, after: Str, rates: Rates) {
  claim price(compare.least_work(before, after), rates) <= price(:repaint(before, after), rates)
}

// `placed` is any way at all to pair the words, such as from the left.
pub proof fn no_way_is_cheaper(before: Str, after: Str, placed: [Text], rates: Rates) {
  spec was = words(before)
  spec now = words(after)

  require is_way(was, now, placed)

  spec untouched = untouched_letters(was, placed, was.size)
  claim compare.least_work(before, after) is not :repaint(_, _)
  claim price(compare.least_work(before, after), rates).units
    <= rates.paint.units * (all_letters(now) - untouched)
      + rates.cover.units * (all_letters(was) - untouched)

  price_rule.no_way_leaves_more(was, now, placed)
}

pub proof fn a_line_has_its_exact_price(before: Str, after: Str, is_repainted: Bool, rates: Rates) {
  claim price(compare.line_work(before, after, is_repainted), rates).units
    == cost_of_line(before, after, is_repainted, rates)
}

pub proof fn a_sign_has_its_exact_price(
  current: [Line],
  wanted: [Line],
  repainted: [Int],
  rates: Rates,
) {
  require wanted.size == current.size
  claim price_of_all(compare.plan(current, wanted, repainted), rates).units
    == cost_of_sign(current, wanted, repainted, rates)

  spec work = compare.plan(current, wanted, repainted)
  prove every i in 0..current.size {
    price(work[i], rates).units
      == cost_of_line(current[i].text, wanted[i].text, repainted.has(i), rates)
  } by {
    a_line_has_its_exact_price(current[i].text, wanted[i].text, repainted.has(i), rates)
  }
}

pub type Adjustment = Cedis
  where -100_000 <= it <= 100_000, "Enter an amount of up to 100,000 cedis."

pub type Reason = Text where it.char_count() <= 80, "Keep the reason to 80 characters."

pub type Deposit = Cedis where it >= 0, "A deposit can't be below zero."

// A quote keeps its own work and rates, so that nothing which changes later can change its total.
pub data Quote {
  plan: List<Work>,
  rates: Rates,
  adjustment: Adjustment = 0,
  reason: Reason = "",

  // The lines that the painter chose to repaint. It's empty if words were paired from the left.
  repainted: List<Int> = [],
  deposit: Deposit = 0,  // what has to be held before painting begins
}

pub fn Quote.total(self) -> Cedis { price_of_all(@plan, @rates) + @adjustment }

// Writes an amount as it's written in Ghana, whatever the reader's device is set to.
pub fn in_cedis(amount: Cedis) -> Text {
  pesewas = amount.units.abs()
  minus = if amount < 0 { "−" } else { "" }
  "{minus}GH₵ {(pesewas / 100).with_commas()}.{(pesewas % 100).zero_pad(2)}"
}
